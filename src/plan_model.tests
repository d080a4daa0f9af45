// Runs a planned trial beside a plain model of README.md, which shares none of the server's code.
// Time moves in ticks of 100 seconds, and a request may come before the job has noticed one.
import random
import server/scenarios { move_clock, power_loss, start, wait }
import ./poll { summary }
import ./scenes {
  begin_planned, current_ranking, open_page, react_to_text, Run, sign_up, with_server,
}
import ./town { Town }

with scenarios

// `liked` has the posts that each of the trial's readers has reacted to.
data Model {
  min_votes: Int,
  adopt: Bool,
  now: Int = 0,
  is_manager: Bool = true,
  liked: Map<Int, Set<Text>> = Map(),
  verdict: Text? = none,
}

// The most votes that the losing side may have, for each number of votes, from a sign test table.
const most_against = [-1, -1, -1, -1, -1, -1, 0, 0, 0, 1, 1, 1, 2]

fn Model.decide(edit self, is_stopped: Bool) {
  if @verdict is not none { return }
  leads = @liked.map((_, texts) => 2 * texts.count(it => it.starts_with("close")) - texts.size)
  (wins, losses) = (leads.count(it => it > 0), leads.count(it => it < 0))
  result = if is_stopped {
    "stopped"
  } else if wins + losses < @min_votes {
    "too_few"
  } else if min(wins, losses) > most_against[wins + losses] {
    "inconclusive"
  } else if wins > losses {
    "proposed"
  } else {
    "current"
  }

  adopted = if @adopt and result == "proposed" and @is_manager { ", adopted" } else { "" }
  @verdict = "{result}: {leads.size} = {wins} + {losses} + {leads.count(it => it == 0)}{adopted}"
}

test "a verdict agrees with a plain model" (seed: Int) {
  set_time_limit(120s)
  with_server(() => {
    (town, ann) = (Town(), sign_up("ann"))
    readers = town.add_readers(12)
    _ = town.boss.put("/managers/ann", "")

    var rng = random.new(seed)
    (ticks, grace, min_votes) = (1 + rng.below(3), rng.below(3), rng.below(9))
    var model = Model { min_votes, adopt: rng.below(4) > 0 }
    times = "\"seconds\":{100 * ticks},\"grace\":{100 * grace}"
    plan = "\{{times},\"min_votes\":{min_votes},\"adopt\":{model.adopt}}"
    run = Run(town.boss, begin_planned(ann, "close", 100, plan))

    // Each reader keeps to their first page, where "close" picked just the posts of that name.
    var pages = Map<Int, scenarios.Reply>()
    taste = [3, 50, 97, 97][rng.below(4)]
    for _ in 0..150 {
      match rng.below(200) {
        0 => {
          expect run.end().status() == 200
          model.decide(true)
        }
        1..=2 => {
          power_loss()
          start([])
        }
        3..=6 => {
          model.is_manager = not model.is_manager
          _ = town.boss.call(if model.is_manager { "PUT" } else { "DELETE" }, "/managers/ann", "")
        }
        7..=12 => {
          move_clock(100s)
          model.now += 1
          if model.now >= ticks + grace { model.decide(false) }
        }
        else => {
          who = rng.below(readers.size)
          if not pages.has(who) and model.now < ticks and model.verdict is none {
            model.liked[who] = Set()
          }

          page = pages.get_or_insert_by(who, () => open_page(readers[who]))
          text = "{if rng.below(100) < taste { "close" } else { "new" }} {1 + rng.below(2)}"
          expect react_to_text(readers[who], page, text).status() == 204
          if edit model.liked.get(who) is some(texts) { texts.add(text) }
        }
      }
    }

    move_clock(500s)
    wait(2s)
    model.decide(false)
    found = summary(run.report())
    expect found == model.verdict
    expect (current_ranking(town.boss) == "close") == found.ends_with("adopted")
  })
}
