import tasks
import server/scenarios {
  Reply, TestClient, becomes_true, day, move_clock, power_loss, set_disk_fault, start,
}
import ./scenes {
  begin_trial, follow, open_page, preference_at, publish, react_to_text, set_current, sign_up,
  texts_on, with_server,
}
import ./state { Credit, Reaction }
import ./town { Town }
import ./trial { Trial }

with scenarios

fn votes(of_trial: Reply) -> List<Int> {
  ["readers", "wins", "losses", "ties"].map(name => of_trial.int_at(name))
}

// Opens a page, and reacts to these posts on it.
fn read_and_like(reader: TestClient, texts: [Str]) {
  page = open_page(reader)
  for text in texts { expect react_to_text(reader, page, text).status() == 204 }
}

test "a report gives wins, losses and ties by reader, with a sign test" {
  with_server(() => {
    town = Town()
    trial = town.try_close(100)
    empty = trial.report()
    expect votes(empty) == [0, 0, 0, 0] and empty.json_at("leader") == "null"
    expect empty.json_at("preference") == "null"

    for i in 0..8 { read_and_like(town.add_reader("fan{i}"), ["close 1"]) }
    read_and_like(town.add_reader("critic"), ["new 1", "new 2", "close 2"])
    read_and_like(town.add_reader("torn"), ["new 1", "close 1"])
    read_and_like(town.add_reader("silent"), [])
    read_and_like(sign_up("follows_nobody"), [])
    _ = town.add_reader("absent")

    full = trial.report()
    expect votes(full) == [11, 8, 1, 2] and full.int_at("ties_without_reactions") == 1
    expect full.json_at("reactions") == `{"current":3,"proposed":10}`
    expect full.json_at("p_value") == "0.0390625" and full.text_at("winner") == "proposed"
    expect preference_at(full, "preference") == "0.8889 0.5175 0.9972"

    listed = town.boss.get("/trials/{trial.id}/readers")
    outcomes = List.filled_by(listed.int_at("items.size"), i => listed.text_at("items.{i}.outcome"))
    expect outcomes.sorted().join(" ") == "loss tie tie win win win win win win win win"
  })
}

test "a post that two pages have is credited once, to its picker on the page that's named" {
  with_server(() => {
    town = Town()
    ann = town.add_reader("ann")
    trial = town.try_close(100)
    picked_by_current = open_page(ann, "size=2")

    // Now "new 2" is the closest post, and no longer the newest.
    _ = town.friend.delete("/following/ann")
    follow(town.stranger, ann)
    _ = publish(town.friend, "newer still")
    picked_by_proposed = open_page(ann, "size=2")

    (first, second, expected) = each(
      (picked_by_current, picked_by_proposed, `{"current":1,"proposed":0}`),
      (picked_by_proposed, picked_by_current, `{"current":0,"proposed":1}`),
    )

    for page in [first, second, first] { expect react_to_text(ann, page, "new 2").status() == 204 }
    expect trial.report().json_at("reactions") == expected
  })
}

test "a reaction goes to the trial that served its page, and not to the one that's running" {
  with_server(() => {
    town = Town()
    ann = town.add_reader("ann")
    before_any = open_page(ann)
    first = town.try_close(100)
    in_first = open_page(ann)
    _ = first.end()
    second = town.try_close(100)
    _ = open_page(ann)

    _ = react_to_text(ann, before_any, "new 1")
    _ = react_to_text(ann, in_first, "close 1")
    expect first.report().json_at("reactions") == `{"current":0,"proposed":1}`
    expect second.report().json_at("reactions") == `{"current":0,"proposed":0}`
  })
}

test "each place on a long page, and on one that's scrolled to, is credited to its picker" {
  with_server(() => {
    town = Town()
    ann = town.add_reader("ann")
    for i in 3..=60 { _ = publish(town.friend, "close {i}") }
    for i in 3..=62 { _ = publish(town.stranger, "new {i}") }
    trial = town.try_close(100)
    first = open_page(ann, "size=50")
    second = open_page(ann, "size=49&after={first.text_at("id")}")
    third = open_page(ann, "size=7&after={second.text_at("id")}")

    var current = 0, proposed = 0
    for page in [second, first, third] {
      for text in texts_on(page) {
        expect react_to_text(ann, page, text).status() == 204
        if text.starts_with("close") { proposed += 1 } else { current += 1 }
        expected = json.object().put("current", current).put("proposed", proposed).finish()
        expect trial.report().json_at("reactions") == expected
      }
    }

    expect current + proposed == 106
  })
}

test "credits outlast the page that they were earned on" {
  with_server(() => {
    town = Town()
    ann = town.add_reader("ann")
    trial = town.try_close(100)
    page = open_page(ann)
    _ = react_to_text(ann, page, "close 1")

    move_clock(7 * day)
    expect becomes_true(10s, () => ann.get("/pages/{page.text_at("id")}").status() == 404)
    expect react_to_text(ann, page, "new 1").status() == 404
    expect ann.post("/pages?after={page.text_at("id")}", "").status() == 404
    expect votes(trial.report()) == [1, 1, 0, 0]
  })
}

test "a page that expired while the server was down earns no credit" {
  with_server(() => {
    town = Town()
    ann = town.add_reader("ann")
    trial = town.try_close(100)
    for _ in 0..1_000 { _ = open_page(ann) }  // These are due to be removed first.
    page = open_page(ann)

    power_loss()
    move_clock(8 * day)
    set_disk_fault(:slow(5ms))  // Otherwise a simulated removal takes no time at all.
    start([])
    expect react_to_text(ann, page, "close 1").status() == 404
    expect votes(trial.report()) == [1, 0, 0, 1]
  })
}

test "a report names its trial's two rankings, even after the winner is adopted" {
  with_server(() => {
    town = Town()
    trial = town.try_close(100)
    _ = trial.end()
    _ = set_current(town.boss, "close")
    _ = begin_trial(town.boss, "newest", 5)

    shown = trial.report()
    expect shown.text_at("trial.id") == trial.id and shown.int_at("trial.percent") == 100
    expect shown.text_at("trial.current.name") == "newest"
    expect shown.json_at("trial.proposed")
      == `{"name":"close","freshness":0,"closeness":1,"popularity":0}`
  })
}

test "only a manager sees a report" {
  with_server(() => {
    town = Town()
    trial = town.try_close(100)
    for part in ["report", "readers"] {
      expect town.friend.get("/trials/{trial.id}/{part}").status() == 403
      expect town.boss.get("/trials/none/{part}").status() == 404
    }
  })
}

type Who = Int where 0 <= it < 3
type Step = open(Who) | like(page: u8, is_top: Bool) | next_trial | restart

// What a watcher outside the server would have written down.
data Served { reader: Who, trial: Text, page: Reply }
data Liked { reader: Who, trial: Text, text: Text }

// In the town, a page with one "new" post and one "close" post shows who picked each. Otherwise a
// ranking has run out of its favorites, and the picker can't be told from outside.
fn shows_pickers(page: Reply) -> Bool {
  texts_on(page).map(text => text.starts_with("close")).sorted() == [false, true]
}

fn expected_votes(served: [Served], liked: [Liked], trial: Str) -> List<Int> {
  readers = Set.of(
    served.filter(it => it.trial == trial and not texts_on(it.page).is_empty()).map(it => it.reader)
  )
  leads = readers.map(reader => {
    own = liked.filter(it => it.trial == trial and it.reader == reader)
    own.sum(it => if it.text.starts_with("close") { 1 } else { -1 })
  })

  [leads.size, leads.count(it => it > 0), leads.count(it => it < 0), leads.count(it => it == 0)]
}

test "reports agree with a watcher's notes" (steps: List<Step>) {
  set_time_limit(120s)
  with_server(() => {
    town = Town()
    readers = ["ann", "bo", "cy"].map(name => town.add_reader(name))
    var trial = town.try_close(100), served = List<Served>(), liked = List<Liked>()
    var all_trials = List.filled(1, trial)
    for step in steps {
      match step {
        :open(reader) => {
          served.push(Served {
            reader,
            trial: trial.id,
            page: open_page(readers[reader], "size=2"),
          })
        }
        :like(number, is_top) => {
          clear = served.filter(it => shows_pickers(it.page))
          if clear.is_empty() { continue }
          seen = clear[number % clear.size]
          text = texts_on(seen.page)[if is_top { 0 } else { 1 }]
          expect react_to_text(readers[seen.reader], seen.page, text).status() == 204
          if not liked.any(it => it.reader == seen.reader and it.text == text) {
            liked.push(Liked { reader: seen.reader, trial: seen.trial, text })
          }
        }
        :next_trial => {
          _ = trial.end()
          trial = town.try_close(100)
          all_trials.push(trial)
        }
        :restart => {
          power_loss()
          start([])
        }
      }
    }

    for run in all_trials {
      expect votes(run.report()) == expected_votes(served, liked, run.id)
    }
  })
}

// A trial whose readers have each reacted to one post, for the two rankings in turn.
fn trial_with(readers: Size) -> State {
  var state = State {}
  state.trials.put("t", Trial {
    current: "newest",
    proposed: "newest",
    percent: 100,
    started_at: Moment.epoch(),
    ended_at: none,
  })

  for i in 0..readers {
    credit = Credit { trial: "t", side: Side.all[i % 2] }
    state.participants.put(("t", "reader{i}"), Moment.epoch())
    state.reactions.put(("reader{i}", "p"), Reaction { author: "bo", page: "1", credit })
  }

  state
}

// A server that's short of memory stops any request that needs more than this.
const smallest_request = 64 << 10

test "a report needs no more memory than the smallest request, however many readers it has" {
  set_time_limit(120s)
  readers = each(0, 2, 300, 3_000, 50_000)
  state = trial_with(readers)
  limits = tasks.Limits { memory: smallest_request }
  found = tasks.isolated(limits: limits, () => report_on(state, "t"))
  expect found.readers == readers and found.wins == readers / 2 and found.losses == readers / 2
}
