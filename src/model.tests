// Runs the server beside a slow, plain model of README.md and NOTES.md, which shares none of its
// code. The model checks every page that's served, works out who picked its posts, and from that
// says what the reports should be.
import random
import server/scenarios { Reply, TestClient, move_clock }
import ./scenes {
  begin_trial, define_ranking, follow, manager, open_page, react, Run, set_current, sign_up,
  time_at, with_server,
}

with scenarios

const names = ["ann", "bo", "cy", "di"]

// Members, posts and trials are numbered in the order that they were added.
data Weights { freshness: Int, closeness: Int, popularity: Int }
data Post { id: Text, author: Int, posted_at: Moment }
data Trial { run: Run, proposed: Weights }

// `unknown` is for a round that would look the same whichever side went first.
type Picker = current | proposed | unknown
data Pick { post: Int, picker: Picker }

// `scrolled` is the posts on the pages above it.
data Page { reader: Int, reply: Reply, trial: Int?, scrolled: List<Int>, picks: List<Pick> }
data Reaction { reader: Int, post: Int, trial: Int?, picker: Picker }

data Model {
  posts: List<Post> = [],
  follows: Set<(Int, Int)> = Set(),
  current: Weights = Weights { freshness: 1, closeness: 0, popularity: 0 },
  trials: List<Trial> = [],
  running: Int? = none,
  pages: List<Page> = [],
  reactions: List<Reaction> = [],
}

// Each fraction is rounded down to millionths, as the server's are, so that ties fall alike.
fn Model.score(self, weights: Weights, reader: Int, post: Int, now: Moment) -> Int {
  author = @posts[post].author
  age = (now - @posts[post].posted_at).seconds()
  closeness = @reactions.count(it => it.reader == reader and @posts[it.post].author == author)
    + (if @follows.has((author, reader)) { 3 } else { 0 })
  popularity = @reactions.count(it => it.post == post)

  weights.freshness * (1_000_000 - 1_000_000 * age / (age + 21_600))
    + weights.closeness * (1_000_000 * closeness / (closeness + 5))
    + weights.popularity * (1_000_000 * popularity / (popularity + 10))
}

fn Model.feed(self, weights: Weights, reader: Int, scrolled: [Int], now: Moment) -> List<Int> {
  offered = List.filled_by(@posts.size, post => post).filter(post => {
    @follows.has((reader, @posts[post].author))
      and not scrolled.has(post)
      and not @reactions.any(it => it.reader == reader and it.post == post)
  })

  scored = offered.map(post => (-@score(weights, reader, post, now), -post))
  scored.sorted().map(it => -it.1)
}

fn Model.fits(self, post: Int, higher: [Int], per_author: Int?) -> Bool {
  if higher.has(post) { return false }
  most = per_author else return true
  higher.count(it => @posts[it].author == @posts[post].author) < most
}

// Returns what a round would be if `first` picked before `second`.
fn Model.round_of(self, first: [Int], second: [Int], taken: [Int], per_author: Int?) -> List<Int> {
  var round = List<Int>()
  for order in [first, second] {
    higher = taken + round
    round.push(order.first_where(it => @fits(it, higher, per_author)) else break)
  }

  round
}

// Fails the test unless some coins would make those two orders give this page.
fn Model.find_pickers(
  self,
  shown: [Int],
  current: [Int],
  proposed: [Int],
  per_author: Int?,
) -> List<Pick> {
  var picks = List<Pick>()
  for round in shown.chunks(2) {
    taken = shown[..picks.size]
    current_led = round == @round_of(current, proposed, taken, per_author).first_items(round.size)
    proposed_led = round == @round_of(proposed, current, taken, per_author).first_items(round.size)
    expect current_led or proposed_led

    for turn, post in round {
      picker: Picker = if current_led == (turn == 0) { :current } else { :proposed }
      picks.push(Pick {
        post,
        picker: if current_led and proposed_led { :unknown } else { picker },
      })
    }
  }

  picks
}

fn Model.open(
  edit self,
  client: TestClient,
  reader: Int,
  size: Int,
  per_author: Int?,
  after: Page?,
) {
  var query = "size={size}&after={after.map(it => it.reply.text_at("id")) else ""}"
  if per_author is some(most) { query += "&per_author={most}" }
  reply = open_page(client, query)
  shown = List.filled_by(reply.int_at("posts.size"), place => {
    id = reply.text_at("posts.{place}.id")
    Int(@posts.find_where(it => it.id == id) else panic("nobody posted that"))
  })

  now = time_at(reply, "served_at")
  scrolled = after.map(page => page.scrolled + page.picks.map(it => it.post)) else []
  current = @feed(@current, reader, scrolled, now)
  proposed = @feed(@running.map(it => @trials[it].proposed) else @current, reader, scrolled, now)

  // Outside a trial the page is the top of this list, and in one it's just as long.
  var fitting = List<Int>()
  for post in current {
    if @fits(post, fitting, per_author) { fitting.push(post) }
  }

  expect shown.size == min(size, fitting.size)
  expect @running is not none or shown == fitting.first_items(size)

  picks = @find_pickers(shown, current, proposed, per_author)
  @pages.push(Page { reader, reply, trial: @running, scrolled, picks })
}

fn Model.like(edit self, client: TestClient, page: Page, pick: Pick) {
  is_repeat = @reactions.any(it => it.reader == page.reader and it.post == pick.post)

  // Nobody outside the server could say whose credit this would be.
  if page.trial is not none and pick.picker == :unknown and not is_repeat { return }

  expect react(client, page.reply, @posts[pick.post].id).status() == 204
  if is_repeat { return }
  @reactions.push(Reaction {
    reader: page.reader,
    post: pick.post,
    trial: page.trial,
    picker: pick.picker,
  })
}

fn Model.publish(edit self, client: TestClient, author: Int) {
  reply = client.post("/posts", `{"text":"hello"}`)
  @posts.push(Post { id: reply.text_at("id"), author, posted_at: time_at(reply, "posted_at") })
}

fn Model.toggle_follow(edit self, clients: [TestClient], reader: Int, author: Int) {
  if reader == author { return }
  if @follows.has((reader, author)) {
    expect clients[reader].delete("/following/{names[author]}").status() == 204
    @follows.swap_remove((reader, author))
  } else {
    follow(clients[reader], clients[author])
    @follows.add((reader, author))
  }
}

fn define_any_ranking(boss: TestClient, name: Str, edit rng: random.Rng) -> Weights {
  var weights = [1 + rng.below(100), rng.below(101), rng.below(2)]
  rng.shuffle(edit weights)
  [freshness, closeness, popularity] = weights
  expect define_ranking(boss, name, freshness, closeness, popularity).status() == 201
  Weights { freshness, closeness, popularity }
}

// Ends the trial that's running, or else starts one between two new rankings.
fn Model.toggle_trial(edit self, boss: TestClient, edit rng: random.Rng) {
  if @running.take() is some(trial) {
    expect @trials[trial].run.end().status() == 200
    return
  }

  (current_name, proposed_name) = ("current {@trials.size}", "proposed {@trials.size}")
  @current = define_any_ranking(boss, current_name, edit rng)
  proposed = define_any_ranking(boss, proposed_name, edit rng)
  _ = set_current(boss, current_name)
  @running = @trials.size
  @trials.push(Trial { run: Run(boss, begin_trial(boss, proposed_name, 100)), proposed })
}

fn Model.check_report(self, boss: TestClient, trial: Int) {
  served = @pages.filter(it => it.trial == trial and not it.picks.is_empty())
  credits = Set.of(served.map(it => it.reader)).map(reader => {
    own = @reactions.filter(it => it.trial == trial and it.reader == reader)
    (Int(own.count(it => it.picker == :current)), Int(own.count(it => it.picker == :proposed)))
  })

  report = @trials[trial].run.report()
  expect report.int_at("reactions.current") == credits.sum(it => it.0)
  expect report.int_at("reactions.proposed") == credits.sum(it => it.1)
  expect report.int_at("wins") == credits.count(((current, proposed)) => proposed > current)
  expect report.int_at("losses") == credits.count(((current, proposed)) => proposed < current)
  expect report.int_at("ties") == credits.count(((current, proposed)) => proposed == current)

  readers = boss.get("/trials/{@trials[trial].run.id}/readers")
  listed = List.filled_by(readers.int_at("items.size"), i => {
    (readers.int_at("items.{i}.reactions.current"), readers.int_at("items.{i}.reactions.proposed"))
  })

  expect listed.sorted() == credits.sorted()
}

// The steps come from a seed, since generated lists of them are too short to fill a long page.
test "pages and reports agree with a plain model" (seed: Int) {
  set_time_limit(120s)
  with_server(() => {
    (boss, clients) = (manager(), names.map(name => sign_up(name)))
    var model = Model {}, rng = random.new(seed)
    for reader in 0..names.size {
      for author in 0..names.size {
        if rng.below(4) > 0 { model.toggle_follow(clients, reader, author) }
      }
    }

    for _ in 0..100 {
      author = rng.below(names.size)
      model.publish(clients[author], author)
      if rng.below(10) == 0 { move_clock(1h) }
    }

    model.toggle_trial(boss, edit rng)
    for _ in 0..50 {
      (member, size) = (rng.below(names.size), 1 + rng.below(50))
      per_author: Int? = if rng.below(2) == 0 { none } else { 1 + rng.below(size) }
      earlier = copy rng.choice(model.pages.last_items(4))
      match rng.below(12) {
        0 => model.toggle_trial(boss, edit rng)
        1 => model.toggle_follow(clients, member, rng.below(names.size))
        2 => model.publish(clients[member], member)
        3 => move_clock(1h)
        4..=5 => model.open(clients[member], member, size, per_author, none)
        6..=7 => if earlier is some(page) {
          model.open(clients[page.reader], page.reader, size, per_author, page)
        }
        else => if earlier is some(page) {
          for _ in 0..4 {
            model.like(clients[page.reader], page, rng.choice(page.picks) else break)
          }
        }
      }
    }

    for trial in 0..model.trials.size { model.check_report(boss, trial) }
  })
}
