// Tests of the limit on one author's posts on a page.
import tasks
import server/scenarios { Reply, TestClient, kill, start }
import ./scenes {
  begin_trial, follow, open_page, publish, react, react_to_text, reader_of_two, Run, set_current,
  sign_up, texts_on, with_server,
}
import ./town { Town }

with scenarios

// A town whose stranger, Bo, is a busy author. The posts that begin with "c" are by Ann's friend,
// and "d1" is by a third author. `posts` has each post's id, by its text.
data Crowd { boss: TestClient, ann: TestClient, bo: TestClient, posts: Map<Text, Text> }

fn Crowd.new() -> Crowd {
  town = Town(posts_each: 0)
  (ann, bo, di) = (town.add_reader("ann"), town.stranger, sign_up("di"))
  follow(ann, di)

  var posts = Map<Text, Text>()
  for text in "d1 c1 c2 b1 b2 c3 b3 b4 b5".words() {
    author = if text[0] == 'b' { bo } else if text[0] == 'c' { town.friend } else { di }
    posts[text] = publish(author, text)
  }

  Crowd { boss: town.boss, ann, bo, posts }
}

fn shown(page: Reply) -> Text { texts_on(page).join(" ") }

fn scroll_on(reader: TestClient, page: Reply, query: Str) -> Reply {
  open_page(reader, "{query}&after={page.text_at("id")}")
}

test "posts over the limit are passed over, and come further down the scroll" {
  with_server(() => {
    ann = Crowd().ann
    var page = open_page(ann, "size=5&per_author=2")
    expect shown(page) == "b5 b4 c3 c2 d1"
    for expected in ["b3 b2 c1", "b1", ""] {
      page = scroll_on(ann, page, "size=5&per_author=2")
      expect shown(page) == expected
    }
  })
}

test "a limit that isn't passed changes nothing" {
  with_server(() => {
    ann = Crowd().ann
    for query in ["size=5", "size=5&per_author=4", "size=5&per_author=50"] {
      expect shown(open_page(ann, query)) == "b5 b4 b3 c3 b2"
    }
  })
}

test "a limit is only for its own page" {
  with_server(() => {
    ann = Crowd().ann
    first = open_page(ann, "size=2&per_author=1")
    expect shown(first) == "b5 c3"
    expect shown(scroll_on(ann, first, "size=4")) == "b4 b3 b2 b1"
  })
}

test "a post that was passed over can't be reacted to on that page" {
  with_server(() => {
    Crowd { ann, posts, .. } = Crowd()
    page = open_page(ann, "per_author=1")
    expect shown(page) == "b5 c3 d1"
    expect react(ann, page, posts["b4"]).status() == 404
    expect react(ann, page, posts["b5"]).status() == 204
    expect shown(ann.get("/pages/{page.text_at("id")}")) == "b5 c3 d1"
    expect shown(open_page(ann, "per_author=1")) == "b4 c3 d1"
  })
}

test "a limited page keeps the current ranking's order" {
  with_server(() => {
    Crowd { boss, ann, .. } = Crowd()
    _ = set_current(boss, "close")
    expect shown(open_page(ann, "size=4&per_author=2")) == "c3 c2 b5 b4"
  })
}

test "a limit that isn't a whole number from 1 to 50 is refused, and saves no page" {
  with_server(() => {
    Crowd { boss, ann, .. } = Crowd()
    trial = Run(boss, begin_trial(boss, "close", 100))
    for value in ["0", "51", "-1", "1.5", "x", "", "null", "99999999999999999999"] {
      expect ann.post("/pages?per_author={value}", "").status() == 400
    }

    // A saved page would have made her one of its readers.
    expect trial.report().int_at("readers") == 0
  })
}

test "a retry gets the same limited page, after a new post and a restart" {
  with_server(() => {
    crowd = Crowd()
    ann = crowd.ann.with_header("idempotency-key", "k")
    first = open_page(ann, "size=3&per_author=1")
    expect shown(first) == "b5 c3 d1"
    _ = publish(crowd.bo, "b6")
    kill()
    start([])
    expect open_page(ann, "size=3&per_author=1").body == first.body
    expect ann.post("/pages?size=3&per_author=2", "").text_at("error") == "key_reused"
  })
}

test "a reaction on a limited page is credited to the post's picker" {
  with_server(() => {
    Crowd { boss, ann, .. } = Crowd()
    trial = Run(boss, begin_trial(boss, "close", 100))
    page = open_page(ann, "size=2&per_author=2")
    expect texts_on(page).sorted() == ["b5", "c3"]
    expect react_to_text(ann, page, "c3").status() == 204

    report = trial.report()
    expect report.int_at("readers") == 1 and report.int_at("wins") == 1
    expect report.int_at("reactions.proposed") == 1 and report.int_at("reactions.current") == 0
  })
}

// Taking posts out of a blended page would leave "newest" just one of these four.
test "a ranking that favors a busy author still gets half of a limited page" {
  with_server(() => {
    Crowd { boss, ann, bo, .. } = Crowd()
    for name in ["ed", "flo"] {
      friend = sign_up(name)
      follow(ann, friend)
      follow(friend, ann)
      _ = publish(friend, name)
    }

    for _ in 0..10 { _ = publish(bo, "busy") }
    trial = Run(boss, begin_trial(boss, "close", 100))
    page = open_page(ann, "size=4&per_author=1")
    expect texts_on(page).sorted() == ["busy", "c3", "ed", "flo"]
    for text in texts_on(page) { expect react_to_text(ann, page, text).status() == 204 }

    report = trial.report()
    expect report.int_at("reactions.proposed") == 2 and report.int_at("reactions.current") == 2
  })
}

test "pages that are asked for at once each have their own limit" {
  with_server(() => {
    ann = Crowd().ann
    queries = ["per_author=1", "per_author=2", ""]
    pages = simulate(only: [], () => tasks.map(queries, query => open_page(ann, query)))
    expect pages.map(shown) == ["b5 c3 d1", "b5 b4 c3 c2 d1", "b5 b4 b3 c3 b2 b1 c2 c1 d1"]
  })
}

type Few = Int where 1 <= it <= 6

test "a scroll to an empty page has each post once, whatever its pages' limits" (
  asked: List<(Few, Few)>,
  is_in_trial: Bool,
) {
  with_server(() => {
    Crowd { boss, ann, posts, .. } = Crowd()
    if is_in_trial { expect begin_trial(boss, "close", 100).status() == 201 }

    var seen = List<Text>(), last = ""
    for number in 0..=posts.size {
      (size, per_author) = asked.get(number) else (6, 1)
      page = open_page(ann, "size={size}&per_author={per_author}&after={last}")
      if texts_on(page).is_empty() { break }
      seen.append(texts_on(page))
      last = page.text_at("id")
    }

    expect seen.sorted() == posts.keys().sorted()
  })
}

test "a feed that one author fills can be scrolled to its end, a post at a time" {
  set_time_limit(120s)
  with_server(() => {
    (ann, bo) = (sign_up("ann"), sign_up("bo"))
    follow(ann, bo)
    for number in 0..500 { _ = publish(bo, "{number}") }

    var page = open_page(ann, "per_author=1")
    for number in reverse 0..500 {
      expect shown(page) == "{number}"
      page = scroll_on(ann, page, "per_author=1")
    }

    expect shown(page) == ""
  })
}

test "a limit doesn't reach past the 500 newest posts" {
  with_server(() => {
    (ann, bo, cy) = reader_of_two()
    _ = publish(cy, "c1")
    for number in 1..500 { _ = publish(bo, "b{number}") }
    expect shown(open_page(ann, "per_author=1")) == "b499 c1"
    _ = publish(bo, "b500")
    expect shown(open_page(ann, "per_author=1")) == "b500"
  })
}
