import server/scenarios { kill, start, TestClient }
import ./scenes {
  define_ranking, follow, manager, open_page, publish, react, reader_of_two, set_current,
  set_percent, sign_up, texts_on, with_server,
}
import ./town { Town }

with scenarios

test "a page is in the current ranking's order" {
  with_server(() => {
    boss = manager()
    (ann, bo, cy) = reader_of_two()
    follow(bo, ann)
    _ = publish(bo, "a friend's")
    _ = publish(cy, "a stranger's")
    expect texts_on(open_page(ann)) == ["a stranger's", "a friend's"]

    _ = define_ranking(boss, "close", 0, 1, 0)
    _ = set_current(boss, "close")
    expect texts_on(open_page(ann)) == ["a friend's", "a stranger's"]
  })
}

test "scores that are equal by the table may not tie, since each signal is rounded" {
  with_server(() => {
    boss = manager()
    (ann, bo, cy) = reader_of_two()
    _ = define_ranking(boss, "mixed", 0, 3, 1)
    _ = set_current(boss, "mixed")
    first = publish(cy, "first")
    expect react(ann, open_page(ann), first).status() == 204
    post = publish(bo, "old")
    _ = publish(cy, "new")

    // With ten reactions, "old" scores 10/20, and "new" scores 3 * 1/6, which is rounded down.
    for i in 0..10 {
      expect texts_on(open_page(ann)) == ["new", "old"]
      fan = sign_up("fan{i}")
      follow(fan, bo)
      expect react(fan, open_page(fan), post).status() == 204
    }

    expect texts_on(open_page(ann)) == ["old", "new"]
  })
}

test "in a trial each round has a pick from each ranking, and either may go first" {
  with_server(() => {
    town = Town()
    ann = town.add_reader("ann")
    trial = town.try_close(100)
    pages = Set.of(List.filled_by(60, _ => texts_on(open_page(ann)).join(", ")))
    expect pages.keys().sorted() == [
      "close 2, new 2, close 1, new 1",
      "close 2, new 2, new 1, close 1",
      "new 2, close 2, close 1, new 1",
      "new 2, close 2, new 1, close 1",
    ]

    page = open_page(ann)
    expect not [trial.id, "trial", "picker", "proposed"].any(word => page.contains(word))

    _ = trial.end()
    expect texts_on(open_page(ann)) == ["new 2", "new 1", "close 2", "close 1"]
  })
}

fn is_blended_for(reader: TestClient) -> Bool {
  texts_on(open_page(reader, "size=2")).has("close 2")
}

test "widening a trial keeps everyone in it, across restarts" {
  with_server(() => {
    town = Town()
    readers = town.add_readers(40)
    trial = town.try_close(25)
    var enrolled = readers.filter(is_blended_for).map(it => it.name)
    expect 0 < enrolled.size < 25

    for percent in [26, 60, 100] {
      _ = set_percent(town.boss, trial.id, percent)
      kill()
      start([])
      now_enrolled = readers.filter(is_blended_for).map(it => it.name)
      expect enrolled.all(name => now_enrolled.has(name))
      expect trial.report().int_at("readers") == now_enrolled.size
      enrolled = now_enrolled
    }

    expect enrolled.size == 40
  })
}
