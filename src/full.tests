// What still works when memory is full. test/full_server.py fills a real server's.
import runtime
import tasks
import server/scenarios
import ./scenes { manager, open_page, react_to_text, restart_as, texts_on, with_server }
import ./town { Town }

with scenarios

test "a reader whom there's no room to count gets a plain page, and blended ones later" {
  with_server(() => {
    town = Town()
    (counted, late) = (town.add_reader("counted"), town.add_reader("late"))
    trial = town.try_close(100)
    _ = open_page(counted)

    runtime.simulate_memory_shortage(true)
    plain = open_page(late)
    expect texts_on(plain) == ["new 2", "new 1", "close 2", "close 1"]
    expect texts_on(open_page(counted, "size=2")).sorted() == ["close 2", "new 2"]
    expect trial.report().int_at("readers") == 1

    runtime.simulate_memory_shortage(false)
    expect react_to_text(late, plain, "new 1").status() == 204
    expect trial.report().int_at("readers") == 1
    expect trial.report().json_at("reactions") == `{"current":0,"proposed":0}`

    expect texts_on(open_page(late, "size=2")).sorted() == ["close 2", "new 2"]
    expect trial.report().int_at("readers") == 2
  })
}

type Step = fill | make_room | read(Reader) | restart
type Reader = Int where 0 <= it < 3

// On a blended page of two, each ranking has one pick. A plain one has just the newest.
test "every reader gets a page, and is counted just if one was blended" (steps: List<Step>) {
  with_server(() => {
    town = Town()
    readers = town.add_readers(3)
    trial = town.try_close(100)
    var is_full = false, counted = Set<Int>()
    for step in steps.first_items(12) {
      match step {
        :fill | :make_room => {
          is_full = step is :fill
          runtime.simulate_memory_shortage(is_full)
        }
        :restart => scenarios.start([])
        :read(who) => {
          if not is_full { counted.add(who) }
          expected = if counted.has(who) { "close 2, new 2" } else { "new 1, new 2" }
          expect texts_on(open_page(readers[who], "size=2")).sorted().join(", ") == expected
        }
      }

      expect trial.report().int_at("readers") == counted.size
    }
  })
}

test "a first manager's password can be changed on a full server" {
  with_server(() => {
    boss = manager()
    runtime.simulate_memory_shortage(true)
    restart_as("boss", "another long password")
    expect boss.get("/managers").status() == 401
  })
}

test "pages that outrun a full server are slowed, and all is well soon after they stop" {
  with_server(() => {
    town = Town()
    ann = town.add_reader("ann")
    trial = town.try_close(100)
    page = open_page(ann)
    runtime.simulate_memory_shortage(true)

    began = Clock.now()
    statuses = tasks.map_index(8, _ => List.filled_by(30, _ => ann.post("/pages", "").status()))
    (served, seconds) =
      (statuses.sum(it => it.count(s => s == 201)), (Clock.now() - began).seconds())
    expect statuses.all(it => it.all(s => s is 201 | 503))
    expect seconds >= 10 and 60 + seconds - 2 <= served <= 60 + seconds + 1

    scenarios.wait(10s)
    for _ in 0..100 { _ = open_page(ann) }
    expect ann.get("/pages/{page.text_at("id")}").status() == 200
    expect ann.delete("/following/friend").status() == 204
    expect trial.report().int_at("readers") == 1
    expect trial.end().status() == 200
  })
}
