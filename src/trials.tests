import tasks
import server/scenarios { wait }
import ./scenes { begin_trial, define_ranking, manager, set_percent, sign_up, with_server }

with scenarios

test "a trial can be widened until it ends, and never narrowed" {
  with_server(() => {
    boss = manager()
    _ = define_ranking(boss, "hot", 0, 0, 1)
    begun = begin_trial(boss, "hot", 10)
    expect begun.status() == 201 and begun.json_at("ended_at") == "null"
    expect begun.text_at("current.name") == "newest" and begun.text_at("proposed.name") == "hot"
    expect begun.int_at("percent") == 10 and boss.get("/trials").json_at("items.0") == begun.body

    id = begun.text_at("id")
    for (percent, status) in [(10, 200), (30, 200), (29, 409), (0, 400), (101, 400)] {
      expect set_percent(boss, id, percent).status() == status
    }

    ended_at = boss.post("/trials/{id}/end", "").text_at("ended_at")
    wait(1s)
    expect boss.post("/trials/{id}/end", "").text_at("ended_at") == ended_at
    expect set_percent(boss, id, 50).status() == 409
    expect boss.get("/trials").int_at("items.0.percent") == 30
  })
}

test "a running trial holds off other trials, and changes of the current ranking" {
  with_server(() => {
    boss = manager()
    _ = define_ranking(boss, "hot", 0, 0, 1)
    id = begin_trial(boss, "hot", 10).text_at("id")
    expect begin_trial(boss, "hot", 10).status() == 409
    expect boss.put("/current-ranking", `{"name":"hot"}`).status() == 409

    _ = boss.post("/trials/{id}/end", "")
    expect boss.put("/current-ranking", `{"name":"hot"}`).status() == 200
    expect begin_trial(boss, "newest", 10).status() == 201
    trials = boss.get("/trials")
    expect trials.text_at("items.0.current.name") == "hot"
    expect trials.text_at("items.1.current.name") == "newest"
  })
}

test "a trial needs a manager, and a ranking that exists" {
  with_server(() => {
    (boss, ann) = (manager(), sign_up("ann"))
    expect begin_trial(ann, "newest", 10).status() == 403
    expect begin_trial(boss, "cold", 10).status() == 400
    expect set_percent(boss, "none", 10).status() == 404
  })
}

test "when managers act at once, one trial starts and it ends up at the widest share" {
  with_server(() => {
    boss = manager()
    simulate(only: [], () => {
      begun = tasks.map_index(2, _ => begin_trial(boss, "newest", 10).status())
      expect begun.sorted() == [201, 409]

      id = boss.get("/trials").text_at("items.0.id")
      _ = tasks.map([20, 60, 40], percent => set_percent(boss, id, percent))
    })

    expect boss.get("/trials").int_at("items.0.percent") == 60
  })
}
