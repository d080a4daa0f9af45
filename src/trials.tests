import json
import tasks
import server/scenarios { wait }
import ./scenes {
  begin_planned, begin_trial, define_ranking, manager, Run, set_current, set_percent, sign_up,
  with_server,
}

with scenarios

test "a trial can be widened until it ends, and never narrowed" {
  with_server(() => {
    boss = manager()
    _ = define_ranking(boss, "hot", 0, 0, 1)
    begun = begin_trial(boss, "hot", 10)
    expect begun.status() == 201 and begun.json_at("ended_at") == "null"
    expect begun.text_at("current.name") == "newest" and begun.text_at("proposed.name") == "hot"
    expect begun.int_at("percent") == 10 and boss.get("/trials").json_at("items.0") == begun.body

    trial = Run(boss, begun)
    for (percent, status) in [(10, 200), (30, 200), (29, 409), (0, 400), (101, 400)] {
      expect set_percent(boss, trial.id, percent).status() == status
    }

    ended_at = trial.end().text_at("ended_at")
    wait(1s)
    expect trial.end().text_at("ended_at") == ended_at
    expect set_percent(boss, trial.id, 50).status() == 409
    expect boss.get("/trials").int_at("items.0.percent") == 30
  })
}

test "a running trial holds off other trials, and changes of the current ranking" {
  with_server(() => {
    boss = manager()
    _ = define_ranking(boss, "hot", 0, 0, 1)
    trial = Run(boss, begin_trial(boss, "hot", 10))
    expect begin_trial(boss, "hot", 10).status() == 409
    expect set_current(boss, "hot").status() == 409

    _ = trial.end()
    expect set_current(boss, "hot").status() == 200
    expect begin_trial(boss, "newest", 10).status() == 201
    trials = boss.get("/trials")
    expect trials.text_at("items.0.current.name") == "hot"
    expect trials.text_at("items.1.current.name") == "newest"
  })
}

test "an unknown ranking is refused before a running trial is" {
  with_server(() => {
    boss = manager()
    expect begin_planned(boss, "newest", 10, `{"seconds": 600}`).status() == 201
    for refusal in [begin_trial(boss, "cold", 10), set_current(boss, "cold")] {
      expect refusal.status() == 400 and refusal.text_at("error") == "unknown_ranking"
    }

    held_off = set_current(boss, "newest")
    expect held_off.status() == 409 and held_off.text_at("error") == "trial_running"
  })
}

test "a trial needs a manager, and a ranking that exists" {
  with_server(() => {
    (boss, ann) = (manager(), sign_up("ann"))
    expect begin_trial(ann, "newest", 10).status() == 403
    expect begin_trial(boss, "cold", 10).status() == 400
    expect set_percent(boss, "none", 10).status() == 404
  })
}

test "when managers act at once, one trial starts and it ends up at the widest share" {
  with_server(() => {
    boss = manager()
    simulate(only: [], () => {
      begun = tasks.map_index(2, _ => begin_trial(boss, "newest", 10).status())
      expect begun.sorted() == [201, 409]

      id = boss.get("/trials").text_at("items.0.id")
      _ = tasks.map([20, 60, 40], percent => set_percent(boss, id, percent))
    })

    expect boss.get("/trials").int_at("items.0.percent") == 60
  })
}

// A plan of 20 seconds, with a step for each time and percent.
fn with_steps(steps: [(Int, Int)]) -> Text {
  objects =
    steps.map(((at, percent)) => json.object().put("at", at).put("percent", percent).finish())
  "\{\"seconds\":20,\"steps\":[{objects.join(",")}]}"
}

fn rising_steps(count: Size) -> Text { with_steps(List.filled_by(count, i => (1 + i, 11 + i))) }

test "a bad plan gets 400, and starts nothing" {
  plans: List<Text> = [
    `{}`,
    `[]`,
    `{"seconds":0}`,
    `{"seconds":1.5}`,
    `{"seconds":"10"}`,
    `{"seconds":7776001}`,
    `{"seconds":10,"grace":-1}`,
    `{"seconds":10,"grace":604801}`,
    `{"seconds":10,"grace":null}`,
    `{"seconds":10,"steps":null}`,
    `{"seconds":10,"min_votes":-1}`,
    `{"seconds":10,"min_votes":1000001}`,
    `{"seconds":10,"adopt":1}`,
    `{"seconds":10,"minvotes":5}`,
    with_steps([(0, 50)]),
    with_steps([(20, 50)]),
    with_steps([(5, 10)]),
    with_steps([(5, 101)]),
    with_steps([(5, 20), (5, 30)]),
    with_steps([(6, 20), (5, 30)]),
    with_steps([(5, 30), (6, 30)]),
    with_steps([(5, 30), (6, 40), (7, 35)]),
    rising_steps(11),
  ]

  with_server(() => {
    boss = manager()
    for plan in plans {
      expect begin_planned(boss, "newest", 10, plan).status() == 400
    }

    expect boss.get("/trials").int_at("items.size") == 0
  })
}

test "a plan may go up to each of its limits" {
  plans: List<Text> = [
    `{"seconds":1,"grace":0,"min_votes":0}`,
    `{"seconds":7776000,"grace":604800,"min_votes":1000000}`,
    with_steps([(1, 11), (19, 100)]),
    rising_steps(10),
  ]

  with_server(() => {
    boss = manager()
    for plan in plans {
      begun = begin_planned(boss, "newest", 10, plan)
      expect begun.status() == 201
      _ = Run(boss, begun).end()
    }
  })
}

test "wherever a trial is shown, it has its plan with the defaults filled in" {
  full = `{"seconds":9,"steps":[{"at":5,"percent":40}],"grace":2,"min_votes":3,"adopt":true}`
  (sent, shown) = each(
    (`{"seconds":9}`, `{"seconds":9,"steps":[],"grace":0,"min_votes":0,"adopt":false}`),
    (full, full),
    ("null", "null"),
  )

  with_server(() => {
    boss = manager()
    begun = begin_planned(boss, "newest", 10, sent)
    trial = Run(boss, begun)
    expect begun.json_at("plan") == shown
    expect set_percent(boss, trial.id, 50).json_at("plan") == shown
    expect boss.get("/trials").json_at("items.0.plan") == shown
    expect trial.report().json_at("trial.plan") == shown
    expect trial.end().json_at("plan") == shown
  })
}
