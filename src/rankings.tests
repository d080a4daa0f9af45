import server/scenarios
import ./scenes { current_ranking, define_ranking, manager, set_current, sign_up, with_server }

with scenarios

test "a manager defines a ranking, and makes it the current one" {
  with_server(() => {
    boss = manager()
    expect current_ranking(boss) == "newest"
    expect define_ranking(boss, "hot", 1, 2, 100).status() == 201
    expect set_current(boss, "hot").status() == 200

    listed = boss.get("/rankings")
    expect listed.text_at("current") == "hot" and listed.text_at("rankings.0.name") == "newest"
    expect listed.json_at("rankings.1")
      == `{"name":"hot","freshness":1,"closeness":2,"popularity":100}`

    expect set_current(boss, "cold").status() == 400
    expect set_current(boss, "newest").status() == 200
  })
}

test "a ranking needs a new name, and weights from 0 to 100 that aren't all 0" {
  with_server(() => {
    boss = manager()
    expect define_ranking(boss, "hot", 0, 0, 1).status() == 201
    for name in ["hot", "newest"] { expect define_ranking(boss, name, 1, 1, 1).status() == 409 }
    expect define_ranking(boss, "", 1, 1, 1).status() == 400
    for weight in [-1, 0, 101] {
      expect define_ranking(boss, "odd", weight, 0, 0).status() == 400
    }
  })
}

test "a member can't see or change rankings, unless they're appointed a manager" {
  with_server(() => {
    (boss, ann) = (manager(), sign_up("ann"))
    expect ann.get("/rankings").status() == 403
    expect define_ranking(ann, "hot", 0, 0, 1).status() == 403
    expect set_current(ann, "newest").status() == 403
    expect ann.put("/managers/ann", "").status() == 403

    expect boss.put("/managers/ann", "").status() == 204
    expect define_ranking(ann, "hot", 0, 0, 1).status() == 201
    expect ann.delete("/managers/boss").status() == 403

    expect boss.delete("/managers/ann").status() == 204
    expect ann.get("/rankings").status() == 403
  })
}
