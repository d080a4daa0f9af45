import json
import server/scenarios { anonymous, kill, start }
import ./scenes { manager, read_in_parts, sign_up, with_server }

with scenarios

test "joining under someone's address doesn't get a stranger appointed" {
  with_server(() => {
    stranger = sign_up("ann@example.com")
    expect manager().put("/managers/ann@example.com", "").status() == 404
    expect stranger.get("/trials").status() == 403
  })
}

test "a manager who is dismissed can't get back in through a second account" {
  with_server(() => {
    (boss, ann, second) = (manager(), sign_up("ann"), sign_up("second"))
    expect boss.put("/managers/ann", "").status() == 204
    _ = ann.put("/managers/second", "")

    expect boss.delete("/managers/ann").status() == 204
    _ = second.put("/managers/ann", "")
    for account in [ann, second] { expect account.get("/trials").status() == 403 }
  })
}

test "only the first manager can appoint or dismiss, and never themselves" {
  with_server(() => {
    // The first manager, two that were appointed, and two members.
    people = [manager()] + ["ann", "bo", "cy", "di"].map(name => sign_up(name))
    for name in ["ann", "bo"] { expect people[0].put("/managers/{name}", "").status() == 204 }

    (caller, target, method) = (each(0, 1, 3), each(0..5), each("PUT", "DELETE"))
    reply = people[caller].call(method, "/managers/{people[target].name}", "")
    is_allowed = caller == 0 and target != 0
    expect reply.status() == if is_allowed { 204 } else { 403 }

    for i, person in people {
      is_manager = if is_allowed and i == target { method == "PUT" } else { i <= 2 }
      expect person.get("/trials").status() == if is_manager { 200 } else { 403 }
    }
  })
}

// Returns the new member's id.
fn join_as(name: Str) -> Text {
  anonymous().post("/join", "name={name}&password={name}+password", :form).text_at("id")
}

test "the first manager sees each manager once, and nobody else sees any" {
  with_server(() => {
    boss = manager()
    ids = ["ann", "bo", "cy"].map(name => join_as(name))
    login = anonymous().post("/login", "name=boss&password=boss+password", :form)
    first = json.object().put("id", login.text_at("id")).put("name", "boss").put("first", true)
    expect boss.get("/managers").body == "\{\"items\":[{first.finish()}],\"next\":null}"

    for name in ["ann", "cy", "ann"] { expect boss.put("/managers/{name}", "").status() == 204 }
    fields = ["id", "name", "first"]
    expected = ["{login.text_at("id")} boss true", "{ids[0]} ann false", "{ids[2]} cy false"]
    for limit in [50, 1] {
      expect read_in_parts(boss, "/managers", fields, limit) == expected
    }

    for limit in [0, 201] { expect boss.get("/managers?limit={limit}").status() == 400 }
    expect boss.get("/managers?from=nonsense").body == boss.get("/managers").body

    for name in ["ann", "bo"] { expect scenes.log_in(name).get("/managers").status() == 403 }
    expect anonymous().get("/managers").status() == 401

    expect boss.delete("/managers/ann").status() == 204
    expect read_in_parts(boss, "/managers", ["name"]) == ["boss", "cy"]
    kill()
    start([])
    expect read_in_parts(boss, "/managers", ["name"]) == ["boss", "cy"]
  })
}

test "members who aren't managers take no room in the list" {
  with_server(() => {
    boss = manager()
    for i in 1..=250 { _ = join_as("member{i}") }
    expect boss.put("/managers/member250", "").status() == 204
    part = boss.get("/managers?limit=2")
    expect part.text_at("items.0.name") == "boss" and part.text_at("items.1.name") == "member250"
    expect part.json_at("next") == "null"
  })
}
