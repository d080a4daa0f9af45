import json
import server/scenarios { anonymous, day, kill, move_clock, start, TestClient }
import ./scenes { enter, manager, open_page, read_in_parts, restart_as, sign_up, with_server }

with scenarios

test "a member keeps their 20 newest sessions, and logging out ends just one" {
  with_server(() => {
    joined = sign_up("ann")
    sessions = List.filled_by(20, _ => scenes.log_in("ann"))
    expect joined.get("/following").status() == 401
    for session in sessions { expect session.get("/following").status() == 200 }

    expect sessions[19].post("/logout", "").status() == 204
    expect sessions[19].get("/following").status() == 401
    for session in sessions[..19] { expect session.get("/following").status() == 200 }
  })
}

test "a token lasts 30 days, even if it's in use" {
  with_server(() => {
    ann = sign_up("ann")
    move_clock(30 * day - 1m)
    expect ann.get("/following").status() == 200
    move_clock(2m)
    expect ann.get("/following").status() == 401
  })
}

test "a dismissed manager can't retry a key that they used as a manager" {
  with_server(() => {
    (boss, ann) = (manager(), sign_up("ann"))
    expect boss.put("/managers/ann", "").status() == 204
    _ = open_page(ann.with_header("idempotency-key", "k"))
    expect boss.delete("/managers/ann").status() == 204

    retry = ann.with_header("idempotency-key", "k").post("/pages?", "")
    expect retry.status() == 409 and retry.text_at("error") == "role_lowered"
    _ = open_page(ann.with_header("idempotency-key", "new"))
  })
}

test "joining under someone's address doesn't get a stranger appointed" {
  with_server(() => {
    stranger = sign_up("ann@example.com")
    expect manager().put("/managers/ann@example.com", "").status() == 404
    expect stranger.get("/trials").status() == 403
  })
}

test "a manager who is dismissed can't get back in through a second account" {
  with_server(() => {
    (boss, ann, second) = (manager(), sign_up("ann"), sign_up("second"))
    expect boss.put("/managers/ann", "").status() == 204
    _ = ann.put("/managers/second", "")

    expect boss.delete("/managers/ann").status() == 204
    _ = second.put("/managers/ann", "")
    for account in [ann, second] { expect account.get("/trials").status() == 403 }
  })
}

test "only the first manager can appoint or dismiss, and never themselves" {
  with_server(() => {
    // The first manager, two that were appointed, and two members.
    people = [manager()] + ["ann", "bo", "cy", "di"].map(name => sign_up(name))
    for name in ["ann", "bo"] { expect people[0].put("/managers/{name}", "").status() == 204 }

    (caller, target, method) = (each(0, 1, 3), each(0..5), each("PUT", "DELETE"))
    reply = people[caller].call(method, "/managers/{people[target].name}", "")
    is_allowed = caller == 0 and target != 0
    expect reply.status() == if is_allowed { 204 } else { 403 }

    for i, person in people {
      is_manager = if is_allowed and i == target { method == "PUT" } else { i <= 2 }
      expect person.get("/trials").status() == if is_manager { 200 } else { 403 }
    }
  })
}

test "the first manager sees each manager once, and nobody else sees any" {
  with_server(() => {
    boss = manager()
    ids = ["ann", "bo", "cy"].map(name => enter("/join", name).text_at("id"))
    login = enter("/login", "boss")
    first = json.object().put("id", login.text_at("id")).put("name", "boss").put("first", true)
    expect boss.get("/managers").body == "\{\"items\":[{first.finish()}],\"next\":null}"

    for name in ["ann", "cy", "ann"] { expect boss.put("/managers/{name}", "").status() == 204 }
    fields = ["id", "name", "first"]
    expected = ["{login.text_at("id")} boss true", "{ids[0]} ann false", "{ids[2]} cy false"]
    for limit in [50, 1] {
      expect read_in_parts(boss, "/managers", fields, limit) == expected
    }

    for limit in [0, 201] { expect boss.get("/managers?limit={limit}").status() == 400 }
    expect boss.get("/managers?from=nonsense").body == boss.get("/managers").body

    for name in ["ann", "bo"] { expect scenes.log_in(name).get("/managers").status() == 403 }
    expect anonymous().get("/managers").status() == 401

    expect boss.delete("/managers/ann").status() == 204
    expect read_in_parts(boss, "/managers", ["name"]) == ["boss", "cy"]
    kill()
    start([])
    expect read_in_parts(boss, "/managers", ["name"]) == ["boss", "cy"]
  })
}

test "members who aren't managers take no room in the list" {
  with_server(() => {
    boss = manager()
    for i in 1..=250 { _ = sign_up("member{i}") }
    expect boss.put("/managers/member250", "").status() == 204
    part = boss.get("/managers?limit=2")
    expect part.text_at("items.0.name") == "boss" and part.text_at("items.1.name") == "member250"
    expect part.json_at("next") == "null"
  })
}

type Person = ann | bo | cy | di

// `add_first` restarts the server with that name in MANAGER_NAME.
type Step = join(Person) | appoint(Person) | dismiss(Person) | add_first(Person)

// This asks the server who has which rights, and doesn't predict it from the steps.
test "the list has just those who have a manager's rights, however they got them" (
  steps: List<Step>,
) {
  with_server(() => {
    boss = manager()
    var people: List<TestClient> = [copy boss]
    for step in steps.first_items(12) {
      match step {
        :join(who) | :add_first(who) if people.any(it => it.name == who.name) => {}
        :join(who) => people.push(sign_up(who.name))
        :add_first(who) => {
          restart_as(who.name, "{who.name} password")
          people.push(scenes.log_in(who.name))
        }
        :appoint(who) => _ = boss.put("/managers/{who.name}", "")
        :dismiss(who) => _ = boss.delete("/managers/{who.name}")
      }
    }

    expected = people.filter_map(person => {
      if person.get("/trials").status() != 200 { return none }

      // Only someone who may dismiss learns that there's no such member.
      is_first = person.delete("/managers/nobody").status() == 404
      expect person.get("/managers").status() == if is_first { 200 } else { 403 }
      "{person.name} {is_first}"
    })

    expect read_in_parts(boss, "/managers", ["name", "first"]) == expected
  })
}

test "a long list of managers leaves nobody out" {
  with_server(() => {
    (boss, names) = (manager(), List.filled_by(450, i => "member{i}"))
    for name in names {
      _ = sign_up(name)
      expect boss.put("/managers/{name}", "").status() == 204
    }

    expect read_in_parts(boss, "/managers", ["name"], 150) == ["boss"] + names
  })
}
