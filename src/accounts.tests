import server/scenarios
import ./scenes { manager, sign_up, with_server }

with scenarios

test "joining under someone's address doesn't get a stranger appointed" {
  with_server(() => {
    stranger = sign_up("ann@example.com")
    expect manager().put("/managers/ann@example.com", "").status() == 404
    expect stranger.get("/trials").status() == 403
  })
}

test "a manager who is dismissed can't get back in through a second account" {
  with_server(() => {
    (boss, ann, second) = (manager(), sign_up("ann"), sign_up("second"))
    expect boss.put("/managers/ann", "").status() == 204
    _ = ann.put("/managers/second", "")

    expect boss.delete("/managers/ann").status() == 204
    _ = second.put("/managers/ann", "")
    for account in [ann, second] { expect account.get("/trials").status() == 403 }
  })
}

test "only the first manager can appoint or dismiss, and never themselves" {
  with_server(() => {
    // The first manager, two that were appointed, and two members.
    people = [manager()] + ["ann", "bo", "cy", "di"].map(name => sign_up(name))
    for name in ["ann", "bo"] { expect people[0].put("/managers/{name}", "").status() == 204 }

    (caller, target, method) = (each(0, 1, 3), each(0..5), each("PUT", "DELETE"))
    reply = people[caller].call(method, "/managers/{people[target].name}", "")
    is_allowed = caller == 0 and target != 0
    expect reply.status() == if is_allowed { 204 } else { 403 }

    for i, person in people {
      is_manager = if is_allowed and i == target { method == "PUT" } else { i <= 2 }
      expect person.get("/trials").status() == if is_manager { 200 } else { 403 }
    }
  })
}
