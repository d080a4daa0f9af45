import server/scenarios
import ./scenes { manager, sign_up, with_server }

with scenarios

test "joining under someone's address doesn't get a stranger appointed" {
  with_server(() => {
    stranger = sign_up("ann@example.com")
    expect manager().put("/managers/ann@example.com", "").status() == 404
    expect stranger.get("/trials").status() == 403
  })
}

test "a manager who is dismissed can't get back in through a second account" {
  with_server(() => {
    (boss, ann, second) = (manager(), sign_up("ann"), sign_up("second"))
    expect boss.put("/managers/ann", "").status() == 204
    _ = ann.put("/managers/second", "")

    expect boss.delete("/managers/ann").status() == 204
    _ = second.put("/managers/ann", "")
    for account in [ann, second] { expect account.get("/trials").status() == 403 }
  })
}
