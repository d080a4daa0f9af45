import server/scenarios
import ./scenes { manager, sign_up, with_server }

with scenarios

test "joining under someone's address doesn't get a stranger appointed" {
  with_server(() => {
    stranger = sign_up("ann@example.com")
    expect manager().put("/managers/ann@example.com", "").status() == 404
    expect stranger.get("/trials").status() == 403
  })
}
