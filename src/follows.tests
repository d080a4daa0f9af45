import server/scenarios
import ./scenes { sign_up, with_server }

with scenarios

test "following twice is following once, and can be undone" {
  with_server(() => {
    (ann, bo) = (sign_up("ann"), sign_up("bo"))
    for _ in 0..2 { expect ann.put("/following/bo", "").status() == 204 }
    following = ann.get("/following")
    expect following.int_at("items.size") == 1 and following.text_at("items.0.name") == "bo"
    expect bo.get("/following").int_at("items.size") == 0

    for _ in 0..2 { expect ann.delete("/following/bo").status() == 204 }
    expect ann.get("/following").int_at("items.size") == 0
  })
}

test "a member can follow neither themselves nor a stranger" {
  with_server(() => {
    ann = sign_up("ann")
    expect ann.put("/following/ANN", "").status() == 400
    expect ann.put("/following/nobody", "").status() == 404
    expect ann.delete("/following/nobody").status() == 404
  })
}
