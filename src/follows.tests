import server/scenarios
import ./scenes { open_page, publish, sign_up, texts_on, with_server }

with scenarios

test "following twice is following once, and can be undone" {
  with_server(() => {
    (ann, bo) = (sign_up("ann"), sign_up("bo"))
    for _ in 0..2 { expect ann.put("/following/bo", "").status() == 204 }
    following = ann.get("/following")
    expect following.int_at("items.size") == 1 and following.text_at("items.0.name") == "bo"
    expect bo.get("/following").int_at("items.size") == 0

    for _ in 0..2 { expect ann.delete("/following/bo").status() == 204 }
    expect ann.get("/following").int_at("items.size") == 0
  })
}

test "a member can follow neither themselves nor a stranger" {
  with_server(() => {
    ann = sign_up("ann")
    expect ann.put("/following/ANN", "").status() == 400
    expect ann.put("/following/nobody", "").status() == 404
    expect ann.delete("/following/nobody").status() == 404
  })
}

test "a member whose name has an @ can be followed, read and unfollowed" {
  with_server(() => {
    (ann, bo) = (sign_up("ann"), sign_up(each("bo@example.com", "bo@home")))
    _ = publish(bo, "hello")
    expect ann.put("/following/{bo.name}", "").status() == 204
    expect texts_on(open_page(ann)) == ["hello"]
    expect ann.get("/members/{bo.name}/posts").text_at("items.0.author") == bo.name

    expect ann.delete("/following/{bo.name}").status() == 204
    expect texts_on(open_page(ann)).is_empty()
  })
}
