import server/scenarios { kill, start }
import ./scenes {
  define_ranking, follow, manager, open_page, publish, sign_up, texts_on, with_server,
}

with scenarios

test "a page has the posts of those whom the reader follows, newest first to begin with" {
  with_server(() => {
    (ann, bo, cy) = (sign_up("ann"), sign_up("bo"), sign_up("cy"))
    expect texts_on(open_page(ann)).is_empty()

    follow(ann, bo)
    for text in ["one", "two", "three"] { _ = publish(bo, text) }
    _ = publish(cy, "not followed")
    _ = publish(ann, "her own")
    expect texts_on(open_page(ann)) == ["three", "two", "one"]
    expect texts_on(open_page(ann, "size=2")) == ["three", "two"]
    for size in [0, 51] { expect ann.post("/pages?size={size}", "").status() == 400 }

    _ = ann.delete("/following/bo")
    expect texts_on(open_page(ann)).is_empty()
  })
}

test "a page is in the current ranking's order" {
  with_server(() => {
    (boss, ann, bo, cy) = (manager(), sign_up("ann"), sign_up("bo"), sign_up("cy"))
    for author in [bo, cy] { follow(ann, author) }
    follow(bo, ann)
    _ = publish(bo, "a friend's")
    _ = publish(cy, "a stranger's")
    expect texts_on(open_page(ann)) == ["a stranger's", "a friend's"]

    _ = define_ranking(boss, "close", 0, 1, 0)
    _ = boss.put("/current-ranking", `{"name":"close"}`)
    expect texts_on(open_page(ann)) == ["a friend's", "a stranger's"]
  })
}

test "a page stays as it was served, and only its reader can see it" {
  with_server(() => {
    (boss, ann, bo) = (manager(), sign_up("ann"), sign_up("bo"))
    follow(ann, bo)
    _ = publish(bo, "before")
    page = open_page(ann)
    _ = publish(bo, "after")

    kill()
    start([])
    path = "/pages/{page.text_at("id")}"
    expect ann.get(path).body == page.body
    for other in [bo, boss] { expect other.get(path).status() == 404 }
  })
}
