import server/scenarios
import ./scenes {
  define_ranking, follow, manager, open_page, publish, react, sign_up, texts_on, with_server,
}

with scenarios

test "a member's reaction counts once, and the post leaves their later pages" {
  with_server(() => {
    (ann, bo, cy) = (sign_up("ann"), sign_up("bo"), sign_up("cy"))
    for reader in [ann, cy] { follow(reader, bo) }
    post = publish(bo, "hello")
    (first, second) = (open_page(ann), open_page(ann))
    for page in [first, first, second] { expect react(ann, page, post).status() == 204 }

    expect texts_on(open_page(ann)).is_empty()
    page = open_page(cy)
    expect page.int_at("posts.0.reactions") == 1
    _ = react(cy, page, post)
    expect bo.get("/members/bo/posts").int_at("items.0.reactions") == 2
  })
}

test "a reaction needs a page of the member's own that has the post" {
  with_server(() => {
    (ann, bo) = (sign_up("ann"), sign_up("bo"))
    follow(ann, bo)
    early = publish(bo, "early")
    page = open_page(ann)
    late = publish(bo, "late")

    expect react(ann, page, late).status() == 404
    expect react(bo, page, early).status() == 404
    expect ann.put("/pages/none/reactions/{early}", "").status() == 404
    posts = bo.get("/members/bo/posts")
    expect posts.int_at("items.0.reactions") == 0 and posts.int_at("items.1.reactions") == 0
  })
}

test "a reaction makes its post more popular, and its author closer to that reader alone" {
  with_server(() => {
    (boss, ann, di) = (manager(), sign_up("ann"), sign_up("di"))
    (bo, cy) = (sign_up("bo"), sign_up("cy"))
    for reader in [ann, di] {
      for author in [bo, cy] { follow(reader, author) }
    }

    liked = publish(bo, "liked")
    _ = publish(bo, "Bo's")
    _ = publish(cy, "Cy's")
    _ = react(ann, open_page(ann), liked)

    _ = define_ranking(boss, "hot", 0, 0, 1)
    _ = boss.put("/current-ranking", `{"name":"hot"}`)
    expect texts_on(open_page(di)) == ["liked", "Cy's", "Bo's"]

    _ = define_ranking(boss, "close", 0, 1, 0)
    _ = boss.put("/current-ranking", `{"name":"close"}`)
    expect texts_on(open_page(ann)) == ["Bo's", "Cy's"]
    expect texts_on(open_page(di)) == ["Cy's", "Bo's", "liked"]
  })
}
