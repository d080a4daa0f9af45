import tasks
import server/scenarios
import ./scenes {
  define_ranking, follow, manager, open_page, publish, react, react_to_text, set_current, sign_up,
  texts_on, with_server,
}
import ./town { Town }

with scenarios

test "a member's reaction counts once, and the post leaves their later pages" {
  with_server(() => {
    (ann, bo, cy) = (sign_up("ann"), sign_up("bo"), sign_up("cy"))
    for reader in [ann, cy] { follow(reader, bo) }
    post = publish(bo, "hello")
    (first, second) = (open_page(ann), open_page(ann))
    for page in [first, first, second] { expect react(ann, page, post).status() == 204 }

    expect texts_on(open_page(ann)).is_empty()
    page = open_page(cy)
    expect page.int_at("posts.0.reactions") == 1
    _ = react(cy, page, post)
    expect bo.get("/members/bo/posts").int_at("items.0.reactions") == 2
  })
}

test "a reaction needs a page of the member's own that has the post" {
  with_server(() => {
    (ann, bo) = (sign_up("ann"), sign_up("bo"))
    follow(ann, bo)
    early = publish(bo, "early")
    page = open_page(ann)
    late = publish(bo, "late")

    expect react(ann, page, late).status() == 404
    expect react(bo, page, early).status() == 404
    expect ann.put("/pages/none/reactions/{early}", "").status() == 404
    posts = bo.get("/members/bo/posts")
    expect posts.int_at("items.0.reactions") == 0 and posts.int_at("items.1.reactions") == 0
  })
}

test "a reaction makes its post more popular, and its author closer to that reader alone" {
  with_server(() => {
    (boss, ann, di) = (manager(), sign_up("ann"), sign_up("di"))
    (bo, cy) = (sign_up("bo"), sign_up("cy"))
    for reader in [ann, di] {
      for author in [bo, cy] { follow(reader, author) }
    }

    liked = publish(bo, "liked")
    _ = publish(bo, "Bo's")
    _ = publish(cy, "Cy's")
    _ = react(ann, open_page(ann), liked)

    _ = define_ranking(boss, "hot", 0, 0, 1)
    _ = set_current(boss, "hot")
    expect texts_on(open_page(di)) == ["liked", "Cy's", "Bo's"]

    _ = define_ranking(boss, "close", 0, 1, 0)
    _ = set_current(boss, "close")
    expect texts_on(open_page(ann)) == ["Bo's", "Cy's"]
    expect texts_on(open_page(di)) == ["Cy's", "Bo's", "liked"]
  })
}

test "reactions that arrive at once, from several pages, are each credited once" {
  with_server(() => {
    town = Town()
    readers = ["ann", "bo"].map(name => town.add_reader(name))
    trial = town.try_close(100)
    simulate(only: [], () => {
      _ = tasks.map_index(4, i => {
        reader = readers[i % 2]
        page = open_page(reader)

        // The reader's other task may have reacted already, which takes the post off new pages.
        if texts_on(page).has("close 2") {
          expect react_to_text(reader, page, "close 2").status() == 204
        }
      })
    })

    report = trial.report()
    expect report.json_at("reactions") == `{"current":0,"proposed":2}`
    expect report.int_at("readers") == 2 and report.int_at("wins") == 2
  })
}

// This runs many times, each with a crash, a power loss or a disk's fault at a different moment.
test "whatever fails, what was acknowledged is kept, and a retry isn't credited twice" {
  set_time_limit(120s)
  with_server(() => {
    town = Town()
    (ann, bo) = (town.add_reader("ann"), town.add_reader("bo"))
    trial = town.try_close(100)
    anns_page = open_page(ann)
    (reacted, bos_page) = simulate(
      () => tasks.all(() => react_to_text(ann, anns_page, "close 1"), () => bo.post("/pages", ""))
    )

    if reacted.end is :status(204) { expect trial.report().int_at("wins") == 1 }
    expect react_to_text(ann, anns_page, "close 1").status() == 204

    page = if bos_page.end is :status(201) { bos_page } else { open_page(bo) }
    expect react_to_text(bo, page, "new 1").status() == 204

    report = trial.report()
    expect report.json_at("reactions") == `{"current":1,"proposed":1}`
    expect report.int_at("readers") == 2
  })
}

// Both pages are served first, so that only the two reactions race.
test "two reactions to one post at once are credited once" {
  with_server(() => {
    town = Town()
    ann = town.add_reader("ann")
    trial = town.try_close(100)
    pages = [open_page(ann), open_page(ann)]
    statuses = simulate(only: [], () => {
      tasks.map(pages, page => react_to_text(ann, page, "close 2").status())
    })

    expect statuses == [204, 204]
    expect trial.report().json_at("reactions") == `{"current":0,"proposed":1}`
  })
}
