import server/scenarios
import ./scenes { follow, open_page, publish, react, reader_of_two, sign_up, texts_on, with_server }
import ./town { Town }

with scenarios

test "scrolling on repeats no post, even when new ones arrive" {
  with_server(() => {
    (ann, bo) = (sign_up("ann"), sign_up("bo"))
    follow(ann, bo)
    for text in ["1", "2", "3", "4"] { _ = publish(bo, text) }
    first = open_page(ann, "size=2")
    _ = publish(bo, "5")
    second = open_page(ann, "size=2&after={first.text_at("id")}")
    third = open_page(ann, "size=2&after={second.text_at("id")}")
    expect [first, second, third].map(texts_on) == [["4", "3"], ["5", "2"], ["1"]]

    expect texts_on(open_page(ann, "size=2")) == ["5", "4"]
    expect bo.post("/pages?after={first.text_at("id")}", "").status() == 404
  })
}

test "scrolling on twice from one page gives the same posts" {
  with_server(() => {
    (ann, bo, cy) = reader_of_two()
    for (author, text) in [(cy, "c1"), (bo, "b1"), (bo, "b2")] { _ = publish(author, text) }
    first = open_page(ann, "size=1")
    expect texts_on(first) == ["b2"]
    for _ in 0..2 {
      expect texts_on(open_page(ann, "size=1&after={first.text_at("id")}")) == ["b1"]
    }
  })
}

test "a scroll to the end has the 500 newest posts once each, less those reacted to" {
  with_server(() => {
    town = Town()
    ann = town.add_reader("ann")
    posts = List.filled_by(510, i => {
      publish(if i % 3 == 0 { town.friend } else { town.stranger }, "hello")
    })

    expect react(ann, open_page(ann), posts[509]).status() == 204
    _ = town.try_close(100)

    var shown = List<Text>(), last = ""
    for size in List.filled(10, 49) + [9, 0] {
      page = open_page(ann, "size=49&after={last}")
      expect page.int_at("posts.size") == size
      for place in 0..size { shown.push(page.text_at("posts.{place}.id")) }
      last = page.text_at("id")
    }

    expect shown.sorted() == posts[10..509]
  })
}

test "a scroll has at most 501 pages" {
  with_server(() => {
    ann = sign_up("ann")
    var last = ""
    for _ in 0..501 { last = open_page(ann, "after={last}").text_at("id") }
    expect ann.post("/pages?after={last}", "").status() == 409
  })
}
