import codec
import tasks
import server/scenarios { kill, main_host, start, TestClient }
import ./scenes {
  follow, manager, open_page, publish, reader_of_two, sign_up, texts_on, with_server,
}
import ./state { PostText }

with scenarios

test "a page has the posts of those whom the reader follows, newest first to begin with" {
  with_server(() => {
    (ann, bo, cy) = (sign_up("ann"), sign_up("bo"), sign_up("cy"))
    expect texts_on(open_page(ann)).is_empty()

    follow(ann, bo)
    for text in ["one", "two", "three"] { _ = publish(bo, text) }
    _ = publish(cy, "not followed")
    _ = publish(ann, "her own")
    expect texts_on(open_page(ann)) == ["three", "two", "one"]
    expect texts_on(open_page(ann, "size=2")) == ["three", "two"]
    for size in [0, 51] { expect ann.post("/pages?size={size}", "").status() == 400 }

    _ = ann.delete("/following/bo")
    expect texts_on(open_page(ann)).is_empty()
  })
}

test "a request for a page ignores a body, and an unknown name in its URL" {
  with_server(() => {
    (ann, bo, cy) = reader_of_two()
    for (author, text) in [(cy, "c1"), (bo, "b1"), (bo, "b2")] { _ = publish(author, text) }
    for page in [ann.post("/pages", `{"size": 1}`), ann.post("/pages?per-author=1", "")] {
      expect page.status() == 201 and texts_on(page) == ["b2", "b1", "c1"]
    }
  })
}

test "a page stays as it was served, and only its reader can see it" {
  with_server(() => {
    (boss, ann, bo) = (manager(), sign_up("ann"), sign_up("bo"))
    follow(ann, bo)
    _ = publish(bo, "before")
    page = open_page(ann)
    _ = publish(bo, "after")

    kill()
    start([])
    path = "/pages/{page.text_at("id")}"
    expect ann.get(path).body == page.body
    for other in [bo, boss] { expect other.get(path).status() == 404 }
  })
}

// Returns a reader whose feed has a page of 50 of this post.
fn reader_of_fifty(text: Str) -> TestClient {
  (ann, bo) = (sign_up("ann"), sign_up("bo"))
  follow(ann, bo)
  for _ in 0..50 { _ = publish(bo, text) }
  ann
}

test "a retry gets the same page, even the largest, and after a crash" {
  with_server(() => {
    // JSON takes six bytes for each of these.
    ann = reader_of_fifty("\u{1}".repeat(4_000)).with_header("idempotency-key", "k")
    first = open_page(ann, "size=50")
    kill()
    start([])
    again = open_page(ann, "size=50")
    expect again.body == first.body and again.header("x-already-done") == "1"
    expect not first.contains("x-already-done")
    expect ann.post("/pages?size=2", "").text_at("error") == "key_reused"
  })
}

test "a retry gets its own page and not a later one, and so do two requests at once" {
  with_server(() => {
    (ann, bo) = (sign_up("ann"), sign_up("bo"))
    follow(ann, bo)
    _ = publish(bo, "one")
    first = open_page(ann.with_header("idempotency-key", "a"))
    expect texts_on(first) == ["one"]
    _ = publish(bo, "two")
    expect texts_on(open_page(ann.with_header("idempotency-key", "b"))) == ["two", "one"]
    again = open_page(ann.with_header("idempotency-key", "a"))
    expect again.text_at("id") == first.text_at("id") and texts_on(again) == ["one"]

    pages = simulate(only: [], () => tasks.map([1, 2], size => open_page(ann, "size={size}")))
    expect pages[0].text_at("id") != pages[1].text_at("id")
    expect pages.map(texts_on) == [["two"], ["two", "one"]]
    for page in pages {
      expect ann.get("/pages/{page.text_at("id")}").body == page.body
    }
  })
}

type Reader = ann | cy
type RetryKey = a | b | c
type Step = post(PostText) | ask(Reader, RetryKey) | crash

// This covers what the claims on `serve` take on trust.
test "each request gets the page that was saved for its reader and key" (steps: List<Step>) {
  with_server(() => {
    (bo, readers) = (sign_up("bo"), Reader.all.map(it => sign_up(it.name)))
    for reader in readers { follow(reader, bo) }

    var newest_first = List<Text>(), firsts = Map<(Reader, RetryKey), Text>()
    for step in steps.first_items(20) {
      match step {
        :post(text) => {
          _ = publish(bo, text)
          newest_first.insert(0, text)
        }
        :ask(reader, key) => {
          page = open_page(readers[Int(reader)].with_header("idempotency-key", key.name))
          if firsts.get((reader, key)) is some(first) {
            expect page.body == first
          } else {
            expect texts_on(page) == newest_first and not firsts.values().has(page.body)
            firsts[(reader, key)] = page.body
          }
        }
        :crash => {
          kill()
          start([])
        }
      }
    }
  })
}

fn bytes_on_disk() -> Int {
  main_host().edit_disk(disk => disk.files.values().sum(file => file.count(it => it != 0)))
}

test "a page that can be retried doesn't save its posts again" {
  with_server(() => {
    ann = reader_of_fifty(codec.hex(Random.bytes(2_000)))
    before = bytes_on_disk()
    for key in 0..10 {
      _ = open_page(ann.with_header("idempotency-key", "{key}"), "size=50")
    }

    expect 0 < bytes_on_disk() - before < 10 * 4_000
  })
}
