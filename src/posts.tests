import server/scenarios { anonymous, as_user, kill, set_disk_fault, start, wait }
import ./scenes { enter_with, publish, sign_up, with_server }

with scenarios

test "a post is saved once for each idempotency key, and survives a crash" {
  with_server(() => {
    ann = sign_up("ann").with_header("idempotency-key", "k")
    for _ in 0..2 {
      reply = ann.post("/posts", `{"text":"hello"}`)
      expect reply.status() == 201
      expect reply.text_at("author") == "ann" and reply.text_at("text") == "hello"
    }

    kill()
    start([])
    expect ann.get("/members/ann/posts").int_at("items.size") == 1
  })
}

test "an idempotency key lasts a day" {
  with_server(() => {
    ann = sign_up("ann").with_header("idempotency-key", "k")
    first = publish(ann, "hello")
    wait(23h)
    expect publish(ann, "hello") == first
    wait(3h)
    expect publish(ann, "hello") != first
  })
}

test "the longest post can be retried" {
  with_server(() => {
    // JSON takes two bytes for each character of this name, and six for each of the post's.
    ann = as_user("ann").with_login(enter_with("/join", `"`.repeat(64), "ann password"))
    ids = List.filled_by(2, _ => {
      publish(ann.with_header("idempotency-key", "k"), "\u{1}".repeat(4_000))
    })

    expect ids[0] == ids[1]
  })
}

test "a post needs a member, and 1 to 4,000 bytes of text" {
  with_server(() => {
    ann = sign_up("ann")
    expect anonymous().post("/posts", `{"text":"hello"}`).status() == 401
    for (size, status) in [(0, 400), (1, 201), (4_000, 201), (4_001, 400)] {
      body = json.object().put("text", "a".repeat(size)).finish()
      expect ann.post("/posts", body).status() == status
    }
  })
}

test "a member's posts are listed newest first, in parts" {
  with_server(() => {
    (ann, bo) = (sign_up("ann"), sign_up("bo"))
    for text in ["one", "two", "three"] { _ = publish(ann, text) }
    _ = publish(bo, "not Ann's")

    first = bo.get("/members/ann/posts?limit=2")
    expect first.text_at("items.0.text") == "three" and first.text_at("items.1.text") == "two"
    last = bo.get("/members/ann/posts?limit=2&from={first.text_at("next")}")
    expect last.int_at("items.size") == 1 and last.text_at("items.0.text") == "one"
    expect last.json_at("next") == "null"
    expect bo.get("/members/nobody/posts").status() == 404
  })
}

test "posts can still be read after a restart on a full disk" {
  with_server(() => {
    ann = sign_up("ann")
    _ = publish(ann, "hello")
    set_disk_fault(:full)
    kill()
    start([])
    expect ann.get("/members/ann/posts").text_at("items.0.text") == "hello"
  })
}
