import server/scenarios { becomes_true, consistently, day, move_clock }
import ./scenes { follow, open_page, publish, sign_up, with_server }

with scenarios

test "a page is kept for a week" {
  with_server(() => {
    ann = sign_up("ann")
    path = "/pages/{open_page(ann).text_at("id")}"
    move_clock(7 * day - 1m)
    expect consistently(10s, () => ann.get(path).status() == 200)
    move_clock(1m)
    expect becomes_true(10s, () => ann.get(path).status() == 404)
  })
}

// Each use comes at once, before the job that removes pages has noticed the time.
test "every use of a page works for a week, and no longer" {
  with_server(() => {
    (ann, bo) = (sign_up("ann"), sign_up("bo"))
    follow(ann, bo)
    post = publish(bo, "hello")
    id = open_page(ann).text_at("id")
    move_clock(1h)
    second = open_page(ann, "after={id}").text_at("id")
    (method, path, status) = each(
      ("GET", "/pages/{id}", 200),
      ("PUT", "/pages/{id}/reactions/{post}", 204),
      ("POST", "/pages?after={id}", 201),
      ("POST", "/pages?after={second}", 201),
    )

    move_clock(7 * day - 1h - 1s)
    expect ann.call(method, path, "").status() == status
    move_clock(1s)
    expect ann.call(method, path, "").status() == 404
  })
}
