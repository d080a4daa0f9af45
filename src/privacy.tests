// `two_worlds` plays a scene with a secret and without it. The outsiders then try every route,
// including any that's added later, and have to get the same bytes in both.
import runtime
import server/scenarios { TestClient, anonymous, wait }
import server/two_worlds
import ./scenes {
  begin_planned, begin_trial, follow, manager, open_page, publish, react, react_to_text,
  set_percent, sign_up, with_server,
}
import ./town { Town }

with scenarios

// A repeat of a request under this key gets the first reply again.
fn with_key(client: TestClient) -> TestClient { client.with_header("idempotency-key", "k") }

// No trial runs here. In one, managers are meant to learn who has been served.
test "nobody else can tell that a reader was served a page, not even a manager" {
  set_time_limit(5m)
  two_worlds.run(with_server, worlds => {
    town = Town()
    ann = town.add_reader("ann")
    post = publish(town.friend, "hello")
    outsiders = [town.add_reader("bo"), town.friend, town.boss, anonymous()]
    page = worlds.secretly(owner: ann, outsiders, () => open_page(with_key(ann)))
    for outsider in outsiders {
      _ = with_key(outsider).post("/pages?", "")
      _ = outsider.post("/pages?after={page.text_at("id")}", "")
      _ = react(outsider, page, post)
    }
  })
}

// The trial is of a ranking against itself, since a reader can of course see the order of posts.
test "a reader can't tell that they're in a trial" {
  set_time_limit(5m)
  two_worlds.run(with_server, worlds => {
    (boss, ann, bo) = (manager(), sign_up("ann"), sign_up("bo"))
    follow(ann, bo)
    posts = ["one", "two", "three", "four"].map(text => publish(bo, text))
    _ = worlds.secretly(
      owner: boss,
      outsiders: [ann, bo, anonymous()],
      () => begin_trial(boss, "newest", 100),
    )

    page = open_page(ann, "size=2")
    expect react(ann, page, posts[3]).status() == 204
    _ = open_page(ann, "after={page.text_at("id")}")
  })
}

// A shortage would otherwise last into the second world's first start.
fn with_empty_server(scene: fn()) {
  runtime.simulate_memory_shortage(false)
  with_server(scene)
}

// Ann has had a page by the time that memory is full, and cy hasn't.
test "a reader can't tell that they're in a trial when memory is full" {
  set_time_limit(5m)
  two_worlds.run(with_empty_server, worlds => {
    (boss, ann, bo, cy) = (manager(), sign_up("ann"), sign_up("bo"), sign_up("cy"))
    for reader in [ann, cy] { follow(reader, bo) }
    post = publish(bo, "one")
    _ = worlds.secretly(owner: boss, outsiders: [ann, cy], () => begin_trial(boss, "newest", 100))
    _ = open_page(ann)

    // A 507 has the number of its request, which the one that began the trial would shift.
    scenarios.start([])
    runtime.simulate_memory_shortage(true)
    for reader in [ann, cy] { _ = react(reader, open_page(reader), post) }
  })
}

test "a reader can't tell that a plan is running, in its grace or decided" {
  set_time_limit(5m)
  two_worlds.run(with_server, worlds => {
    (boss, ann, bo) = (manager(), sign_up("ann"), sign_up("bo"))
    follow(ann, bo)
    posts = ["one", "two", "three"].map(text => publish(bo, text))
    trial = worlds.secretly(
      owner: boss,
      outsiders: [ann],
      () => begin_planned(boss, "newest", 100, `{"seconds":20,"grace":30,"adopt":true}`),
    )

    _ = set_percent(ann, trial.text_at("id"), 100)
    page = open_page(ann)
    for post in posts {
      expect react(ann, page, post).status() == 204
      _ = open_page(ann)
      wait(30s)
    }
  })
}

test "the reply to a reaction is the same whichever ranking it's credited to" {
  with_server(() => {
    town = Town()
    ann = town.add_reader("ann")
    _ = town.try_close(100)
    page = open_page(ann)
    expect react_to_text(ann, page, "new 2") == react_to_text(ann, page, "close 2")
  })
}
