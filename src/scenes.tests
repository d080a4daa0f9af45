// Helpers for the tests that run the real server on a simulated network, disk and clock.
import json
import time
import server/scenarios { anonymous, as_user, Reply, start, TestClient, wait }
import ./main

pub fn with_server(scene: fn()) {
  scenarios.run(main.main, settings: ["MANAGER_NAME=boss", "MANAGER_PASSWORD=boss password"], scene)
}

// Sends a form to /join or /login, with that member's usual password.
pub fn enter(path: Str, name: Str) -> Reply {
  anonymous().post(path, "name={name}&password={name}+password", :form)
}

// Sends JSON, so the name and the password may have any characters.
pub fn enter_with(path: Str, name: Str, password: Str) -> Reply {
  anonymous().post(path, json.object().put("name", name).put("password", password).finish())
}

pub fn sign_up(name: Str) -> TestClient { as_user(name).with_login(enter("/join", name)) }

pub fn log_in(name: Str) -> TestClient { as_user(name).with_login(enter("/login", name)) }

// Restarts the server with these as its first manager's settings.
pub fn restart_as(name: Str, password: Str) {
  start(["MANAGER_NAME={name}", "MANAGER_PASSWORD={password}"])
}

pub fn manager() -> TestClient { log_in("boss") }

// Returns the new post's id.
pub fn publish(author: TestClient, text: Str) -> Text {
  author.post("/posts", json.object().put("text", text).finish()).text_at("id")
}

pub fn define_ranking(
  by: TestClient,
  name: Str,
  freshness: Int,
  closeness: Int,
  popularity: Int,
) -> Reply {
  weights = json.object().put("freshness", freshness).put("closeness", closeness)
  by.post("/rankings", weights.put("popularity", popularity).put("name", name).finish())
}

pub fn set_current(by: TestClient, name: Str) -> Reply {
  by.put("/current-ranking", json.object().put("name", name).finish())
}

pub fn current_ranking(by: TestClient) -> Text { by.get("/rankings").text_at("current") }

pub fn follow(reader: TestClient, author: TestClient) {
  expect reader.put("/following/{author.name}", "").status() == 204
}

// Adds ann, and bo and cy, whom she follows and who don't follow her.
pub fn reader_of_two() -> (TestClient, TestClient, TestClient) {
  (ann, bo, cy) = (sign_up("ann"), sign_up("bo"), sign_up("cy"))
  for author in [bo, cy] { follow(ann, author) }
  (ann, bo, cy)
}

pub fn open_page(reader: TestClient, query: Str = "") -> Reply {
  page = reader.post("/pages?{query}", "")
  expect page.status() == 201
  page
}

pub fn texts_on(page: Reply) -> List<Text> {
  List.filled_by(page.int_at("posts.size"), i => page.text_at("posts.{i}.text"))
}

pub fn react(reader: TestClient, page: Reply, post: Str) -> Reply {
  reader.put("/pages/{page.text_at("id")}/reactions/{post}", "")
}

pub fn react_to_text(reader: TestClient, page: Reply, text: Str) -> Reply {
  place = texts_on(page).find(text) else panic("the page doesn't have that post")
  react(reader, page, page.text_at("posts.{place}.id"))
}

pub fn begin_trial(by: TestClient, proposed: Str, percent: Int) -> Reply {
  by.post("/trials", json.object().put("proposed", proposed).put("percent", percent).finish())
}

// `plan` is JSON.
pub fn begin_planned(by: TestClient, proposed: Str, percent: Int, plan: Str) -> Reply {
  by.post("/trials", "\{\"proposed\":\"{proposed}\",\"percent\":{percent},\"plan\":{plan}}")
}

pub fn set_percent(by: TestClient, trial: Str, percent: Int) -> Reply {
  by.put("/trials/{trial}/percent", json.object().put("percent", percent).finish())
}

pub fn time_at(reply: Reply, path: Str) -> Moment {
  time.parse(reply.text_at(path)) else panic("that isn't a time")
}

// A trial that has begun, and a manager who looks after it.
pub data Run { boss: TestClient, id: Text, started_at: Moment }

// `shown` is a reply that has the trial, whose fields' paths begin with `prefix`.
pub fn Run.new(boss: TestClient, shown: Reply, prefix: Str = "") -> Run {
  Run { boss, id: shown.text_at("{prefix}id"), started_at: time_at(shown, "{prefix}started_at") }
}

pub fn Run.report(self) -> Reply { @boss.get("/trials/{@id}/report") }

pub fn Run.end(self) -> Reply { @boss.post("/trials/{@id}/end", "") }

// How long after the trial's start the time at that path is.
pub fn Run.time_of(self, reply: Reply, path: Str) -> Duration { time_at(reply, path) - @started_at }

// Waits until that long after the trial's start.
pub fn Run.wait_until(self, after: Duration) {
  wait(@started_at + after - Clock.now() + 1ms)  // `wait` rounds down.
}

// Reads a list `limit` items at a time, and returns these fields of each item.
pub fn read_in_parts(client: TestClient, path: Str, fields: [Str], limit: Int = 2) -> List<Text> {
  var items = List<Text>(), from = ""
  for _ in 0..10 {
    part = client.get("{path}?limit={limit}&from={from}")
    size = part.int_at("items.size")
    for i in 0..size {
      items.push(fields.map(field => part.text_at("items.{i}.{field}")).join(" "))
    }

    if part.json_at("next") == "null" {
      expect size <= limit and (size > 0 or from == "")
      return items
    }

    expect size == limit
    from = part.text_at("next")
  }

  panic("the list doesn't end")
}

// The share, low and high of the preference at that path, to four places.
pub fn preference_at(reply: Reply, path: Str) -> Text {
  if reply.json_at(path) == "null" { return "null" }
  numbers = ["share", "low", "high"].filter_map(name => reply.json_at("{path}.{name}").to_float())
  numbers.map(it => it.to_fixed(4)).join(" ")
}
