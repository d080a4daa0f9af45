// The scene for tests of planned trials. On a blended page, the ranking "friends" picks the post
// "old", and the current one, "newest", picks "new".
import time
import server/scenarios { Reply, TestClient, wait }
import ./scenes {
  begin_planned, define_ranking, follow, manager, open_page, publish, react_to_text, sign_up,
}

pub data Poll { boss: TestClient, readers: List<TestClient> }

pub fn Poll.new(size: Size = 9) -> Poll {
  (boss, bo, cy) = (manager(), sign_up("bo"), sign_up("cy"))
  _ = define_ranking(boss, "friends", 0, 100, 0)
  _ = publish(bo, "old")
  _ = publish(cy, "new")
  readers = List.filled_by(size, i => sign_up("reader{i}"))
  for reader in readers {
    for author in [bo, cy] { follow(reader, author) }
    follow(bo, reader)
  }

  Poll { boss, readers }
}

pub fn Poll.current(self) -> Text { @boss.get("/rankings").text_at("current") }

// Each reader opens a page, and reacts to that post.
pub fn vote(readers: [TestClient], text: Str) {
  for reader in readers {
    expect react_to_text(reader, open_page(reader), text).status() == 204
  }
}

// A trial of "friends". `begun` is the reply that started it.
pub data Run { boss: TestClient, id: Text, begun: Reply }

pub fn Poll.begin(self, plan: Str, percent: Int = 100, by: TestClient? = none) -> Run {
  begun = begin_planned(by else @boss, "friends", percent, plan)
  expect begun.status() == 201
  Run { boss: @boss, id: begun.text_at("id"), begun }
}

pub fn Run.report(self) -> Reply { @boss.get("/trials/{@id}/report") }

pub fn Run.end(self) -> Reply { @boss.post("/trials/{@id}/end", "") }

pub fn time_in(reply: Reply, path: Str) -> Moment {
  time.parse(reply.text_at(path)) else panic("that isn't a time")
}

// How long after the trial's start the time at that path is.
pub fn Run.time_of(self, reply: Reply, path: Str) -> Duration {
  time_in(reply, path) - time_in(@begun, "started_at")
}

// Waits until that long after the trial's start.
pub fn Run.wait_until(self, after: Duration) {
  wait(time_in(@begun, "started_at") + after - Clock.now() + 1ms)  // `wait` rounds down.
}

// The verdict in a report, as "result: readers = wins + losses + ties", and then ", adopted" if so.
pub fn summary(report: Reply) -> Text {
  counts = ["wins", "losses", "ties"].map(name => report.json_at("trial.verdict.{name}"))
  readers = report.int_at("trial.verdict.readers")
  adopted = if report.json_at("trial.verdict.adopted") == "false" { "" } else { ", adopted" }
  "{report.text_at("trial.verdict.result")}: {readers} = {counts.join(" + ")}{adopted}"
}
