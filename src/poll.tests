// The scene for tests of planned trials. On a blended page, the ranking "friends" picks the post
// "old", and the current one, "newest", picks "new".
import server/scenarios { Reply, TestClient }
import ./scenes {
  begin_planned, current_ranking, define_ranking, follow, manager, open_page, publish,
  react_to_text, Run, sign_up,
}

pub data Poll { boss: TestClient, readers: List<TestClient> }

pub fn Poll.new(size: Size = 9) -> Poll {
  (boss, bo, cy) = (manager(), sign_up("bo"), sign_up("cy"))
  _ = define_ranking(boss, "friends", 0, 100, 0)
  _ = publish(bo, "old")
  _ = publish(cy, "new")
  readers = List.filled_by(size, i => sign_up("reader{i}"))
  for reader in readers {
    for author in [bo, cy] { follow(reader, author) }
    follow(bo, reader)
  }

  Poll { boss, readers }
}

pub fn Poll.current(self) -> Text { current_ranking(@boss) }

// Each reader opens a page, and reacts to that post.
pub fn vote(readers: [TestClient], text: Str) {
  for reader in readers {
    expect react_to_text(reader, open_page(reader), text).status() == 204
  }
}

// Starts a trial of "friends".
pub fn Poll.begin(self, plan: Str, percent: Int = 100, by: TestClient? = none) -> Run {
  begun = begin_planned(by else @boss, "friends", percent, plan)
  expect begun.status() == 201
  Run(@boss, begun)
}

// The verdict in a report, as "result: readers = wins + losses + ties", and then ", adopted" if so.
pub fn summary(report: Reply) -> Text {
  counts = ["wins", "losses", "ties"].map(name => report.json_at("trial.verdict.{name}"))
  readers = report.int_at("trial.verdict.readers")
  adopted = if report.json_at("trial.verdict.adopted") == "false" { "" } else { ", adopted" }
  "{report.text_at("trial.verdict.result")}: {readers} = {counts.join(" + ")}{adopted}"
}
