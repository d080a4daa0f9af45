// A town for tests of planned trials. It has just two posts, so on a blended page "close" picks
// "close 1", and the current ranking picks "new 1".
import server/scenarios { Reply, TestClient }
import ./scenes { begin_planned, current_ranking, open_page, react_to_text, Run }
import ./town { Town }

pub data Poll { boss: TestClient, readers: List<TestClient> }

pub fn Poll.new(size: Size = 9) -> Poll {
  town = Town(posts_each: 1)
  Poll { boss: town.boss, readers: town.add_readers(size) }
}

pub fn Poll.current(self) -> Text { current_ranking(@boss) }

// Each reader opens a page, and reacts to that post.
pub fn vote(readers: [TestClient], text: Str) {
  for reader in readers {
    expect react_to_text(reader, open_page(reader), text).status() == 204
  }
}

// Starts a trial of "close".
pub fn Poll.begin(self, plan: Str, percent: Int = 100, by: TestClient? = none) -> Run {
  begun = begin_planned(by else @boss, "close", percent, plan)
  expect begun.status() == 201
  Run(@boss, begun)
}

// The verdict in a report, as "result: readers = wins + losses + ties", and then ", adopted" if so.
pub fn summary(report: Reply) -> Text {
  counts = ["wins", "losses", "ties"].map(name => report.json_at("trial.verdict.{name}"))
  readers = report.int_at("trial.verdict.readers")
  adopted = if report.json_at("trial.verdict.adopted") == "false" { "" } else { ", adopted" }
  "{report.text_at("trial.verdict.result")}: {readers} = {counts.join(" + ")}{adopted}"
}
