// The scene for tests that need two rankings to disagree. For any reader who is added here, the
// current one, "newest", prefers the stranger's posts, and "close" prefers the friend's.
import server/scenarios { TestClient }
import ./scenes { begin_trial, define_ranking, follow, manager, publish, Run, sign_up }

pub data Town { boss: TestClient, friend: TestClient, stranger: TestClient }

// The friend posts "close 1", "close 2" and so on, and then the stranger "new 1", "new 2".
pub fn Town.new(posts_each: Size = 2) -> Town {
  town = Town { boss: manager(), friend: sign_up("friend"), stranger: sign_up("stranger") }
  _ = define_ranking(town.boss, "close", 0, 1, 0)
  for i in 1..=posts_each { _ = publish(town.friend, "close {i}") }
  for i in 1..=posts_each { _ = publish(town.stranger, "new {i}") }
  town
}

pub fn Town.add_reader(self, name: Str) -> TestClient {
  reader = sign_up(name)
  @introduce(reader)
  reader
}

pub fn Town.add_readers(self, count: Size) -> List<TestClient> {
  List.filled_by(count, i => @add_reader("reader{i}"))
}

pub fn Town.introduce(self, reader: TestClient) {
  for author in [@friend, @stranger] { follow(reader, author) }
  follow(@friend, reader)
}

pub fn Town.try_close(self, percent: Int) -> Run {
  Run(@boss, begin_trial(@boss, "close", percent))
}
