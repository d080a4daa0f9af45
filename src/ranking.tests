const plain = Candidate {
  post: "a",
  author: "bo",
  age: 0s,
  reactions: 0,
  reactions_to_author: 0,
  author_follows_reader: false,
}

fn weights(freshness: Weight, closeness: Weight, popularity: Weight) -> Ranking {
  Ranking { freshness, closeness, popularity }
}

test "each signal has the value that the README gives" {
  expect freshness(plain) == 1_000_000
  expect freshness(Candidate { ..plain, age: 6h }) == 500_000
  expect freshness(Candidate { ..plain, age: 18h }) == 250_000
  expect closeness(plain) == 0 and popularity(plain) == 0
  expect closeness(Candidate { ..plain, reactions_to_author: 5 }) == 500_000
  expect closeness(Candidate { ..plain, author_follows_reader: true }) == 375_000
  expect popularity(Candidate { ..plain, reactions: 10 }) == 500_000
}

test "a post from the future is no fresher than a new one" {
  expect freshness(Candidate { ..plain, age: -6h }) == freshness(plain)
}

test "the weights decide which post leads" {
  candidates = [
    Candidate { ..plain, post: "1 popular", age: 18h, reactions: 30 },
    Candidate { ..plain, post: "2 close", age: 6h, reactions_to_author: 5 },
    Candidate { ..plain, post: "3 fresh" },
  ]

  expect weights(1, 0, 0).order(candidates) == ["3 fresh", "2 close", "1 popular"]
  expect weights(0, 1, 0).order(candidates) == ["2 close", "3 fresh", "1 popular"]
  expect weights(0, 0, 1).order(candidates) == ["1 popular", "3 fresh", "2 close"]
  expect weights(10, 20, 30).order(candidates) == ["1 popular", "2 close", "3 fresh"]
}

test "an order has every candidate" (ranking: Ranking, candidates: List<Candidate>) {
  expect ranking.order(candidates).sorted() == candidates.map(it => it.post).sorted()
}

test "a post never scores less for being newer, closer or more popular" (
  ranking: Ranking,
  candidate: Candidate,
  more: Size,
) {
  better = each(
    Candidate { ..candidate, age: candidate.age - Duration.from_seconds(more) },
    Candidate { ..candidate, reactions: max(candidate.reactions, more) },
    Candidate { ..candidate, reactions_to_author: max(candidate.reactions_to_author, more) },
    Candidate { ..candidate, author_follows_reader: true },
  )

  expect ranking.score(better) >= ranking.score(candidate)
}
