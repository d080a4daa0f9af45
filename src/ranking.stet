// How a ranking orders posts. Scores are whole numbers, so an order is the same on every machine.

pub type Weight = Int where 0 <= it <= 100

// Only the weights' proportions matter.
pub data Ranking { freshness: Weight, closeness: Weight, popularity: Weight }

// What a ranking knows of a post, for one reader.
pub data Candidate {
  post: Text,  // A later post has a greater id.
  author: Text,
  age: Duration,
  reactions: Size,            // from anyone, to this post
  reactions_to_author: Size,  // from this reader, to any of the author's posts
  author_follows_reader: Bool,
}

// Each signal runs from nothing to `full`, so that equal weights count equally.
const full = 1_000_000
type Signal = Int where 0 <= it <= full

// Rises from nothing toward `full`, and is half of that when `amount` is `half`.
fn rising(amount: i128, half: Size) -> Signal {
  require amount >= 0 and half > 0

  Signal(amount * full / (amount + half))
}

// The age is negative if the clock was set back. Such a post is as fresh as can be.
fn freshness(candidate: Candidate) -> Signal {
  full - rising(max(candidate.age.seconds(), 0), half: 6 * 60 * 60)
}

// Being followed back is worth three reactions.
fn closeness(candidate: Candidate) -> Signal {
  follow_back = if candidate.author_follows_reader { 3 } else { 0 }
  rising(candidate.reactions_to_author + follow_back, half: 5)
}

fn popularity(candidate: Candidate) -> Signal { rising(candidate.reactions, half: 10) }

fn Ranking.score(self, candidate: Candidate) -> Int {
  @freshness * freshness(candidate)
    + @closeness * closeness(candidate)
    + @popularity * popularity(candidate)
}

// Of two posts with the same score, the newer comes first.
spec fn Ranking.prefers(self, a: Candidate, b: Candidate) -> Bool {
  @score(a) > @score(b) or (@score(a) == @score(b) and a.post > b.post)
}

// Returns the candidates' posts, best first.
pub fn Ranking.order(self, candidates: [Candidate]) -> List<Text> {
  // No candidate is left out.
  claim result.size == candidates.size
  claim every candidate in candidates { result.has(candidate.post) }

  // Each place has a candidate's post, and all that the ranking prefers to it are higher up.
  // - The scores are only tested.
  claim every place, post in result {
    any placed in candidates {
      placed.post == post and every other in candidates {
        if @prefers(other, placed) { result[..place].has(other.post) }
      }
    }
  }

  scored = candidates.map(candidate => (@score(candidate), candidate.post[..]))
  best_first = scored.sorted().reversed()
  prove every entry in best_first {
    any placed in candidates { entry.0 == @score(placed) and entry.1 == placed.post }
  }

  prove every other in candidates {
    any entry in best_first { entry.0 == @score(other) and entry.1 == other.post }
  }

  prove every i, a in best_first {
    every j, b in best_first {
      if a.0 > b.0 or (a.0 == b.0 and a.1 > b.1) { i < j }
    }
  }

  best_first.map(((_, post)) => copy post)
}
