// Finds the posts that a reader's page may show. Both rankings choose from the same ones.
import ./ranking { Candidate }
import ./state { MemberId, PostId, State }

// A feed reaches back this many posts.
pub const window = 500

// Leaves out the posts that the reader has reacted to. Picking one could earn a ranking nothing.
pub fn for_reader(state: State, reader: MemberId, now: Moment) -> List<Candidate> {
  newest_followed(state, reader, window).filter_map((Entry { id, author, posted_at }) => {
    if state.reactions.has((reader, id)) { return none }

    to_author = state.reactions.count_by(it => it.reader_and_author, (reader, author))
    Candidate {
      post: id,
      author,
      age: now - posted_at,
      reactions: state.reactions_to(id),
      reactions_to_author: Size(to_author),
      author_follows_reader: state.follows.has((author, reader)),
    }
  })
}

// A row of an author's timeline.
data Entry { id: PostId, author: MemberId, posted_at: Moment }

fn is_newer(a: Entry, b: Entry) -> Bool { a.id > b.id }

// Merges the followed authors' posts, newest first. It looks up one post for each author and one
// more for each result, however much they have posted.
fn newest_followed(state: State, reader: MemberId, limit: Size) -> List<Entry> {
  var next_of_each = Heap<Entry>()
  for (_, author) in state.follows.all().under(reader).keys() {
    if newest_before(state, author, none) is some(post) { next_of_each.push(post, is_newer) }
  }

  var found = List<Entry>()
  while found.size < limit {
    newest = next_of_each.pop(is_newer) else break
    if newest_before(state, newest.author, newest.id) is some(post) {
      next_of_each.push(post, is_newer)
    }

    found.push(newest)
  }

  found
}

fn newest_before(state: State, author: MemberId, end: PostId?) -> Entry? {
  var timeline = state.timelines.all().under(author)
  if end is some(id) { timeline = timeline.before((author, id)) }
  for row in timeline.reversed() {
    return Entry { id: row.key().1, author, posted_at: row.value() }
  }

  none
}
