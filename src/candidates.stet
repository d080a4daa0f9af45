// Finds the posts that a reader's page may show. Both rankings choose from the same ones.
import ./ranking { Candidate }
import ./state { MemberId, PostId, State }

// A feed reaches back this many posts.
pub const window = 500

// Leaves out the posts that the reader has reacted to. Picking one could earn a ranking nothing.
pub fn for_reader(state: State, reader: MemberId, now: Moment) -> List<Candidate> {
  newest_followed(state, reader, window).filter_map(((id, author)) => {
    if state.reactions.has((reader, id)) { return none }

    to_author = state.reactions.count_by(it => it.reader_and_author, (reader, author))
    Candidate {
      post: id,
      age: now - state.post(id).posted_at,
      reactions: state.reactions_to(id),
      reactions_to_author: Size(to_author),
      author_follows_reader: state.follows.has((author, reader)),
    }
  })
}

type Authored = (PostId, MemberId)

fn is_newer(a: Authored, b: Authored) -> Bool { a.0 > b.0 }

// Merges the followed authors' posts, newest first. It looks up one post for each author and one
// more for each result, however much they have posted.
fn newest_followed(state: State, reader: MemberId, limit: Size) -> List<Authored> {
  var next_of_each = Heap<Authored>()
  for (_, author) in state.follows.all().under(reader).keys() {
    if newest_before(state, author, none) is some(post) { next_of_each.push(post, is_newer) }
  }

  var found = List<Authored>()
  while found.size < limit {
    (id, author) = next_of_each.pop(is_newer) else break
    if newest_before(state, author, id) is some(post) { next_of_each.push(post, is_newer) }
    found.push((id, author))
  }

  found
}

fn newest_before(state: State, author: MemberId, end: PostId?) -> Authored? {
  ids = state.posts.all_with_key(it => it.author, author).before(end).reversed().limit(1).keys()
  (try ids.first(), author)
}
