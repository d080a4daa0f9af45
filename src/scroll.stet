// A scroll is a chain of pages, each of which names the one before. It shows no post twice.
import error
import server/saved_state { Tx }
import ./access
import ./candidates
import ./ranking { Candidate }
import ./state { PageId, PostId, State }

// Returns the posts that a new page may have, when the reader scrolls on from the page `after`.
pub fn on_offer(state: State, tx: Tx, after: PageId?) -> List<Candidate> {
  shown = shown_in_scroll(state, access.writer_for(tx), after)
  candidates.for_reader(state, tx.user_id, tx.now).filter(it => not shown.has(it.post))
}

// Enough to reach the end of a feed one post at a time, and then be sent an empty page.
const longest_scroll = candidates.window + 1

// Returns the posts on the page `last`, and on those that the reader scrolled through to reach it.
fn shown_in_scroll(state: State, viewer: access.Viewer, last: PageId?) -> Set<PostId> {
  var shown = Set<PostId>(), next = copy last
  for _ in 0..longest_scroll {
    page = access.page(state, viewer, next else return shown)
    for pick in page.lineup.picks { shown.add(pick.post) }
    next = page.previous
  }

  fail error.conflict("this scroll is too long, so start another", code: "scroll_too_long")
}
