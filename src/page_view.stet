// What a reader is shown of a saved page. privacy.stet proves what it can't give away.
import json { Json }
import server/members
import ./access
import ./posts { PostView }
import ./state { Page, PageId, State }

// A reader isn't told who picked what, since that could sway them.
pub data PageView is Json { id: PageId, served_at: Moment, posts: List<PostView> }

// Whether it has just that page's posts, in the page's order, each with its own text. This fixes
// all but the page's id, so claims say it in place of calling `view`, which reads the disk.
pub spec fn PageView.shows(self, page: Page, state: State, everyone: members.Members) -> Bool {
  @served_at == page.served_at
    and @posts.size == page.lineup.picks.size
    and every place, shown in @posts {
      shown.id == page.lineup.picks[place].post
        and state.posts.row(shown.id) is some(post)
        and shown.text == post.text
        and shown.posted_at == post.posted_at
        and shown.author == everyone.get(post.author)?.name
        and shown.reactions == state.saved_reactions(shown.id)
    }
}

pub fn view(state: State, everyone: members.Members, id: PageId, page: Page) -> PageView {
  claim result.id == id and result.shows(page, state, everyone)

  shown = page.lineup.picks.map(pick => posts.view(state, everyone, pick.post))
  PageView { id, served_at: page.served_at, posts: shown }
}

pub fn view_saved(
  state: State,
  everyone: members.Members,
  viewer: access.Viewer,
  id: PageId,
) -> PageView {
  // A reader is shown any unexpired page of their own, and no other.
  claim if state.unexpired_page(viewer.id(), id, viewer.now) is some(page) {
    succeeds and result.id == id and result.shows(page, state, everyone)
  } else {
    fails
  }

  view(state, everyone, id, access.page(state, viewer, id))
}
