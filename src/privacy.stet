// Proves what the replies that show a page can't give away. Each function makes a reply, changes a
// secret, and makes the reply again. Nothing calls them. privacy.tests tries every route.
import error
import server/members { Members }
import server/private_rows { Private }
import ./access { Viewer }
import ./page_view { PageView }
import ./state { Credit, MemberId, Page, PageId, PostId, Reaction, State }

type Answer = replied(PageView) | refused(error.Error)

fn ask_for(state: State, everyone: Members, viewer: Viewer, id: PageId) -> Answer {
  :replied(page_view.view_saved(state, everyone, viewer, id) catch refusal {
    return :refused(refusal)
  })
}

// Adding, replacing or removing another reader's page makes no difference to what someone gets when
// they ask for a page, even for that one.
pub fn others_pages_are_hidden(
  edit state: State,
  everyone: Members,
  viewer: Viewer,
  asked: PageId,
  key: (MemberId, PageId),
  other: Private<Page>?,
) -> ProofOnly<Bool> fails nothing {
  claim result

  if key.0 == viewer.id() { return proof_only(true) }

  before = ask_for(state, everyone, viewer, asked)
  if other is some(page) { state.pages.put(key, page) } else { state.pages.remove(key) }
  after = ask_for(state, everyone, viewer, asked)
  proof_only(identical(before, after))
}

// Two pages that were served at one time with the same posts look the same, whoever picked them,
// in whatever trial or none.
pub fn pickers_are_hidden(
  state: State,
  everyone: Members,
  id: PageId,
  page: Page,
  other: Page,
) -> Bool fails nothing {
  claim result

  has_same_posts = page.lineup.picks.map(it => it.post) == other.lineup.picks.map(it => it.post)
  if page.served_at != other.served_at or not has_same_posts { return true }

  page_view.view(state, everyone, id, page) == page_view.view(state, everyone, id, other)
}

// A page looks the same whatever rankings and trials there are, and whoever is in them.
pub fn trials_are_hidden(
  edit state: State,
  everyone: Members,
  id: PageId,
  page: Page,
  other: State,
) -> Bool fails nothing {
  claim result

  before = page_view.view(state, everyone, id, page)
  state.rankings = copy other.rankings
  state.current_ranking = other.current_ranking
  state.trials = copy other.trials
  state.participants = copy other.participants
  state.votes = copy other.votes
  before == page_view.view(state, everyone, id, page)
}

// A page looks the same whoever was credited with a reaction.
pub fn credits_are_hidden(
  edit state: State,
  everyone: Members,
  id: PageId,
  page: Page,
  key: (MemberId, PostId),
  credit: Credit?,
) -> Bool fails nothing {
  claim result

  reaction = state.reactions.get(key) else return true
  before = page_view.view(state, everyone, id, page)
  spec was = state
  state.reactions.put(key, Reaction { ..reaction, credit })
  prove every post: PostId { state.saved_reactions(post) == was.saved_reactions(post) }
  after = page_view.view(state, everyone, id, page)
  before == after
}
