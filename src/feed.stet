// The routes that serve a reader's pages. Each page is saved before it's sent, and never changes.
import json { Json }
import server/http { Created, Reply, Request, Response, SignedIn }
import server/members
import server/private_rows { Private }
import server/saved_state { Tx }
import server/verbs { Verbs }
import ./access
import ./candidates
import ./draft { Side }
import ./posts { PostView }
import ./state { database, Page, PageId, State }

pub fn add_routes(edit router: http.Router<Text>) {
  router.write("POST /pages", serve)
  router.read("GET /pages/:id", show)
}

// A reader isn't told who picked what, since that could sway them.
data PageView is Json { id: PageId, served_at: Moment, posts: List<PostView> }

fn view(state: State, everyone: members.Members, id: PageId, page: Page) -> PageView {
  shown = page.lineup.picks.map(pick => {
    post = state.posts.get(pick.post) else panic("a post is never removed")
    posts.view(everyone, pick.post, post)
  })

  PageView { id, served_at: page.served_at, posts: shown }
}

type PageSize = Int where 1 <= it <= 50
data Wanted is http.Query { size: PageSize = 20 }

fn serve(caller: SignedIn<Text>, request: Request, wanted: Wanted) -> Response {
  database.write(request, caller, (state, tx) => {
    id = tx.new_id()
    page = compose(state, tx, wanted.size)
    state.pages.insert((tx.user_id, id), Private(tx.user_id, page))
    Created(view(state, tx.members, id, page)).respond()
  })
}

fn compose(state: State, tx: Tx, size: PageSize) -> Page {
  offered = candidates.for_reader(state, tx.user_id, tx.now)
  current = state.ranking(state.current_ranking).order(offered)
  coins = List.filled_by(size.ceil_div(2), _ => Side.all[Random.below(2)])

  // The current ranking takes both sides' turns, so the page is simply in its order.
  Page { served_at: tx.now, lineup: draft.draft(current, current, size, coins) }
}

fn show(caller: SignedIn<Text>, request: Request, id: Str) -> PageView {
  // A page that the caller knows of was served before this, so its authors are here.
  everyone = database.members()
  database.read(request, state => {
    view(state, everyone, id, access.page(state, access.viewer_for(caller), id))
  })
}
