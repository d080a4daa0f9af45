// The routes that serve a reader's pages. Each page is saved before it's sent, and never changes.
import error
import json { Json }
import server/http { Created, Reply, Request, Response, SignedIn }
import server/jobs
import server/members
import server/private_rows { Private }
import server/saved_state { Tx }
import server/verbs { Verbs }
import ./access
import ./candidates
import ./draft { Side }
import ./enrollment
import ./posts { PostView }
import ./state { database, MemberId, Page, PageId, PostId, State, Trial, TrialId }

pub fn add_routes(edit router: http.Router<Text>) {
  router.write("POST /pages", serve)
  router.read("GET /pages/:id", show)
  router.background(() => {
    jobs.when_due(database, state => state.pages.times(it => it.expires), forget)
  })
}

// A reader isn't told who picked what, since that could sway them.
data PageView is Json { id: PageId, served_at: Moment, posts: List<PostView> }

fn view(state: State, everyone: members.Members, id: PageId, page: Page) -> PageView {
  shown = page.lineup.picks.map(pick => posts.view(state, everyone, pick.post))
  PageView { id, served_at: page.served_at, posts: shown }
}

type PageSize = Int where 1 <= it <= 50

// `after` is the page that the reader is scrolling on from.
data Wanted is http.Query { size: PageSize = 20, after: PageId? }

fn serve(caller: SignedIn<Text>, request: Request, wanted: Wanted) -> Response {
  database.write(request, caller, (state, tx) => {
    id = tx.new_id()
    page = compose(state, tx, wanted, draft.toss_coins(wanted.size))
    state.pages.insert((tx.user_id, id), Private(tx.user_id, page))
    if page.trial is some(trial) and not page.lineup.picks.is_empty() {
      key = (trial, tx.user_id)
      if not state.participants.has(key) { state.participants.insert(key, tx.now) }
    }

    Created(view(state, tx.members, id, page)).respond()
  })
}

fn compose(state: State, tx: Tx, wanted: Wanted, coins: [Side]) -> Page {
  shown = shown_in_scroll(state, access.writer_for(tx), wanted.after)
  offered = candidates.for_reader(state, tx.user_id, tx.now).filter(it => not shown.has(it.post))
  current = state.ranking(state.current_ranking).order(offered)
  enrolled = trial_for(state, tx.user_id)

  // Outside a trial the current ranking takes both sides' turns, so the page is in its order.
  proposed = if enrolled is some((_, trial)) {
    state.ranking(trial.proposed).order(offered)
  } else {
    copy current
  }

  Page {
    served_at: tx.now,
    previous: wanted.after,
    trial: enrolled.map(((id, _)) => id),
    lineup: draft.draft(current, proposed, wanted.size, coins),
  }
}

// Returns the running trial, if the reader is in it.
fn trial_for(state: State, reader: MemberId) -> (TrialId, Trial)? {
  (id, trial) = try state.running_trial()
  if enrollment.includes(id, trial.percent, reader) { (id, trial) } else { none }
}

// Enough to reach the end of a feed one post at a time, and then be sent an empty page.
const longest_scroll = candidates.window + 1

// Returns the posts on the page `last`, and on those that the reader scrolled through to reach it.
fn shown_in_scroll(state: State, viewer: access.Viewer, last: PageId?) -> Set<PostId> {
  var shown = Set<PostId>(), next = copy last
  for _ in 0..longest_scroll {
    page = access.page(state, viewer, next else return shown)
    for pick in page.lineup.picks { shown.add(pick.post) }
    next = page.previous
  }

  fail error.conflict("this scroll is too long, so start another", code: "scroll_too_long")
}

fn show(caller: SignedIn<Text>, request: Request, id: Str) -> PageView {
  // A page that the caller knows of was served before this, so its authors are here.
  everyone = database.members()
  database.read(request, state => {
    view(state, everyone, id, access.page(state, access.viewer_for(caller), id))
  })
}

fn forget(edit state: State, edit _tx: Tx, expired: (MemberId, PageId)) {
  state.pages.remove(expired)
}
