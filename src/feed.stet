// The routes that serve a reader's pages. Each page is saved before it's sent, and never changes.
import json { Json }
import server/http { Created, Reply, Request, Response, SignedIn }
import server/members
import server/private_rows { Private }
import server/saved_state { Tx }
import server/verbs { Verbs }
import ./access
import ./draft { AuthorLimit, Side }
import ./enrollment
import ./page_view { PageView, view_saved }
import ./ranking { Candidate }
import ./room { StoreMemory }
import ./schedule
import ./scroll
import ./state { database, MemberId, Page, PageId, State, Trial, TrialId }

pub fn add_routes(edit router: http.Router<Text>) {
  router.write("POST /pages", serve)
  router.read("GET /pages/:id", show)
}

type PageSize = Int where 1 <= it <= 50
type PerAuthor = Int where 1 <= it <= 50

// `after` is the page that the reader is scrolling on from. No page is longer than 50, so a
// `per_author` of that is no limit.
data PageQuery is http.Query { size: PageSize = 20, per_author: PerAuthor = 50, after: PageId? }

// What the store keeps for a retry. The reply itself would be a copy of up to 50 posts.
data Receipt is Json { id: PageId }

spec fn is_receipt_for(response: Response, id: PageId) -> Bool {
  response.bytes() is some(body) and json.means(json.unmarked(body), Receipt { id })
}

fn serve(caller: SignedIn<Text>, request: Request, query: PageQuery) -> Response {
  // The reply is made for the caller, and for the page on the receipt that the store returns.
  // That's the one from the change below, or for a retry, from the first request's. A proof can't
  // see through `write`, so it takes that on trust.
  claim before reply_with_new(_, _, viewer, id) {
    viewer.id() == caller.id
      and any saved_state.Database<State>.write returned kept { is_receipt_for(kept, id) }
  }

  // That reply is the one that's sent.
  claim if succeeds {
    any reply_with_new returned reply {
      identical(result, reply) or identical(result, reply.as_repeat())
    }
  }

  room.pace_page()
  memory = room.store_memory()
  kept = database.write(request, caller, (state, tx) => {
    // The receipt is for the page that this change saved, as it was asked for.
    claim if succeeds {
      last add_page(_, _, asked, _) returned id and asked == query and is_receipt_for(result, id)
    }

    schedule.catch_up(edit state, edit tx)
    prove state.is_on_schedule(tx.now)
    Created(Receipt { id: add_page(edit state, edit tx, query, memory) }).respond()
  })

  receipt = json.decode<Receipt>(kept.bytes() else panic("a receipt has no secret"))
  (everyone, viewer) = (database.members(), access.viewer_for(caller))
  reply = database.read(request, state => reply_with_new(state, everyone, viewer, receipt.id))
  if kept.is_repeat { reply.as_repeat() } else { reply }
}

fn reply_with_new(
  state: State,
  everyone: members.Members,
  viewer: access.Viewer,
  id: PageId,
) -> Response {
  // The reply's JSON has the posts of the page that's saved under its id.
  claim if succeeds {
    state.saved_page(viewer.id(), id) is some(page)
      and last view_saved returned sent
      and sent.id == id
      and sent.shows(page, state, everyone)
      and result.bytes() is some(body)
      and json.spells(body, sent)
  }

  // The reply has nothing but that page's view, not even a header, so privacy.stet covers it.
  claim if succeeds {
    last view_saved returned sent and identical(result, http.json_of(201, sent))
  }

  Created(view_saved(state, everyone, viewer, id)).respond()
}

fn add_page(edit state: State, edit tx: Tx, query: PageQuery, memory: StoreMemory) -> PageId {
  // The page is composed as it was asked for, from all that's on offer, with coins tossed for it.
  claim before compose(_, _, asked, offered, coins, _) {
    asked == query
      and last scroll.on_offer returned found
      and found == offered
      and last draft.toss_coins returned tossed
      and tossed == coins
  }

  // That page is saved under the id that's returned.
  claim if succeeds {
    last compose returned page and state.saved_page(tx.user_id, result) == page
  }

  // A reader in the running trial gets a blended page, unless there's no room to count them.
  claim if succeeds
      and (old state).running_trial() is some((id, trial))
      and enrollment.includes(id, trial.percent, tx.user_id) {
    (state.saved_page(tx.user_id, result)?.trial == id)
      == (room.can_count_reader(old state, memory)
        or (old state).participants.has((id, tx.user_id)))
  }

  claim if succeeds and (old state).counts_every_credit() { state.counts_every_credit() }
  claim if succeeds and (old state).keeps_its_readers() { state.keeps_its_readers() }
  claim identical(state.trials, old state.trials) and tx.now == old tx.now
  claim if (old state).is_on_schedule(tx.now) { state.is_on_schedule(tx.now) }

  id = tx.new_id()
  enrolled = trial_for(state, tx.user_id, memory)
  offered = scroll.on_offer(state, tx, query.after)
  page = compose(state, tx, query, offered, draft.toss_coins(query.size), enrolled)
  state.pages.insert((tx.user_id, id), Private(tx.user_id, page))
  if page.trial is some(trial) and not page.lineup.picks.is_empty() {
    key = (trial, tx.user_id)
    if not state.participants.has(key) { state.participants.insert(key, tx.now) }
  }

  id
}

fn limit_for(query: PageQuery, offered: [Candidate]) -> AuthorLimit {
  // It's the limit that was asked for, and each post has the author that it was offered with.
  claim result.per_author == query.per_author
  claim every candidate in offered {
    any same in offered {
      same.post == candidate.post and result.authors.get(candidate.post) == same.author
    }
  }

  AuthorLimit { per_author: query.per_author, authors: Map.of(offered, it => (it.post, it.author)) }
}

// Whether each of that side's picks is the first post in `order` that fits below the higher ones.
spec fn picks_in_order(page: Page, side: Side, order: [Text], limit: AuthorLimit) -> Bool {
  picks = page.lineup.picks
  every place, pick in picks {
    if pick.picker == side {
      draft.best_left(order, picks[..place], limit) == some(pick.post)
    }
  }
}

fn compose(
  state: State,
  tx: Tx,
  query: PageQuery,
  offered: [Candidate],
  coins: [Side],
  enrolled: (TrialId, Trial)?,
) -> Page {
  proved require if enrolled is some((id, trial)) { state.trials.row(id) == trial }

  spec asked = limit_for(query, offered)
  spec by_current = state.ranking(state.current_ranking).order(offered)

  // The page is marked with the trial that it's blended for.
  claim result.trial == enrolled.map(((id, _)) => id)

  // Each side picks by its own ranking. Outside a trial, both pick by the current one.
  claim picks_in_order(result, :current, by_current, asked)
  claim if result.trial is some(id) {
    state.trials.row(id) is some(trial)
      and picks_in_order(result, :proposed, state.ranking(trial.proposed).order(offered), asked)
  } else {
    picks_in_order(result, :proposed, by_current, asked)
  }

  // The coins say who picks first in each round.
  claim every place, pick in result.lineup.picks {
    (pick.picker == coins[place / 2]) == (place % 2 == 0)
  }

  // The page has as many posts as were asked for, or else no other on offer would fit.
  claim result.lineup.picks.size <= query.size
  claim result.lineup.picks.size == query.size
    or every candidate in offered { not asked.fits(candidate.post, result.lineup.picks) }

  // No author has more posts on it than were asked for.
  claim every author: Text {
    asked.posts_by(author, result.lineup.picks) <= query.per_author
  }

  // A limit never ends a scroll early, and without one, a short page is the end.
  claim result.lineup.picks.is_empty() == offered.is_empty()
  claim if result.lineup.picks.size < query.size <= query.per_author {
    every candidate in offered { draft.is_taken(result.lineup.picks, candidate.post) }
  }

  current = state.ranking(state.current_ranking).order(offered)

  // Outside a trial the current ranking takes both sides' turns, so the page is in its order.
  proposed = if enrolled is some((_, trial)) {
    state.ranking(trial.proposed).order(offered)
  } else {
    copy current
  }

  Page {
    served_at: tx.now,
    previous: query.after,
    trial: enrolled.map(((id, _)) => id),
    lineup: draft.draft(current, proposed, query.size, limit_for(query, offered), coins),
  }
}

// Returns the running trial, if the reader is in it, and is counted or there's room to count them.
fn trial_for(state: State, reader: MemberId, memory: StoreMemory) -> (TrialId, Trial)? {
  (id, trial) = try state.running_trial()
  if not room.can_count_reader(state, memory) and not state.participants.has((id, reader)) {
    return none
  }

  if enrollment.includes(id, trial.percent, reader) { (id, trial) } else { none }
}

fn show(caller: SignedIn<Text>, request: Request, id: Str) -> PageView {
  // A page that the caller knows of was served before this, so its authors are here.
  everyone = database.members()
  viewer = access.viewer_for(caller)
  database.read(request, state => view_saved(state, everyone, viewer, id))
}
