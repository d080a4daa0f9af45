// The route for reacting to a post. It names the page that the post was seen on, because the same
// post may be on several of a reader's pages, picked by a different ranking on each.
import error
import server/http { Request, Response, SignedIn }
import server/saved_state { Tx }
import server/verbs { Verbs }
import ./access
import ./draft { Side }
import ./room
import ./schedule
import ./state {
  Credit, database, MemberId, PageId, PostId, Reaction, State, votes_follow_reactions,
}

pub fn add_routes(edit router: http.Router<Text>) {
  router.write("PUT /pages/:id/reactions/:post", add)
}

fn add(caller: SignedIn<Text>, request: Request, id: Str, post: Str) -> Response {
  database.write(request, caller, (state, tx) => {
    schedule.catch_up(edit state, edit tx)
    save(edit state, tx, id, post)
    http.empty(204)
  })
}

fn save(edit state: State, tx: Tx, id: PageId, post: PostId) {
  // A member can react to any post on an unexpired page of their own, and to nothing else. Only a
  // new reaction needs room.
  spec named = (old state).unexpired_page(tx.user_id, id, tx.now)
  claim succeeds
    == (named is some(served)
      and draft.is_taken(served.lineup.picks, post)
      and (room.rows_have_room(old state) or (old state).reactions.has((tx.user_id, post))))

  // Their first reaction to a post is saved with the page that they named, which by the rules
  // decides its credit. Another changes nothing, whichever page it names.
  claim if (old state).reactions.has((tx.user_id, post)) {
    identical(state, old state)
  } else if succeeds {
    state.reactions.row((tx.user_id, post))?.page == id
  }

  claim votes_follow_reactions(old state, state, tx.user_id)

  page = access.page(state, access.writer_for(tx), id)
  side = page.lineup.picker_of(post) else fail error.not_found("that post isn't on the page")
  credit = page.trial.map(trial => Credit { trial, side })

  key = (tx.user_id, post)
  if not state.reactions.has(key) {
    room.check(state)
    insert(edit state, tx.user_id, post, Reaction {
      author: state.post(post).author,
      page: id,
      credit,
    })
  }
}

// Saves a new reaction, and keeps a planned trial's votes in step with it.
fn insert(edit state: State, reader: MemberId, post: PostId, reaction: Reaction) {
  claim votes_follow_reactions(old state, state, reader)

  spec was = state
  state.reactions.insert((reader, post), reaction)
  prove every id: Text {
    every picker: Side { gains_credit(was, state, reader, reaction, id, picker) }
  } by {
    counts_new_credit(was, state, reader, post, reaction, id, picker)
  }

  Credit { trial, side } = reaction.credit else return
  if state.trials.get(trial)?.plan is none { return }

  lead = state.credited(trial, reader, :proposed) - state.credited(trial, reader, :current)
  var votes = state.votes_in(trial)
  match (side, lead) {
    (:proposed, 1) => votes.wins += 1
    (:proposed, 0) => votes.losses -= 1
    (:current, 0) => votes.wins -= 1
    (:current, -1) => votes.losses += 1
    else => return
  }

  state.votes.put(trial, votes)
}

// That side's count for the reader went up by one if the reaction is its credit, and else stayed.
spec fn gains_credit(
  was: State,
  state: State,
  reader: MemberId,
  reaction: Reaction,
  trial: Text,
  side: Side,
) -> Bool {
  gain = Int(reaction.credit == Credit { trial, side })
  state.saved_credits(trial, reader, side)
    == min(was.saved_credits(trial, reader, side) + gain, 1 << 50)
}

proof fn counts_new_credit(
  was: State,
  state: State,
  reader: MemberId,
  post: PostId,
  reaction: Reaction,
  trial: Text,
  side: Side,
) {
  require state.reactions.differs_only_at(was.reactions, (reader, post))
  require was.reactions.row((reader, post)) is none
  require identical(state.reactions.row((reader, post)), some(reaction))
  claim gains_credit(was, state, reader, reaction, trial, side)

  (before, after) = (was.earned(trial, reader, side), state.earned(trial, reader, side))
  if reaction.credit == (Credit { trial, side }) {
    prove after == before.with_entry((reader, post), reaction)
    prove after.size() == before.size() + 1
  } else {
    prove after == before
  }
}
