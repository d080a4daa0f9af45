// The change that adds a page. It gathers what `compose` needs, saves the page, and counts its
// reader in the trial.
import server/private_rows { Private }
import server/saved_state { Tx }
import ./compose { compose, PageQuery }
import ./draft
import ./enrollment
import ./room { StoreMemory }
import ./scroll
import ./state { MemberId, PageId, State, TrialId }
import ./trial { Trial }

pub fn add_page(edit state: State, edit tx: Tx, query: PageQuery, memory: StoreMemory) -> PageId {
  // The page is composed as it was asked for, from all that's on offer, with coins tossed for it.
  claim before compose(_, _, asked, offered, coins, _) {
    asked == query
      and last scroll.on_offer returned found
      and found == offered
      and last draft.toss_coins returned tossed
      and tossed == coins
  }

  // That page is saved under the id that's returned.
  claim if succeeds {
    last compose returned page and state.saved_page(tx.user_id, result) == page
  }

  // A reader in the running trial gets a blended page, unless there's no room to count them.
  claim if succeeds
      and (old state).running_trial() is some((id, trial))
      and enrollment.includes(id, trial.percent, tx.user_id) {
    (state.saved_page(tx.user_id, result)?.trial == id)
      == (room.can_count_reader(old state, memory)
        or (old state).participants.has((id, tx.user_id)))
  }

  claim if succeeds and (old state).counts_every_credit() { state.counts_every_credit() }
  claim if succeeds and (old state).keeps_its_readers() { state.keeps_its_readers() }
  claim identical(state.trials, old state.trials) and tx.now == old tx.now
  claim if (old state).is_on_schedule(tx.now) { state.is_on_schedule(tx.now) }

  id = tx.new_id()
  enrolled = trial_for(state, tx.user_id, memory)
  offered = scroll.on_offer(state, tx, query.after)
  page = compose(state, tx, query, offered, draft.toss_coins(query.size), enrolled)
  state.pages.insert((tx.user_id, id), Private(tx.user_id, page))
  if page.trial is some(trial) and not page.lineup.picks.is_empty() {
    key = (trial, tx.user_id)
    if not state.participants.has(key) { state.participants.insert(key, tx.now) }
  }

  id
}

// Returns the running trial, if the reader is in it, and is counted or there's room to count them.
fn trial_for(state: State, reader: MemberId, memory: StoreMemory) -> (TrialId, Trial)? {
  (id, trial) = try state.running_trial()
  if not room.can_count_reader(state, memory) and not state.participants.has((id, reader)) {
    return none
  }

  if enrollment.includes(id, trial.percent, reader) { (id, trial) } else { none }
}
