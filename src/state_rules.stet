// The rules that every change to the stored data follows. Those on one subject are in its
// rules_on_ file, and those that span the tables are here. state.tests breaks each, in this order.
part of state

pub State is saved_state.Stored {
  keeps_members = true

  // This runs after every change, whichever route or job made it. If a rule is broken, nothing is
  // saved. The rules that have a `proved require` are also proved of every route and job.
  fn rules(before: State, after: State, edit tx: Tx) {
    // A new table won't compile until it's listed here. If members can add to it, and it's in
    // memory, it belongs in `room.bytes_in_rows` too.
    State {
      posts: _,
      timelines: _,
      follows: _,
      rankings: _,
      current_ranking: _,
      trials: _,
      participants: _,
      votes: _,
      pages: _,
      reactions: _,
      first_passwords: _,
      room: _,
    } = after

    keep_member_rules(before, after, edit tx)
    keep_page_rules(before, after, edit tx)
    keep_reaction_rules(before, after, edit tx)
    keep_trial_rules(before, after, edit tx)
    keep_to_share(before, after, edit tx)
    guard_quotas(after, edit tx)

    // Only tests can skip the proof, by a limit in package.stet.
    if not tx.skips_proof {
      proved require votes_follow_reactions(before, after, tx.user_id)
      proved require if before.counts_every_credit() { after.counts_every_credit() }
      proved require if before.keeps_its_readers() { after.keeps_its_readers() }
      proved require if before.has_fair_verdicts() { after.has_fair_verdicts() }
    }
  }
}

fn keep_to_share(before: State, after: State, edit tx: Tx) {
  // A start has to take the rows that are there, whatever room it has.
  kept_room = tx.keeps_rule(
    "nobody adds to memory once the rows have had their share of it",
    tx.user_id == ""
      or (after.room.bytes == before.room.bytes
        and (room.rows_have_room(before)
          or room.bytes_in_rows(after) <= room.bytes_in_rows(before))),
  )
  proved require kept_room
}

// A request may break these, and then gets 409 and the message. A member only adds their own rows,
// so it's enough to count the caller's.
fn guard_quotas(after: State, edit tx: Tx) {
  tx.guard_rule(
    "a member has at most 50,000 posts",
    after.timelines.count_under(tx.user_id) <= 50_000,
    message: "You have too many posts.",
  )

  tx.guard_rule(
    "a member follows at most 5,000 others",
    after.follows.count_under(tx.user_id) <= 5_000,
    message: "You follow too many members.",
  )

  tx.guard_rule(
    "a member has at most 10,000 pages",
    after.pages.count_under(tx.user_id) <= 10_000,
    message: "You have opened too many pages this week.",
  )

  tx.guard_rule(
    "a member has at most 250,000 reactions",
    after.reactions.count_under(tx.user_id) <= 250_000,
    message: "You have too many reactions.",
  )

  tx.guard_rule(
    "there are at most 10,000 rankings",
    after.rankings.size() <= 10_000,
    message: "There are too many rankings.",
  )
}

// A planned trial's votes move just as the preference of the member who made the change does, by
// their saved reactions. Nobody else's reactions can have changed. The store counts up to 1 << 50.
pub spec fn votes_follow_reactions(before: State, after: State, member: MemberId) -> Bool {
  every id: TrialId {
    (was, votes) = (before.votes_in(id), after.votes_in(id))
    (old_lead, lead) = (before.lead(id, member), after.lead(id, member))
    if before.trials.row(id)?.plan is none {
      votes == was
    } else if before.reactions.contents().size() < 1 << 50 {
      votes.wins - was.wins == Int(lead > 0) - Int(old_lead > 0)
        and votes.losses - was.losses == Int(lead < 0) - Int(old_lead < 0)
    }
  }
}

// The three facts below are about all of the rows, and not one change. They hold of a new store,
// and every change keeps them.
pub proof fn new_state_is_valid() {
  claim State {}.counts_every_credit() and State {}.keeps_its_readers()
  claim State {}.has_fair_verdicts()
}

// No credit is lost: whoever has earned one in a trial, or has a page on which they could, is one
// of the readers that its report counts.
pub spec fn State.counts_every_credit(self) -> Bool {
  every reader: MemberId {
    every post: PostId {
      if @reactions.row((reader, post))?.credit is some(credit) {
        @participants.has((credit.trial, reader))
      }
    }
      and every id: PageId {
        if @saved_page(reader, id) is some(page) and page.trial is some(trial) {
          page.lineup.picks.is_empty() or @participants.has((trial, reader))
        }
      }
  }
}

// Nobody falls out of a trial: each reader that it has ever counted is within its present share.
pub spec fn State.keeps_its_readers(self) -> Bool {
  every id: TrialId {
    every reader: MemberId {
      if @participants.has((id, reader)) {
        @trials.row(id) is some(trial)
          and if enrollment.includes(id, trial.percent, reader) returns is_in { is_in }
      }
    }
  }
}

// Unless it was stopped, a planned trial that has ended had its full run. One that adopted its
// proposal had enough votes too, and led by more than one.
spec fn State.has_fair_verdicts(self) -> Bool {
  every id: TrialId {
    if @trials.row(id) is some(trial) and trial.plan is some(plan) {
      had_full_run = trial.ended_at == trial.started_at + 1s * plan.seconds
      is_running = trial.ended_at is none and trial.verdict is none
      (is_running or had_full_run or trial.verdict?.result == :stopped)
        and if trial.verdict is some(given) and given.adopted {
          had_full_run
            and given.tally.wins + given.tally.losses >= plan.min_votes
            and given.tally.wins > given.tally.losses + 1
        }
    }
  }
}
