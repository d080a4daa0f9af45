// The rules that every change to the stored data follows. Each has a test in state.tests.
part of state

pub State is saved_state.Stored {
  keeps_members = true

  // This runs after every change, whichever route or job made it. If a rule is broken, nothing is
  // saved. The rules that have a `proved require` are also proved of every route and job.
  fn rules(before: State, after: State, edit tx: Tx) {
    // A new table won't compile until it's listed here. If members can add to it, and it's in
    // memory, it belongs in `room.bytes_in_rows` too.
    State {
      posts,
      timelines: _,
      follows,
      rankings: _,
      current_ranking: _,
      trials: _,
      participants: _,
      votes: _,
      pages,
      reactions: _,
      first_passwords: _,
      room: _,
    } = after

    kept_posts = tx.keeps_rule(
      "a post is added by its author, and never changes",
      posts.all_changes(before.posts, (_, old_post, new_post) => {
        old_post is none and new_post is some(post) and post.author == tx.user_id
      }),
    )
    proved require kept_posts

    kept_timelines = tx.keeps_rule(
      "a post is in its author's timeline with its time, and nothing else is",
      timelines_match_posts(before, after),
    )
    proved require kept_timelines

    kept_follows = tx.keeps_rule(
      "only a member chooses whom they follow",
      follows.all_changes(before.follows, ((reader, _), _, _) => reader == tx.user_id),
    )
    proved require kept_follows

    kept_trials = tx.keeps_rule(
      "a trial is only widened, ended and given a verdict, and then never changes",
      trials_only_widen(before, after),
    )
    proved require kept_trials

    kept_participants = tx.keeps_rule(
      "a reader joins a trial by their own request, and is never dropped",
      participants_stay(before, after, tx),
    )
    proved require kept_participants

    kept_counted = tx.keeps_rule(
      "a reader who is served blended posts is in the trial's report",
      served_readers_count(before, after),
    )
    proved require kept_counted

    kept_pages = tx.keeps_rule(
      "a page is added for its reader, and is never edited",
      pages_stay(before, after, tx),
    )
    proved require kept_pages

    kept_enrolled = tx.keeps_rule(
      "a page is only blended for a reader in the running trial, and always once they're counted",
      pages_follow_enrollment(before, after),
    )
    proved require kept_enrolled

    kept_reactions = tx.keeps_rule(
      "a reaction is added by its reader, and never changes",
      reactions_stay(before, after, tx),
    )
    proved require kept_reactions

    kept_credits = tx.keeps_rule(
      "a reaction is credited to its post's picker on a page that its reader was served",
      credits_match_pages(before, after),
    )
    proved require kept_credits

    kept_deadline = tx.keeps_rule(
      "a reaction is made before its page expires",
      reactions_are_in_time(before, after, tx),
    )
    proved require kept_deadline

    is_manager = tx.role >= manager_role
    kept_rankings = tx.keeps_rule(
      "a ranking is added by a manager, and never changes",
      rankings_stay(before, after, is_manager),
    )
    proved require kept_rankings

    kept_current = tx.keeps_rule(
      "only a manager changes the current ranking, to one that exists, or a verdict that adopts",
      after.current_ranking == before.current_ranking
        or (is_manager and after.has_ranking(after.current_ranking))
        or is_adoption(before, after),
    )
    proved require kept_current

    kept_managed = tx.keeps_rule(
      "only a manager starts a trial, and only a manager or its plan changes it",
      is_manager or trials_follow_plans(before, after, tx),
    )
    proved require kept_managed

    kept_schedule = tx.keeps_rule(
      "a page isn't served until a plan has taken the steps and the end that are due",
      pages_follow_plan(before, after, tx),
    )
    proved require kept_schedule

    kept_verdicts = tx.keeps_rule(
      "a verdict follows from its plan and the votes, unless a manager stops the trial before it",
      verdicts_follow_plans(before, after, tx),
    )
    proved require kept_verdicts

    kept_adoptions = tx.keeps_rule(
      "a verdict only adopts a winner that its plan says to, which becomes current with it",
      only_winners_are_adopted(before, after, is_manager),
    )
    proved require kept_adoptions

    kept_cutoff = tx.keeps_rule(
      "a reaction isn't saved until a verdict that's due has been reached",
      after.reactions.all_changes(before.reactions, (_, _, _) => not owes_verdict(after, tx.now)),
    )
    proved require kept_cutoff

    // A start has to take the rows that are there, whatever room it has.
    kept_room = tx.keeps_rule(
      "nobody adds to memory once the rows have had their share of it",
      tx.user_id == ""
        or (after.room.bytes == before.room.bytes
          and (room.rows_have_room(before)
            or room.bytes_in_rows(after) <= room.bytes_in_rows(before))),
    )
    proved require kept_room

    // Otherwise a manager could appoint a second account, which would outlast their dismissal.
    tx.guard_rule(
      "only the first manager appoints or dismisses managers",
      tx.members.new_roles().is_empty() or tx.role >= first_manager_role,
    )

    // A proof doesn't know that the job which removes pages is only given those that are due.
    tx.guard_rule(
      "a page is kept until it expires",
      pages.all_old_rows(before.pages, page => tx.now >= inspect(page).served_at + page_lifetime),
    )

    if after.open_trial() is some((_, trial)) {
      is_current = trial.current == after.current_ranking
      tx.guard_rule("an open trial is against the current ranking", is_current)
    }

    guard_quotas(after, edit tx)

    // Only tests can skip the proof, by a limit in package.stet.
    if not tx.skips_proof {
      proved require if before.counts_every_credit() { after.counts_every_credit() }
      proved require if before.keeps_its_readers() { after.keeps_its_readers() }
      proved require if before.has_fair_verdicts() { after.has_fair_verdicts() }
      proved require votes_follow_reactions(before, after, tx.user_id)
    }
  }
}

// These three are about all of the rows, and not one change. They hold of a new store, and every
// change keeps them.
pub proof fn new_state_is_valid() {
  claim State {}.counts_every_credit() and State {}.keeps_its_readers()
  claim State {}.has_fair_verdicts()
}

// No credit is lost: whoever has earned one in a trial, or has a page on which they could, is one
// of the readers that its report counts.
pub spec fn State.counts_every_credit(self) -> Bool {
  every reader: MemberId {
    every post: PostId {
      if @reactions.row((reader, post))?.credit is some(credit) {
        @participants.has((credit.trial, reader))
      }
    }
      and every id: PageId {
        if @saved_page(reader, id) is some(page) and page.trial is some(trial) {
          page.lineup.picks.is_empty() or @participants.has((trial, reader))
        }
      }
  }
}

// Nobody falls out of a trial: each reader that it has ever counted is within its present share.
pub spec fn State.keeps_its_readers(self) -> Bool {
  every id: TrialId {
    every reader: MemberId {
      if @participants.has((id, reader)) {
        @trials.row(id) is some(trial)
          and if enrollment.includes(id, trial.percent, reader) returns is_in { is_in }
      }
    }
  }
}

// A running trial has taken its plan's steps that are due, and its end is still to come.
pub spec fn State.is_on_schedule(self, now: Moment) -> Bool {
  (_, trial) = @running_trial() else return true
  plan = trial.plan else return true
  now < trial.time_at(plan.seconds)
    and plan.steps.all(step => now < trial.time_at(step.at) or trial.percent >= step.percent)
}

// Unless it was stopped, a planned trial that has ended had its full run. One that adopted its
// proposal had enough votes too, and led by more than one.
spec fn State.has_fair_verdicts(self) -> Bool {
  every id: TrialId {
    if @trials.row(id) is some(trial) and trial.plan is some(plan) {
      had_full_run = trial.ended_at == trial.started_at + 1s * plan.seconds
      is_running = trial.ended_at is none and trial.verdict is none
      (is_running or had_full_run or trial.verdict?.result == :stopped)
        and if trial.verdict is some(given) and given.adopted {
          had_full_run
            and given.tally.wins + given.tally.losses >= plan.min_votes
            and given.tally.wins > given.tally.losses + 1
        }
    }
  }
}

// A planned trial's votes move just as the preference of the member who made the change does, by
// their saved reactions. Nobody else's reactions can have changed. The store counts up to 1 << 50.
pub spec fn votes_follow_reactions(before: State, after: State, member: MemberId) -> Bool {
  every id: TrialId {
    (was, votes) = (before.votes_in(id), after.votes_in(id))
    (old_lead, lead) = (before.lead(id, member), after.lead(id, member))
    if before.trials.row(id)?.plan is none {
      votes == was
    } else if before.reactions.contents().size() < 1 << 50 {
      votes.wins - was.wins == Int(lead > 0) - Int(old_lead > 0)
        and votes.losses - was.losses == Int(lead < 0) - Int(old_lead < 0)
    }
  }
}

fn timelines_match_posts(before: State, after: State) -> Bool {
  has_new_posts = after.posts.all_changes(before.posts, (id, _, new_post) => {
    post = new_post else return true
    after.timelines.has((post.author, id))
  })

  has_new_posts and after.timelines.all_changes(before.timelines, ((author, id), _, new_time) => {
    post = after.posts.get(id) else return false
    post.author == author and new_time == post.posted_at
  })
}

fn trials_only_widen(before: State, after: State) -> Bool {
  after.trials.all_changes(before.trials, (_, old_trial, new_trial) => {
    was = old_trial else return true
    trial = new_trial else return false
    Trial { percent, ended_at, verdict, .. } = trial
    percent >= was.percent
      and (was.ended_at is none or (ended_at == was.ended_at and percent == was.percent))
      and (verdict == was.verdict or was.is_undecided())
      and trial == Trial { ..was, percent, ended_at, verdict }
  })
}

fn trials_follow_plans(before: State, after: State, tx: Tx) -> Bool {
  after.trials.all_changes(before.trials, (_, old_trial, new_trial) => {
    was = old_trial else return false
    trial = new_trial else return false
    plan = was.plan else return false
    is_step = plan.steps.any(it => it.percent == trial.percent and was.time_at(it.at) <= tx.now)
    end = was.time_at(plan.seconds)
    (trial.percent == was.percent or is_step)
      and (trial.ended_at == was.ended_at or (trial.ended_at == end and end <= tx.now))
  })
}

fn verdicts_follow_plans(before: State, after: State, tx: Tx) -> Bool {
  after.trials.all_changes(before.trials, (id, old_trial, new_trial) => {
    trial = new_trial else return true
    given = trial.verdict else return true
    if old_trial?.verdict is not none { return true }

    plan = trial.plan else return false
    due = trial.time_at(plan.seconds + plan.grace)
    is_timely = if given.result == :stopped {
      tx.role >= manager_role and given.decided_at == tx.now and tx.now < due
    } else {
      given.decided_at == due and due <= tx.now
    }

    tally = given.tally
    is_timely
      and trial.ended_at is not none
      and (given.result == :stopped or given.result == result_of(tally, plan.min_votes))
      and before.votes_in(id) == Votes { wins: tally.wins, losses: tally.losses }
      and before.participants.count_under(id) == tally.wins + tally.losses + tally.ties
  })
}

// A manager's request may reach a verdict that's late, and then choose another ranking.
fn only_winners_are_adopted(before: State, after: State, is_manager: Bool) -> Bool {
  after.trials.all_changes(before.trials, (_, old_trial, new_trial) => {
    trial = new_trial else return true
    given = trial.verdict else return true
    if old_trial?.verdict is not none or not given.adopted { return true }

    given.result == :proposed
      and trial.plan?.adopt == true
      and (is_manager or after.current_ranking == trial.proposed)
  })
}

fn is_adoption(before: State, after: State) -> Bool {
  (id, was) = before.open_trial() else return false
  trial = after.trials.get(id) else return false
  was.verdict is none and trial.verdict?.adopted == true and after.current_ranking == was.proposed
}

fn owes_verdict(state: State, now: Moment) -> Bool {
  (_, trial) = state.open_trial() else return false
  plan = trial.plan else return false
  trial.verdict is none and trial.time_at(plan.seconds + plan.grace) <= now
}

fn participants_stay(before: State, after: State, tx: Tx) -> Bool {
  after.participants.all_changes(before.participants, ((_, reader), old_row, _) => {
    old_row is none and reader == tx.user_id
  })
}

fn served_readers_count(before: State, after: State) -> Bool {
  after.pages.all_changes(before.pages, ((reader, _), _, new_page) => {
    page = inspect(new_page else return true)
    trial = page.trial else return true
    page.lineup.picks.is_empty() or after.participants.has((trial, reader))
  })
}

fn pages_stay(before: State, after: State, tx: Tx) -> Bool {
  after.pages.all_changes(before.pages, ((reader, _), old_page, new_page) => {
    page = new_page else return true
    old_page is none and reader == tx.user_id and page.owner == reader
  })
}

fn pages_follow_enrollment(before: State, after: State) -> Bool {
  after.pages.all_changes(before.pages, ((reader, _), _, new_page) => {
    page = inspect(new_page else return true)
    (id, trial) = after.running_trial() else return page.trial is none
    if not enrollment.includes(id, trial.percent, reader) { return page.trial is none }
    page.trial == id or (page.trial is none and not after.participants.has((id, reader)))
  })
}

fn pages_follow_plan(before: State, after: State, tx: Tx) -> Bool {
  after.pages.all_changes(before.pages, (_, _, new_page) => {
    if new_page is none { return true }
    (_, trial) = after.running_trial() else return true
    plan = trial.plan else return true
    tx.now < trial.time_at(plan.seconds)
      and plan.steps.all(step => tx.now < trial.time_at(step.at) or trial.percent >= step.percent)
  })
}

fn reactions_stay(before: State, after: State, tx: Tx) -> Bool {
  after.reactions.all_changes(before.reactions, ((reader, _), old_reaction, _) => {
    old_reaction is none and reader == tx.user_id
  })
}

fn credits_match_pages(before: State, after: State) -> Bool {
  after.reactions.all_changes(before.reactions, ((reader, post), _, new_reaction) => {
    reaction = new_reaction else return true
    page = inspect(before.pages.get((reader, reaction.page)) else return false)
    page.lineup.picks.any(pick => {
      pick.post == post
        and reaction.credit == page.trial.map(trial => Credit { trial, side: pick.picker })
    })
  })
}

fn reactions_are_in_time(before: State, after: State, tx: Tx) -> Bool {
  after.reactions.all_changes(before.reactions, ((reader, _), _, new_reaction) => {
    reaction = new_reaction else return true
    page = inspect(before.pages.get((reader, reaction.page)) else return false)
    tx.now < page.served_at + page_lifetime
  })
}

// Only for the rules, which look at any reader's pages.
fn inspect(stored: Private<Page>) -> Page {
  stored.read(private_rows.read_as(stored.owner)) else panic("a page's owner can read it")
}

fn rankings_stay(before: State, after: State, is_manager: Bool) -> Bool {
  after.rankings.all_changes(before.rankings, (_, old_ranking, _) => {
    old_ranking is none and is_manager
  })
}

// A request may break these, and then gets 409 and the message. A member only adds their own rows,
// so it's enough to count the caller's.
fn guard_quotas(after: State, edit tx: Tx) {
  tx.guard_rule(
    "a member has at most 50,000 posts",
    after.timelines.count_under(tx.user_id) <= 50_000,
    message: "You have too many posts.",
  )

  tx.guard_rule(
    "a member follows at most 5,000 others",
    after.follows.count_under(tx.user_id) <= 5_000,
    message: "You follow too many members.",
  )

  tx.guard_rule(
    "a member has at most 10,000 pages",
    after.pages.count_under(tx.user_id) <= 10_000,
    message: "You have opened too many pages this week.",
  )

  tx.guard_rule(
    "a member has at most 250,000 reactions",
    after.reactions.count_under(tx.user_id) <= 250_000,
    message: "You have too many reactions.",
  )

  tx.guard_rule(
    "there are at most 10,000 rankings",
    after.rankings.size() <= 10_000,
    message: "There are too many rankings.",
  )
}
