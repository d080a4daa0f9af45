// The rules on rankings, trials and verdicts. Their helpers follow, in order.
part of state

fn keep_trial_rules(before: State, after: State, edit tx: Tx) {
  is_manager = tx.role >= manager_role
  kept_rankings = tx.keeps_rule(
    "a ranking is added by a manager, and never changes",
    rankings_stay(before, after, is_manager),
  )
  proved require kept_rankings

  kept_current = tx.keeps_rule(
    "only a manager changes the current ranking, to one that exists, or a verdict that adopts",
    after.current_ranking == before.current_ranking
      or (is_manager and after.has_ranking(after.current_ranking))
      or is_adoption(before, after),
  )
  proved require kept_current

  if after.open_trial() is some((_, trial)) {
    is_current = trial.current == after.current_ranking
    tx.guard_rule("an open trial is against the current ranking", is_current)
  }

  kept_trials = tx.keeps_rule(
    "a trial is only widened, ended and given a verdict, and then never changes",
    trials_only_widen(before, after),
  )
  proved require kept_trials

  kept_managed = tx.keeps_rule(
    "only a manager starts a trial, and only a manager or its plan changes it",
    is_manager or trials_follow_plans(before, after, tx),
  )
  proved require kept_managed

  kept_verdicts = tx.keeps_rule(
    "a verdict follows from its plan and the votes, unless a manager stops the trial before it",
    verdicts_follow_plans(before, after, tx),
  )
  proved require kept_verdicts

  kept_adoptions = tx.keeps_rule(
    "a verdict only adopts a winner that its plan says to, which becomes current with it",
    only_winners_are_adopted(before, after, is_manager),
  )
  proved require kept_adoptions
}

fn rankings_stay(before: State, after: State, is_manager: Bool) -> Bool {
  after.rankings.all_changes(before.rankings, (_, old_ranking, _) => {
    old_ranking is none and is_manager
  })
}

fn is_adoption(before: State, after: State) -> Bool {
  (id, was) = before.open_trial() else return false
  trial = after.trials.get(id) else return false
  was.verdict is none and trial.verdict?.adopted == true and after.current_ranking == was.proposed
}

fn trials_only_widen(before: State, after: State) -> Bool {
  after.trials.all_changes(before.trials, (_, old_trial, new_trial) => {
    was = old_trial else return true
    trial = new_trial else return false
    Trial { percent, ended_at, verdict, .. } = trial
    percent >= was.percent
      and (was.ended_at is none or (ended_at == was.ended_at and percent == was.percent))
      and (verdict == was.verdict or was.is_undecided())
      and trial == Trial { ..was, percent, ended_at, verdict }
  })
}

fn trials_follow_plans(before: State, after: State, tx: Tx) -> Bool {
  after.trials.all_changes(before.trials, (_, old_trial, new_trial) => {
    was = old_trial else return false
    trial = new_trial else return false
    plan = was.plan else return false
    is_step = plan.steps.any(it => it.percent == trial.percent and was.time_at(it.at) <= tx.now)
    end = was.time_at(plan.seconds)
    (trial.percent == was.percent or is_step)
      and (trial.ended_at == was.ended_at or (trial.ended_at == end and end <= tx.now))
  })
}

fn verdicts_follow_plans(before: State, after: State, tx: Tx) -> Bool {
  after.trials.all_changes(before.trials, (id, old_trial, new_trial) => {
    trial = new_trial else return true
    given = trial.verdict else return true
    if old_trial?.verdict is not none { return true }

    plan = trial.plan else return false
    due = trial.time_at(plan.seconds + plan.grace)
    is_timely = if given.result == :stopped {
      tx.role >= manager_role and given.decided_at == tx.now and tx.now < due
    } else {
      given.decided_at == due and due <= tx.now
    }

    tally = given.tally
    is_timely
      and trial.ended_at is not none
      and (given.result == :stopped or given.result == result_of(tally, plan.min_votes))
      and before.votes_in(id) == Votes { wins: tally.wins, losses: tally.losses }
      and before.participants.count_under(id) == tally.wins + tally.losses + tally.ties
  })
}

// A manager's request may reach a verdict that's late, and then choose another ranking.
fn only_winners_are_adopted(before: State, after: State, is_manager: Bool) -> Bool {
  after.trials.all_changes(before.trials, (_, old_trial, new_trial) => {
    trial = new_trial else return true
    given = trial.verdict else return true
    if old_trial?.verdict is not none or not given.adopted { return true }

    given.result == :proposed
      and trial.plan?.adopt == true
      and (is_manager or after.current_ranking == trial.proposed)
  })
}
