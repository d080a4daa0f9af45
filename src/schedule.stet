// Carries out a trial's plan.
import server/http
import server/jobs
import server/saved_state { Tx }
import ./outcome { Tally }
import ./plan { Plan }
import ./state { database, is_a_manager, manager_role, State, TrialId }
import ./trial { Trial }
import ./verdict { Verdict }

pub fn add_job(edit router: http.Router<Text>) {
  router.background(() => {
    jobs.when_due(database, state => state.trials.times(it => it.due), take_turn)
  })
}

fn take_turn(edit state: State, edit tx: Tx, _due: TrialId) { catch_up(edit state, edit tx) }

// Does all that a plan should have done by now. The job can run late, so any change that a plan
// bears on, or that bears on a plan, begins with this too.
pub fn catch_up(edit state: State, edit tx: Tx) {
  // A verdict that's due is reached, and adopts just when it should.
  claim if (old state).open_trial() is some((key, open))
      and open.plan is some(agreed)
      and open.verdict is none
      and open.started_at + 1s * (agreed.seconds + agreed.grace) <= tx.now {
    state.trials.row(key)?.verdict is some(given)
      and given.result != :stopped
      and given.adopted
        == (agreed.adopt
          and given.result == :proposed
          and open.started_by is some(starter)
          and tx.members.get(starter) is some(member)
          and member.role >= manager_role)
      and state.current_ranking
        == if given.adopted { open.proposed } else { old state.current_ranking }
  }

  claim if (old state).keeps_its_readers() { state.keeps_its_readers() }

  // It only changes trials and the current ranking.
  claim identical(state, State {
    ..old state,
    trials: state.trials,
    current_ranking: state.current_ranking,
  })

  (id, was) = state.open_trial() else return
  plan = was.plan else return
  if not was.is_behind(tx.now) { return }

  tx.allow_when_full()
  var trial = run_until(was, plan, tx.now)
  if trial.stage() is :awaiting_verdict(decided_at) and decided_at <= tx.now {
    tally = tally_of(state, id)
    result = verdict.result_of(tally, plan.min_votes)
    adopted = plan.adopt and result == :proposed and is_a_manager(tx.members, trial.started_by)
    trial.verdict = Verdict { decided_at, result, adopted, tally }
    if adopted { state.current_ranking = trial.proposed }
  }

  state.trials.put(id, trial)
}

fn run_until(take trial: Trial, plan: Plan, now: Moment) -> Trial {
  claim result == Trial { ..old trial, percent: result.percent, ended_at: result.ended_at }
  claim result.percent >= old trial.percent
  claim if (old trial).ended_at is not none { result == old trial }

  // It takes no step, and has no end, before that's due.
  claim result.percent == old trial.percent
    or plan.steps.any(step => step.percent == result.percent and result.time_at(step.at) <= now)
  claim result.ended_at == old trial.ended_at
    or (result.ended_at == result.time_at(plan.seconds) and result.time_at(plan.seconds) <= now)

  // It leaves out nothing that's due.
  claim if result.ended_at is none {
    now < result.time_at(plan.seconds)
      and plan.steps.all(step => now < result.time_at(step.at) or result.percent >= step.percent)
  }

  if trial.ended_at is not none { return trial }
  for step in plan.steps {
    if trial.time_at(step.at) <= now { trial.percent = max(trial.percent, step.percent) }
  }

  end = trial.time_at(plan.seconds)
  if end <= now { trial.ended_at = end }
  trial
}

// The verdict of a trial that a manager has cut short.
pub fn stopped(state: State, id: TrialId, now: Moment) -> Verdict {
  Verdict { decided_at: now, result: :stopped, adopted: false, tally: tally_of(state, id) }
}

fn tally_of(state: State, id: TrialId) -> Tally {
  votes = state.votes_in(id)
  ties = state.participants.count_under(id) - votes.wins - votes.losses
  Tally { wins: votes.wins, losses: votes.losses, ties }
}
