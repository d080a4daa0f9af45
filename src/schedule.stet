// Carries out a trial's plan.
import server/http
import server/jobs
import server/saved_state { Tx }
import ./plan { Plan }
import ./state { database, State, Trial, TrialId }

pub fn add_job(edit router: http.Router<Text>) {
  router.background(() => {
    jobs.when_due(database, state => state.trials.times(it => it.due), take_turn)
  })
}

fn take_turn(edit state: State, edit tx: Tx, _due: TrialId) { catch_up(edit state, edit tx) }

// Does all that a plan should have done by now. The job can run late, so any change that a plan
// bears on, or that bears on a plan, begins with this too.
pub fn catch_up(edit state: State, edit tx: Tx) {
  (id, trial) = state.running_trial() else return
  plan = trial.plan else return
  if not trial.is_behind(tx.now) { return }

  tx.allow_when_full()
  state.trials.put(id, run_until(trial, plan, tx.now))
}

fn run_until(take trial: Trial, plan: Plan, now: Moment) -> Trial {
  for step in plan.steps {
    if trial.time_at(step.at) <= now { trial.percent = max(trial.percent, step.percent) }
  }

  end = trial.time_at(plan.seconds)
  if end <= now { trial.ended_at = end }
  trial
}
