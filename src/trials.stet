// The routes by which managers start, widen and end trials. One runs at a time.
import error
import json { Json }
import server/http { Created, Reply, Request, Response, Staff }
import server/verbs { Verbs }
import ./enrollment { Percent }
import ./paging { Listing }
import ./plan { Plan }
import ./rankings { RankingView }
import ./schedule
import ./state { database, RankingName, State, TrialId }
import ./trial { Trial }
import ./verdict { VerdictView }

pub fn add_routes(edit router: http.Router<Text>) {
  // Each of these routes is for managers alone.
  claim before http.Router.adds(_, route, _) { route.entry is :staff }

  router.read("GET /trials", list)
  router.write("POST /trials", begin)
  router.write("PUT /trials/:id/percent", widen)
  router.write("POST /trials/:id/end", end)
}

pub data TrialView {
  id: TrialId,
  current: RankingView,
  proposed: RankingView,
  percent: Percent,
  started_at: Moment,
  ended_at: Moment?,
  plan: Plan?,
  verdict: VerdictView?,
}

pub TrialView is Json { writes_null = true }

pub fn view(state: State, id: TrialId, trial: Trial) -> TrialView {
  TrialView {
    id,
    current: rankings.view(state, trial.current),
    proposed: rankings.view(state, trial.proposed),
    percent: trial.percent,
    started_at: trial.started_at,
    ended_at: trial.ended_at,
    plan: trial.plan,
    verdict: trial.verdict.map(it => it.view()),
  }
}

fn list(_: Staff<Text>, request: Request, wanted: paging.Wanted) -> Listing<TrialView> {
  database.read(request, state => {
    trials = state.trials.all().reversed()
    paging.listing(trials.page(wanted.from, wanted.limit, (id, trial) => view(state, id, trial)))
  })
}

data NewTrial is Json { proposed: RankingName, percent: Percent, plan: Plan? }

fn begin(caller: Staff<Text>, request: Request, new: NewTrial) -> Response {
  if new.plan is some(plan) and not plan.can_start_at(new.percent) {
    fail error.bad_request("a plan's steps have to be wider than the trial's start")
  }

  database.write(request, caller, (state, tx) => {
    schedule.catch_up(edit state, edit tx)
    rankings.check_exists(state, new.proposed)
    check_none_is_open(state)
    id = tx.new_id()
    trial = Trial {
      current: state.current_ranking,
      proposed: new.proposed,
      percent: new.percent,
      started_at: tx.now,
      ended_at: none,
      plan: new.plan,
      started_by: tx.user_id,
    }

    state.trials.insert(id, trial)
    Created(view(state, id, trial)).respond()
  })
}

// Call it before starting a trial, or changing the current ranking.
pub fn check_none_is_open(state: State) {
  (_, trial) = state.open_trial() else return

  // Ending a trial in its grace would lose its run, so this doesn't advise that.
  if trial.stage() is :awaiting_verdict(due) {
    fail error.conflict("wait for the last trial's verdict, at {due}", code: "awaiting_verdict")
  }

  fail error.conflict("end the running trial first", code: "trial_running")
}

data Share is Json { percent: Percent }

fn widen(caller: Staff<Text>, request: Request, id: Str, share: Share) -> Response {
  database.write(request, caller, (state, tx) => {
    schedule.catch_up(edit state, edit tx)
    var trial = error.found(state.trials.get(id))
    if trial.ended_at is not none { fail error.conflict("the trial has ended", code: "ended") }
    if share.percent < trial.percent {
      fail error.conflict("a trial can only be widened", code: "narrower")
    }

    trial.percent = share.percent
    state.trials.put(id, trial)
    http.json_of(200, view(state, id, trial))
  })
}

// This also stops a plan, even in its grace. Ending a trial again changes nothing.
fn end(caller: Staff<Text>, request: Request, id: Str) -> Response {
  database.write(request, caller, (state, tx) => {
    schedule.catch_up(edit state, edit tx)
    var trial = error.found(state.trials.get(id))
    if trial.is_open() {
      if trial.ended_at is none { trial.ended_at = tx.now }
      if trial.is_undecided() { trial.verdict = schedule.stopped(state, id, tx.now) }
      state.trials.put(id, trial)
    }

    http.json_of(200, view(state, id, trial))
  })
}
