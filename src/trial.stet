// A trial as it's saved, and the stages that it goes through.
import ./enrollment { Percent }
import ./plan { Plan }
import ./state { MemberId, RankingName }
import ./verdict { Verdict }

pub data Trial {
  current: RankingName,
  proposed: RankingName,
  percent: Percent,
  started_at: Moment,
  ended_at: Moment?,
  plan: Plan? = none,
  verdict: Verdict? = none,
  started_by: MemberId? = none,  // It's none in data from before there were plans.
}

// A trial runs until its plan or a manager ends it. If its plan did, it then awaits its verdict
// through the grace, until the time that the stage holds. Otherwise it's closed at once.
pub type Stage = running | awaiting_verdict(Moment) | closed

// This goes by what's saved, and not by the clock. `schedule.catch_up` brings that up to date.
pub fn Trial.stage(self) -> Stage {
  if @ended_at is none { return :running }
  plan = @plan else return :closed
  if @verdict is none { :awaiting_verdict(@time_at(plan.seconds + plan.grace)) } else { :closed }
}

// An open trial holds off other trials, and changes of the current ranking.
pub fn Trial.is_open(self) -> Bool { @stage() is not :closed }

// Whether it has a plan and no verdict yet, which is so while it's running too.
pub fn Trial.is_undecided(self) -> Bool { @plan is not none and @verdict is none }

// The time that many seconds after its start.
pub fn Trial.time_at(self, seconds: Int) -> Moment { @started_at + 1s * seconds }

// When its plan next has something to do. A step that has been taken or overtaken doesn't count.
pub fn Trial.next_due(self) -> Moment? {
  plan = try @plan
  match @stage() {
    :running => @time_at(plan.steps.first_where(it => it.percent > @percent)?.at else plan.seconds)
    :awaiting_verdict(decided_at) => decided_at
    :closed => none
  }
}

pub fn Trial.is_behind(self, now: Moment) -> Bool { @next_due() is some(due) and due <= now }
