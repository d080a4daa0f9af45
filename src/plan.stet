// What a manager fixes before a trial starts. All of its times are in seconds.
import json { Json }
import ./enrollment { Percent }

pub type Seconds = Int where 1 <= it <= 7_776_000
pub type Grace = Int where 0 <= it <= 604_800
pub type MinVotes = Int where 0 <= it <= 1_000_000

// Widens the trial, `at` seconds after its start.
pub data Step { at: Seconds, percent: Percent }

pub type Steps = List<Step>
  where it.size <= 10 and is_rising(it), "must be 10 at most, with rising times and percents"

fn is_rising(steps: [Step]) -> Bool {
  every i in 1..steps.size {
    steps[i - 1].at < steps[i].at and steps[i - 1].percent < steps[i].percent
  }
}

// The trial runs for `seconds`, and then waits `grace` more for reactions.
pub data Plan {
  seconds: Seconds,
  steps: Steps = [],
  grace: Grace = 0,
  min_votes: MinVotes = 0,
  adopt: Bool = false,
} where steps.all(step => step.at < seconds), "must have its steps before its end"

pub Plan is Json

pub fn Plan.can_start_at(self, percent: Percent) -> Bool {
  @steps.all(step => step.percent > percent)
}
