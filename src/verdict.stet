// The one decision that a planned trial gets.
import json { Json }
import ./outcome { Preference, Tally }
import ./plan { MinVotes }

pub type Result = stopped | too_few | proposed | current | inconclusive
pub Result is Json

pub data Verdict { decided_at: Moment, result: Result, adopted: Bool, tally: Tally }

// For a trial that had its full run.
pub fn result_of(tally: Tally, min_votes: MinVotes) -> Result {
  spec has_enough = tally.wins + tally.losses >= min_votes
  claim result != :stopped and (result == :too_few) == not has_enough
  claim (result == :proposed) == (has_enough and tally.winner() == :proposed)
  claim (result == :current) == (has_enough and tally.winner() == :current)

  if tally.wins + tally.losses < min_votes { return :too_few }
  match tally.winner() {
    some(:proposed) => :proposed
    some(:current) => :current
    none => :inconclusive
  }
}

pub data VerdictView {
  decided_at: Moment,
  result: Result,
  adopted: Bool,
  readers: Int,
  wins: Size,
  losses: Size,
  ties: Size,
  p_value: F64,
  preference: Preference?,
}

pub VerdictView is Json { writes_null = true }

pub fn Verdict.view(self) -> VerdictView {
  Tally { wins, losses, ties } = @tally
  VerdictView {
    decided_at: @decided_at,
    result: @result,
    adopted: @adopted,
    readers: wins + losses + ties,
    wins,
    losses,
    ties,
    p_value: @tally.p_value(),
    preference: @tally.preference(),
  }
}
