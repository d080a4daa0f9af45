// What a trial's credits add up to. Each reader has one vote, however much they react.
import json { Json }
import ./draft { Side }

// For the proposed ranking.
pub type Outcome = win | loss | tie
pub Outcome is Json

// How many of one reader's reactions went to each ranking.
pub data Credits { current: Size, proposed: Size }

pub fn Credits.outcome(self) -> Outcome {
  claim (result == :win) == (@proposed > @current)
  claim (result == :loss) == (@current > @proposed)

  if @proposed > @current { :win } else if @proposed < @current { :loss } else { :tie }
}

// Numbers of readers.
pub data Tally { wins: Size, losses: Size, ties: Size }

pub fn tally(readers: [Credits]) -> Tally {
  claim result.wins == readers.count(it => it.proposed > it.current)
  claim result.losses == readers.count(it => it.current > it.proposed)
  claim result.wins + result.losses + result.ties == readers.size

  Tally {
    wins: readers.count(it => it.outcome() == :win),
    losses: readers.count(it => it.outcome() == :loss),
    ties: readers.count(it => it.outcome() == :tie),
  }
}

// The exact two-sided sign test: how likely a fair coin is to split the readers who weren't tied
// at least this unevenly.
pub fn Tally.p_value(self) -> F64 {
  (flips, fewer) = (@wins + @losses, min(@wins, @losses))
  if flips - 2 * fewer <= 1 { return 1.0 }  // No split is more even.

  // This adds up C(flips, k) for k up to `fewer`. Those outgrow a float at about 1,000 flips, so
  // powers of two are moved into `exponent`, which loses nothing.
  var term = 1.0, total = 1.0, exponent = 0
  for k in 0..fewer {
    term = term * F64(flips - k) / F64(k + 1)
    total += term
    if total > 1e200 {
      term = term.ldexp(-512)
      total = total.ldexp(-512)
      exponent += 512
    }
  }

  2.0 * total.ldexp(exponent - flips)
}

// Returns the ranking that more readers preferred, or none if as many preferred each.
pub fn Tally.leader(self) -> Side? {
  claim (result == :proposed) == (@wins > @losses)
  claim (result == :current) == (@losses > @wins)

  if @wins > @losses { :proposed } else if @losses > @wins { :current } else { none }
}

const significance = 0.05

// Returns the leader, or none if its lead could well be chance.
pub fn Tally.winner(self) -> Side? {
  // A ranking wins just when more readers preferred it, and the p-value is under 0.05.
  // - The p-value itself is only tested.
  claim (result == :proposed) == (@wins > @losses and @p_value() < 0.05)
  claim (result == :current) == (@losses > @wins and @p_value() < 0.05)

  // A lead of one reader never decides a trial.
  claim if -1 <= @wins - @losses <= 1 { result is none }

  if @p_value() < significance { @leader() } else { none }
}
