// What a trial's credits add up to. Each reader has one vote, however much they react.
import json { Json }
import ./draft { Side }

// For the proposed ranking.
pub type Outcome = win | loss | tie
pub Outcome is Json

// How many of one reader's reactions went to each ranking.
pub data Credits { current: Size, proposed: Size }

pub fn Credits.outcome(self) -> Outcome {
  claim (result == :win) == (@proposed > @current)
  claim (result == :loss) == (@current > @proposed)

  if @proposed > @current { :win } else if @proposed < @current { :loss } else { :tie }
}

// Numbers of readers.
pub data Tally { wins: Size, losses: Size, ties: Size }

pub fn Tally.add(edit self, reader: Credits) {
  claim @wins == old @wins + Int(reader.proposed > reader.current)
  claim @losses == old @losses + Int(reader.current > reader.proposed)
  claim @ties == old @ties + Int(reader.current == reader.proposed)

  match reader.outcome() {
    :win => @wins += 1
    :loss => @losses += 1
    :tie => @ties += 1
  }
}

// The exact two-sided sign test: how likely a fair coin is to split the readers who weren't tied
// at least this unevenly.
pub fn Tally.p_value(self) -> F64 {
  (flips, fewer) = (@wins + @losses, min(@wins, @losses))
  if flips - 2 * fewer <= 1 { return 1.0 }  // No split is more even.

  // This adds up C(flips, k) for k up to `fewer`. Those outgrow a float at about 1,000 flips, so
  // powers of two are moved into `exponent`, which loses nothing.
  var term = 1.0, total = 1.0, exponent = 0
  for k in 0..fewer {
    term = term * F64(flips - k) / F64(k + 1)
    total += term
    if total > 1e200 {
      term = term.ldexp(-512)
      total = total.ldexp(-512)
      exponent += 512
    }
  }

  2.0 * total.ldexp(exponent - flips)
}

// Returns the ranking that more readers preferred, or none if as many preferred each.
pub fn Tally.leader(self) -> Side? {
  claim (result == :proposed) == (@wins > @losses)
  claim (result == :current) == (@losses > @wins)

  if @wins > @losses { :proposed } else if @losses > @wins { :current } else { none }
}

const significance = 0.05

// Returns the leader, or none if its lead could well be chance.
pub fn Tally.winner(self) -> Side? {
  // A ranking wins just when more readers preferred it, and the p-value is under 0.05.
  // - The p-value itself is only tested.
  claim (result == :proposed) == (@wins > @losses and @p_value() < 0.05)
  claim (result == :current) == (@losses > @wins and @p_value() < 0.05)

  // A lead of one reader never decides a trial.
  claim if -1 <= @wins - @losses <= 1 { result is none }

  if @p_value() < significance { @leader() } else { none }
}

// The share of the readers who weren't tied that preferred the proposed ranking, with its exact
// (Clopper-Pearson) 95% interval.
pub data Preference { share: F64, low: F64, high: F64 }

pub fn Tally.preference(self) -> Preference? {
  claim (result is none) == (@wins + @losses == 0)

  if @wins + @losses == 0 { return none }
  Preference {
    share: F64(@wins) / F64(@wins + @losses),
    low: lowest_bias(@wins, @losses),
    high: 1.0 - lowest_bias(@losses, @wins),
  }
}

// Returns the chance of heads at which a coin gets at least this many of them 2.5% of the time.
fn lowest_bias(heads: Size, tails: Size) -> F64 {
  var low = 0.0, high = F64(heads) / F64(heads + tails)
  for _ in 0..30 {
    bias = (low + high) / 2.0
    if is_surprising(heads, tails, bias) { low = bias } else { high = bias }
  }

  low
}

// Whether a coin with that chance of heads gets at least this many of them under 2.5% of the time.
fn is_surprising(heads: Size, tails: Size, bias: F64) -> Bool {
  if heads == 0 { return false }
  as_many = 1.0 + odds_of_more(heads, tails, bias)
  fewer = odds_of_more(tails, heads, 1.0 - bias)
  as_many / (as_many + fewer) < 0.025
}

// How many times as likely the coin is to get more heads than this as to get just this many. That
// takes no factorials, which would outgrow a float. It stops once the terms no longer matter, or
// the total is far past what `is_surprising` needs.
fn odds_of_more(heads: Size, tails: Size, bias: F64) -> F64 {
  var term = 1.0, total = 0.0
  for k in 0..tails {
    term *= F64(tails - k) / F64(heads + k + 1) * bias / (1.0 - bias)
    total += term
    if term < total * 1e-16 or total > 1e16 { break }
  }

  total
}
