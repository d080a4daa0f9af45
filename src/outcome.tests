fn split(wins: Size, losses: Size) -> Tally { Tally { wins, losses, ties: 0 } }

test "each reader has one vote" {
  var tally = split(0, 0)
  for (current, proposed) in [(0, 1), (2, 3), (900, 0), (4, 4), (0, 0)] {
    tally.add(Credits { current, proposed })
  }

  expect tally == Tally { wins: 2, losses: 1, ties: 2 }
}

test "the sign test agrees with trying every way that the coins could fall" {
  for flips in 0..=12 {
    for wins in 0..=flips {
      var as_uneven = 0
      for coins in 0..(1 << flips) {
        heads = List.filled_by(flips, i => (coins >> i) & 1).sum()
        if (2 * heads - flips).abs() >= (2 * wins - flips).abs() { as_uneven += 1 }
      }

      expect split(wins, flips - wins).p_value() == F64(as_uneven) / F64(1 << flips)
    }
  }
}

// The expected values were worked out with exact fractions, in Python.
test "the sign test stays accurate for many readers" {
  cases = [
    (60, 40, 0.05688793364098079),
    (530, 470, 0.06202319509836318),
    (1000, 1100, 0.030720707864242296),
    (10200, 10000, 0.161464015414622),
    (900, 100, 1.3403435580012592e-161),
  ]

  for (wins, losses, expected) in cases {
    expect (split(wins, losses).p_value() / expected - 1.0).abs() < 1e-12
  }

  expect split(1_000_000, 0).p_value() == 0.0
}

test "a p-value is a probability, and ignores ties and which side leads" (
  wins: u16,
  losses: u16,
  ties: Size,
) {
  p = Tally { wins, losses, ties }.p_value()
  expect 0.0 <= p <= 1.0 and p == split(losses, wins).p_value()
}

test "a leader only wins if the p-value is under 0.05" {
  expect split(0, 0).leader() is none and split(0, 0).winner() is none
  expect split(5, 0).leader() == :proposed and split(5, 0).winner() is none
  expect split(6, 0).winner() == :proposed and split(0, 6).winner() == :current
  expect split(60, 40).winner() is none and split(61, 39).winner() == :proposed
}

// If neither ranking is better, each reader's vote is a fair coin. This works out the chance of
// each split by Pascal's triangle, which shares nothing with `p_value`.
test "equal rankings make a winner under 5% of the time, and no closer split could win too" {
  var chances: List<F64> = [1.0]
  for readers in 1..=2_000 {
    chances = List.filled_by(readers + 1, wins => {
      ((chances.get(wins - 1) else 0.0) + (chances.get(wins) else 0.0)) / 2.0
    })

    if readers > 200 and readers % 199 != 0 { continue }

    var false_winner = 0.0, least_likely_undecided = 1.0
    for wins, chance in chances {
      if split(wins, readers - wins).winner() is none {
        least_likely_undecided = min(least_likely_undecided, chance)
      } else {
        false_winner += chance
      }
    }

    expect false_winner < 0.05 <= false_winner + 2.0 * least_likely_undecided
  }
}

fn preference_of(wins: Size, losses: Size) -> Preference {
  split(wins, losses).preference() else panic("somebody voted")
}

// The expected values were worked out from logs of factorials, in Python.
test "a preference has the exact interval, for few readers or many" {
  cases = [
    (1, 0, 0.02500000, 1.00000000),
    (1, 1, 0.01257912, 0.98742088),
    (8, 1, 0.51750349, 0.99719086),
    (5, 0, 0.47817625, 1.00000000),
    (0, 6, 0.00000000, 0.45925813),
    (60, 40, 0.49720915, 0.69670523),
    (900, 100, 0.87971206, 0.91789467),
    (3, 20_000, 0.00003093, 0.00043823),
    (10_200, 10_000, 0.49803066, 0.51186891),
    (500_000, 500_000, 0.49901952, 0.50098048),
    (1_000_000, 0, 0.99999631, 1.00000000),
    (7_000_000, 3_000_000, 0.69971587, 0.70028402),
  ]

  for (wins, losses, low, high) in cases {
    found = preference_of(wins, losses)
    expect found.share == F64(wins) / F64(wins + losses)
    expect (found.low - low).abs() < 1e-7 and (found.high - high).abs() < 1e-7
  }
}

test "a preference is inside its interval, and ignores ties" (wins: u16, losses: u16, ties: Size) {
  found = Tally { wins, losses, ties }.preference()
  expect found == split(wins, losses).preference()
  expect (found is none) == (wins == 0 and losses == 0)
  if found is some(Preference { share, low, high }) {
    expect 0.0 <= low <= share <= high <= 1.0
    expect (low == 0.0) == (wins == 0) and (high == 1.0) == (losses == 0)
  }
}

// The chance of each number of wins, by Pascal's triangle.
fn chances_of_wins(readers: Size, share: F64) -> List<F64> {
  var chances: List<F64> = [1.0]
  for _ in 0..readers {
    chances = List.filled_by(chances.size + 1, wins => {
      (chances.get(wins - 1) else 0.0) * share + (chances.get(wins) else 0.0) * (1.0 - share)
    })
  }

  chances
}

test "at either end of the interval, a split as far off as this one has a chance of 2.5%" {
  for readers in 1..=40 {
    for wins in 0..=readers {
      Preference { low, high, .. } = preference_of(wins, readers - wins)
      if wins > 0 {
        expect (chances_of_wins(readers, low)[wins..].sum() - 0.025).abs() < 1e-6
      }

      if wins < readers {
        expect (chances_of_wins(readers, high)[..wins + 1].sum() - 0.025).abs() < 1e-6
      }
    }
  }
}
