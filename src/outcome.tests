fn split(wins: Size, losses: Size) -> Tally { Tally { wins, losses, ties: 0 } }

test "each reader has one vote" {
  readers = [(0, 1), (2, 3), (900, 0), (4, 4), (0, 0)]
  credits = readers.map(((current, proposed)) => Credits { current, proposed })
  expect tally(credits) == Tally { wins: 2, losses: 1, ties: 2 }
  expect tally([]) == Tally { wins: 0, losses: 0, ties: 0 }
}

test "the sign test agrees with trying every way that the coins could fall" {
  for flips in 0..=12 {
    for wins in 0..=flips {
      var as_uneven = 0
      for coins in 0..(1 << flips) {
        heads = List.filled_by(flips, i => (coins >> i) & 1).sum()
        if (2 * heads - flips).abs() >= (2 * wins - flips).abs() { as_uneven += 1 }
      }

      expect split(wins, flips - wins).p_value() == F64(as_uneven) / F64(1 << flips)
    }
  }
}

// The expected values were worked out with exact fractions, in Python.
test "the sign test stays accurate for many readers" {
  cases = [
    (60, 40, 0.05688793364098079),
    (530, 470, 0.06202319509836318),
    (1000, 1100, 0.030720707864242296),
    (10200, 10000, 0.161464015414622),
    (900, 100, 1.3403435580012592e-161),
  ]

  for (wins, losses, expected) in cases {
    expect (split(wins, losses).p_value() / expected - 1.0).abs() < 1e-12
  }

  expect split(1_000_000, 0).p_value() == 0.0
}

test "a p-value is a probability, and ignores ties and which side leads" (
  wins: u16,
  losses: u16,
  ties: Size,
) {
  p = Tally { wins, losses, ties }.p_value()
  expect 0.0 <= p <= 1.0 and p == split(losses, wins).p_value()
}

test "a leader only wins if the p-value is under 0.05" {
  expect split(0, 0).leader() is none and split(0, 0).winner() is none
  expect split(5, 0).leader() == :proposed and split(5, 0).winner() is none
  expect split(6, 0).winner() == :proposed and split(0, 6).winner() == :current
  expect split(60, 40).winner() is none and split(61, 39).winner() == :proposed
}

// If neither ranking is better, each reader's vote is a fair coin. This works out the chance of
// each split by Pascal's triangle, which shares nothing with `p_value`.
test "equal rankings make a winner under 5% of the time, and no closer split could win too" {
  var chances: List<F64> = [1.0]
  for readers in 1..=2_000 {
    chances = List.filled_by(readers + 1, wins => {
      ((chances.get(wins - 1) else 0.0) + (chances.get(wins) else 0.0)) / 2.0
    })

    if readers > 200 and readers % 199 != 0 { continue }

    var false_winner = 0.0, least_likely_undecided = 1.0
    for wins, chance in chances {
      if split(wins, readers - wins).winner() is none {
        least_likely_undecided = min(least_likely_undecided, chance)
      } else {
        false_winner += chance
      }
    }

    expect false_winner < 0.05 <= false_winner + 2.0 * least_likely_undecided
  }
}
