// These come from Python's hashlib. If they change, a deploy would reshuffle a running trial.
test "a reader's bucket is the same in every release" {
  expect ["ann", "bo", "cy"].map(reader => bucket("t", reader)) == [41, 93, 15]
}

fn count_readers(is_counted: fn(Str) -> Bool) -> Int {
  List.filled_by(10_000, i => "reader {i}").count(reader => is_counted(reader))
}

// Each margin is three standard deviations.
test "a trial has about its share of readers" {
  for (percent, margin) in [(1, 30), (10, 90), (50, 150), (99, 30), (100, 0)] {
    expect (count_readers(reader => includes("t", percent, reader)) - percent * 100).abs() <= margin
  }
}

test "being in one trial says nothing about being in the next" {
  in_both = count_readers(reader => includes("t", 50, reader) and includes("u", 50, reader))
  expect (in_both - 2_500).abs() <= 130
}
