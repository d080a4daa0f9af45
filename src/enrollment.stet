// Which readers are in a trial. Nothing is stored: each reader has a fixed bucket for each trial,
// and a trial of n percent has the first n buckets.
import sha256

pub type Percent = Int where 1 <= it <= 100

// Hashing the trial's id too gives each trial its own sample of readers. Changing this function
// would reshuffle a trial that's running.
fn bucket(trial: Str, reader: Str) -> Int {
  hash = sha256.sha256("{trial}/{reader}")
  Int(hash.be32(0) else panic("a hash has 32 bytes")) % 100
}

pub fn includes(trial: Str, percent: Percent, reader: Str) -> Bool {
  claim if percent == 100 { result }

  bucket(trial, reader) < percent
}

pub proof fn widening_keeps_everyone(trial: Str, narrow: Percent, wide: Percent, reader: Str) {
  require narrow <= wide
  claim if includes(trial, narrow, reader) { includes(trial, wide, reader) }
}
