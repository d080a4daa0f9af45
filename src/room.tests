test "rows get the share of memory that README.md gives" {
  for (limit, share) in [(8, 0), (48, 10), (256, 72), (1_024, 399)] {
    expect share_of(limit << 20) >> 20 == share
  }
}
