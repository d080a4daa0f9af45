type Person = ann | bo | cy | di

fn add_post(edit state: State, id: Str, author: Str) {
  state.timelines.put((author, id), Moment.epoch())
}

test "the merge finds the newest posts of those whom the reader follows" (
  authors: List<Person>,
  follows: List<(Person, Person)>,
  limit: u8,
) {
  var state = State {}, expected = List<(PostId, MemberId)>()
  for (reader, author) in follows {
    state.follows.put((reader.name, author.name), Moment.epoch())
  }

  for i, author in authors {
    add_post(edit state, i.zero_pad(6), author.name)
    if follows.has((:ann, author)) { expected.push((i.zero_pad(6), author.name)) }
  }

  found = newest_followed(state, "ann", limit).map(it => (it.id, it.author))
  expect found == expected.reversed().first_items(limit)
}

test "a feed reaches back 500 posts" {
  var state = State {}
  state.follows.put(("ann", "bo"), Moment.epoch())
  for i in 0..=500 { add_post(edit state, i.zero_pad(3), "bo") }
  found = for_reader(state, "ann", Moment.epoch())
  expect found.size == 500 and found[0].post == "500" and found[499].post == "001"
}

test "a candidate has its age, and whether its author follows the reader" {
  var state = State {}
  for pair in [("ann", "bo"), ("ann", "cy"), ("cy", "ann")] {
    state.follows.put(pair, Moment.epoch())
  }

  add_post(edit state, "1", "bo")
  add_post(edit state, "2", "cy")
  found = for_reader(state, "ann", Moment.epoch() + 2h)
  expect found.map(it => (it.age, it.author_follows_reader)) == [(2h, true), (2h, false)]
}
