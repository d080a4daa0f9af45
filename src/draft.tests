import random

fn shown(lineup: Lineup) -> Text {
  lineup.picks.map(pick => "{pick.post}:{pick.picker.name}").join(" ")
}

// Each post is by the author that its first character names.
fn by_initial(per_author: Size, posts: [Text]) -> AuthorLimit {
  AuthorLimit { per_author, authors: Map.of(posts, post => (post, post.first_bytes(1))) }
}

fn unlimited(current: [Text], proposed: [Text], size: Size, coins: [Side]) -> Lineup {
  draft(current, proposed, size, by_initial(size, current), coins)
}

test "the sides take turns, and skip what the other has taken" {
  lineup = unlimited(["a", "b", "c", "d"], ["b", "a", "d", "c"], 4, [:current, :proposed])
  expect shown(lineup) == "a:current b:proposed d:proposed c:current"
  expect lineup.picker_of("d") == :proposed and lineup.picker_of("e") is none
}

test "the coin decides who gets a post that both want" {
  expect shown(unlimited(["a"], ["a"], 2, [:current])) == "a:current"
  expect shown(unlimited(["a"], ["a"], 2, [:proposed])) == "a:proposed"
}

test "with no posts the page is empty" { expect unlimited([], [], 2, [:current]).picks.is_empty() }

test "a side whose best post is over the limit keeps its turn" {
  current: List<Text> = ["a1", "a2", "a3", "b1", "c1", "d1"]
  lineup = draft(current, current.reversed(), 6, by_initial(1, current), [Side.current; 3])
  expect shown(lineup) == "a1:current d1:proposed b1:current c1:proposed"
}

test "the limit counts both sides' picks together" {
  current: List<Text> = ["a1", "b1", "a2"]
  lineup = draft(current, current.reversed(), 2, by_initial(1, current), [:current])
  expect shown(lineup) == "a1:current b1:proposed"
}

// The usual wording of the method: the smaller team picks next, and a coin breaks a tie.
fn by_captains(current: [Text], proposed: [Text], size: Int, coins: [Side]) -> List<Pick> {
  var picks = List<Pick>(), current_left = copy current, proposed_left = copy proposed
  var current_team = 0, proposed_team = 0
  while picks.size < size and not current_left.is_empty() {
    is_currents_turn = current_team < proposed_team
      or (current_team == proposed_team and coins[current_team] == :current)
    post = copy (if is_currents_turn { current_left[0] } else { proposed_left[0] })
    picks.push(Pick { post, picker: if is_currents_turn { :current } else { :proposed } })
    if is_currents_turn { current_team += 1 } else { proposed_team += 1 }
    current_left.retain(it => it != post)
    proposed_left.retain(it => it != post)
  }

  picks
}

type Few = Int where 0 <= it <= 60

test "a draft agrees with two captains" (posts: Few, size: Few, seed: Int) {
  var rng = random.new(seed)
  current = List.filled_by(posts, i => "{i}")
  var proposed = copy current
  rng.shuffle(edit proposed)
  coins = List.filled_by(size, _ => Side.all[rng.below(2)])

  picks = unlimited(current, proposed, size, coins).picks
  expect picks == by_captains(current, proposed, size, coins)
  expect picks.size == min(posts, size)
}

type Author = a | b | c | d | e

test "a limited draft is as full as its limit allows, and no fuller" (
  authors: List<Author>,
  size: Few,
  per_author: Few,
  seed: Int,
) {
  var rng = random.new(seed)
  current = List.filled_by(authors.size, i => "{authors[i].name}{i}")
  var proposed = copy current
  rng.shuffle(edit proposed)
  coins = List.filled_by(size, _ => Side.all[rng.below(2)])

  picks = draft(current, proposed, size, by_initial(per_author, current), coins).picks
  for author in Author.all {
    expect picks.count(it => it.post.starts_with(author.name)) <= per_author
  }

  room = Author.all.sum(author => min(authors.count(it => it == author), per_author))
  expect picks.size == min(size, room)
}

test "over all the coins, each side gets each place equally often" {
  var current_picks = [0; 5]
  for bits in 0..8 {
    coins = List.filled_by(3, round => Side.all[(bits >> round) & 1])
    lineup = unlimited(["a", "b", "c", "d", "e"], ["c", "a", "e", "b", "d"], 5, coins)
    for place, pick in lineup.picks {
      if pick.picker == :current { current_picks[place] += 1 }
    }
  }

  expect current_picks == [4; 5]
}
