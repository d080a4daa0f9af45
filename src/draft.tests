import random

fn shown(lineup: Lineup) -> Text {
  lineup.picks.map(pick => "{pick.post}:{pick.picker.name}").join(" ")
}

test "the sides take turns, and skip what the other has taken" {
  lineup = draft(["a", "b", "c", "d"], ["b", "a", "d", "c"], 4, [:current, :proposed])
  expect shown(lineup) == "a:current b:proposed d:proposed c:current"
  expect lineup.picker_of("d") == :proposed and lineup.picker_of("e") is none
}

test "the coin decides who gets a post that both want" {
  expect shown(draft(["a"], ["a"], 2, [:current])) == "a:current"
  expect shown(draft(["a"], ["a"], 2, [:proposed])) == "a:proposed"
}

test "with no posts the page is empty" { expect draft([], [], 2, [:current]).picks.is_empty() }

// The usual wording of the method: the smaller team picks next, and a coin breaks a tie.
fn by_captains(current: [Text], proposed: [Text], size: Int, coins: [Side]) -> List<Pick> {
  var picks = List<Pick>(), current_left = copy current, proposed_left = copy proposed
  var current_team = 0, proposed_team = 0
  while picks.size < size and not current_left.is_empty() {
    is_currents_turn = current_team < proposed_team
      or (current_team == proposed_team and coins[current_team] == :current)
    post = copy (if is_currents_turn { current_left[0] } else { proposed_left[0] })
    picks.push(Pick { post, picker: if is_currents_turn { :current } else { :proposed } })
    if is_currents_turn { current_team += 1 } else { proposed_team += 1 }
    current_left.retain(it => it != post)
    proposed_left.retain(it => it != post)
  }

  picks
}

type Few = Int where 0 <= it <= 60

test "a draft agrees with two captains" (posts: Few, size: Few, seed: Int) {
  var rng = random.new(seed)
  current = List.filled_by(posts, i => "{i}")
  var proposed = copy current
  rng.shuffle(edit proposed)
  coins = List.filled_by(size, _ => Side.all[rng.below(2)])

  picks = draft(current, proposed, size, coins).picks
  expect picks == by_captains(current, proposed, size, coins)
  expect picks.size == min(posts, size)
}

test "over all the coins, each side gets each place equally often" {
  var current_picks = [0; 5]
  for bits in 0..8 {
    coins = List.filled_by(3, round => Side.all[(bits >> round) & 1])
    lineup = draft(["a", "b", "c", "d", "e"], ["c", "a", "e", "b", "d"], 5, coins)
    for place, pick in lineup.picks {
      if pick.picker == :current { current_picks[place] += 1 }
    }
  }

  expect current_picks == [4; 5]
}
