import server/scenarios { as_user }
import ./scenes {
  begin_trial, enter, follow, manager, open_page, react_to_text, read_in_parts, Run, sign_up,
  with_server,
}
import ./town { Town }

with scenarios

const names: List<Text> = ["bo", "cy", "di", "ed", "flo"]

test "the parts of a member's follows have each of them once" {
  with_server(() => {
    ann = sign_up("ann")
    for name in names { follow(ann, sign_up(name)) }
    expect read_in_parts(ann, "/following", ["name"]).sorted() == names
  })
}

test "the parts of the list of trials have each of them once, newest first" {
  with_server(() => {
    boss = manager()
    ids = List.filled_by(5, _ => {
      trial = Run(boss, begin_trial(boss, "newest", 10))
      _ = trial.end()
      trial.id
    })

    expect read_in_parts(boss, "/trials", ["id"]) == ids.reversed()
  })
}

test "the parts of a trial's readers have each of them once, with their own outcome" {
  with_server(() => {
    town = Town()
    trial = town.try_close(100)
    var expected = List<Text>()
    for i, name in names {
      joined = enter("/join", name)
      reader = as_user(name).with_login(joined)
      town.introduce(reader)
      page = open_page(reader)
      (liked, outcome) = if i % 2 == 0 { ("close 1", "win") } else { ("new 1", "loss") }
      _ = react_to_text(reader, page, liked)
      _ = open_page(reader)
      expected.push("{joined.text_at("id")} {page.text_at("served_at")} {outcome}")
    }

    listed = read_in_parts(town.boss, "/trials/{trial.id}/readers", ["reader", "since", "outcome"])
    expect listed.sorted() == expected.sorted()
  })
}
