import server/scenarios { Reply, TestClient }
import ./scenes { follow, open_page, publish, react_to_text, report_of, sign_up, Town, with_server }

with scenarios

fn votes(of_trial: Reply) -> List<Int> {
  ["readers", "wins", "losses", "ties"].map(name => of_trial.int_at(name))
}

// Opens a page, and reacts to these posts on it.
fn read_and_like(reader: TestClient, texts: [Str]) {
  page = open_page(reader)
  for text in texts { expect react_to_text(reader, page, text).status() == 204 }
}

test "a report gives wins, losses and ties by reader, with a sign test" {
  with_server(() => {
    town = Town()
    trial = town.try_close(100)
    empty = report_of(town, trial)
    expect votes(empty) == [0, 0, 0, 0] and empty.json_at("leader") == "null"

    for i in 0..8 { read_and_like(town.add_reader("fan{i}"), ["close 1"]) }
    read_and_like(town.add_reader("critic"), ["new 1", "new 2", "close 2"])
    read_and_like(town.add_reader("torn"), ["new 1", "close 1"])
    read_and_like(town.add_reader("silent"), [])
    read_and_like(sign_up("follows_nobody"), [])
    _ = town.add_reader("absent")

    full = report_of(town, trial)
    expect votes(full) == [11, 8, 1, 2] and full.int_at("ties_without_reactions") == 1
    expect full.json_at("reactions") == `{"current":3,"proposed":10}`
    expect full.json_at("p_value") == "0.0390625" and full.text_at("winner") == "proposed"

    listed = town.boss.get("/trials/{trial}/readers")
    outcomes = List.filled_by(listed.int_at("items.size"), i => listed.text_at("items.{i}.outcome"))
    expect outcomes.sorted().join(" ") == "loss tie tie win win win win win win win win"
  })
}

test "a post that two pages have is credited once, to its picker on the page that's named" {
  with_server(() => {
    town = Town()
    ann = town.add_reader("ann")
    trial = town.try_close(100)
    picked_by_current = open_page(ann, "size=2")

    // Now "new 2" is the closest post, and no longer the newest.
    _ = town.friend.delete("/following/ann")
    follow(town.stranger, ann)
    _ = publish(town.friend, "newer still")
    picked_by_proposed = open_page(ann, "size=2")

    (first, second, expected) = each(
      (picked_by_current, picked_by_proposed, `{"current":1,"proposed":0}`),
      (picked_by_proposed, picked_by_current, `{"current":0,"proposed":1}`),
    )

    for page in [first, second, first] { expect react_to_text(ann, page, "new 2").status() == 204 }
    expect report_of(town, trial).json_at("reactions") == expected
  })
}

test "a reaction goes to the trial that served its page, and not to the one that's running" {
  with_server(() => {
    town = Town()
    ann = town.add_reader("ann")
    before_any = open_page(ann)
    first = town.try_close(100)
    in_first = open_page(ann)
    _ = town.boss.post("/trials/{first}/end", "")
    second = town.try_close(100)
    _ = open_page(ann)

    _ = react_to_text(ann, before_any, "new 1")
    _ = react_to_text(ann, in_first, "close 1")
    expect report_of(town, first).json_at("reactions") == `{"current":0,"proposed":1}`
    expect report_of(town, second).json_at("reactions") == `{"current":0,"proposed":0}`
  })
}

test "only a manager sees a report" {
  with_server(() => {
    town = Town()
    trial = town.try_close(100)
    for part in ["report", "readers"] {
      expect town.friend.get("/trials/{trial}/{part}").status() == 403
      expect town.boss.get("/trials/none/{part}").status() == 404
    }
  })
}
