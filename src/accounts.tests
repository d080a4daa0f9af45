import json
import random
import server/scenarios { anonymous, as_user, kill, Reply, start, TestClient }
import ./scenes { manager, read_in_parts, sign_up, with_server }

with scenarios

test "joining under someone's address doesn't get a stranger appointed" {
  with_server(() => {
    stranger = sign_up("ann@example.com")
    expect manager().put("/managers/ann@example.com", "").status() == 404
    expect stranger.get("/trials").status() == 403
  })
}

test "a manager who is dismissed can't get back in through a second account" {
  with_server(() => {
    (boss, ann, second) = (manager(), sign_up("ann"), sign_up("second"))
    expect boss.put("/managers/ann", "").status() == 204
    _ = ann.put("/managers/second", "")

    expect boss.delete("/managers/ann").status() == 204
    _ = second.put("/managers/ann", "")
    for account in [ann, second] { expect account.get("/trials").status() == 403 }
  })
}

test "only the first manager can appoint or dismiss, and never themselves" {
  with_server(() => {
    // The first manager, two that were appointed, and two members.
    people = [manager()] + ["ann", "bo", "cy", "di"].map(name => sign_up(name))
    for name in ["ann", "bo"] { expect people[0].put("/managers/{name}", "").status() == 204 }

    (caller, target, method) = (each(0, 1, 3), each(0..5), each("PUT", "DELETE"))
    reply = people[caller].call(method, "/managers/{people[target].name}", "")
    is_allowed = caller == 0 and target != 0
    expect reply.status() == if is_allowed { 204 } else { 403 }

    for i, person in people {
      is_manager = if is_allowed and i == target { method == "PUT" } else { i <= 2 }
      expect person.get("/trials").status() == if is_manager { 200 } else { 403 }
    }
  })
}

// Returns the new member's id.
fn join_as(name: Str) -> Text {
  anonymous().post("/join", "name={name}&password={name}+password", :form).text_at("id")
}

test "the first manager sees each manager once, and nobody else sees any" {
  with_server(() => {
    boss = manager()
    ids = ["ann", "bo", "cy"].map(name => join_as(name))
    login = anonymous().post("/login", "name=boss&password=boss+password", :form)
    first = json.object().put("id", login.text_at("id")).put("name", "boss").put("first", true)
    expect boss.get("/managers").body == "\{\"items\":[{first.finish()}],\"next\":null}"

    for name in ["ann", "cy", "ann"] { expect boss.put("/managers/{name}", "").status() == 204 }
    fields = ["id", "name", "first"]
    expected = ["{login.text_at("id")} boss true", "{ids[0]} ann false", "{ids[2]} cy false"]
    for limit in [50, 1] {
      expect read_in_parts(boss, "/managers", fields, limit) == expected
    }

    for limit in [0, 201] { expect boss.get("/managers?limit={limit}").status() == 400 }
    expect boss.get("/managers?from=nonsense").body == boss.get("/managers").body

    for name in ["ann", "bo"] { expect scenes.log_in(name).get("/managers").status() == 403 }
    expect anonymous().get("/managers").status() == 401

    expect boss.delete("/managers/ann").status() == 204
    expect read_in_parts(boss, "/managers", ["name"]) == ["boss", "cy"]
    kill()
    start([])
    expect read_in_parts(boss, "/managers", ["name"]) == ["boss", "cy"]
  })
}

test "members who aren't managers take no room in the list" {
  with_server(() => {
    boss = manager()
    for i in 1..=250 { _ = join_as("member{i}") }
    expect boss.put("/managers/member250", "").status() == 204
    part = boss.get("/managers?limit=2")
    expect part.text_at("items.0.name") == "boss" and part.text_at("items.1.name") == "member250"
    expect part.json_at("next") == "null"
  })
}

type Person = ann | bo | cy | di

// `add_first` restarts the server with that name in MANAGER_NAME.
type Step = join(Person) | appoint(Person) | dismiss(Person) | add_first(Person)

// This asks the server who has which rights, and doesn't predict it from the steps.
test "the list has just those who have a manager's rights, however they got them" (
  steps: List<Step>,
) {
  with_server(() => {
    boss = manager()
    var people: List<scenarios.TestClient> = [copy boss]
    for step in steps.first_items(12) {
      match step {
        :join(who) | :add_first(who) if people.any(it => it.name == who.name) => {}
        :join(who) => people.push(sign_up(who.name))
        :add_first(who) => {
          start(["MANAGER_NAME={who.name}", "MANAGER_PASSWORD={who.name} password"])
          people.push(scenes.log_in(who.name))
        }
        :appoint(who) => _ = boss.put("/managers/{who.name}", "")
        :dismiss(who) => _ = boss.delete("/managers/{who.name}")
      }
    }

    expected = people.filter_map(person => {
      if person.get("/trials").status() != 200 { return none }

      // Only someone who may dismiss learns that there's no such member.
      is_first = person.delete("/managers/nobody").status() == 404
      expect person.get("/managers").status() == if is_first { 200 } else { 403 }
      "{person.name} {is_first}"
    })

    expect read_in_parts(boss, "/managers", ["name", "first"]) == expected
  })
}

test "a long list of managers leaves nobody out" {
  with_server(() => {
    (boss, names) = (manager(), List.filled_by(450, i => "member{i}"))
    for name in names {
      _ = join_as(name)
      expect boss.put("/managers/{name}", "").status() == 204
    }

    expect read_in_parts(boss, "/managers", ["name"], 150) == ["boss"] + names
  })
}

fn restart_as(name: Str, password: Str) {
  start(["MANAGER_NAME={name}", "MANAGER_PASSWORD={password}"])
}

fn try_login(name: Str, password: Str) -> Reply {
  anonymous().post("/login", json.object().put("name", name).put("password", password).finish())
}

test "a restart with a new password replaces the first manager's, and ends their sessions" {
  with_server(() => {
    (boss, ann) = (manager(), sign_up("ann"))
    expect boss.put("/managers/ann", "").status() == 204
    listed = boss.get("/managers").body
    start([])
    expect boss.get("/managers").status() == 200

    restart_as("boss", "another long password")
    expect boss.get("/managers").status() == 401
    expect try_login("boss", "boss password").status() == 401
    renewed = as_user("boss").with_login(try_login("boss", "another long password"))
    expect renewed.get("/managers").body == listed and ann.get("/trials").status() == 200

    start([])
    expect renewed.get("/managers").status() == 200
  })
}

test "a password that's missing, or that joining would refuse, changes nothing" {
  with_server(() => {
    restart_as("longname", "longname password")
    first = scenes.log_in("longname")
    for password in ["x", "", "iloveyou", "LongName", " longname ", "x".repeat(4_097)] {
      join = json.object().put("name", "longname").put("password", password).finish()
      expect anonymous().post("/join", join).status() == 400

      restart_as("longname", password)
      expect first.get("/managers").status() == 200
      expect try_login("longname", "longname password").status() == 200
    }

    expect try_login("longname", "x").status() == 401
  })
}

test "naming a member who isn't a first manager changes nothing about them" {
  with_server(() => {
    (ann, cy) = (sign_up("ann"), sign_up("cy"))
    expect manager().put("/managers/cy", "").status() == 204
    for (member, allowed, refused) in [
      (ann, "/following", "/trials"),
      (cy, "/trials", "/managers"),
    ] {
      restart_as(member.name, "another long password")
      expect member.get(allowed).status() == 200 and member.get(refused).status() == 403
      expect try_login(member.name, "{member.name} password").status() == 200
      expect try_login(member.name, "another long password").status() == 401
    }
  })
}

// Joining takes all of these but the last.
table Offer | password: Str {
  usual     | "boss password"
  other     | "another long password"
  with_eol  | "another long password\n"
  too_short | "x"
}

data Account { name: Text, is_first: Bool, password: Text, tokens: List<TestClient> = [] }

// Boss and ann are first managers, bo is an appointed one, and cy is a plain member.
test "only a member's present password and its tokens work, whatever the restarts" (seed: Int) {
  set_time_limit(120s)
  with_server(() => {
    restart_as("ann", "ann password")
    _ = (sign_up("bo"), sign_up("cy"))
    expect manager().put("/managers/bo", "").status() == 204
    listed = manager().get("/managers").body

    var rng = random.new(seed), ended = List<TestClient>()
    var accounts = ["boss", "ann", "bo", "cy"].map(name => {
      Account { name, is_first: name is "boss" | "ann", password: "{name} password" }
    })

    for _ in 0..6 {
      edit named = accounts[rng.below(accounts.size)]
      named.tokens.push(as_user(named.name).with_login(try_login(named.name, named.password)))
      (offer, was) = (Offer.all[rng.below(Offer.all.size)], copy named.password)

      // A name is the same in either case.
      restart_as(
        if rng.below(2) == 0 { named.name } else { named.name.upper_ascii() },
        offer.password,
      )
      if named.is_first and offer != :too_short and offer.password != was {
        named.password = offer.password
        ended.append(replace(edit named.tokens, []))
      }

      for password in [was[..], offer.password] {
        expect try_login(named.name, password).status()
          == if password == named.password { 200 } else { 401 }
      }

      for token in ended { expect token.get("/following").status() == 401 }
      for token in accounts.flat_map(it => it.tokens) {
        expect token.get("/following").status() == 200
      }
    }

    boss = as_user("boss").with_login(try_login("boss", accounts[0].password))
    expect boss.get("/managers").body == listed
  })
}

test "a server that's up has the new password, whatever failed as it started" {
  with_server(() => {
    boss = manager()
    simulate(() => restart_as("boss", "another long password"))
    expect boss.get("/managers").status() == 401
    expect try_login("boss", "boss password").status() == 401
    expect try_login("boss", "another long password").status() == 200
  })
}
