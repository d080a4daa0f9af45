import random
import server/scenarios { as_user, start, TestClient }
import ./scenes { enter_with, log_in, manager, restart_as, sign_up, with_server }

with scenarios

test "a restart with a new password replaces the first manager's, and ends their sessions" {
  with_server(() => {
    (boss, ann) = (manager(), sign_up("ann"))
    expect boss.put("/managers/ann", "").status() == 204
    listed = boss.get("/managers").body
    start([])
    expect boss.get("/managers").status() == 200

    restart_as("boss", "another long password")
    expect boss.get("/managers").status() == 401
    expect enter_with("/login", "boss", "boss password").status() == 401
    renewed = as_user("boss").with_login(enter_with("/login", "boss", "another long password"))
    expect renewed.get("/managers").body == listed and ann.get("/trials").status() == 200

    start([])
    expect renewed.get("/managers").status() == 200
  })
}

test "a password that's missing, or that joining would refuse, changes nothing" {
  with_server(() => {
    restart_as("longname", "longname password")
    first = log_in("longname")
    for password in ["x", "", "iloveyou", "LongName", " longname ", "x".repeat(4_097)] {
      expect enter_with("/join", "longname", password).status() == 400

      restart_as("longname", password)
      expect first.get("/managers").status() == 200
      expect enter_with("/login", "longname", "longname password").status() == 200
    }

    expect enter_with("/login", "longname", "x").status() == 401
  })
}

test "naming a member who isn't a first manager changes nothing about them" {
  with_server(() => {
    (ann, cy) = (sign_up("ann"), sign_up("cy"))
    expect manager().put("/managers/cy", "").status() == 204
    for (member, allowed, refused) in [
      (ann, "/following", "/trials"),
      (cy, "/trials", "/managers"),
    ] {
      restart_as(member.name, "another long password")
      expect member.get(allowed).status() == 200 and member.get(refused).status() == 403
      expect enter_with("/login", member.name, "{member.name} password").status() == 200
      expect enter_with("/login", member.name, "another long password").status() == 401
    }
  })
}

// Joining takes all of these but the last.
table Offer | password: Str {
  usual     | "boss password"
  other     | "another long password"
  with_eol  | "another long password\n"
  too_short | "x"
}

data Account { name: Text, is_first: Bool, password: Text, tokens: List<TestClient> = [] }

// Boss and ann are first managers, bo is an appointed one, and cy is a plain member.
test "only a member's present password and its tokens work, whatever the restarts" (seed: Int) {
  set_time_limit(120s)
  with_server(() => {
    restart_as("ann", "ann password")
    _ = (sign_up("bo"), sign_up("cy"))
    expect manager().put("/managers/bo", "").status() == 204
    listed = manager().get("/managers").body

    var rng = random.new(seed), ended = List<TestClient>()
    var accounts = ["boss", "ann", "bo", "cy"].map(name => {
      Account { name, is_first: name is "boss" | "ann", password: "{name} password" }
    })

    for _ in 0..6 {
      edit named = accounts[rng.below(accounts.size)]
      named.tokens.push(
        as_user(named.name).with_login(enter_with("/login", named.name, named.password))
      )
      (offer, was) = (Offer.all[rng.below(Offer.all.size)], copy named.password)

      // A name is the same in either case.
      restart_as(
        if rng.below(2) == 0 { named.name } else { named.name.upper_ascii() },
        offer.password,
      )
      if named.is_first and offer != :too_short and offer.password != was {
        named.password = offer.password
        ended.append(replace(edit named.tokens, []))
      }

      for password in [was[..], offer.password] {
        expect enter_with("/login", named.name, password).status()
          == if password == named.password { 200 } else { 401 }
      }

      for token in ended { expect token.get("/following").status() == 401 }
      for token in accounts.flat_map(it => it.tokens) {
        expect token.get("/following").status() == 200
      }
    }

    boss = as_user("boss").with_login(enter_with("/login", "boss", accounts[0].password))
    expect boss.get("/managers").body == listed
  })
}

test "a server that's up has the new password, whatever failed as it started" {
  with_server(() => {
    boss = manager()
    simulate(() => restart_as("boss", "another long password"))
    expect boss.get("/managers").status() == 401
    expect enter_with("/login", "boss", "boss password").status() == 401
    expect enter_with("/login", "boss", "another long password").status() == 200
  })
}
