// Tests of the whole server. They find each route by themselves, including any that's added later.
import server/access_test { Customer }
import server/request_search
import server/scenarios
import ./scenes {
  begin_planned, begin_trial, define_ranking, follow, log_in, manager, open_page, publish, react,
  Run, set_percent, sign_up, with_server,
}

with scenarios

// A customer is a single member. If a test can't make a route work, send that route a request here.
fn set_up_customer(name: Str) -> Customer {
  (owner, spare) = (sign_up(name), log_in(name))
  friend = sign_up("{name}_friend")
  follow(owner, friend)
  post = publish(friend, "news for {name}")
  _ = publish(friend, "more for {name}")
  _ = owner.get("/members/{name}/posts")
  boss = manager()
  for method in ["PUT", "DELETE"] { _ = boss.call(method, "/managers/{friend.name}", "") }
  _ = define_ranking(boss, "{name}_hot", 0, 1, 5)
  _ = Run(boss, begin_trial(boss, "{name}_hot", 50)).end()
  plan = `{"seconds":60,"steps":[{"at":30,"percent":80}],"grace":5,"min_votes":1,"adopt":true}`
  trial = Run(boss, begin_planned(boss, "{name}_hot", 50, plan))
  _ = set_percent(boss, trial.id, 100)
  _ = react(owner, open_page(owner), post)
  _ = trial.end()
  Customer {
    people: [owner],
    staff: [boss],
    staff_only: ["/managers/*", "/rankings", "/current-ranking", "/trials/*"],
    leavers: [(spare, spare.new_request("POST", "/logout", ""))],
  }
}

test "each route keeps members apart" {
  set_time_limit(5m)
  access_test.run(with_server, set_up_customer, [
    // Any member may read or follow any other.
    :shared("GET /members/:name/posts"),
    :shared_input("/following/:name", "name"),
  ])
}

// This fails if a generated request breaks a rule in state_rules.stet, causes a panic or gets
// a 500.
test "no sequence of requests breaks a rule" (seed: request_search.Seed) {
  request_search.run(with_server, seed, set_up_customer)
}
