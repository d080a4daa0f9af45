// `move_clock` makes a plan's time come before its job notices, so the next request finds it late.
import tasks
import server/scenarios { kill, move_clock, power_loss, start, wait }
import ./poll { Poll, summary, vote }
import ./scenes {
  begin_planned, open_page, preference_at, react_to_text, Run, set_current, sign_up, texts_on,
  with_server,
}

with scenarios

const adopting = `{"seconds":4,"adopt":true}`

test "a plan adopts its winner, once" {
  with_server(() => {
    poll = Poll()
    begun = begin_planned(poll.boss, "close", 100, `{"seconds":4,"min_votes":9,"adopt":true}`)
    expect begun.status() == 201 and begun.json_at("verdict") == "null"
    run = Run(poll.boss, begun)
    vote(poll.readers[..8], "close 1")
    vote(poll.readers[8..], "new 1")
    early = run.report()
    expect early.text_at("winner") == "proposed" and early.json_at("trial.verdict") == "null"
    expect poll.current() == "newest"

    run.wait_until(6s)
    report = run.report()
    expect run.time_of(report, "trial.ended_at") == 4s
    expect run.time_of(report, "trial.verdict.decided_at") == 4s
    expect summary(report) == "proposed: 9 = 8 + 1 + 0, adopted" and poll.current() == "close"
    expect report.json_at("trial.verdict.p_value") == "0.0390625"
    expect preference_at(report, "trial.verdict.preference") == "0.8889 0.5175 0.9972"

    expect set_current(poll.boss, "newest").status() == 200
    expect run.end().status() == 200
    kill()
    start([])
    run.wait_until(2m)
    expect poll.current() == "newest" and run.report().body == report.body
  })
}

test "a winner is adopted at the next start if the server was down" {
  with_server(() => {
    poll = Poll()
    run = poll.begin(`{"seconds":4,"grace":1,"adopt":true}`)
    vote(poll.readers[..6], "close 1")
    run.wait_until(2s)
    kill()
    run.wait_until(8s)
    start([])

    run.wait_until(10s)
    report = run.report()
    expect run.time_of(report, "trial.ended_at") == 4s
    expect run.time_of(report, "trial.verdict.decided_at") == 5s
    expect summary(report) == "proposed: 6 = 6 + 0 + 0, adopted" and poll.current() == "close"
  })
}

test "a winner is adopted just when its trial's starter is a manager at the verdict's time" {
  // These methods are sent to /managers/ann before that time, and then just after it.
  (early, late, is_adopted) = each(
    ("DELETE", "", false),
    ("DELETE PUT", "", true),
    ("DELETE", "PUT", false),
    ("", "DELETE", true),
  )

  with_server(() => {
    (poll, ann) = (Poll(), sign_up("ann"))
    _ = poll.boss.put("/managers/ann", "")
    run = poll.begin(adopting, by: ann)
    vote(poll.readers[..6], "close 1")
    for method in early.words() { _ = poll.boss.call(method, "/managers/ann", "") }
    move_clock(4s)
    expect run.report().json_at("trial.verdict") == "null"
    for method in late.words() { _ = poll.boss.call(method, "/managers/ann", "") }

    run.wait_until(6s)
    expect summary(run.report()).starts_with("proposed: 6 = 6 + 0 + 0")
    expect run.report().json_at("trial.verdict.adopted") == "{is_adopted}"
    expect poll.current() == if is_adopted { "close" } else { "newest" }
  })
}

test "a page is ranked by the winner from the verdict's time on, however late the job is" {
  with_server(() => {
    poll = Poll()
    run = poll.begin(adopting)
    vote(poll.readers[..6], "close 1")
    move_clock(4s)
    for reader in poll.readers[6..] { expect texts_on(open_page(reader)) == ["close 1", "new 1"] }
    expect run.report().int_at("readers") == 6
  })
}

test "a verdict that has been seen never changes, whatever fails or races at its time" {
  set_time_limit(120s)
  with_server(() => {
    poll = Poll(7)
    run = poll.begin(adopting)
    vote(poll.readers[..6], "close 1")
    page = open_page(poll.readers[6])
    run.wait_until(each(3.99s, 3.999s))
    seen = simulate(() => tasks.map_index(3, caller => {
      if caller == 0 { _ = react_to_text(poll.readers[6], page, "close 1") }
      (reply, path) = if caller == 1 {
        (run.end(), "verdict")
      } else {
        (run.report(), "trial.verdict")
      }

      if reply.end is :status(200) { reply.json_at(path) } else { "null" }
    }))

    power_loss()
    start([])
    wait(2s)
    expect react_to_text(poll.readers[6], page, "new 1").status() == 204
    last = run.end()
    expect seen.all(it => it == "null" or it == last.json_at("verdict"))

    has_won = run.time_of(last, "verdict.decided_at") == 4s
    expect last.text_at("verdict.result") == if has_won { "proposed" } else { "stopped" }
    expect last.json_at("verdict.adopted") == "{has_won}"
    expect (poll.current() == "close") == has_won
  })
}

test "a plan finishes by itself, whatever fails on the way" {
  set_time_limit(120s)
  with_server(() => {
    poll = Poll(6)
    run = poll.begin(`{"seconds":2,"grace":1,"adopt":true}`)
    vote(poll.readers, "close 1")
    simulate(() => wait(4s))

    wait(2s)
    report = run.report()
    expect summary(report) == "proposed: 6 = 6 + 0 + 0, adopted" and poll.current() == "close"
    expect run.time_of(report, "trial.ended_at") == 2s
    expect run.time_of(report, "trial.verdict.decided_at") == 3s
  })
}
