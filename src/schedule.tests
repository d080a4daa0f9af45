// `move_clock` makes a plan's time come before its job notices, so the next request finds it late.
import server/scenarios { kill, move_clock, set_disk_fault, start }
import ./poll { Poll, vote }
import ./scenes { open_page, set_percent, texts_on, with_server }

with scenarios

const two_steps = `{"seconds":60,"steps":[{"at":2,"percent":30},{"at":6,"percent":80}]}`

test "a plan widens and ends its trial on time, with no request" {
  with_server(() => {
    run = Poll(0).begin(two_steps, 10)
    for (time, percent) in [(1.9s, 10), (4s, 30), (5.9s, 30), (8s, 80), (59.9s, 80)] {
      run.wait_until(time)
      report = run.report()
      expect report.int_at("trial.percent") == percent
      expect report.json_at("trial.ended_at") == "null"
    }

    run.wait_until(62s)
    expect run.time_of(run.report(), "trial.ended_at") == 60s
  })
}

test "a step that a manager has overtaken does nothing" {
  with_server(() => {
    run = Poll(0).begin(two_steps, 10)
    expect set_percent(run.boss, run.id, 50).status() == 200
    run.wait_until(5s)
    expect run.report().int_at("trial.percent") == 50
    run.wait_until(8s)
    expect run.report().int_at("trial.percent") == 80
    expect set_percent(run.boss, run.id, 60).status() == 409
  })
}

test "a trial that's ended by hand takes the steps that were due, and no later one" {
  with_server(() => {
    run = Poll(0).begin(two_steps, 10)
    move_clock(3s)
    ended = run.end()
    expect ended.int_at("percent") == 30
    run.wait_until(70s)
    expect run.report().json_at("trial") == ended.body
  })
}

test "steps and an end that came while the server was down keep their times" {
  with_server(() => {
    run = Poll(0).begin(two_steps, 10)
    kill()
    run.wait_until(90s)
    start([])
    run.wait_until(92s)
    report = run.report()
    expect report.int_at("trial.percent") == 80 and run.time_of(report, "trial.ended_at") == 60s
  })
}

test "a page is blended by what the plan says at its time, however late the job is" {
  with_server(() => {
    poll = Poll()
    run = poll.begin(`{"seconds":60,"steps":[{"at":30,"percent":100}]}`, 1)
    move_clock(30s)
    vote(poll.readers[..4], "close 1")
    move_clock(30s)
    for reader in poll.readers[4..] { expect texts_on(open_page(reader)) == ["new 1", "close 1"] }
    expect run.report().int_at("readers") == 4 and run.report().int_at("wins") == 4
  })
}

test "widening goes by what the plan says at its time, however late the job is" {
  (late, code) = each((6s, "narrower"), (60s, "ended"))
  with_server(() => {
    run = Poll(0).begin(two_steps, 10)
    move_clock(late)
    refused = set_percent(run.boss, run.id, 60)
    expect refused.status() == 409 and refused.contains(code)
  })
}

test "on a full disk writes are refused, and a plan waits for room and keeps its times" {
  with_server(() => {
    poll = Poll(1)
    run = poll.begin(`{"seconds":4,"grace":1}`)
    set_disk_fault(:full)
    expect poll.readers[0].post("/pages", "").status() == 507 and run.end().status() == 507
    run.wait_until(1m)
    expect run.report().json_at("trial.ended_at") == "null"

    set_disk_fault(:ok)
    run.wait_until(2m)
    report = run.report()
    expect run.time_of(report, "trial.ended_at") == 4s
    expect run.time_of(report, "trial.verdict.decided_at") == 5s
  })
}
