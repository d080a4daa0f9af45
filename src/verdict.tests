import time
import server/scenarios { Reply, move_clock }
import ./poll { Poll, summary, vote }
import ./scenes {
  begin_planned, begin_trial, open_page, preference_at, react_to_text, Run, set_current,
  set_percent, texts_on, time_at, with_server,
}

test "the result is the first that fits" {
  cases = [
    (0, 0, 0, Result.inconclusive),
    (0, 0, 1, :too_few),
    (5, 0, 0, :inconclusive),
    (6, 0, 6, :proposed),
    (6, 0, 7, :too_few),
    (1, 8, 9, :current),
    (1, 8, 10, :too_few),
  ]

  for (wins, losses, min_votes, expected) in cases {
    expect result_of(Tally { wins, losses, ties: 100 }, min_votes) == expected
  }
}

fn has_no_verdict(report: Reply) -> Bool { report.json_at("trial.verdict") == "null" }

test "a verdict has the report's numbers" with scenarios {
  (fans, critics, silent, min_votes, expected, p_value, preference) = each(
    (5, 0, 0, 0, "inconclusive: 5 = 5 + 0 + 0", "0.0625", "1.0000 0.4782 1.0000"),
    (0, 6, 0, 0, "current: 6 = 0 + 6 + 0", "0.03125", "0.0000 0.0000 0.4593"),
    (6, 0, 1, 7, "too_few: 7 = 6 + 0 + 1", "0.03125", "1.0000 0.5407 1.0000"),
    (0, 0, 0, 0, "inconclusive: 0 = 0 + 0 + 0", "1", "null"),
  )

  with_server(() => {
    poll = Poll()
    run = poll.begin("\{\"seconds\":4,\"adopt\":true,\"min_votes\":{min_votes}}")
    vote(poll.readers[..fans], "close 1")
    vote(poll.readers[..critics], "new 1")
    for reader in poll.readers.last_items(silent) { _ = open_page(reader) }
    expect has_no_verdict(run.report())

    run.wait_until(6s)
    report = run.report()
    expect summary(report) == expected and poll.current() == "newest"
    expect run.time_of(report, "trial.verdict.decided_at") == 4s
    expect report.json_at("trial.verdict.p_value") == p_value
    expect preference_at(report, "trial.verdict.preference") == preference
    expect poll.boss.get("/trials").json_at("items.0") == report.json_at("trial")
  })
}

fn is_refused(reply: Reply, code: Str) -> Bool { reply.status() == 409 and reply.contains(code) }

test "reactions in the grace count, and later ones only move the report" with scenarios {
  with_server(() => {
    poll = Poll()
    (boss, readers) = (poll.boss, poll.readers)
    run = poll.begin(`{"seconds":3,"grace":5}`)
    pages = readers[..8].map(reader => open_page(reader))
    for i in 0..5 { _ = react_to_text(readers[i], pages[i], "close 1") }

    run.wait_until(5s)
    expect run.time_of(run.report(), "trial.ended_at") == 3s and has_no_verdict(run.report())
    expect is_refused(begin_trial(boss, "close", 100), "awaiting_verdict")
    expect is_refused(set_current(boss, "close"), "awaiting_verdict")
    expect is_refused(set_percent(boss, run.id, 100), "ended")
    _ = react_to_text(readers[5], pages[5], "close 1")
    plain = open_page(readers[8])
    expect texts_on(plain) == ["new 1", "close 1"]
    _ = react_to_text(readers[8], plain, "new 1")

    run.wait_until(10s)
    _ = react_to_text(readers[6], pages[6], "new 1")
    report = run.report()
    expect summary(report) == "proposed: 8 = 6 + 0 + 2"
    expect run.time_of(report, "trial.verdict.decided_at") == 8s
    live = ["wins", "losses", "ties", "p_value", "winner"].map(name => report.json_at(name))
    expect live.join(" ") == "6 1 1 0.125 null"
    expect begin_trial(boss, "close", 100).status() == 201
  })
}

test "a refusal in the grace gives the verdict's time" with scenarios {
  with_server(() => {
    poll = Poll(0)
    run = poll.begin(`{"seconds":2,"grace":4}`)
    expect is_refused(begin_trial(poll.boss, "close", 100), "trial_running")

    run.wait_until(4s)
    refusals = [begin_trial(poll.boss, "close", 100), set_current(poll.boss, "close")]

    run.wait_until(8s)
    report = run.report()
    expect report.text_at("trial.verdict.result") == "inconclusive"
    expect run.time_of(report, "trial.verdict.decided_at") == 6s
    for refusal in refusals {
      expect is_refused(refusal, "awaiting_verdict")
      expect refusal.text_at("message").contains(report.text_at("trial.verdict.decided_at"))
    }

    expect begin_trial(poll.boss, "close", 100).status() == 201
  })
}

// Times are in ticks of 100 seconds.
test "a refusal only advises ending a trial that's still running" with scenarios {
  (end, grace, is_job_late) = (each(1, 2), each(0..=2), each(false, true))
  with_server(() => {
    poll = Poll(0)
    (boss, due) = (poll.boss, end + grace)
    run = poll.begin("\{\"seconds\":{100 * end},\"grace\":{100 * grace}}")
    verdict_time = run.started_at + 100s * due
    for now in 0..due {
      for refusal in [
        begin_trial(boss, "close", 100),
        begin_planned(boss, "close", 100, `{"seconds":1}`),
        set_current(boss, "close"),
      ] {
        (code, message) = (refusal.text_at("error"), refusal.text_at("message"))
        expect refusal.status() == 409
        if now < end {
          expect code == "trial_running" and message == "end the running trial first"
        } else {
          expect not message.words().any(word => word.starts_with("end") or word == "stop")
          expect code == "awaiting_verdict" and message.contains(time.format_ms(verdict_time))
        }
      }

      if is_job_late { move_clock(100s) } else { run.wait_until(100s * (now + 1)) }
    }

    expect begin_trial(boss, "close", 100).status() == 201
    expect time_at(run.report(), "trial.verdict.decided_at") == verdict_time
    expect run.report().text_at("trial.verdict.result") == "inconclusive"
  })
}

test "ending a planned trial stops it at once" with scenarios {
  with_server(() => {
    poll = Poll()
    run = poll.begin(`{"seconds":4,"adopt":true}`)
    vote(poll.readers[..6], "close 1")
    ended = run.end()
    expect ended.text_at("verdict.decided_at") == ended.text_at("ended_at")

    run.wait_until(6s)
    expect run.report().json_at("trial") == ended.body and run.end().body == ended.body
    expect summary(run.report()) == "stopped: 6 = 6 + 0 + 0" and poll.current() == "newest"
  })
}

test "a trial that's stopped in its grace keeps its end" with scenarios {
  with_server(() => {
    poll = Poll()
    run = poll.begin(`{"seconds":4,"grace":60,"min_votes":7,"adopt":true}`)
    vote(poll.readers[..6], "close 1")
    if each(false, true) { run.wait_until(6s) } else { move_clock(6s) }

    ended = run.end()
    expect run.time_of(ended, "ended_at") == 4s
    expect 6s <= run.time_of(ended, "verdict.decided_at") < 7s
    expect summary(run.report()) == "stopped: 6 = 6 + 0 + 0" and poll.current() == "newest"
  })
}

// `move_clock` makes the verdict's time come before its job notices.
test "a request that comes ahead of a late job doesn't change the verdict" with scenarios {
  with_server(() => {
    poll = Poll()
    run = poll.begin(`{"seconds":4,"grace":1}`)
    vote(poll.readers[..6], "close 1")
    page = open_page(poll.readers[6])
    move_clock(5s)
    expect has_no_verdict(run.report())

    match each(0..4) {
      0 => expect react_to_text(poll.readers[6], page, "new 1").status() == 204
      1 => expect run.end().status() == 200
      2 => expect begin_trial(poll.boss, "close", 100).status() == 201
      else => expect set_current(poll.boss, "newest").status() == 200
    }

    expect summary(run.report()) == "proposed: 7 = 6 + 0 + 1"
    expect run.time_of(run.report(), "trial.verdict.decided_at") == 5s
  })
}

test "a trial with no plan gets no verdict" with scenarios {
  with_server(() => {
    poll = Poll()
    run = Run(poll.boss, begin_trial(poll.boss, "close", 100))
    vote(poll.readers[..6], "close 1")
    ended = run.end()
    expect ended.json_at("plan") == "null" and ended.json_at("verdict") == "null"
    expect preference_at(run.report(), "preference") == "1.0000 0.5407 1.0000"
    expect begin_trial(poll.boss, "close", 100).status() == 201
  })
}
