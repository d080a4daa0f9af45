// These tests break each rule in `State.rules` on purpose. The routes never do, so nothing else
// would notice if a rule were weakened or removed. They come in the rules' order, under the names
// of the rules' files.

import ./outcome { Tally }
import ./plan { Plan, Step }
import ./verdict { Verdict }

// Returns whether the rules let `user_id` make this edit to `before`. "boss" is a manager.
fn allows(before: State, user_id: Str, make_edit: fn(edit State)) -> Bool {
  role = if user_id == "boss" { manager_role } else { 0 }
  var after = copy before, tx = saved_state.fake_tx(user_id, Moment.epoch(), role)
  make_edit(edit after)
  saved_state.run_rules(before, after, edit tx)
  tx.broken_rule is none
}

fn post_by(author: Str, text: PostText = "hello") -> Post {
  Post { author, text, posted_at: Moment.epoch() }
}

fn State.put_post(edit self, id: PostId, post: Post) {
  @posts.put(id, post)
  @timelines.put((post.author, id), post.posted_at)
}

const hot = Ranking { freshness: 0, closeness: 0, popularity: 1 }

fn with_hot_ranking() -> State {
  var state = State {}
  state.rankings.put("hot", hot)
  state
}

const hot_trial = Trial {
  current: built_in_name,
  proposed: "hot",
  percent: 20,
  started_at: Moment.epoch(),
  ended_at: none,
}

// It widens to 50 percent at 10 s, ends at 60 s and is decided at 70 s.
fn planned(age: Duration) -> Trial {
  plan = Plan { seconds: 60, steps: [Step { at: 10, percent: 50 }], grace: 10 }
  Trial { ..hot_trial, started_at: Moment.epoch() - age, plan }
}

fn run_out(age: Duration) -> Trial {
  Trial { ..planned(age), percent: 50, ended_at: Moment.epoch() - age + 60s }
}

fn with_trial(trial: Trial) -> State {
  var state = with_hot_ranking()
  state.trials.put("t", trial)
  state
}

// A page of Ann's, on which the proposed ranking picked "p" and the current one picked "q".
fn anns_page(served_at: Moment = Moment.epoch(), trial: TrialId? = none) -> Private<Page> {
  limit = draft.AuthorLimit { per_author: 2, authors: Map.of_pairs([("p", "bo"), ("q", "bo")]) }
  Private("ann", Page {
    served_at,
    previous: none,
    trial,
    lineup: draft.draft(["q"], ["p"], 2, limit, [:proposed]),
  })
}

fn with_anns_pages() -> State {
  var state = State {}
  for id in ["1", "2"] { state.pages.put(("ann", id), anns_page()) }
  state
}

fn reaction_on(page: PageId, credit: Credit? = none) -> Reaction {
  Reaction { author: "bo", page, credit }
}

// rules_on_members.stet

test "a post is added by its author, and never changes" {
  var before = State {}
  before.put_post("p", post_by("ann"))
  expect allows(before, "ann", state => state.put_post("q", post_by("ann")))
  expect not allows(before, "bo", state => state.put_post("q", post_by("ann")))
  expect not allows(before, "ann", state => state.put_post("p", post_by("ann", "edited")))
  expect not allows(before, "ann", state => state.posts.remove("p"))
}

test "a post is in its author's timeline with its time, and nothing else is" {
  (ann, epoch) = (post_by("ann"), Moment.epoch())
  expect not allows(State {}, "ann", state => state.posts.put("p", ann))

  var before = State {}
  before.posts.put("p", ann)
  expect allows(before, "", state => state.timelines.put(("ann", "p"), epoch))
  expect not allows(before, "", state => state.timelines.put(("bo", "p"), epoch))
  expect not allows(before, "", state => state.timelines.put(("ann", "q"), epoch))
  expect not allows(before, "", state => state.timelines.put(("ann", "p"), epoch + 1s))

  before.timelines.put(("ann", "p"), epoch)
  expect not allows(before, "ann", state => state.timelines.remove(("ann", "p")))
}

test "only a member chooses whom they follow" {
  var before = State {}
  before.follows.put(("ann", "bo"), Moment.epoch())
  expect allows(before, "ann", state => state.follows.remove(("ann", "bo")))
  expect not allows(before, "bo", state => state.follows.remove(("ann", "bo")))
  expect not allows(before, "cy", state => state.follows.put(("ann", "cy"), Moment.epoch()))
}

test "only the first manager appoints or dismisses managers" {
  (role, new_role) = (each(0..=2), each(0..=1))
  var tx = saved_state.fake_tx("ann", Moment.epoch(), role)
  member = members.add_account(edit tx, "bo", members.no_password(), database)
  members.set_role(edit tx, member.id, new_role, members.allowed_by_app(), database)
  saved_state.run_rules(State {}, State {}, edit tx)
  expect (tx.broken_rule is none) == (role == 2)
}

// rules_on_pages.stet

test "a page is added for its reader, is never edited, and is kept until it expires" {
  var before = State {}
  before.pages.put(("ann", "1"), anns_page())
  expect allows(before, "ann", state => state.pages.put(("ann", "2"), anns_page()))
  expect not allows(before, "bo", state => state.pages.put(("ann", "2"), anns_page()))
  expect not allows(before, "bo", state => state.pages.put(("bo", "2"), anns_page()))
  expect not allows(before, "ann", state => state.pages.remove(("ann", "1")))

  other = anns_page(Moment.epoch() + 1s)
  expect not allows(before, "ann", state => state.pages.put(("ann", "1"), other))

  for (age, may_remove) in [(168h - 1ms, false), (168h, true)] {
    before.pages.put(("ann", "1"), anns_page(Moment.epoch() - age))
    expect allows(before, "", state => state.pages.remove(("ann", "1"))) == may_remove
  }
}

test "a page is only blended for a reader in the running trial, and always once they're counted" {
  // Ann's bucket in the trial "t" is 41.
  cases = [
    (Trial { ..hot_trial, percent: 42 }, true),
    (Trial { ..hot_trial, percent: 41 }, false),
    (Trial { ..hot_trial, percent: 100, ended_at: Moment.epoch() }, false),
  ]

  for (trial, is_in) in cases {
    var before = with_trial(trial)
    before.participants.put(("t", "ann"), Moment.epoch())
    for (page, is_blended) in [(anns_page(trial: "t"), true), (anns_page(), false)] {
      expect allows(before, "ann", state => state.pages.put(("ann", "1"), page))
        == (is_blended == is_in)
    }
  }
}

test "a page isn't served until a plan has taken the steps and the end that are due" {
  cases = [(10s - 1ms, 42, true), (10s, 42, false), (60s - 1ms, 50, true), (60s, 50, false)]
  for (age, percent, is_allowed) in cases {
    var before = with_trial(Trial { ..planned(age), percent })
    before.participants.put(("t", "ann"), Moment.epoch())
    expect allows(before, "ann", state => state.pages.put(("ann", "1"), anns_page(trial: "t")))
      == is_allowed
  }
}

test "a reader who is served blended posts is in the trial's report" {
  var before = with_trial(Trial { ..hot_trial, percent: 100 })
  expect not allows(before, "ann", state => state.pages.put(("ann", "1"), anns_page(trial: "t")))
  before.participants.put(("t", "ann"), Moment.epoch())
  expect allows(before, "ann", state => state.pages.put(("ann", "1"), anns_page(trial: "t")))
}

test "a plain page doesn't put its reader in the trial's report" {
  before = with_trial(Trial { ..hot_trial, percent: 100 })
  expect allows(before, "ann", state => state.pages.put(("ann", "1"), anns_page()))
  expect not allows(before, "ann", state => {
    state.pages.put(("ann", "1"), anns_page())
    state.participants.put(("t", "ann"), Moment.epoch())
  })
}

test "a reader joins a trial by their own request, and is never dropped" {
  var before = State {}
  expect allows(before, "ann", state => state.participants.put(("t", "ann"), Moment.epoch()))
  expect not allows(before, "bo", state => state.participants.put(("t", "ann"), Moment.epoch()))
  before.participants.put(("t", "ann"), Moment.epoch())
  expect not allows(before, "ann", state => state.participants.remove(("t", "ann")))
}

// rules_on_reactions.stet

test "a reaction is added by its reader, and never changes" {
  var before = with_anns_pages()
  expect allows(before, "ann", state => state.reactions.put(("ann", "p"), reaction_on("1")))
  expect not allows(before, "bo", state => state.reactions.put(("ann", "p"), reaction_on("1")))

  before.reactions.put(("ann", "p"), reaction_on("1"))
  expect not allows(before, "ann", state => state.reactions.put(("ann", "p"), reaction_on("2")))
  expect not allows(before, "ann", state => state.reactions.remove(("ann", "p")))
}

test "a reaction is to a post on a page that its reader was served" {
  for (reader, post, page) in [("ann", "r", "1"), ("ann", "p", "3"), ("bo", "p", "1")] {
    expect not allows(with_anns_pages(), reader, state => {
      state.reactions.put((reader, post), reaction_on(page))
    })
  }
}

test "a reaction is credited to its post's picker, and only on a blended page" {
  var before = with_anns_pages()
  before.pages.put(("ann", "blended"), anns_page(trial: "t"))
  to_picker = Credit { trial: "t", side: :proposed }
  cases = [
    (reaction_on("blended", to_picker), true),
    (reaction_on("blended", Credit { ..to_picker, side: :current }), false),
    (reaction_on("blended", Credit { ..to_picker, trial: "u" }), false),
    (reaction_on("blended"), false),
    (reaction_on("1", to_picker), false),
  ]

  for (reaction, is_allowed) in cases {
    expect allows(before, "ann", state => state.reactions.put(("ann", "p"), reaction)) == is_allowed
  }
}

test "a reaction is made before its page expires" {
  var before = State {}
  for (age, is_allowed) in [(168h - 1ms, true), (168h, false)] {
    before.pages.put(("ann", "1"), anns_page(Moment.epoch() - age))
    expect allows(before, "ann", state => state.reactions.put(("ann", "p"), reaction_on("1")))
      == is_allowed
  }
}

test "a reaction isn't saved until a verdict that's due has been reached" {
  var before = with_anns_pages()
  for (age, is_allowed) in [(70s - 1ms, true), (70s, false)] {
    before.trials.put("t", run_out(age))
    expect allows(before, "ann", state => state.reactions.put(("ann", "p"), reaction_on("1")))
      == is_allowed
  }
}

// rules_on_trials.stet

test "a ranking is added by a manager, and never changes" {
  before = with_hot_ranking()
  expect allows(before, "boss", state => state.rankings.put("hotter", hot))
  expect not allows(before, "ann", state => state.rankings.put("hotter", hot))
  expect not allows(before, "boss", state => state.rankings.put("hot", built_in))
  expect not allows(before, "boss", state => state.rankings.remove("hot"))
}

test "without a verdict, only a manager changes the current ranking, to one that exists" {
  before = with_hot_ranking()
  expect allows(before, "boss", state => state.current_ranking = "hot")
  expect not allows(before, "ann", state => state.current_ranking = "hot")
  expect not allows(before, "boss", state => state.current_ranking = "cold")
}

test "an open trial is against the current ranking" {
  expect not allows(with_trial(run_out(60s)), "boss", state => state.current_ranking = "hot")
  expect not allows(with_trial(hot_trial), "boss", state => state.current_ranking = "hot")
}

fn may_become(user_id: Str, was: Trial, trial: Trial) -> Bool {
  allows(with_trial(was), user_id, state => state.trials.put("t", trial))
}

const won = Verdict {
  decided_at: Moment.epoch(),
  result: :proposed,
  adopted: false,
  tally: Tally { wins: 6, losses: 0, ties: 1 },
}

fn with_six_wins(trial: Trial) -> State {
  var state = with_trial(trial)
  for i in 0..7 { state.participants.put(("t", "{i}"), Moment.epoch()) }
  state.votes.put("t", Votes { wins: 6 })
  state
}

fn may_decide(user_id: Str, trial: Trial, given: Verdict?) -> Bool {
  decided = Trial { ..trial, verdict: given }
  allows(with_six_wins(trial), user_id, state => state.trials.put("t", decided))
}

test "a trial is only widened, ended and given a verdict, and then never changes" {
  ended = Trial { ..hot_trial, ended_at: Moment.epoch() }
  expect may_become("boss", hot_trial, Trial { ..hot_trial, percent: 21 })
  expect may_become("boss", hot_trial, ended)
  expect not may_become("boss", hot_trial, Trial { ..hot_trial, percent: 19 })
  expect not may_become("boss", hot_trial, Trial { ..hot_trial, proposed: built_in_name })
  expect not may_become("boss", ended, hot_trial)
  expect not allows(with_trial(hot_trial), "boss", state => state.trials.remove("t"))
}

test "a plan never changes" {
  expect not may_become("boss", planned(0s), Trial { ..planned(0s), plan: Plan { seconds: 5 } })
  expect not may_become("boss", planned(0s), hot_trial)
  expect not may_become("boss", hot_trial, planned(0s))
}

test "a verdict never changes, and nor does an end" {
  decided = Trial { ..run_out(70s), verdict: Verdict { ..won, result: :stopped } }
  expect not may_decide("boss", decided, won) and not may_decide("boss", decided, none)
  expect not may_become("boss", run_out(65s), Trial { ..run_out(65s), ended_at: Moment.epoch() })
  expect not may_become("boss", run_out(65s), Trial { ..run_out(65s), percent: 51 })
}

test "only a manager starts a trial, and only a manager or its plan changes it" {
  expect allows(with_hot_ranking(), "boss", state => state.trials.put("t", hot_trial))
  expect not allows(with_hot_ranking(), "ann", state => state.trials.put("t", hot_trial))
  expect not may_become("ann", hot_trial, Trial { ..hot_trial, percent: 21 })
}

test "a plan only widens its trial to a step that's due" {
  for (age, percent, is_allowed) in [(10s, 50, true), (10s - 1ms, 50, false), (10s, 51, false)] {
    expect may_become("", planned(age), Trial { ..planned(age), percent }) == is_allowed
  }
}

test "a plan only ends its trial once that's due, and with the planned time" {
  for (age, length, is_allowed) in [(60s, 60s, true), (60s - 1ms, 60s, false), (61s, 61s, false)] {
    trial = planned(age)
    expect may_become("", trial, Trial { ..trial, ended_at: trial.started_at + length })
      == is_allowed
  }
}

test "a verdict follows from its plan and the votes" {
  expect may_decide("", run_out(70s), won)
  wrong = [
    (run_out(71s), won),
    (run_out(69s), Verdict { ..won, decided_at: Moment.epoch() + 1s }),
    (planned(70s), won),
    (Trial { ..run_out(70s), plan: none }, won),
    (run_out(70s), Verdict { ..won, result: :inconclusive }),
    (run_out(70s), Verdict { ..won, tally: Tally { wins: 7, losses: 0, ties: 0 } }),
    (run_out(70s), Verdict { ..won, tally: Tally { wins: 6, losses: 0, ties: 0 } }),
  ]

  for (trial, given) in wrong { expect not may_decide("boss", trial, given) }
}

test "only a manager stops a plan, and only before its verdict's time" {
  stopped = Verdict { ..won, result: :stopped }
  expect may_decide("boss", run_out(70s - 1ms), stopped)
  expect not may_decide("", run_out(70s - 1ms), stopped)
  expect not may_decide("boss", run_out(70s), stopped)
}

fn may_adopt(trial: Trial, given: Verdict, current: RankingName = "hot") -> Bool {
  allows(with_six_wins(trial), "", state => {
    state.trials.put("t", Trial { ..trial, verdict: given })
    state.current_ranking = current
  })
}

test "a verdict only adopts a winner that its plan says to, which becomes current with it, once" {
  plan = Plan { seconds: 60, grace: 10, adopt: true }
  (trial, adopted) = (Trial { ..run_out(70s), plan }, Verdict { ..won, adopted: true })
  expect may_adopt(trial, adopted)
  expect not may_adopt(trial, won) and not may_adopt(trial, adopted, built_in_name)
  expect not may_adopt(run_out(70s), adopted)
  expect not may_adopt(Trial { ..trial, verdict: adopted }, adopted)

  demanding = Trial { ..trial, plan: Plan { ..plan, min_votes: 7 } }
  expect not may_adopt(demanding, Verdict { ..adopted, result: :too_few })
}

// state_rules.stet

test "nobody adds to memory once the rows have had their share of it" {
  var before = with_anns_pages()
  before.follows.put(("ann", "bo"), Moment.epoch())
  (spare, kind) = (each(0, 1), each(0..5))
  before.room.bytes = Size(room.bytes_in_rows(before) + spare)
  is_allowed = allows(before, "ann", state => match kind {
    0 => state.room.members += 1
    1 => state.put_post("p", post_by("ann"))
    2 => state.follows.put(("ann", "cy"), Moment.epoch())
    3 => state.participants.put(("t", "ann"), Moment.epoch())
    else => state.reactions.put(("ann", "p"), reaction_on("1"))
  })

  expect is_allowed == (spare == 1)
  expect allows(before, "ann", state => state.pages.put(("ann", "3"), anns_page()))
  expect allows(before, "ann", state => state.follows.remove(("ann", "bo")))
  expect not allows(before, "ann", state => state.room.bytes = none)
}

test "a member has at most 50,000 posts" {
  var before = State {}
  for i in 1..50_000 { before.put_post("{i}", post_by("ann")) }
  expect allows(before, "ann", state => state.put_post("last", post_by("ann")))
  before.put_post("last", post_by("ann"))
  expect not allows(before, "ann", state => state.put_post("extra", post_by("ann")))
  expect allows(before, "bo", state => state.put_post("extra", post_by("bo")))
}

test "a member follows at most 5,000 others" {
  for (count, is_allowed) in [(5_000, true), (5_001, false)] {
    expect is_allowed == allows(
      State {},
      "ann",
      state => for i in 0..count { state.follows.put(("ann", "{i}"), Moment.epoch()) },
    )
  }
}

test "a member has at most 10,000 pages" {
  for (count, is_allowed) in [(10_000, true), (10_001, false)] {
    expect is_allowed == allows(
      State {},
      "ann",
      state => for i in 0..count { state.pages.put(("ann", "{i}"), anns_page()) },
    )
  }
}

test "a member has at most 250,000 reactions" {
  set_time_limit(120s)
  var before = with_anns_pages()
  for i in 1..250_000 { before.reactions.put(("ann", "{i}"), reaction_on("1")) }
  expect allows(before, "ann", state => state.reactions.put(("ann", "p"), reaction_on("1")))
  before.reactions.put(("ann", "p"), reaction_on("1"))
  expect not allows(before, "ann", state => state.reactions.put(("ann", "q"), reaction_on("1")))
}

test "there are at most 10,000 rankings" {
  for (count, is_allowed) in [(10_000, true), (10_001, false)] {
    expect is_allowed
      == allows(State {}, "boss", state => for i in 0..count { state.rankings.put("{i}", hot) })
  }
}
