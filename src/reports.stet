// The routes that tell managers how a trial is going.
import error
import json { Json }
import server/http { Request, Staff }
import server/verbs { Verbs }
import ./draft { Side }
import ./outcome { Credits, Outcome, Preference, Tally }
import ./paging { Listing }
import ./state { database, MemberId, State, TrialId }
import ./trials { TrialView }

pub fn add_routes(edit router: http.Router<Text>) {
  // Each of these routes is for managers alone.
  claim before http.Router.adds(_, route, _) { route.entry is :staff }

  router.read("GET /trials/:id/report", report)
  router.read("GET /trials/:id/readers", list_readers)
}

fn credits_of(state: State, trial: TrialId, reader: MemberId) -> Credits {
  Credits {
    current: state.credited(trial, reader, :current),
    proposed: state.credited(trial, reader, :proposed),
  }
}

// Wins and losses are the proposed ranking's.
data Report {
  trial: TrialView,
  reactions: Credits,
  readers: Size,
  wins: Size,
  losses: Size,
  ties: Size,
  ties_without_reactions: Size,
  p_value: F64,
  preference: Preference?,
  leader: Side?,
  winner: Side?,
}

Report is Json { writes_null = true }

fn report(_: Staff<Text>, request: Request, id: Str) -> Report {
  database.read(request, state => report_on(state, id))
}

spec fn readers_in(state: State, trial: TrialId) -> List<MemberId> {
  // It has each of the trial's readers once, and nobody else.
  claim every reader: MemberId {
    result.has(reader) == state.participants.has((trial, reader))
  }

  claim every i in 0..result.size {
    every j in 0..i { result[j] < result[i] }
  }

  rows = state.participants.entries().filter(((key, _)) => key.0 == trial)
  rows.map(((key, _)) => key.1)
}

// `silent` is the readers who have no credit.
data Totals { tally: Tally, reactions: Credits, silent: Size }

spec fn Totals.add_up(self, state: State, trial: TrialId, readers: [MemberId]) -> Bool {
  @tally.wins == readers.count(it => state.lead(trial, it) > 0)
    and @tally.losses == readers.count(it => state.lead(trial, it) < 0)
    and @tally.wins + @tally.losses + @tally.ties == readers.size
    and @reactions.current == readers.sum(it => state.saved_credits(trial, it, :current))
    and @reactions.proposed == readers.sum(it => state.saved_credits(trial, it, :proposed))
    and @silent == readers.count(it => {
      state.saved_credits(trial, it, :current) == 0
        and state.saved_credits(trial, it, :proposed) == 0
    })
}

// It takes one reader at a time, since a full server has no memory for a list of them.
fn totals_in(state: State, trial: TrialId) -> Totals {
  claim result.add_up(state, trial, readers_in(state, trial))

  var totals = Totals {
    tally: Tally { wins: 0, losses: 0, ties: 0 },
    reactions: Credits { current: 0, proposed: 0 },
    silent: 0,
  }

  spec readers = readers_in(state, trial)
  for done, row in state.participants.all().under(trial) {
    invariant done <= readers.size and totals.add_up(state, trial, readers[..done])
    invariant every i in done..readers.size { _rest.rows_left().has((trial, readers[i])) }
    invariant every key: (TrialId, MemberId) {
      if _rest.rows_left().has(key) {
        key.0 == trial and any i in done..readers.size { readers[i] == key.1 }
      }
    }

    prove done < readers.size
    prove not readers[done] < row.key().1
    prove row.key().1 == readers[done]
    credits = credits_of(state, trial, row.key().1)
    totals.tally.add(credits)
    totals.reactions.current += credits.current
    totals.reactions.proposed += credits.proposed
    if credits.current == 0 and credits.proposed == 0 { totals.silent += 1 }
  }

  totals
}

fn report_on(state: State, id: TrialId) -> Report {
  claim succeeds == state.trials.has(id)

  // It describes the trial that was asked about.
  claim if succeeds {
    state.trials.row(id) is some(saved) and identical(result.trial, trials.view(state, id, saved))
  }

  // Each reader counts once, by their saved reactions.
  spec voters = readers_in(state, id)
  claim if succeeds {
    result.readers == voters.size
      and result.wins == voters.count(it => state.lead(id, it) > 0)
      and result.losses == voters.count(it => state.lead(id, it) < 0)
      and result.wins + result.losses + result.ties == result.readers
  }

  claim if succeeds {
    result.reactions.current == voters.sum(it => state.saved_credits(id, it, :current))
      and result.reactions.proposed == voters.sum(it => state.saved_credits(id, it, :proposed))
  }

  claim if succeeds {
    result.ties_without_reactions == voters.count(it => {
      state.saved_credits(id, it, :current) == 0 and state.saved_credits(id, it, :proposed) == 0
    })
  }

  // The statistics and the winner follow from the numbers beside them.
  claim if succeeds {
    votes = Tally { wins: result.wins, losses: result.losses, ties: result.ties }
    identical(result.p_value, votes.p_value())
      and identical(result.preference, votes.preference())
      and (result.leader == :proposed) == (result.wins > result.losses)
      and (result.leader == :current) == (result.losses > result.wins)
      and result.winner == if result.p_value < 0.05 { result.leader } else { none }
  }

  trial = error.found(state.trials.get(id))
  Totals { tally, reactions, silent } = totals_in(state, id)
  Report {
    trial: trials.view(state, id, trial),
    reactions,
    readers: tally.wins + tally.losses + tally.ties,
    wins: tally.wins,
    losses: tally.losses,
    ties: tally.ties,
    ties_without_reactions: silent,
    p_value: tally.p_value(),
    preference: tally.preference(),
    leader: tally.leader(),
    winner: tally.winner(),
  }
}

// `reader` is the id that the member got when they joined.
data ReaderView is Json { reader: MemberId, since: Moment, reactions: Credits, outcome: Outcome }

fn list_readers(
  _: Staff<Text>,
  request: Request,
  id: Str,
  wanted: paging.Wanted,
) -> Listing<ReaderView> {
  database.read(request, state => {
    if not state.trials.has(id) { fail error.not_found() }

    participants = state.participants.all().under(id)
    paging.listing(participants.page(wanted.from, wanted.limit, ((_, reader), since) => {
      reactions = credits_of(state, id, reader)
      ReaderView { reader, since, reactions, outcome: reactions.outcome() }
    }))
  })
}
