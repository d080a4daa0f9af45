// The routes that tell managers how a trial is going.
import error
import json { Json }
import server/http { Request, Staff }
import server/verbs { Verbs }
import ./draft { Side }
import ./outcome { Credits, Outcome }
import ./paging { Listing }
import ./state { database, MemberId, State, TrialId }
import ./trials { TrialView }

pub fn add_routes(edit router: http.Router<Text>) {
  router.read("GET /trials/:id/report", report)
  router.read("GET /trials/:id/readers", list_readers)
}

fn credits_of(state: State, trial: TrialId, reader: MemberId) -> Credits {
  Credits {
    current: state.credited(trial, reader, :current),
    proposed: state.credited(trial, reader, :proposed),
  }
}

// Wins and losses are the proposed ranking's.
data Report {
  trial: TrialView,
  reactions: Credits,
  readers: Int,
  wins: Int,
  losses: Int,
  ties: Int,
  ties_without_reactions: Int,
  p_value: F64,
  leader: Side?,
  winner: Side?,
}

Report is Json { writes_null = true }

fn report(_: Staff<Text>, request: Request, id: Str) -> Report {
  database.read(request, state => {
    trial = error.found(state.trials.get(id))
    readers = state.participants.all().under(id).map(row => credits_of(state, id, row.key().1))
    tally = outcome.tally(readers)
    Report {
      trial: trials.view(state, id, trial),
      reactions: Credits {
        current: readers.sum(it => it.current),
        proposed: readers.sum(it => it.proposed),
      },
      readers: readers.size,
      wins: tally.wins,
      losses: tally.losses,
      ties: tally.ties,
      ties_without_reactions: readers.count(it => it.current == 0 and it.proposed == 0),
      p_value: tally.p_value(),
      leader: tally.leader(),
      winner: tally.winner(),
    }
  })
}

// `reader` is the id that the member got when they joined.
data ReaderView is Json { reader: MemberId, since: Moment, reactions: Credits, outcome: Outcome }

fn list_readers(
  _: Staff<Text>,
  request: Request,
  id: Str,
  wanted: paging.Wanted,
) -> Listing<ReaderView> {
  database.read(request, state => {
    if not state.trials.has(id) { fail error.not_found() }

    participants = state.participants.all().under(id)
    paging.listing(participants.page(wanted.from, wanted.limit, ((_, reader), since) => {
      reactions = credits_of(state, id, reader)
      ReaderView { reader, since, reactions, outcome: reactions.outcome() }
    }))
  })
}
