// The routes by which managers define rankings, and choose the one that feeds use.
import error
import json { Json }
import server/http { Created, Reply, Request, Response, Staff }
import server/verbs { Verbs }
import ./ranking { Ranking, Weight }
import ./schedule
import ./state { built_in_name, database, RankingName, State }
import ./trials

pub fn add_routes(edit router: http.Router<Text>) {
  // Each of these routes is for managers alone.
  claim before http.Router.adds(_, route, _) { route.entry is :staff }

  router.read("GET /rankings", list)
  router.write("POST /rankings", create)
  router.write("PUT /current-ranking", make_current)
}

pub data RankingView is Json {
  name: RankingName,
  freshness: Weight,
  closeness: Weight,
  popularity: Weight,
}

pub fn view(state: State, name: RankingName) -> RankingView {
  Ranking { freshness, closeness, popularity } = state.ranking(name)
  RankingView { name, freshness, closeness, popularity }
}

data RankingsView is Json { current: RankingName, rankings: List<RankingView> }

fn list(_: Staff<Text>, request: Request) -> RankingsView {
  database.read(request, state => {
    defined = state.rankings.all().map(row => view(state, row.key()))
    RankingsView {
      current: state.current_ranking,
      rankings: [view(state, built_in_name)] + defined,
    }
  })
}

fn create(caller: Staff<Text>, request: Request, new: RankingView) -> Response {
  RankingView { name, freshness, closeness, popularity } = new
  if freshness + closeness + popularity == 0 {
    fail error.bad_request("at least one weight has to be above 0")
  }

  database.write(request, caller, (state, _) => {
    if state.has_ranking(name) {
      fail error.conflict("a ranking already has that name", code: "name_taken")
    }

    state.rankings.insert(name, Ranking { freshness, closeness, popularity })
    Created(view(state, name)).respond()
  })
}

// For a name that came in a request's body.
pub fn check_exists(state: State, name: RankingName) {
  if not state.has_ranking(name) {
    fail error.bad_request("no ranking has that name", code: "unknown_ranking")
  }
}

data Choice is Json { name: RankingName }

fn make_current(caller: Staff<Text>, request: Request, choice: Choice) -> Response {
  database.write(request, caller, (state, tx) => {
    schedule.catch_up(edit state, edit tx)
    check_exists(state, choice.name)
    trials.check_none_is_open(state)
    state.current_ranking = choice.name
    http.json_of(200, view(state, choice.name))
  })
}
