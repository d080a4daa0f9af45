// The routes for following other members.
import error
import json { Json }
import server/http { Request, Response, SignedIn }
import server/verbs { Verbs }
import ./accounts
import ./paging { Listing }
import ./room
import ./state { database }

pub fn add_routes(edit router: http.Router<Text>) {
  router.read("GET /following", list)
  router.write("PUT /following/:name", follow)
  router.write("DELETE /following/:name", unfollow)
}

data FollowView is Json { name: Text, since: Moment }

fn list(caller: SignedIn<Text>, request: Request, wanted: paging.Wanted) -> Listing<FollowView> {
  page = database.read(request, state => {
    follows = state.follows.all().under(caller.id)
    follows.page(wanted.from, wanted.limit, ((_, author), since) => (author, since))
  })

  // Read after the follows, so that it has anyone who joined meanwhile.
  everyone = database.members()
  items =
    page.items.map(((id, since)) => FollowView { name: accounts.name_of(everyone, id), since })
  Listing { items, next: page.next }
}

fn follow(caller: SignedIn<Text>, request: Request, name: Str) -> Response {
  database.write(request, caller, (state, tx) => {
    author = accounts.id_of(tx.members, name)
    if author == tx.user_id { fail error.bad_request("you can't follow yourself") }

    key = (tx.user_id, author)
    if not state.follows.has(key) {
      room.check(state)
      state.follows.insert(key, tx.now)
    }

    http.empty(204)
  })
}

fn unfollow(caller: SignedIn<Text>, request: Request, name: Str) -> Response {
  database.write(request, caller, (state, tx) => {
    state.follows.remove((tx.user_id, accounts.id_of(tx.members, name)))
    http.empty(204)
  })
}
