// The route for reacting to a post. It names the page that the post was seen on, because the same
// post may be on several of a reader's pages, picked by a different ranking on each.
import error
import server/http { Request, Response, SignedIn }
import server/verbs { Verbs }
import ./access
import ./state { Credit, database, Reaction }

pub fn add_routes(edit router: http.Router<Text>) {
  router.write("PUT /pages/:id/reactions/:post", add)
}

// Only a member's first reaction to a post counts. Another changes nothing, whichever page it
// names.
fn add(caller: SignedIn<Text>, request: Request, id: Str, post: Str) -> Response {
  database.write(request, caller, (state, tx) => {
    page = access.page(state, access.writer_for(tx), id)
    side = page.lineup.picker_of(post) else fail error.not_found("that post isn't on the page")
    credit = page.trial.map(trial => Credit { trial, side })

    key = (tx.user_id, post)
    if not state.reactions.has(key) {
      state.reactions.insert(key, Reaction { author: state.post(post).author, page: id, credit })
    }

    http.empty(204)
  })
}
