// The routes that serve a reader's pages. Each page is saved before it's sent, and never changes.
import json
import server/http { Created, Reply, Request, Response, SignedIn }
import server/members
import server/saved_state
import server/verbs { Verbs }
import ./access
import ./compose { PageQuery }
import ./new_page { add_page }
import ./page_view { PageView, view_saved }
import ./receipt
import ./room
import ./schedule
import ./state { database, PageId, State }

pub fn add_routes(edit router: http.Router<Text>) {
  router.write("POST /pages", serve)
  router.read("GET /pages/:id", show)
}

fn serve(caller: SignedIn<Text>, request: Request, query: PageQuery) -> Response {
  // The reply is made for the caller, and for the page on the receipt that the store returns.
  // That's the one from the change below, or for a retry, from the first request's. A proof can't
  // see through `write`, so it takes that on trust.
  claim before reply_with_new(_, _, viewer, id) {
    viewer.id() == caller.id
      and any saved_state.Database<State>.write returned kept { receipt.is_for(kept, id) }
  }

  // That reply is the one that's sent.
  claim if succeeds {
    any reply_with_new returned reply {
      identical(result, reply) or identical(result, reply.as_repeat())
    }
  }

  room.pace_page()
  memory = room.store_memory()
  kept = database.write(request, caller, (state, tx) => {
    // The receipt is for the page that this change saved, as it was asked for.
    claim if succeeds {
      last add_page(_, _, asked, _) returned id and asked == query and receipt.is_for(result, id)
    }

    schedule.catch_up(edit state, edit tx)
    prove state.is_on_schedule(tx.now)
    added = add_page(edit state, edit tx, query, memory)
    prove state.is_on_schedule(tx.now)
    receipt.of(added)
  })

  page_id = receipt.page_in(kept)
  (everyone, viewer) = (database.members(), access.viewer_for(caller))
  reply = database.read(request, state => reply_with_new(state, everyone, viewer, page_id))
  if kept.is_repeat { reply.as_repeat() } else { reply }
}

fn reply_with_new(
  state: State,
  everyone: members.Members,
  viewer: access.Viewer,
  id: PageId,
) -> Response {
  // The reply's JSON has the posts of the page that's saved under its id.
  claim if succeeds {
    state.saved_page(viewer.id(), id) is some(page)
      and last view_saved returned sent
      and sent.id == id
      and sent.shows(page, state, everyone)
      and result.bytes() is some(body)
      and json.spells(body, sent)
  }

  // The reply has nothing but that page's view, not even a header, so privacy.stet covers it.
  claim if succeeds {
    last view_saved returned sent and identical(result, http.json_of(201, sent))
  }

  Created(view_saved(state, everyone, viewer, id)).respond()
}

fn show(caller: SignedIn<Text>, request: Request, id: Str) -> PageView {
  // A page that the caller knows of was served before this, so its authors are here.
  everyone = database.members()
  viewer = access.viewer_for(caller)
  database.read(request, state => view_saved(state, everyone, viewer, id))
}
