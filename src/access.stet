// The only ways for a handler to look inside a page. A page is its reader's alone.
import error
import server/http
import server/private_rows { Reader }
import server/saved_state { Tx }
import ./state { Page, page_lifetime, PageId, State }

// Who is asking, and when. `reader` is private, so that handlers can't read a row themselves.
pub check Viewer { reader: Reader, pub readonly now: Moment }

pub fn Viewer.id(self) -> Str { @reader.owner }

pub fn viewer_for(caller: http.SignedIn<Text>) -> Viewer {
  claim result.reader.owner == caller.id

  Viewer { reader: private_rows.read_as(caller.id), now: Clock.now() }
}

// Who a change is for, which a handler can't set.
pub fn writer_for(tx: Tx) -> Viewer {
  claim result.reader.owner == tx.user_id and result.now == tx.now

  Viewer { reader: private_rows.read_as(tx.user_id), now: tx.now }
}

// Someone else's page gets 404, as if it didn't exist. So does one that has expired, since the job
// that removes those can run late.
pub fn page(state: State, viewer: Viewer, id: PageId) -> Page {
  stored = error.found(state.pages.get((viewer.reader.owner, id)))
  found = error.found(stored.read(viewer.reader))
  if viewer.now >= found.served_at + page_lifetime { fail error.not_found() }
  found
}
