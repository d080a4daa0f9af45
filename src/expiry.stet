// Removes pages once they have expired. This can run late, so `access.page` checks the time too.
import server/http
import server/jobs
import server/saved_state { Tx }
import ./state { database, MemberId, PageId, State }

pub fn add_job(edit router: http.Router<Text>) {
  router.background(() => {
    jobs.when_due(database, state => state.pages.times(it => it.expires), forget)
  })
}

fn forget(edit state: State, edit _tx: Tx, expired: (MemberId, PageId)) {
  state.pages.remove(expired)
}
