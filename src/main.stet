// A feed service that blends two rankings into one page, and reports whose picks drew more
// reactions. NOTES.md lists the rules that must always hold, and state_rules.stet has those that
// are enforced on every change to the data.

import cores
import settings
import system
import server/auth
import server/config
import server/http
import server/members
import server/private_rows
import server/saved_state
import server/saved_state_disk
import ./access
import ./accounts
import ./expiry
import ./feed
import ./first_manager
import ./follows
import ./posts
import ./privacy
import ./rankings
import ./reactions
import ./reports
import ./room
import ./schedule
import ./state { database, manager_role }
import ./trials

// A saved page can only be read for its reader. That takes this claim and those in access.stet.
claim never uses private_rows.read_as except [
  access.viewer_for,
  access.writer_for,
  state.State.rules,
]

fn add_routes(edit router: http.Router<Text>) {
  accounts.add_routes(edit router)
  posts.add_routes(edit router)
  follows.add_routes(edit router)
  rankings.add_routes(edit router)
  trials.add_routes(edit router)
  schedule.add_job(edit router)
  feed.add_routes(edit router)
  expiry.add_job(edit router)
  reactions.add_routes(edit router)
  reports.add_routes(edit router)
  router.health("/healthz", () => true)
}

fn sign_in(request: http.SignInRequest) -> auth.SignIn<Text> {
  members.identify_caller(request, database.members())
}

// HOSTS lists the names that the server answers to, and DATA is the folder for its data.
fn main() {
  system.private_file_modes()  // so that this machine's other users can't read what it saves
  host = settings.host("HOST") else "127.0.0.1"
  port = settings.port("PORT") else 8080

  http_config = http.Config {
    max_body: 65_536,
    // For a retry. The longest new post fits, and a page of them doesn't.
    max_kept_response: 25_000,
    staff_role: manager_role,
    logged_params: ["id"],  // The log shows each write's :id, so it mustn't be a secret.
  }

  // Check the settings first, since opening the data may upgrade it, and that can't be undone.
  http_config.validate(host)
  with saved_state.Store = saved_state_disk.open(database) {
    posts.complete_timelines()
    first_manager.set_up()
    room.save_share_and_member_count()

    // Up to four cores serve requests. They share what's provided above, and each has its own
    // copy of anything that's created inside this call.
    cores.each(config.core_count(port), _ => {
      http.serve(
        host,
        port,
        http_config,
        sign_in,
        http.coded_errors,
        add_routes,
        store: database.upkeep(),
      )
    })
  }
}
