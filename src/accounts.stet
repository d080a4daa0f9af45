// Signing up, logging in and out, and appointing and listing managers.
import error
import json { Json }
import server/http { Anyone, NoLimit, Request, Response, SignedIn, Staff }
import server/members { Member }
import server/saved_state { Draft }
import server/store
import server/verbs { HasRole, Verbs }
import ./paging { Listing }
import ./room
import ./schedule
import ./state { database, first_manager_role, for_each_member, manager_role, MemberId }

pub fn add_routes(edit router: http.Router<Text>) {
  router.write("POST /logout", log_out)
  router.read("GET /managers", list_managers)
  router.write("PUT /managers/:name", appoint)
  router.write("DELETE /managers/:name", dismiss)

  // These hash a password, so they get a longer time limit.
  router.with(members.slow, group => {
    group.write("POST /join", join)
    group.write("POST /login", log_in)
  })
}

// Fails with 404 if nobody has that name. A name with an @ is a name like any other here, though
// nothing has confirmed the address. So don't use this to give anyone rights.
pub fn id_of(everyone: members.Members, name: Str) -> MemberId {
  error.found(everyone.any_by_name(name)).id
}

pub fn name_of(everyone: members.Members, id: MemberId) -> Text {
  member = everyone.get(id) else panic("a member is never removed")
  member.name
}

// server/members limits the rate of these two itself.
fn join(_: Anyone<NoLimit>, request: Request) -> Response {
  login = members.login_in(request, "name")
  members.sign_up_and_log_in(request, login, database, (Draft { state, .. }, member) => {
    room.count_new_member(edit state)
    member.to_member().to_response()
  })
}

fn log_in(_: Anyone<NoLimit>, request: Request) -> Response {
  members.log_in_by_name(request, database)
}

fn log_out(caller: SignedIn<Text>, request: Request) -> Response {
  members.log_out(request, caller, database)
}

data ManagerView is Json { id: MemberId, name: Text, first: Bool }

fn list_managers(
  _: HasRole<Text, first_manager_role>,
  request: Request,
  wanted: paging.Wanted,
) -> Listing<ManagerView> {
  everyone = database.members()

  // Inside a read, so that other requests are served while this goes through every member.
  database.read(request, _ => {
    paging.listing(managers_among(everyone).all().page(wanted.from, wanted.limit, (_, it) => it))
  })
}

// Returns a table, to be sent in parts as the saved ones are.
fn managers_among(everyone: members.Members) -> store.Table<MemberId, ManagerView> {
  var managers = store.Table<MemberId, ManagerView>()
  for_each_member(everyone, (Member { id, name, role, .. }) => {
    if role >= manager_role {
      managers.insert(id, ManagerView { id, name, first: role >= first_manager_role })
    }
  })

  managers
}

fn appoint(caller: Staff<Text>, request: Request, name: Str) -> Response {
  set_role(caller, request, name, manager_role)
}

fn dismiss(caller: Staff<Text>, request: Request, name: Str) -> Response {
  set_role(caller, request, name, 0)
}

// The library also refuses with 403 unless the caller outranks that member.
fn set_role(caller: Staff<Text>, request: Request, name: Str, role: Int) -> Response {
  database.write(request, caller, (state, tx) => {
    if tx.role < first_manager_role { fail error.forbidden() }

    // A verdict that's due goes by the roles as they were.
    schedule.catch_up(edit state, edit tx)

    // This doesn't find a name with an @, since a stranger may have joined under that address.
    member = error.found(tx.members.by_name(name))
    members.set_role(edit tx, member.id, role, members.as_staff(caller), database)
    http.empty(204)
  })
}
