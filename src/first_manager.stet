// The first manager, who appoints and dismisses the others. The settings give their name and
// password at each start.
import error
import settings
import unicode
import server/account
import server/members
import server/rules
import ./state { database, first_manager_role }

// The server mustn't start if this fails, since an old password may have leaked.
pub fn set_up() {
  members.add_admin_from_env("MANAGER_NAME", "MANAGER_PASSWORD", database, role: first_manager_role)

  name = settings.text("MANAGER_NAME") else return
  password = settings.secret("MANAGER_PASSWORD") else return
  member = database.members().any_by_name(name) else return
  if member.role >= first_manager_role { renew_password(member, password.expose()) }
}

// Does nothing if the password is the one from the last start, or joining would refuse it.
fn renew_password(member: members.Member, password: Str) {
  if database.state().first_passwords.get(member.id) is some(last) {
    if account.any_unthrottled_check(member.name, last, password) is not none { return }
  }

  // `hash_password` has all of joining's rules but this one.
  if unicode.name_key(password) == unicode.name_key(member.name) { return }
  hash = members.hash_password(password, database) catch error.Error { status: 400, .. } { return }

  record = account.hash(password)
  database.change(rules.no_caller(), (state, tx) => {
    tx.allow_when_full()
    members.set_password(edit tx, member.id, hash, members.allowed_by_app(), database)
    state.first_passwords.put(member.id, record)
  })
}
