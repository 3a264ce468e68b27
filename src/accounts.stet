// The mill's people. Nobody joins by themselves: a manager adds them.
import error
import json { Json }
import server/account
import server/http { Anyone, Created, NoLimit, Reply, Request, Response, SignedIn, Staff }
import server/members
import server/rules
import server/saved_state { Tx }
import server/verbs { Verbs }
import ./paging { CheckedQuery, Page, Paging }
import ./state { database, Role }

// Someone who logged in this recently can be trusted with what a stolen session mustn't do.
pub const recent_login = 10m

pub fn add_routes(edit router: http.Router<Text>) {
  router.write("POST /logout", log_out)
  router.read("GET /people", list_people)
  router.write("DELETE /people/:id", remove_person)

  // These hash a password, so they get a longer time limit.
  router.with(members.slow, group => {
    group.write("POST /login", log_in)
    group.write("PUT /password", change_password)

    // Without `sensitive`, an idempotency key would be saved with a quick hash of the password.
    group.with(http.Options { sensitive: true }, inner => inner.write("POST /people", add_person))
  })
}

// server/members limits the rate of logins itself.
fn log_in(_: Anyone<NoLimit>, request: Request) -> Response {
  members.log_in_by_name(request, database)
}

fn log_out(person: SignedIn<Text>, request: Request) -> Response {
  members.log_out(request, person, database)
}

data NewPassword is Json { old_password: account.Password, new_password: account.Password }

// This ends all of the person's sessions, and the response has the token of a new one.
fn change_password(person: SignedIn<Text>, request: Request, sent: NewPassword) -> Response {
  members.new_password(
    request,
    person,
    sent.old_password,
    sent.new_password,
    database,
    (_, member) => http.json_of(200, view(member)),
  )
}

data PersonView is Json { id: Text, name: Text, role: Role }

fn view(member: members.Member) -> PersonView {
  role = Role.all.first_where(role => role.rank == member.role) else panic("an unknown rank")
  PersonView { id: member.id, name: member.name, role }
}

data NewPerson is Json { name: Text, password: Text, role: Role }

fn add_person(manager: Staff<Text>, request: Request, new: NewPerson) -> Response {
  password = members.hash_password(new.password, database)
  database.write(request, manager, (_, tx) => {
    member = members.add_account(edit tx, new.name, password, database)
    members.set_role(edit tx, member.id, new.role.rank, members.as_staff(manager), database)
    Created(PersonView { id: member.id, name: member.name, role: new.role }).respond()
  })
}

fn list_people(_: Staff<Text>, request: Request, paging: Paging) -> Page<PersonView> {
  query = CheckedQuery(request, paging)
  page = database.members().list(paging.cursor, paging.limit)
  query.page(page.items.map(member => view(member)), page.next)
}

// What the person posted stays, since it's the mill's.
fn remove_person(manager: Staff<Text>, request: Request, id: Str) -> Response {
  session_age = age_of_session(manager)
  database.write(request, manager, (_, tx) => {
    permission = permission_to_remove(tx, manager, id, session_age)
    members.remove_account(edit tx, id, permission, database)
    http.empty(204)
  })
}

// Returns none if the session has just ended.
fn age_of_session(manager: Staff<Text>) -> Duration? {
  sessions = database.members().list_sessions(rules.caller(http.caller_of_staff(manager)))
  Clock.now() - (try sessions.first_where(it => it.is_current)).started_at
}

// `as_staff` covers only lower roles. An admin may also remove another, but only just after logging
// in, so that a stolen session isn't enough. The mill keeps the admin who does it, since the
// library refuses a change by someone who has been removed meanwhile.
fn permission_to_remove(
  tx: Tx,
  manager: Staff<Text>,
  id: Str,
  session_age: Duration?,
) -> members.Permission {
  // This gives the ten minutes itself, so that it would notice a mistake in `recent_login`.
  claim before members.allowed_by_app() {
    tx.role == Role.admin.rank and id != tx.user_id and session_age is some(age) and age <= 10m
  }

  are_both_admins = tx.role == Role.admin.rank and tx.members.get(id)?.role == Role.admin.rank
  if not are_both_admins or id == tx.user_id { return members.as_staff(manager) }
  if not (session_age is some(age) and age <= recent_login) {
    fail error.forbidden("log in again to remove an admin", code: "log_in_again")
  }

  members.allowed_by_app()
}
