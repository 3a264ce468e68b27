// The routes by which managers set up the mill's looms.
import error
import json { Json }
import server/account
import server/api_keys
import server/auth
import server/http { Request, Response, SignedIn, Staff }
import server/members
import server/saved_state { Tx }
import server/verbs { Verbs }
import ./accounts { recent_login }
import ./paging { CheckedQuery, Page, Paging }
import ./state { database, Loom, Rollers }
import ./units { Label }

pub fn add_routes(edit router: http.Router<Text>) {
  router.read("GET /looms", list_looms)
  router.write("PUT /looms/:id", set_loom)
  router.with(members.slow, group => group.write("POST /looms/:id/key", issue_key))
  router.write("DELETE /looms/:id/key", revoke_key)
}

data LoomSetup is Json { rollers: Rollers }
data LoomView is Json { id: Text, rollers: Rollers }

fn list_looms(_: SignedIn<Text>, request: Request, paging: Paging) -> Page<LoomView> {
  query = CheckedQuery(request, paging)
  database.read(request, state => {
    page = state.looms.all()
      .page(paging.cursor, paging.limit, (id, loom) => { LoomView { id, rollers: loom.rollers } })

    query.page(page.items, page.next)
  })
}

fn set_loom(manager: Staff<Text>, request: Request, id: Label, setup: LoomSetup) -> Response {
  names = Set.of(setup.rollers.map(roller => roller.name))
  error.check(names.size == setup.rollers.size, "two rollers have the same name")
  database.write(request, manager, (state, _) => {
    state.looms.put(id, Loom { rollers: setup.rollers })
    http.json_of(200, LoomView { id, rollers: setup.rollers })
  })
}

// A loom has one key, so this ends any that it had. Unless their login is recent, the manager has
// to send their password, so that a stolen session can't make a key that outlasts it.
// `api_keys` needs the `SignedIn` that `HasRole` holds and `Staff` lacks. 1 is a manager's rank.
fn issue_key(manager: verbs.HasRole<Text, 1>, request: Request, id: Label) -> Response {
  password = account.password_if_sent(request)

  // A key shares idempotency keys with the one that it replaces, so a retry isn't done twice.
  latest = api_keys.list(database.members(), :team(id)).last()
  api_keys.create(
    request,
    manager.caller,
    password,
    id,
    database,
    password_grace: recent_login,
    rights: :team(id),
    replaces: latest.map(key => auth.Replaces { id: key.id }),
    (state, tx, issued) => {
      if not state.looms.has(id) { fail error.not_found() }
      end_keys(edit tx, id, except: issued.id)  // Someone may have just issued the loom's first.
      http.json(201, json.object().put("loom", id).finish())
    },
  )
}

fn revoke_key(manager: Staff<Text>, request: Request, id: Label) -> Response {
  database.write(request, manager, (state, tx) => {
    if not state.looms.has(id) { fail error.not_found() }
    end_keys(edit tx, id)
    http.empty(204)
  })
}

// They stay listed, so that the loom's next key has one to replace.
fn end_keys(edit tx: Tx, loom: Str, except: Str = "") {
  for key in api_keys.list(tx.members, :team(loom)) {
    if key.id != except and not key.revoked {
      api_keys.revoke(edit tx, :team(loom), key.id, keep_listed: true)
    }
  }
}
