// The routes by which managers set up the mill's looms.
import error
import json { Json }
import server/http { Request, Response, SignedIn, Staff }
import server/verbs { Verbs }
import ./paging { Page, Paging }
import ./state { database, Loom, Rollers }
import ./units { Label }

pub fn add_routes(edit router: http.Router<Text>) {
  router.read("GET /looms", list_looms)
  router.write("PUT /looms/:id", set_loom)
}

data LoomSetup is Json { rollers: Rollers }
data LoomView is Json { id: Text, rollers: Rollers }

fn list_looms(_: SignedIn<Text>, request: Request, paging: Paging) -> Page<LoomView> {
  database.read(request, state => {
    page = state.looms.all()
      .page(paging.cursor, paging.limit, (id, loom) => { LoomView { id, rollers: loom.rollers } })

    Page { items: page.items, next: page.next }
  })
}

fn set_loom(manager: Staff<Text>, request: Request, id: Label, setup: LoomSetup) -> Response {
  names = Set.of(setup.rollers.map(roller => roller.name))
  error.check(names.size == setup.rollers.size, "two rollers have the same name")
  database.write(request, manager, (state, _) => {
    state.looms.put(id, Loom { rollers: setup.rollers })
    http.json_of(200, LoomView { id, rollers: setup.rollers })
  })
}
