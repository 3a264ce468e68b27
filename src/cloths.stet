// The routes by which people look up a cloth and its events.
import error
import json { Json }
import server/http { Request, Response, SignedIn, Staff }
import server/verbs { Verbs }
import ./paging { CheckedQuery, Page, Paging }
import ./state { Cloth, database, Event, EventKind, State }
import ./units { Label }

pub fn add_routes(edit router: http.Router<Text>) {
  router.read("GET /cloths", list_cloths)
  router.read("GET /cloths/:id", show_cloth)
  router.read("GET /cloths/:id/events", list_events)
  router.write("DELETE /cloths/:id/events/:event", strike_out_event)
}

pub data ClothView {
  id: Text,
  loom: Text,
  started_at: Moment,
  woven_mm: Int?,
  finished_mm: Int?,
  kept_from_mm: Int?,
  kept_to_mm: Int?,
}

pub ClothView is Json { writes_null = true }

pub fn view(state: State, id: Str, cloth: Cloth) -> ClothView {
  scale = state.scale(id)
  ClothView {
    id,
    loom: cloth.loom,
    started_at: cloth.started_at,
    woven_mm: cloth.woven_mm(),
    finished_mm: cloth.shrinkage()?.finished_mm,
    kept_from_mm: scale?.kept_from(),
    kept_to_mm: scale?.kept_to(),
  }
}

fn list_cloths(_: SignedIn<Text>, request: Request, paging: Paging) -> Page<ClothView> {
  query = CheckedQuery(request, paging)
  database.read(request, state => {
    page =
      state.cloths.all().page(paging.cursor, paging.limit, (id, cloth) => view(state, id, cloth))
    query.page(page.items, page.next)
  })
}

fn show_cloth(_: SignedIn<Text>, request: Request, id: Label) -> ClothView {
  database.read(request, state => view(state, id, error.found(state.cloths.get(id))))
}

pub data EventView { id: Text, kind: EventKind, at_mm: Int, note: Text }
pub EventView is Json

pub fn event_view(id: Str, event: Event) -> EventView {
  EventView { id, kind: event.kind, at_mm: event.at_mm, note: event.note }
}

fn list_events(_: SignedIn<Text>, request: Request, id: Label, paging: Paging) -> Page<EventView> {
  query = CheckedQuery(request, paging)
  database.read(request, state => {
    if not state.cloths.has(id) { fail error.not_found() }
    events = state.events.all_by(it => it.place).under(id)
    page = events.page(paging.cursor, paging.limit, (key, event) => event_view(key.1, event))
    query.page(page.items, page.next)
  })
}

// Without this, one wild reading would keep a loom from ever posting the cloth's true length.
fn strike_out_event(manager: Staff<Text>, request: Request, id: Label, event: Str) -> Response {
  database.write(request, manager, (state, _) => {
    if not state.events.has((id, event)) { fail error.not_found() }
    state.events.remove((id, event))
    http.empty(204)
  })
}
