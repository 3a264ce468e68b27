// The routes that looms call. Each signs in with its own key, which works nowhere else.
import error
import json { Json }
import server/api_keys
import server/http { Created, Reply, Request, Response, SignedIn }
import server/saved_state { Tx }
import server/verbs { Verbs }
import ./cloths
import ./state { Cloth, database, Event, EventKind, is_by_loom, State, Tag }
import ./tags
import ./units { Label, Length, Note, Position }

pub fn add_routes(edit router: http.Router<Text>) {
  router.with(http.Options { caller_kinds: ["team_key"] }, group => {
    group.write("POST /cloths", start_cloth)
    group.write("POST /cloths/:id/events", add_event)
    group.write("POST /cloths/:id/tags", place_tag)
    group.write("PUT /cloths/:id/woven", set_woven_length)
  })
}

fn loom_of(tx: Tx, key: SignedIn<Text>) -> Text {
  claim if succeeds { is_by_loom(tx, result) }

  loom = api_keys.team_of(tx.members, key) else fail error.forbidden("that key has been revoked")
  if not is_by_loom(tx, loom) { panic("a team's key is listed under that team") }
  loom
}

// Another loom's cloth gets 404, as if it didn't exist.
fn own_cloth(state: State, loom: Str, id: Str) -> Cloth {
  claim if succeeds { result.loom == loom }

  cloth = error.found(state.cloths.get(id))
  if cloth.loom != loom { fail error.not_found() }
  cloth
}

data NewCloth is Json { id: Label }

fn start_cloth(key: SignedIn<Text>, request: Request, new: NewCloth) -> Response {
  database.write(request, key, (state, tx) => {
    if state.cloths.has(new.id) { fail error.conflict("a cloth has that label", code: "taken") }
    cloth = Cloth { loom: loom_of(tx, key), started_at: tx.now, stage: :weaving }
    state.cloths.insert(new.id, cloth)
    Created(cloths.view(state, new.id, cloth)).respond()
  })
}

fn check_within(cloth: Cloth, at_mm: Position) {
  if cloth.woven_mm() is some(length) and at_mm > length {
    fail error.new(422, "that's past the end of the cloth", code: "past_the_end")
  }
}

const max_events_per_cloth = 20_000

data NewEvent is Json { kind: EventKind, at_mm: Position, note: Note = "" }

// A loom that has been offline may post its events late, and in any order.
fn add_event(key: SignedIn<Text>, request: Request, id: Label, new: NewEvent) -> Response {
  database.write(request, key, (state, tx) => {
    cloth = own_cloth(state, loom_of(tx, key), id)
    check_within(cloth, new.at_mm)
    if state.events.count_under(id) >= max_events_per_cloth {
      fail error.conflict("this cloth has too many events", code: "too_many_events")
    }

    event_id = tx.new_id()
    event = Event { kind: new.kind, at_mm: new.at_mm, note: new.note }
    state.events.insert((id, event_id), event)
    Created(cloths.event_view(event_id, event)).respond()
  })
}

const max_tags_per_cloth = 1_000

data NewTag is Json { id: Label, woven_mm: Position }

fn place_tag(key: SignedIn<Text>, request: Request, id: Label, new: NewTag) -> Response {
  database.write(request, key, (state, tx) => {
    cloth = own_cloth(state, loom_of(tx, key), id)
    if state.tags.has((id, new.id)) {
      fail error.conflict("this cloth has a tag with that label", code: "taken")
    }

    check_within(cloth, new.woven_mm)
    if state.tags.count_under(id) >= max_tags_per_cloth {
      fail error.conflict("this cloth has too many tags", code: "too_many_tags")
    }

    tag = Tag { woven_mm: new.woven_mm }
    state.tags.insert((id, new.id), tag)
    Created(tags.view(new.id, tag)).respond()
  })
}

data Woven is Json { woven_mm: Length }

fn set_woven_length(key: SignedIn<Text>, request: Request, id: Label, sent: Woven) -> Response {
  database.write(request, key, (state, tx) => {
    var cloth = own_cloth(state, loom_of(tx, key), id)
    if cloth.woven_mm() == sent.woven_mm { return http.json_of(200, cloths.view(state, id, cloth)) }
    if cloth.stage is :finished(_) {
      fail error.conflict("that cloth is already finished", code: "finished")
    }

    furthest = state.events.all_by(it => it.place).under(id).reversed().limit(1).values()
    if furthest.any(event => event.at_mm > sent.woven_mm) {
      fail error.conflict("the cloth has an event past that length", code: "event_past_the_end")
    }

    if state.tags.all().under(id).values().any(tag => tag.woven_mm > sent.woven_mm) {
      fail error.conflict("the cloth has a tag past that length", code: "tag_past_the_end")
    }

    cloth.stage = :woven(sent.woven_mm)
    state.cloths.put(id, cloth)
    http.json_of(200, cloths.view(state, id, cloth))
  })
}
