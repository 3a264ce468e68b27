// The routes by which people look up the tags that a loom wove into a cloth, and say where they
// found them.
import error
import json { Json }
import server/http { Request, Response, SignedIn, Staff }
import server/verbs { Verbs }
import ./measuring { Distance, MeasuredWinding }
import ./paging { CheckedQuery, Page, Paging }
import ./scale { Pin }
import ./state { database, Tag }
import ./units { Label }

pub fn add_routes(edit router: http.Router<Text>) {
  router.read("GET /cloths/:id/tags", list_tags)
  router.write("DELETE /cloths/:id/tags/:tag", strike_out_tag)
  router.write("PUT /rolls/:id/tags/:tag", find_tag)
  router.write("DELETE /rolls/:id/tags/:tag", forget_reading)
}

pub data TagView { id: Text, woven_mm: Int, finished_mm: Int? }
pub TagView is Json { writes_null = true }

pub fn view(id: Str, tag: Tag) -> TagView {
  TagView { id, woven_mm: tag.woven_mm, finished_mm: tag.finished_mm }
}

fn list_tags(_: SignedIn<Text>, request: Request, id: Label, paging: Paging) -> Page<TagView> {
  query = CheckedQuery(request, paging)
  database.read(request, state => {
    if not state.cloths.has(id) { fail error.not_found() }
    tags = state.tags.all_by(it => it.place).under(id)
    page = tags.page(paging.cursor, paging.limit, (key, tag) => view(key.1, tag))
    query.page(page.items, page.next)
  })
}

fn strike_out_tag(manager: Staff<Text>, request: Request, id: Label, tag: Label) -> Response {
  database.write(request, manager, (state, _) => {
    if not state.tags.has((id, tag)) { fail error.not_found() }
    state.tags.remove((id, tag))
    http.empty(204)
  })
}

data Reading is Json { at_mm: Distance, winding: MeasuredWinding = none }

// The roll may have been cut since it was inspected. Its label still means the same cloth.
fn find_tag(
  person: SignedIn<Text>,
  request: Request,
  id: Label,
  tag: Label,
  sent: Reading,
) -> Response {
  database.write(request, person, (state, _) => {
    roll = error.found(state.rolls.get(id))
    var found = error.found(state.tags.get((roll.cloth, tag)))
    finished_mm = measuring.tag_line(roll.piece, sent.winding, sent.at_mm)
    pin = Pin { finished_mm, woven_mm: found.woven_mm }
    if not state.fits(roll.cloth, tag, pin) {
      fail error.new(422, "that doesn't fit the cloth's ends or its other tags", code: "doesnt_fit")
    }

    found.finished_mm = pin.finished_mm
    state.tags.put((roll.cloth, tag), found)
    http.json_of(200, view(tag, found))
  })
}

// A tag that's at a cut is on both of its parts.
fn forget_reading(person: SignedIn<Text>, request: Request, id: Label, tag: Label) -> Response {
  database.write(request, person, (state, _) => {
    roll = error.found(state.rolls.get(id))
    found = error.found(state.tags.get((roll.cloth, tag)))
    at = error.found(found.finished_mm)
    if not (roll.piece.span.start <= at <= roll.piece.span.end) { fail error.not_found() }
    state.tags.put((roll.cloth, tag), Tag { ..found, finished_mm: none })
    http.empty(204)
  })
}
