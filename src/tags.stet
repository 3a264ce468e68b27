// The routes by which people look up the tags that a loom wove into a cloth.
import error
import json { Json }
import server/http { Request, Response, SignedIn, Staff }
import server/verbs { Verbs }
import ./paging { CheckedQuery, Page, Paging }
import ./state { database, Tag }
import ./units { Label }

pub fn add_routes(edit router: http.Router<Text>) {
  router.read("GET /cloths/:id/tags", list_tags)
  router.write("DELETE /cloths/:id/tags/:tag", strike_out_tag)
}

pub data TagView { id: Text, woven_mm: Int, finished_mm: Int? }
pub TagView is Json { writes_null = true }

pub fn view(id: Str, tag: Tag) -> TagView {
  TagView { id, woven_mm: tag.woven_mm, finished_mm: tag.finished_mm }
}

fn list_tags(_: SignedIn<Text>, request: Request, id: Label, paging: Paging) -> Page<TagView> {
  query = CheckedQuery(request, paging)
  database.read(request, state => {
    if not state.cloths.has(id) { fail error.not_found() }
    tags = state.tags.all_by(it => it.place).under(id)
    page = tags.page(paging.cursor, paging.limit, (key, tag) => view(key.1, tag))
    query.page(page.items, page.next)
  })
}

fn strike_out_tag(manager: Staff<Text>, request: Request, id: Label, tag: Label) -> Response {
  database.write(request, manager, (state, _) => {
    if not state.tags.has((id, tag)) { fail error.not_found() }
    state.tags.remove((id, tag))
    http.empty(204)
  })
}
