// The routes by which people look up a cloth.
import error
import json { Json }
import server/http { Request, SignedIn }
import server/verbs { Verbs }
import ./paging { Page, Paging }
import ./state { Cloth, database }
import ./units { Label }

pub fn add_routes(edit router: http.Router<Text>) {
  router.read("GET /cloths", list_cloths)
  router.read("GET /cloths/:id", show_cloth)
}

pub data ClothView { id: Text, loom: Text, started_at: Moment, woven_mm: Int? }
pub ClothView is Json { writes_null = true }

pub fn view(id: Str, cloth: Cloth) -> ClothView {
  ClothView { id, loom: cloth.loom, started_at: cloth.started_at, woven_mm: cloth.woven_mm() }
}

fn list_cloths(_: SignedIn<Text>, request: Request, paging: Paging) -> Page<ClothView> {
  database.read(request, state => {
    page = state.cloths.all().page(paging.cursor, paging.limit, (id, cloth) => view(id, cloth))
    Page { items: page.items, next: page.next }
  })
}

fn show_cloth(_: SignedIn<Text>, request: Request, id: Label) -> ClothView {
  database.read(request, state => view(id, error.found(state.cloths.get(id))))
}
