// The routes by which inspectors say what became of a cloth: how it shrank, and how it was cut and
// wound.
import error
import json { Json }
import server/http { Created, Reply, Request, Response, SignedIn }
import server/verbs { Verbs }
import ./geometry { Piece, Shrinkage, Span, Winding }
import ./measuring { MeasuredWinding }
import ./paging { CheckedQuery, Page, Paging }
import ./state { database, Roll, State }
import ./units { Label, Length }

pub fn add_routes(edit router: http.Router<Text>) {
  router.write("POST /cloths/:id/finishing", finish_cloth)
  router.write("DELETE /cloths/:id/finishing", undo_finishing)
  router.read("GET /cloths/:id/rolls", list_rolls)
  router.read("GET /rolls/:id", show_roll)
  router.write("PUT /rolls/:id/winding", rewind_roll)
  router.write("POST /rolls/:id/cut", cut_roll)
}

const max_rolls_per_cloth = 2_000

data RollView {
  id: Text,
  cloth: Text,
  length_mm: Int,
  winding: Winding,
  cloth_from_mm: Int,
  cloth_to_mm: Int,
  cut_into: List<Text>,
}

RollView is Json

fn view(id: Str, roll: Roll) -> RollView {
  RollView {
    id,
    cloth: roll.cloth,
    length_mm: roll.piece.length(),
    winding: roll.piece.winding,
    cloth_from_mm: roll.piece.span.start,
    cloth_to_mm: roll.piece.span.end,
    cut_into: roll.cut_into,
  }
}

fn add_roll(edit state: State, id: Str, cloth: Str, piece: Piece) -> RollView {
  if state.rolls.has(id) { fail error.conflict("a roll has that label", code: "taken") }
  if state.rolls.count_by(it => it.cloth, cloth) >= max_rolls_per_cloth {
    fail error.conflict("this cloth has too many rolls", code: "too_many_rolls")
  }

  roll = Roll { cloth, piece }
  state.rolls.insert(id, roll)
  view(id, roll)
}

// `winding` has no default, since a wrong guess would mirror every fault.
data Finishing is Json { finished_mm: Length, roll: Label, winding: Winding }

// Records the cloth's length after finishing, and makes all of it one roll.
fn finish_cloth(person: SignedIn<Text>, request: Request, id: Label, sent: Finishing) -> Response {
  database.write(request, person, (state, _) => {
    var cloth = error.found(state.cloths.get(id))
    woven_mm = match cloth.stage {
      :weaving => fail error.conflict("the loom hasn't posted its length", code: "still_weaving")
      :woven(length) => length
      :finished(_) => fail error.conflict("that cloth is already finished", code: "finished")
    }

    if sent.finished_mm > woven_mm {
      fail error.new(422, "that's longer than the cloth was woven", code: "longer_than_woven")
    }

    cloth.stage = :finished(Shrinkage { woven_mm, finished_mm: sent.finished_mm })
    state.cloths.put(id, cloth)
    piece = Piece { span: Span { start: 0, end: sent.finished_mm }, winding: sent.winding }
    Created(add_roll(edit state, sent.roll, id, piece)).respond()
  })
}

// Forgets the finished length, the cloth's rolls and where its tags were found, so that a mistake
// in them can be put right.
fn undo_finishing(person: SignedIn<Text>, request: Request, id: Label) -> Response {
  database.write(request, person, (state, _) => {
    var cloth = error.found(state.cloths.get(id))
    shrinkage = error.found(cloth.shrinkage())
    if state.faults.count_under(id) > 0 {
      fail error.conflict("withdraw the cloth's faults first", code: "has_faults")
    }

    cloth.stage = :woven(shrinkage.woven_mm)
    state.cloths.put(id, cloth)
    for roll in state.rolls.all_with_key(it => it.cloth, id).keys() { state.rolls.remove(roll) }
    state.forget_readings(id)
    http.empty(204)
  })
}

fn list_rolls(_: SignedIn<Text>, request: Request, id: Label, paging: Paging) -> Page<RollView> {
  query = CheckedQuery(request, paging)
  database.read(request, state => {
    if not state.cloths.has(id) { fail error.not_found() }
    rolls = state.rolls.all_with_key(it => it.cloth, id)
    page = rolls.page(paging.cursor, paging.limit, (label, roll) => {
      if roll.is_cut() { none } else { view(label, roll) }
    })

    query.page(page.items, page.next)
  })
}

fn show_roll(_: SignedIn<Text>, request: Request, id: Label) -> RollView {
  database.read(request, state => view(id, error.found(state.rolls.get(id))))
}

fn uncut_roll(state: State, id: Str) -> Roll {
  roll = error.found(state.rolls.get(id))
  if roll.is_cut() {
    fail error.conflict("that roll has been cut", code: "already_cut")
  }

  roll
}

data Rewinding is Json { winding: Winding }

// This names the new winding, and doesn't flip the old one, so that a retry can't undo it.
fn rewind_roll(person: SignedIn<Text>, request: Request, id: Label, sent: Rewinding) -> Response {
  database.write(request, person, (state, _) => {
    var roll = uncut_roll(state, id)
    roll.piece = roll.piece.wound(sent.winding)
    state.rolls.put(id, roll)
    http.json_of(200, view(id, roll))
  })
}

data Cut is Json { at_mm: Length, head: Label, tail: Label, winding: MeasuredWinding = none }
data CutView is Json { head: RollView, tail: RollView }

// Both parts get new labels, so that a label always means the same stretch of cloth.
fn cut_roll(person: SignedIn<Text>, request: Request, id: Label, cut: Cut) -> Response {
  database.write(request, person, (state, _) => {
    var roll = uncut_roll(state, id)
    (head_piece, tail_piece) = measuring.cut_parts(roll.piece, cut.winding, cut.at_mm)
    head = add_roll(edit state, cut.head, roll.cloth, head_piece)
    tail = add_roll(edit state, cut.tail, roll.cloth, tail_piece)
    roll.cut_into = [cut.head, cut.tail]
    state.rolls.put(id, roll)
    Created(CutView { head, tail }).respond()
  })
}
