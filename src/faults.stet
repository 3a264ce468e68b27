// The routes by which inspectors post the faults that they find on a roll.
import error
import json { Json }
import server/http { Created, Reply, Request, Response, SignedIn }
import server/saved_state { Tx }
import server/verbs { Verbs }
import ./geometry { Piece, Span }
import ./measuring { MeasuredWinding }
import ./paging { CheckedQuery, Page, Paging }
import ./scale { Scale }
import ./scoring { Points }
import ./state { database, Fault, Role, Roll, State }
import ./units { FaultKind, Label, Length, meter, Note, Position }

pub fn add_routes(edit router: http.Router<Text>) {
  router.write("POST /rolls/:id/faults", add_fault)
  router.read("GET /rolls/:id/faults", list_faults)
  router.write("DELETE /rolls/:id/faults/:fault", withdraw_fault)
}

// `at_mm` and `length_mm` are of the part that's on the roll, as that's wound now. The woven
// positions are of the whole fault, so they're the same on every roll that has any of it.
pub data FaultView {
  id: Text,
  kind: Text,
  at_mm: Int,
  length_mm: Int,
  woven_from_mm: Int,
  woven_to_mm: Int,
  extra_points: Int,
  note: Text,
}

pub FaultView is Json

// Returns none if no part of the fault is on this piece.
pub fn view(id: Str, fault: Fault, piece: Piece, scale: Scale) -> FaultView? {
  // The scale has no say in where the fault is on the roll.
  claim result?.at_mm == piece.on_roll(fault.span)?.start
  claim result?.length_mm == piece.on_roll(fault.span)?.length()

  seen = try piece.on_roll(fault.span)
  FaultView {
    id,
    kind: fault.kind,
    at_mm: seen.start,
    length_mm: seen.length(),
    woven_from_mm: scale.as_woven(fault.span.start),
    woven_to_mm: scale.as_woven(fault.span.end),
    extra_points: fault.extra_points,
    note: fault.note,
  }
}

// Extra points are shown as they're stored, and change nothing else that's shown of the fault.
pub proof fn place_ignores_extra_points(
  id: Str,
  fault: Fault,
  piece: Piece,
  scale: Scale,
  extra_points: Points,
) {
  claim view(id, Fault { ..fault, extra_points }, piece, scale)
    == view(id, fault, piece, scale).map(shown => FaultView { ..shown, extra_points })
}

data NewFault {
  kind: FaultKind,
  at_mm: Position,
  length_mm: Length = 1,
  winding: MeasuredWinding = none,
  extra_points: Points = 0,
  note: Note = "",
}

NewFault is Json

// The roll may have been cut since it was inspected. Its label still means the same cloth.
fn add_fault(person: SignedIn<Text>, request: Request, id: Label, new: NewFault) -> Response {
  database.write(request, person, (state, tx) => {
    roll = error.found(state.rolls.get(id))
    fault = Fault {
      kind: new.kind,
      span: measuring.fault_span(roll.piece, new.winding, new.at_mm, new.length_mm),
      note: new.note,
      inspector: tx.user_id,
      extra_points: new.extra_points,
    }

    fault_id = tx.new_id()
    state.faults.insert((roll.cloth, fault_id), fault)
    check_quota(state, roll.cloth)

    shown = view(fault_id, fault, roll.piece, state.scale_of(roll))
    Created(shown else panic("the fault was just placed on this roll")).respond()
  })
}

// These bound the work of a report, which scores a long fault once for each meter.
const max_faults_per_cloth = 5_000
const max_fault_length_per_cloth = 100_000 * meter

fn check_quota(state: State, cloth: Str) {
  lengths = state.faults.all().under(cloth).map(row => row.value().span.length())
  if lengths.size > max_faults_per_cloth or lengths.sum() > max_fault_length_per_cloth {
    fail error.conflict("this cloth has too many faults", code: "too_many_faults")
  }
}

fn list_faults(_: SignedIn<Text>, request: Request, id: Label, paging: Paging) -> Page<FaultView> {
  query = CheckedQuery(request, paging)
  database.read(request, state => {
    roll = error.found(state.rolls.get(id))
    scale = state.scale_of(roll)
    page = state.faults.all()
      .under(roll.cloth)
      .page(paging.cursor, paging.limit, (key, fault) => { view(key.1, fault, roll.piece, scale) })

    query.page(page.items, page.next)
  })
}

fn withdraw_fault(person: SignedIn<Text>, request: Request, id: Label, fault: Str) -> Response {
  database.write(request, person, (state, tx) => {
    withdraw(edit state, tx, error.found(state.rolls.get(id)), fault)
  })
}

fn withdraw(edit state: State, tx: Tx, roll: Roll, id: Str) -> Response {
  // No cloth that's off this roll loses a fault, or any part of one.
  claim every cloth: Text, other: Text, mm: Int {
    is_on_roll = cloth == roll.cloth and roll.piece.span.covers(mm)
    if (old state).faults.row((cloth, other)) is some(was) and was.span.covers(mm) {
      is_on_roll or state.faults.row((cloth, other)) == was
    }
  }

  fault = error.found(state.faults.get((roll.cloth, id)))
  if roll.piece.on_roll(fault.span) is none { fail error.not_found() }
  if fault.inspector != tx.user_id and tx.role < Role.manager.rank {
    fail error.forbidden("only a manager can withdraw someone else's fault")
  }

  if not roll.piece.span.contains(fault.span) {
    return fault_is_cut(newest_label_with(state, roll.cloth, fault.span))
  }

  state.faults.remove((roll.cloth, id))
  http.empty(204)
}

// Of the rolls that have all of a span, each was cut from a longer one, so the shortest is newest.
fn newest_label_with(state: State, cloth: Str, span: Span) -> Text {
  lengths = state.rolls.all_with_key(it => it.cloth, cloth).filter_map(row => {
    piece = row.value().piece
    if piece.span.contains(span) { (piece.length(), copy row.key()) } else { none }
  })

  (_, label) = lengths.min() else panic("a cloth's first roll has all of it")
  label
}

// This isn't an `error.Error`, since the message of one can't have a label in it.
fn fault_is_cut(label: Str) -> Response {
  message = "a cut runs through that fault, so withdraw it through {label} and post it again there"
  http.json(409, json.object().put("error", "fault_is_cut").put("message", message).finish())
}
