// These tests break each rule in `State.rules` on purpose. The routes never do, so nothing else
// would notice if a rule were weakened or removed. Only a running server can issue a loom's key, so
// main.tests breaks the rules with those.

fn mill() -> State {
  var state = State {}
  state.looms.put("L1", Loom { rollers: [] })
  stage: Stage = :finished(Shrinkage { woven_mm: 100, finished_mm: 80 })
  state.cloths.put("C1", Cloth { loom: "L1", started_at: Moment.epoch(), stage })
  state.cloths.put("C2", Cloth { loom: "L1", started_at: Moment.epoch(), stage: :woven(100) })
  piece = Piece { span: Span { start: 0, end: 80 }, winding: :forward }
  state.rolls.put("R1", Roll { cloth: "C1", piece })
  span = Span { start: 10, end: 20 }
  state.faults.put(("C1", "f1"), Fault { kind: "slub", span, note: "", inspector: "ivo" })
  state.events.put(("C1", "e1"), Event { kind: :stop, at_mm: 5, note: "" })
  state.tags.put(("C1", "T1"), Tag { woven_mm: 50 })
  state
}

// Returns whether the rules let Ann, in this role, make this edit.
fn is_allowed(role: Role, make_edit: fn(edit State)) -> Bool {
  is_allowed_in(mill(), role, make_edit)
}

fn is_allowed_in(before: State, role: Role, make_edit: fn(edit State)) -> Bool {
  var after = copy before, tx = saved_state.fake_tx("ann", Moment.epoch(), role.rank)
  make_edit(edit after)
  saved_state.run_rules(before, after, edit tx)
  tx.broken_rule is none
}

test "only a manager changes a loom or the standard" {
  expect is_allowed(:manager, state => state.set_standard(standard.initial()))
  expect not is_allowed(:inspector, state => state.set_standard(standard.initial()))
  expect is_allowed(:manager, state => state.looms.put("L2", Loom { rollers: [] }))
  expect not is_allowed(:inspector, state => state.looms.put("L2", Loom { rollers: [] }))
}

test "a cloth stays with the loom that wove it" {
  expect not is_allowed(:admin, state => _ = state.cloths.update("C1", it => { it.loom = "L2" }))
  expect not is_allowed(:admin, state => state.cloths.remove("C1"))
}

test "no person writes in a loom's place" {
  cloth = Cloth { loom: "L1", started_at: Moment.epoch(), stage: :weaving }
  event = Event { kind: :stop, at_mm: 6, note: "" }
  expect not is_allowed(:admin, state => state.cloths.put("C3", cloth))
  expect not is_allowed(:admin, state => state.cloths.put("C2", Cloth {
    ..cloth,
    stage: :woven(99),
  }))

  expect not is_allowed(:admin, state => state.events.put(("C1", "e2"), event))
  expect not is_allowed(:admin, state => state.events.put(("C1", "e1"), event))
  expect not is_allowed(:admin, state => state.tags.put(("C1", "T2"), Tag { woven_mm: 51 }))
  expect not is_allowed(:admin, state => state.tags.put(("C1", "T1"), Tag { woven_mm: 51 }))
}

test "only a manager strikes out an event" {
  expect is_allowed(:manager, state => state.events.remove(("C1", "e1")))
  expect not is_allowed(:inspector, state => state.events.remove(("C1", "e1")))
}

test "only a manager strikes out a tag" {
  expect is_allowed(:manager, state => state.tags.remove(("C1", "T1")))
  expect not is_allowed(:inspector, state => state.tags.remove(("C1", "T1")))
}

fn may_edit_roll(make_edit: fn(edit Roll)) -> Bool {
  is_allowed(:admin, state => _ = state.rolls.update("R1", make_edit))
}

test "a roll's label always means the same stretch of cloth" {
  expect may_edit_roll(roll => roll.piece.winding = :backward)
  expect not may_edit_roll(roll => roll.piece.span = Span { start: 1, end: 80 })
  expect not may_edit_roll(roll => roll.cloth = "C2")
}

test "a cloth that has faults keeps its rolls" {
  expect not is_allowed(:admin, state => state.rolls.remove("R1"))
  expect is_allowed(:admin, state => {
    state.faults.remove(("C1", "f1"))
    state.rolls.remove("R1")
  })
}

fn forward(start: Position, end: Position) -> Roll {
  Roll { cloth: "C1", piece: Piece { span: Span { start, end }, winding: :forward } }
}

fn cut_into(edit state: State, head: Roll, tail: Roll) {
  state.rolls.put("A", head)
  state.rolls.put("B", tail)
  _ = state.rolls.update("R1", roll => { roll.cut_into = ["A", "B"] })
}

test "a cut leaves two parts that together are the roll" {
  (head, tail) = (forward(0, 30), forward(30, 80))
  expect is_allowed(:inspector, state => cut_into(edit state, head, tail))
  expect is_allowed(:inspector, state => cut_into(edit state, tail, head))
  for (bad_head, bad_tail) in [
    (head, head),
    (tail, tail),
    (forward(1, 30), tail),
    (forward(0, 29), tail),
    (forward(0, 31), tail),
    (head, forward(30, 79)),
    (Roll { ..head, piece: head.piece.wound(:backward) }, tail),
    (head, Roll { ..tail, piece: tail.piece.wound(:backward) }),
    (Roll { ..head, cloth: "C2" }, tail),
    (head, Roll { ..tail, cloth: "C2" }),
  ] {
    expect not is_allowed(:admin, state => cut_into(edit state, bad_head, bad_tail))
    expect not is_allowed(:admin, state => cut_into(edit state, bad_tail, bad_head))
  }

  expect not may_edit_roll(roll => roll.cut_into = ["A", "B"])
  expect not may_edit_roll(roll => roll.cut_into = ["R1"])
}

test "a roll that has been cut is neither rewound nor put back together" {
  var before = mill()
  cut_into(edit before, forward(0, 30), forward(30, 80))
  expect not is_allowed_in(before, :admin, state => state.rolls.put("R1", forward(0, 80)))
  expect not is_allowed_in(before, :admin, state => {
    _ = state.rolls.update("R1", roll => { roll.piece.winding = :backward })
  })
}

fn may_rewind_and(make_edit: fn(edit State)) -> Bool {
  is_allowed(:admin, state => {
    _ = state.rolls.update("R1", roll => { roll.piece.winding = :backward })
    make_edit(edit state)
  })
}

test "a cut or a rewinding changes no cloth, fault, tag or standard" {
  finished: Stage = :finished(Shrinkage { woven_mm: 100, finished_mm: 80 })
  expect may_rewind_and(_ => {})
  expect not may_rewind_and(state => state.faults.remove(("C1", "f1")))
  expect not may_rewind_and(state => state.tags.remove(("C1", "T1")))
  expect not may_rewind_and(state => state.set_standard(standard.initial()))
  expect not may_rewind_and(state => _ = state.cloths.update("C2", it => { it.stage = finished }))
}

test "an inspector posts and withdraws only their own faults" {
  ivos = mill().faults.get(("C1", "f1")) else panic("the mill has that fault")
  expect not is_allowed(:admin, state => state.faults.put(("C1", "f2"), ivos))
  expect not is_allowed(:inspector, state => state.faults.remove(("C1", "f1")))
  expect is_allowed(:manager, state => state.faults.remove(("C1", "f1")))

  var before = mill()
  before.faults.put(("C1", "f2"), Fault { ..ivos, inspector: "ann" })
  expect is_allowed_in(before, :inspector, state => state.faults.remove(("C1", "f2")))
}

test "a fault is never edited" {
  expect is_allowed(:admin, state => state.faults.remove(("C1", "f1")))
  expect not is_allowed(:admin, state => {
    _ = state.faults.update(("C1", "f1"), fault => { fault.span = Span { start: 11, end: 21 } })
  })
}

fn remeasure(edit state: State) {
  shrinkage = Shrinkage { woven_mm: 100, finished_mm: 81 }
  _ = state.cloths.update("C1", cloth => { cloth.stage = :finished(shrinkage) })
}

test "a finished cloth that has faults keeps its lengths" {
  expect not is_allowed(:admin, remeasure)
  expect is_allowed(:admin, state => {
    state.faults.remove(("C1", "f1"))
    remeasure(edit state)
  })
}

fn may_add_fault(cloth: Str, end: Length) -> Bool {
  fault = Fault { kind: "slub", span: Span { start: 0, end }, note: "", inspector: "ann" }
  is_allowed(:inspector, state => state.faults.insert((cloth, "f2"), fault))
}

test "a fault lies within a finished cloth" {
  expect may_add_fault("C1", 80)
  expect not may_add_fault("C1", 81) and not may_add_fault("C2", 1) and not may_add_fault("C3", 1)
}

fn find_at(edit state: State, cloth: Str, label: Str, finished_mm: Position?) {
  _ = state.tags.update((cloth, label), tag => { tag.finished_mm = finished_mm })
}

test "a reading fits its cloth and the other tags" {
  var before = mill()
  before.tags.put(("C2", "T1"), Tag { woven_mm: 50 })
  expect not is_allowed_in(before, :admin, state => find_at(edit state, "C2", "T1", 40))

  at = each(0..=81)
  expect is_allowed(:inspector, state => find_at(edit state, "C1", "T1", at)) == (30 <= at <= 50)

  before.tags.put(("C1", "T2"), Tag { woven_mm: 55, finished_mm: 45 })
  expect is_allowed_in(before, :inspector, state => find_at(edit state, "C1", "T1", at))
    == (40 <= at < 45)
}

fn may_find_and(make_edit: fn(edit State)) -> Bool {
  is_allowed(:admin, state => {
    find_at(edit state, "C1", "T1", 40)
    make_edit(edit state)
  })
}

test "a tag changes no cloth, roll, fault or standard" {
  finished: Stage = :finished(Shrinkage { woven_mm: 100, finished_mm: 80 })
  expect may_find_and(_ => {})
  expect not may_find_and(state => state.faults.remove(("C1", "f1")))
  expect not may_find_and(state => state.set_standard(standard.initial()))
  expect not may_find_and(state => state.rolls.put("R2", forward(0, 1)))
  expect not may_find_and(state => _ = state.cloths.update("C2", it => { it.stage = finished }))
}

fn unfinish(edit state: State) {
  _ = state.cloths.update("C1", cloth => { cloth.stage = :woven(100) })
}

test "no reading outlasts its cloth's finishing" {
  var before = mill()
  before.faults.remove(("C1", "f1"))
  find_at(edit before, "C1", "T1", 40)
  expect not is_allowed_in(before, :admin, remeasure)
    and not is_allowed_in(before, :admin, unfinish)
  expect is_allowed_in(before, :inspector, state => {
    find_at(edit state, "C1", "T1", none)
    unfinish(edit state)
  })
}
