// What managers are told. Nothing here is stored, so a report is never out of date.
import error
import format { Flat }
import json { Json }
import server/http { Request, Staff }
import server/verbs { Verbs }
import ./likely_events { EventCause, LoomLog }
import ./likely_rollers { RepeatView }
import ./faults { FaultView }
import ./geometry { Span, Winding }
import ./grading { Grade }
import ./paging { CheckedQuery, Page, PageSize }
import ./scored_faults { score, Scored }
import ./scoring { most_points }
import ./standard { Standard }
import ./state { database, Roll, State }
import ./units { Label, meter }

pub fn add_routes(edit router: http.Router<Text>) {
  router.read("GET /reports/rolls", list_grades)
  router.read("GET /reports/rolls/:id", show_roll_report)
  router.read("GET /reports/looms", list_loom_totals)
}

data RollGrade is Json {
  roll: Text,
  cloth: Text,
  loom: Text,
  length_mm: Int,
  points: Int,
  points_per_100m: Int,
  grade: Grade,
}

fn graded(state: State, id: Str, roll: Roll, scored: [Scored], standard: Standard) -> RollGrade {
  proved require identical(standard, state.standard())

  points = scored.sum(it => it.points)
  length_mm = roll.piece.length()
  RollGrade {
    roll: id,
    cloth: roll.cloth,
    loom: state.loom_of(roll),
    length_mm,
    points,
    points_per_100m: grading.points_per_100m(points, length_mm),
    grade: standard.grade_limits.grade(points, length_mm),
  }
}

fn roll_grade(state: State, id: Str, roll: Roll) -> RollGrade {
  claim result.length_mm == roll.piece.span.end - roll.piece.span.start
  claim result.points
    == score(state, roll.cloth, roll.piece.span, state.standard().penalties).sum(it => it.points)
  claim result.points <= most_points(roll.piece.span, state.standard().penalties)
  claim result.grade == state.standard().grade_limits.grade(result.points, result.length_mm)

  standard = state.standard()
  graded(state, id, roll, score(state, roll.cloth, roll.piece.span, standard.penalties), standard)
}

// `State.rules` has the other half of this and of `totals_ignore_rolls`: a change that cuts or
// rewinds a roll changes no cloth, fault, tag or standard.
pub proof fn grade_ignores_winding(
  before: State,
  after: State,
  id: Str,
  roll: Roll,
  winding: Winding,
) {
  require after.differs_only_in_rolls(before), before.cloths.has(roll.cloth)
  claim roll_grade(after, id, Roll { ..roll, piece: roll.piece.wound(winding) })
    == roll_grade(before, id, roll)
}

data WantedRolls is http.Query { loom: Label? = none, cursor: Text = "", limit: PageSize = 50 }

fn list_grades(_: Staff<Text>, request: Request, wanted: WantedRolls) -> Page<RollGrade> {
  query = CheckedQuery(request, wanted)
  database.read(request, state => {
    page = state.rolls.all().page(wanted.cursor, wanted.limit, (id, roll) => {
      if roll.is_cut() { return none }
      if wanted.loom is some(loom) and state.loom_of(roll) != loom { return none }
      roll_grade(state, id, roll)
    })

    query.page(page.items, page.next)
  })
}

data FaultReport is Json {
  fault: Flat<FaultView>,
  points: Int,
  likely_events: List<EventCause>,
  likely_rollers: List<Text>,
}

data RollReport is Json {
  grade: Flat<RollGrade>,
  faults: List<FaultReport>,
  repeats: List<RepeatView>,
}

fn show_roll_report(_: Staff<Text>, request: Request, id: Label) -> RollReport {
  database.read(request, state => roll_report(state, id, error.found(state.rolls.get(id))))
}

fn roll_report(state: State, id: Str, roll: Roll) -> RollReport {
  claim result.grade.value == roll_grade(state, id, roll)
  claim result.faults.sum(it => it.points) == result.grade.value.points
  claim every repeat in result.repeats { repeat.follows(state.standard().repeats) }
  claim every fault in result.faults {
    every cause in fault.likely_events {
      cause.is_within(state.standard().event_reach_mm, fault.fault.value)
    }
  }

  standard = state.standard()
  scored = score(state, roll.cloth, roll.piece.span, standard.penalties)
  scale = state.scale_of(roll)
  log = LoomLog(state, roll.cloth)
  rollers = likely_rollers.of_faults(state, roll, Set.of(scored.map(it => it.id)), standard.repeats)
  reports = scored.map(it => {
    shown = faults.view(it.id, it.fault, roll.piece, scale) else panic("it was scored here")
    likely_events = log.likely_events(shown, standard.event_reach_mm)
    FaultReport {
      fault: Flat(shown),
      points: it.points,
      likely_events,
      likely_rollers: rollers.names_by_fault.get(it.id) else [],
    }
  })

  RollReport {
    grade: Flat(graded(state, id, roll, scored, standard)),
    faults: reports.sorted_by(it => it.fault.value.at_mm),
    repeats: take rollers.repeats,
  }
}

// `from` and `before` select cloths by when the loom started them.
data WantedTotals is http.Query {
  from: Moment? = none,
  before: Moment? = none,
  cursor: Text = "",
  limit: PageSize = 50,
}

data LoomTotal {
  loom: Text,
  cloths: Int = 0,
  finished_mm: Int = 0,
  faults: Int = 0,
  points: Int = 0,
  points_per_100m: Int? = none,
}

LoomTotal is Json { writes_null = true }

// The last meter of each cloth may be as short as 1 mm.
spec fn LoomTotal.is_within(self, cap: Int) -> Bool {
  @points * meter <= cap * (@finished_mm + @cloths * (meter - 1))
}

fn list_loom_totals(_: Staff<Text>, request: Request, wanted: WantedTotals) -> Page<LoomTotal> {
  query = CheckedQuery(request, wanted)
  database.read(request, state => {
    page = state.looms.all()
      .page(wanted.cursor, wanted.limit, (loom, _) => loom_total(state, loom, wanted))
    query.page(page.items, page.next)
  })
}

// Each cloth is scored whole, so a loom isn't charged twice for a fault that was cut in two.
fn loom_total(state: State, loom: Str, wanted: WantedTotals) -> LoomTotal {
  claim result.is_within(state.standard().penalties.cap_per_meter)

  table = state.standard().penalties
  var period = state.cloths.all_by(it => it.started).under(loom)
  if wanted.from is some(time) { period = period.from((loom, time)) }
  if wanted.before is some(time) { period = period.before((loom, time)) }

  var total = LoomTotal { loom }
  for row in take period {
    // Each cloth adds at most a cap for each of its meters.
    invariant total.is_within(table.cap_per_meter)

    shrinkage = row.value().shrinkage() else continue
    scored = score(state, row.key(), Span { start: 0, end: shrinkage.finished_mm }, table)

    // Without this step, the proof of the invariant is slow.
    prove scored.sum(it => it.points) * meter
      <= table.cap_per_meter * (shrinkage.finished_mm + meter - 1)
    total.cloths += 1
    total.finished_mm += shrinkage.finished_mm
    total.faults += scored.size
    total.points += scored.sum(it => it.points)
  }

  if total.cloths > 0 {
    total.points_per_100m = grading.points_per_100m(total.points, total.finished_mm)
  }

  total
}

pub proof fn totals_ignore_rolls(before: State, after: State, loom: Str, wanted: WantedTotals) {
  require after.differs_only_in_rolls(before)
  claim loom_total(after, loom, wanted) == loom_total(before, loom, wanted)
}

// `State.rules` has the other half of these: a change to a tag changes no cloth, roll, fault or
// standard.
pub proof fn grade_ignores_tags(before: State, after: State, id: Str, roll: Roll) {
  require after.differs_only_in_tags(before), before.cloths.has(roll.cloth)
  claim roll_grade(after, id, roll) == roll_grade(before, id, roll)
  claim score(after, roll.cloth, roll.piece.span, after.standard().penalties)
    == score(before, roll.cloth, roll.piece.span, before.standard().penalties)
}

pub proof fn totals_ignore_tags(before: State, after: State, loom: Str, wanted: WantedTotals) {
  require after.differs_only_in_tags(before)
  claim loom_total(after, loom, wanted) == loom_total(before, loom, wanted)
}
