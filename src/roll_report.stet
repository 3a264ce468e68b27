// The report on one roll: its grade, and each of its faults with its points and likely causes.
import error
import format { Flat }
import json { Json }
import server/http { Request, Staff }
import server/verbs { Verbs }
import ./faults { FaultView }
import ./likely_events { EventCause, LoomLog }
import ./likely_rollers { RepeatView }
import ./roll_grades { graded, roll_grade, RollGrade }
import ./scored_faults { score }
import ./state { database, Roll, State }
import ./units { Label }

pub fn add_routes(edit router: http.Router<Text>) {
  router.read("GET /reports/rolls/:id", show_roll_report)
}

data FaultReport is Json {
  fault: Flat<FaultView>,
  points: Int,
  likely_events: List<EventCause>,
  likely_rollers: List<Text>,
}

data RollReport is Json {
  grade: Flat<RollGrade>,
  faults: List<FaultReport>,
  repeats: List<RepeatView>,
}

fn show_roll_report(_: Staff<Text>, request: Request, id: Label) -> RollReport {
  database.read(request, state => roll_report(state, id, error.found(state.rolls.get(id))))
}

fn roll_report(state: State, id: Str, roll: Roll) -> RollReport {
  claim result.grade.value == roll_grade(state, id, roll)
  claim result.faults.sum(it => it.points) == result.grade.value.points
  claim every repeat in result.repeats { repeat.follows(state.standard().repeats) }
  claim every fault in result.faults {
    every cause in fault.likely_events {
      cause.is_within(state.standard().event_reach_mm, fault.fault.value)
    }
  }

  standard = state.standard()
  scored = score(state, roll.cloth, roll.piece.span, standard.penalties)
  scale = state.scale_of(roll)
  log = LoomLog(state, roll.cloth)
  rollers = likely_rollers.of_faults(state, roll, Set.of(scored.map(it => it.id)), standard.repeats)
  reports = scored.map(it => {
    shown = faults.view(it.id, it.fault, roll.piece, scale) else panic("it was scored here")
    likely_events = log.likely_events(shown, standard.event_reach_mm)
    FaultReport {
      fault: Flat(shown),
      points: it.points,
      likely_events,
      likely_rollers: rollers.names_by_fault.get(it.id) else [],
    }
  })

  RollReport {
    grade: Flat(graded(state, id, roll, scored, standard)),
    faults: reports.sorted_by(it => it.fault.value.at_mm),
    repeats: take rollers.repeats,
  }
}
