// A roll's points and grade, and the report that lists them for every roll. No report is stored, so
// none is ever out of date.
import json { Json }
import server/http { Request, Staff }
import server/verbs { Verbs }
import ./geometry { Winding }
import ./grading { Grade }
import ./paging { CheckedQuery, Page, PageSize }
import ./scored_faults { score, Scored }
import ./scoring { most_points }
import ./standard { Standard }
import ./state { database, Roll, State }
import ./units { Label }

pub fn add_routes(edit router: http.Router<Text>) { router.read("GET /reports/rolls", list_grades) }

pub data RollGrade {
  roll: Text,
  cloth: Text,
  loom: Text,
  length_mm: Int,
  points: Int,
  points_per_100m: Int,
  grade: Grade,
}

pub RollGrade is Json

pub fn graded(
  state: State,
  id: Str,
  roll: Roll,
  scored: [Scored],
  standard: Standard,
) -> RollGrade {
  proved require identical(standard, state.standard())

  points = scored.sum(it => it.points)
  length_mm = roll.piece.length()
  RollGrade {
    roll: id,
    cloth: roll.cloth,
    loom: state.loom_of(roll),
    length_mm,
    points,
    points_per_100m: grading.points_per_100m(points, length_mm),
    grade: standard.grade_limits.grade(points, length_mm),
  }
}

pub fn roll_grade(state: State, id: Str, roll: Roll) -> RollGrade {
  claim result.length_mm == roll.piece.span.end - roll.piece.span.start
  claim result.points
    == score(state, roll.cloth, roll.piece.span, state.standard().penalties).sum(it => it.points)
  claim result.points <= most_points(roll.piece.span, state.standard().penalties)
  claim result.grade == state.standard().grade_limits.grade(result.points, result.length_mm)

  standard = state.standard()
  graded(state, id, roll, score(state, roll.cloth, roll.piece.span, standard.penalties), standard)
}

data WantedRolls is http.Query { loom: Label? = none, cursor: Text = "", limit: PageSize = 50 }

fn list_grades(_: Staff<Text>, request: Request, wanted: WantedRolls) -> Page<RollGrade> {
  query = CheckedQuery(request, wanted)
  database.read(request, state => {
    page = state.rolls.all().page(wanted.cursor, wanted.limit, (id, roll) => {
      if roll.is_cut() { return none }
      if wanted.loom is some(loom) and state.loom_of(roll) != loom { return none }
      roll_grade(state, id, roll)
    })

    query.page(page.items, page.next)
  })
}

// `State.rules` has the other half of these two proofs. A cut or a rewinding changes only rolls,
// and a change to a tag changes only tags.
pub proof fn grade_ignores_winding(
  before: State,
  after: State,
  id: Str,
  roll: Roll,
  winding: Winding,
) {
  require after.differs_only_in_rolls(before), before.cloths.has(roll.cloth)
  claim roll_grade(after, id, Roll { ..roll, piece: roll.piece.wound(winding) })
    == roll_grade(before, id, roll)
}

pub proof fn grade_ignores_tags(before: State, after: State, id: Str, roll: Roll) {
  require after.differs_only_in_tags(before), before.cloths.has(roll.cloth)
  claim roll_grade(after, id, roll) == roll_grade(before, id, roll)
  claim score(after, roll.cloth, roll.piece.span, after.standard().penalties)
    == score(before, roll.cloth, roll.piece.span, before.standard().penalties)
}
