// The mill's standard, by which every report is worked out, and the routes that read and set it.
import json { Json }
import server/http { Request, Response, SignedIn, Staff }
import server/verbs { Verbs }
import ./grading { GradeLimits }
import ./repeats { RepeatRule }
import ./scoring { PenaltyTable }
import ./state { database }
import ./units { Position }

// An event is a likely cause of a fault that begins or ends within `event_reach_mm` of it, as
// woven.
pub data Standard {
  penalties: PenaltyTable,
  grade_limits: GradeLimits,
  event_reach_mm: Position,
  repeats: RepeatRule,
}

pub Standard is Json

// What a mill has until a manager sets its own.
pub fn initial() -> Standard {
  Standard {
    penalties: scoring.four_point_system(),
    grade_limits: GradeLimits { first: 20, second: 40 },
    event_reach_mm: 200,
    repeats: RepeatRule { min_occurrences: 4, tolerance_percent: 3 },
  }
}

pub fn add_routes(edit router: http.Router<Text>) {
  router.read("GET /standard", show_standard)

  // allow(mass-assignment): a manager sets the whole standard
  router.write("PUT /standard", set_standard)
}

fn show_standard(_: SignedIn<Text>) -> Standard { database.state().standard() }

fn set_standard(manager: Staff<Text>, request: Request, new: Standard) -> Response {
  database.write(request, manager, (state, _) => {
    state.set_standard(new)
    http.json_of(200, new)
  })
}
