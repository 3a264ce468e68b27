// The points that a cloth's stored faults are charged, on any one stretch of it.
import ./geometry { Span }
import ./scoring { Flaw, most_points, PenaltyTable }
import ./state { Fault, State }

// A stored fault, and the `span` of it that's on one stretch of cloth.
data FaultPart { id: Text, fault: Fault, span: Span }

fn FaultPart.flaw(self) -> Flaw {
  // `score` and its claim both call this, so only this claim would notice a mistake in it.
  claim result.span == @span
    and result.kind == @fault.kind
    and result.extra_points == @fault.extra_points

  Flaw { kind: @fault.kind, span: @span, extra_points: @fault.extra_points }
}

spec fn FaultPart.is_part_of(self, state: State, cloth: Str, stretch: Span) -> Bool {
  state.faults.row((cloth, @id)) == @fault and @fault.span.overlap(stretch) == @span
}

// Returns the part within `stretch` of each of a cloth's faults that has one.
fn faults_within(state: State, cloth: Str, stretch: Span) -> List<FaultPart> {
  claim every part in result { part.is_part_of(state, cloth, stretch) }
  claim every id: Text {
    is_within =
      state.faults.row((cloth, id)) is some(fault) and fault.span.overlap(stretch) is not none
    result.count(it => it.id == id) == if is_within { 1 } else { 0 }
  }

  var parts = List<FaultPart>()
  parts.reserve(state.faults.count_under(cloth))
  for row in state.faults.all().under(cloth) {
    invariant every part in parts { part.is_part_of(state, cloth, stretch) }
    invariant every id: Text {
      is_within =
        state.faults.row((cloth, id)) is some(stored) and stored.span.overlap(stretch) is not none
      parts.count(it => it.id == id)
        == if is_within and not _rest.rows_left().has((cloth, id)) { 1 } else { 0 }
    }

    fault = row.value()
    span = fault.span.overlap(stretch) else continue
    parts.push(FaultPart { id: row.key().1, fault, span })
  }

  parts
}

// A fault, with the points that it's charged on one stretch of cloth.
pub data Scored { id: Text, fault: Fault, points: Int }

// Scores what's within `stretch` as if the rest of the cloth didn't exist. It takes no winding, so
// reversing a roll can't change the result.
pub fn score(state: State, cloth: Str, stretch: Span, table: PenaltyTable) -> List<Scored> {
  proved require identical(table, state.standard().penalties)
  claim result.sum(it => it.points) <= most_points(stretch, table)
  claim {
    found = faults_within(state, cloth, stretch)
    charged = scoring.charges(found.map(part => part.flaw()), table)
    result.size == found.size and every i, it in result {
      it.id == found[i].id
        and it.fault == found[i].fault
        and it.points == scoring.points_for(charged, i)
    }
  }

  parts = faults_within(state, cloth, stretch)
  points = scoring.points_by_flaw(parts.map(part => part.flaw()), stretch, table)
  var scored = List<Scored>()
  scored.reserve(parts.size)
  for index, part in take parts {
    scored.push(Scored { id: take part.id, fault: take part.fault, points: points[index] })
  }

  scored
}
