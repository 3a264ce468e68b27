// Takes a place that an inspector measured on a roll to the finished scale of its cloth. Faults,
// tags and cuts differ only in how near the roll's end they may be.
import error
import ./geometry { Piece, Span, Winding }
import ./units { Length, Position }

// How the roll was wound when the place was measured, since it may have been rewound after that.
// If it's none, the place was measured as the roll is wound now.
pub type MeasuredWinding = Winding?

// This has no upper limit, since any place past the roll's end gets the same refusal.
pub type Distance = Int where it >= 0

// A fault's last millimeter may be the roll's last.
pub fn fault_span(roll: Piece, winding: MeasuredWinding, at: Position, length: Length) -> Span {
  end = at + length
  as_measured(roll, winding, fits: end <= roll.length()).on_cloth(Span { start: at, end })
}

// A tag is a line across the cloth, and may be at either end of the roll.
pub fn tag_line(roll: Piece, winding: MeasuredWinding, at: Distance) -> Position {
  as_measured(roll, winding, fits: at <= roll.length()).line_on_cloth(at)
}

// A cut has to leave cloth on both sides. Returns the head and the tail, wound as the roll is now.
pub fn cut_parts(roll: Piece, winding: MeasuredWinding, at: Length) -> (Piece, Piece) {
  refusal: error.Sentence = "a cut has to be inside the roll"
  (head, tail) = as_measured(roll, winding, fits: at < roll.length(), refusal).cut(at)
  (head.wound(roll.winding), tail.wound(roll.winding))
}

// Returns the roll as it was wound for the measurement, or refuses a place that doesn't fit on it.
fn as_measured(
  roll: Piece,
  winding: MeasuredWinding,
  fits: Bool,
  refusal: error.Sentence = "that's past the end of the roll",
) -> Piece {
  if not fits { fail error.new(422, refusal, code: "past_the_end") }
  roll.wound(winding else roll.winding)
}
