// Where things are on a cloth. There are three scales:
// - the woven scale, which is the length that the loom had woven
// - the finished scale, which runs the same way along the whole cloth, after it has shrunk
// - a roll's own scale, which starts at the roll's outer end
//
// Faults are stored on the finished scale. That's why a cut or a rewinding can't move one: it only
// changes a `Piece`, through which the fault is seen.
import json { Json }
import ./units { Length, Position }

// The millimeters from `start` up to `end`, which isn't included.
pub data Span { start: Position, end: Position } where start < end

pub fn Span.length(self) -> Length { @end - @start }

pub spec fn Span.covers(self, mm: Int) -> Bool { @start <= mm < @end }

pub fn Span.contains(self, other: Span) -> Bool { @start <= other.start and other.end <= @end }

// The two lengths of a whole cloth, or of the part between two of its tags.
pub data Shrinkage { woven_mm: Length, finished_mm: Length } where finished_mm <= woven_mm

// Takes a position from the finished scale to the woven one, in proportion and rounded down.
pub fn Shrinkage.as_woven(self, at: Position) -> Position {
  require at <= @finished_mm
  claim result * @finished_mm <= at * @woven_mm < (result + 1) * @finished_mm
  claim result <= @woven_mm

  at * @woven_mm / @finished_mm
}

// On a roll that's wound forward, position 0 is the end that was woven first.
pub type Winding = forward | backward
pub Winding is Json

// The part of a cloth that's on a roll. `span` is on the finished scale.
pub data Piece { span: Span, winding: Winding }

pub fn Piece.length(self) -> Length {
  // The claims below and their code both call this, so only this one would notice a mistake in it.
  claim result == @span.end - @span.start

  @span.length()
}

// Which millimeter of the finished cloth is at this millimeter of the roll. The claims below are
// all in terms of this.
pub spec fn Piece.cloth_mm(self, roll_mm: Int) -> Int {
  match @winding {
    :forward => @span.start + roll_mm
    :backward => @span.end - 1 - roll_mm
  }
}

// Takes a span from the roll's scale to the finished one.
pub fn Piece.on_cloth(self, on_roll: Span) -> Span {
  require on_roll.end <= @length()
  claim every mm: Int { result.covers(@cloth_mm(mm)) == on_roll.covers(mm) }
  claim @span.start <= result.start and result.end <= @span.end

  match @winding {
    :forward => Span { start: @span.start + on_roll.start, end: @span.start + on_roll.end }
    :backward => Span { start: @span.end - on_roll.end, end: @span.end - on_roll.start }
  }
}

// Takes a line across the roll, which lies between two of its millimeters, to the finished scale.
pub fn Piece.line_on_cloth(self, at: Position) -> Position {
  require at <= @length()
  claim @span.start <= result <= @span.end
  claim result == max(@cloth_mm(at - 1), @cloth_mm(at))

  match @winding {
    :forward => @span.start + at
    :backward => @span.end - at
  }
}

// Takes a span from the finished scale to the roll's. Only the part that's on the roll is kept.
pub fn Piece.on_roll(self, on_cloth: Span) -> Span? {
  claim every mm: Int {
    (result is some(seen) and seen.covers(mm))
      == (0 <= mm < @length() and on_cloth.covers(@cloth_mm(mm)))
  }

  part = try @span.overlap(on_cloth)
  match @winding {
    :forward => Span { start: part.start - @span.start, end: part.end - @span.start }
    :backward => Span { start: @span.end - part.end, end: @span.end - part.start }
  }
}

pub fn Span.overlap(self, other: Span) -> Span? {
  claim every mm: Int {
    (result is some(both) and both.covers(mm)) == (@covers(mm) and other.covers(mm))
  }

  (start, end) = (max(@start, other.start), min(@end, other.end))
  if start < end { Span { start, end } } else { none }
}

// Returns the part before `at` on the roll's scale, and the part after it. Both are wound as the
// roll was.
pub fn Piece.cut(self, at: Length) -> (Piece, Piece) {
  require at < @length()
  claim result.0.length() == at and result.1.length() == @length() - at
  claim every mm: Int { result.0.cloth_mm(mm) == @cloth_mm(mm) }
  claim every mm: Int { result.1.cloth_mm(mm) == @cloth_mm(at + mm) }

  head = @on_cloth(Span { start: 0, end: at })
  tail = @on_cloth(Span { start: at, end: @length() })
  (Piece { span: head, winding: @winding }, Piece { span: tail, winding: @winding })
}

// Whether unrolling `head` and then `tail` shows the same cloth as unrolling this piece.
pub fn Piece.is_made_of(self, head: Piece, tail: Piece) -> Bool {
  claim if result { head.length() + tail.length() == @length() }
  claim if result {
    every mm: Int {
      head.cloth_mm(mm) == @cloth_mm(mm) and tail.cloth_mm(mm) == @cloth_mm(head.length() + mm)
    }
  }

  (first, last) = if @winding is :forward { (head.span, tail.span) } else { (tail.span, head.span) }
  head.winding == @winding
    and tail.winding == @winding
    and first.start == @span.start
    and first.end == last.start
    and last.end == @span.end
}

pub fn Piece.wound(self, winding: Winding) -> Piece {
  claim result.span == @span and result.winding == winding
  claim every mm: Int {
    result.cloth_mm(mm) == @cloth_mm(if winding == @winding { mm } else { @length() - 1 - mm })
  }

  Piece { span: @span, winding }
}
