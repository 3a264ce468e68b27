// What a repeat is: faults that come round with each turn of a roller. repeat_search.stet finds
// them.
import json { Json }
import ./state { Roller }
import ./units { FaultKind, Length, Position }

// Two faults are always evenly spaced, so it takes three to show anything.
pub type Occurrences = Int where 3 <= it <= 1_000
pub type Tolerance = Int where 1 <= it <= 10

// Each gap may differ from one turn, or from two, by `tolerance_percent` of the circumference.
// Since that's a share and not a length, one fault that's posted several times can't pass for a
// repeat.
pub data RepeatRule { min_occurrences: Occurrences, tolerance_percent: Tolerance }
pub RepeatRule is Json

// A fault, with the place where it begins on the woven scale.
pub data Sighting { id: Text, kind: FaultKind, at: Position }

// The sightings are in the order that they were woven.
pub data Repeat { roller: Roller, sightings: List<Sighting> }

pub spec fn is_turns_later(
  turns: Int,
  a: Sighting,
  b: Sighting,
  circumference: Int,
  percent: Int,
) -> Bool {
  gap = b.at - a.at
  off_by = if turns == 1 { gap - circumference } else { gap - 2 * circumference }
  a.kind == b.kind and off_by.abs() * 100 <= circumference * percent
}

// Each gap is one turn or two, but never two twice running.
pub spec fn is_spaced_by_turns(marks: [Sighting], circumference: Int, percent: Int) -> Bool {
  every i in 1..marks.size {
    is_turns_later(1, marks[i - 1], marks[i], circumference, percent)
      or (is_turns_later(2, marks[i - 1], marks[i], circumference, percent)
        and (i == 1 or is_turns_later(1, marks[i - 2], marks[i - 1], circumference, percent)))
  }
}

// How many of the first `size` marks count. One that follows a missed turn doesn't.
pub spec fn marks_that_count(
  marks: [Sighting],
  size: Int,
  circumference: Int,
  percent: Int,
) -> Int {
  claim result <= max(size, 0)

  if size <= 0 or size > marks.size { return 0 }
  counts = size == 1 or is_turns_later(1, marks[size - 2], marks[size - 1], circumference, percent)
  marks_that_count(marks, size - 1, circumference, percent) + if counts { 1 } else { 0 }
}

pub spec fn is_repeat(marks: [Sighting], circumference: Int, rule: RepeatRule) -> Bool {
  is_spaced_by_turns(marks, circumference, rule.tolerance_percent)
    and marks_that_count(marks, marks.size, circumference, rule.tolerance_percent)
      >= rule.min_occurrences
}

pub spec fn Repeat.is_evenly_spaced(self, rule: RepeatRule) -> Bool {
  is_repeat(@sightings, @roller.circumference_mm, rule)
}

// A gap in a repeat is one turn of the roller, or two if a mark was missed.
pub type Turns = Int where 1 <= it <= 2

// The turns between two neighbors in a run. No tolerance is wide enough to leave that in doubt.
pub fn turns_between(a: Sighting, b: Sighting, circumference: Length) -> Turns {
  if (b.at - a.at) * 2 > circumference * 3 { 2 } else { 1 }
}

// The average length of a turn, rounded down.
pub fn Repeat.spacing(self) -> Int {
  require @sightings.size >= 2
  claim every rule: RepeatRule {
    size = @roller.circumference_mm
    if @is_evenly_spaced(rule) { (result - size).abs() * 100 <= size * rule.tolerance_percent }
  }

  var turns = 0
  for i in 1..@sightings.size {
    invariant every rule: RepeatRule {
      size = @roller.circumference_mm
      slack = size * rule.tolerance_percent / 100
      if @is_evenly_spaced(rule) {
        turns * (size - slack) <= @sightings[i - 1].at - @sightings[0].at <= turns * (size + slack)
      }
    }

    turns += turns_between(@sightings[i - 1], @sightings[i], @roller.circumference_mm)
  }

  (@sightings[@sightings.size - 1].at - @sightings[0].at) / turns
}
