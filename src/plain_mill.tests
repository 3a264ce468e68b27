// A slow model of the mill, written from SPEC.md and NOTES.md. It mustn't use the server's code, or
// one mistake could be in both.
//
// A roll is a tape with each millimeter's number printed on it, which is really cut and turned.
import json { Json }

pub data Band { from_mm: Int, points: Int }
pub data Penalties { cap_per_meter: Int, bands: List<Band>, bands_by_kind: Map<Text, List<Band>> }
pub data Limits { first: Int, second: Int }
pub data RepeatRule { min_occurrences: Int, tolerance_percent: Int }

pub data Standard {
  penalties: Penalties,
  grade_limits: Limits,
  event_reach_mm: Int,
  repeats: RepeatRule,
}

pub Standard is Json

// `first` and `last` are the lowest and the highest number that the fault covers.
pub data Fault { id: Text, kind: Text, first: Int, last: Int, extra_points: Int }

pub data Roll { id: Text, tape: List<Int>, is_turned: Bool, is_cut: Bool = false }

pub fn Roll.has_all_of(self, fault: Fault) -> Bool {
  @tape.has(fault.first) and @tape.has(fault.last)
}

pub data Event { id: Text, kind: Text, at_mm: Int }

pub data Tag is Json { id: Text, woven_mm: Int, finished_mm: Int? = none }

pub data Cloth {
  id: Text,
  loom: Text,
  woven_mm: Int,
  finished_mm: Int,
  rolls: List<Roll> = [],
  faults: List<Fault> = [],
  events: List<Event> = [],
  tags: List<Tag> = [],
}

pub fn Cloth.whole_tape(self) -> List<Int> { List.filled_by(@finished_mm, number => number) }

// Each found tag's finished place and its woven one.
fn Cloth.found_tags(self) -> List<(Int, Int)> {
  @tags.filter_map(tag => (try tag.finished_mm, tag.woven_mm))
}

// Whether the readings could all be true.
pub fn Cloth.is_possible(self) -> Bool {
  found = @found_tags()
  for i, (finished, woven) in found {
    if finished > woven or @finished_mm - finished > @woven_mm - woven { return false }
    for (other_finished, other_woven) in found[..i] {
      (apart, woven_apart) = (finished - other_finished, woven - other_woven)
      if apart == 0 or apart.sign() != woven_apart.sign() { return false }
      if apart.abs() > woven_apart.abs() { return false }
    }
  }

  true
}

// How far outward from the nearest found tag an end of the finished cloth was woven, and that tag's
// woven place.
fn Cloth.beyond_tags(self, end: Int) -> (Int, Int)? {
  nearest = @found_tags().sorted_by(tag => (tag.0 - end).abs())
  (finished, woven) = try nearest.first()
  distance = (finished - end).abs()
  next = nearest.get(1) else return (distance * @woven_mm / @finished_mm, woven)
  (distance * (next.1 - woven).abs() / (next.0 - finished).abs(), woven)
}

pub fn Cloth.kept(self) -> (Int, Int) {
  from = @beyond_tags(0).map(((distance, woven)) => max(woven - distance, 0)) else 0
  to = @beyond_tags(@finished_mm).map(((distance, woven)) => min(woven + distance, @woven_mm))
  (from, to else @woven_mm)
}

pub fn Cloth.as_woven(self, number: Int) -> Int {
  (from, to) = @kept()
  pins = @found_tags() + [(0, from), (@finished_mm, to)]
  low = pins.filter(pin => pin.0 <= number).max() else panic("the start is pinned")
  high = pins.filter(pin => pin.0 >= number).min() else panic("the end is pinned")
  if low.0 == high.0 { return low.1 }
  (low.1 * (high.0 - number) + high.1 * (number - low.0)) / (high.0 - low.0)
}

// Where a fault shows on a tape, and what it's charged there.
pub data Found { fault: Fault, at_mm: Int, length_mm: Int, points: Int = 0 }

// Lays out each point that's due, and keeps it unless the meter behind it is already full.
pub fn Cloth.found_on(self, tape: [Int], table: Penalties) -> List<Found> {
  var found = List<Found>(), due = List<(Int, Int)>()
  for fault in @faults {
    at_mm = tape.find_where(number => fault.first <= number <= fault.last) else continue
    numbers = tape.filter(number => fault.first <= number <= fault.last).sorted()
    bands = table.bands_by_kind.get(fault.kind) else table.bands
    for part in numbers.chunks(1_000) {
      points = bands.filter(band => band.from_mm <= part.size).map(band => band.points).max() else 0
      due.grow_by(points, (part[0], found.size))
    }

    due.grow_by(fault.extra_points, (numbers[0], found.size))
    found.push(Found { fault, at_mm, length_mm: numbers.size })
  }

  var kept = List<Int>()
  for (number, index) in due.sorted() {
    if kept.count(earlier => number - earlier < 1_000) >= table.cap_per_meter { continue }
    kept.push(number)
    found[index].points += 1
  }

  found
}

pub fn per_100m(points: Int, length_mm: Int) -> Int {
  (points * 100_000 + length_mm - 1) / length_mm
}

pub data Grade is Json {
  roll: Text,
  cloth: Text,
  loom: Text,
  length_mm: Int,
  points: Int,
  points_per_100m: Int,
  grade: Text,
}

pub fn Cloth.grade(self, roll: Roll, standard: Standard) -> Grade {
  points = @found_on(roll.tape, standard.penalties).sum(it => it.points)
  rate = per_100m(points, roll.tape.size)
  limits = standard.grade_limits
  Grade {
    roll: roll.id,
    cloth: @id,
    loom: @loom,
    length_mm: roll.tape.size,
    points,
    points_per_100m: rate,
    grade: if rate > limits.second {
      "reject"
    } else if rate > limits.first {
      "second"
    } else {
      "first"
    },
  }
}

pub data Total is Json {
  loom: Text,
  cloths: Int,
  finished_mm: Int,
  faults: Int,
  points: Int,
  points_per_100m: Int?,
}

// This never looks at a roll.
pub fn total(loom: Str, cloths: [Cloth], table: Penalties) -> Total {
  own = cloths.filter(cloth => cloth.loom == loom)
  finished_mm = own.sum(cloth => cloth.finished_mm)
  points = own.sum(cloth => cloth.found_on(cloth.whole_tape(), table).sum(it => it.points))
  Total {
    loom,
    cloths: own.size,
    finished_mm,
    faults: own.sum(cloth => cloth.faults.size),
    points,
    points_per_100m: if own.is_empty() { none } else { per_100m(points, finished_mm) },
  }
}

pub data Cause is Json { id: Text, kind: Text, at_mm: Int, near: Text, distance_mm: Int }

// Any event near the start comes before one near the end. Of two that are as near, it's the
// earlier, or at one place, the one that was posted first.
pub fn Cloth.likely_events(self, fault: Fault, reach_mm: Int) -> List<Cause> {
  var in_reach = List<Cause>()
  for (near, at) in [("start", @as_woven(fault.first)), ("end", @as_woven(fault.last + 1))] {
    causes = @events.map(it => {
      Cause { id: it.id, kind: it.kind, at_mm: it.at_mm, near, distance_mm: (it.at_mm - at).abs() }
    })

    in_reach += causes
      .filter(it => it.distance_mm <= reach_mm)
      .sorted_by(it => (it.distance_mm, it.at_mm))
  }

  ["stop", "yarn_change"]
    .filter_map(kind => copy in_reach.first_where(it => it.kind == kind))
    .sorted_by(it => it.distance_mm)
}

// Faults of one kind, each a turn or two of a roller after the last. `from` and `to` are as woven.
pub data Run {
  kind: Text,
  from: Int,
  to: Int,
  count: Int = 1,
  turns: Int = 0,
  is_after_miss: Bool = false,
}

// Each turn that has no fault keeps the next fault from counting.
pub fn Run.counted(self) -> Int { @count - (@turns + 1 - @count) }

// Every run that's long enough to be a repeat, including those that are part of a longer one.
pub fn Cloth.runs(self, circumference: Int, rule: RepeatRule) -> Set<Run> {
  starts = @faults.map(fault => (@as_woven(fault.first), fault.kind)).sorted()
  var runs = Set<Run>()
  for (at, kind) in starts {
    for turns in [1, 2] {
      followed = runs.keys().filter(run => {
        off_by = (at - run.to - turns * circumference).abs()
        run.kind == kind
          and off_by * 100 <= circumference * rule.tolerance_percent
          and not (turns == 2 and run.is_after_miss)
      })

      runs.extend(followed.map(run => {
        Run {
          ..run,
          to: at,
          count: run.count + 1,
          turns: run.turns + turns,
          is_after_miss: turns == 2,
        }
      }))
    }

    runs.add(Run { kind, from: at, to: at })
  }

  runs.retain(run => run.counted() >= rule.min_occurrences)
  runs
}
