// The penalty points for the faults on a stretch of cloth.
import json { Json }
import ./geometry { Span }
import ./units { FaultKind, meter, Position }

pub type Points = Int where 0 <= it <= 1_000
pub type Cap = Int where 1 <= it <= 1_000

// A fault is scored a meter at a time, so a band for anything longer could never apply.
pub type BandStart = Int where 1 <= it <= meter

// A fault that's at least `from_mm` long is due at least these points.
pub data Band is Json { from_mm: BandStart, points: Points }

pub type Bands = List<Band> where 1 <= it.size <= 20, "must have 1 to 20 bands"

// `bands` is for every kind of fault that has none of its own.
pub data PenaltyTable is Json {
  cap_per_meter: Cap,
  bands: Bands,
  bands_by_kind: Map<FaultKind, Bands> = Map(),
}

// The textile trade's usual table, whose bands end at 3, 6 and 9 inches.
pub fn four_point_system() -> PenaltyTable {
  hole: Bands = [Band { from_mm: 1, points: 2 }, Band { from_mm: 26, points: 4 }]
  PenaltyTable {
    cap_per_meter: 4,
    bands: [
      Band { from_mm: 1, points: 1 },
      Band { from_mm: 76, points: 2 },
      Band { from_mm: 151, points: 3 },
      Band { from_mm: 231, points: 4 },
    ],
    bands_by_kind: Map.of_pairs([("hole", hole)]),
  }
}

// The most points of any band that the length reaches, so the bands' order doesn't matter.
fn points_due(bands: [Band], length: Int) -> Points {
  claim every band in bands {
    if band.from_mm <= length { band.points <= result }
  }

  claim result == 0 or any band in bands { band.from_mm <= length and band.points == result }

  var most: Points = 0
  for band in bands {
    if band.from_mm <= length and band.points > most { most = band.points }
  }

  most
}

// A fault, or the part of one that's on the stretch being scored.
pub data Flaw { kind: FaultKind, span: Span, extra_points: Points }

// The points for one meter of one flaw, which are at most a band's and the flaw's extra points.
pub type MeterPoints = Int where 0 <= it <= 2_000

// What's due for one meter or less of a flaw, before the cap. `flaw` is the flaw's index, and `at`
// is where that meter of it begins.
pub data Due { flaw: Size, at: Position, points: MeterPoints }

// What's charged for that meter, which is less than what's due if the cap lets some off.
pub data Charge { due: Due, points: MeterPoints }

// Returns the points that each flaw is charged. All of them lie within `stretch`.
pub fn points_by_flaw(flaws: [Flaw], stretch: Span, table: PenaltyTable) -> List<Int> {
  proved require every flaw in flaws {
    stretch.start <= flaw.span.start and flaw.span.end <= stretch.end
  }

  claim result.size == flaws.size
  claim every index, points in result { points == points_for(charges(flaws, table), index) }
  claim 0 <= result.sum() <= most_points(stretch, table)

  charged = charges(flaws, table)
  var points = List.filled(flaws.size, 0)
  for charge in charged { points[charge.due.flaw] += charge.points }

  proof meters_add_up(charged, stretch.start, stretch.length().ceil_div(meter), table.cap_per_meter)
  points
}

// The cap for each meter of a stretch, or part of one.
pub spec fn most_points(stretch: Span, table: PenaltyTable) -> Int {
  table.cap_per_meter * (stretch.end - stretch.start).ceil_div(meter)
}

pub spec fn points_for(charged: [Charge], flaw: Int) -> Int {
  charged.sum(charge => if charge.due.flaw == flaw { charge.points } else { 0 })
}

spec fn points_between(charged: [Charge], start: Int, end: Int) -> Int {
  charged.sum(charge => if start <= charge.due.at < end { charge.points } else { 0 })
}

// A stretch of several meters holds at most that many caps.
proof fn meters_add_up(charged: [Charge], start: Position, meters: Int, cap: Int) {
  require 0 <= meters <= 10_000, every at: Int { points_in_meter(charged, at) <= cap }
  claim points_between(charged, start, start + meters * meter) <= cap * meters

  if meters > 0 {
    meters_add_up(charged, start, meters - 1, cap)
    last = start + (meters - 1) * meter
    prove points_between(charged, start, last + meter)
      == points_between(charged, start, last) + points_in_meter(charged, last)
  }
}

// Returns what's charged for each meter of each flaw, in the order that they were woven.
pub fn charges(flaws: [Flaw], table: PenaltyTable) -> List<Charge> {
  claim every start: Int { points_in_meter(result, start) <= table.cap_per_meter }
  claim has_each_meter_once(result.map(charge => charge.due), flaws)

  // Nothing is overcharged, and only a full meter lets a fault off any of its points.
  claim every charge in result {
    due = charge.due
    is_due_for(due, flaws, table) and {
      is_full = points_in_meter(result, due.at - meter + 1) == table.cap_per_meter
      charge.points == due.points or (charge.points < due.points and is_full)
    }
  }

  var dues = dues_of(flaws, table)
  dues.sort_by_int(due => due.at)
  capped(dues, table.cap_per_meter)
}

// A flaw's meters are counted from where it begins, and the last may be shorter.
spec fn begins_a_meter(span: Span, at: Int) -> Bool {
  span.covers(at) and (at - span.start) % meter == 0
}

spec fn count_at(dues: [Due], flaw: Int, at: Int) -> Int {
  dues.count(due => due.flaw == flaw and due.at == at)
}

// Each meter of each flaw is due once, and nothing else is due.
pub spec fn has_each_meter_once(dues: [Due], flaws: [Flaw]) -> Bool {
  every index: Int, at: Int {
    is_due = 0 <= index < flaws.size and begins_a_meter(flaws[index].span, at)
    count_at(dues, index, at) == if is_due { 1 } else { 0 }
  }
}

// What's due for the meter of a flaw that begins at `at`, before the cap. Only its first meter has
// its extra points.
pub spec fn due_at(flaw: Flaw, at: Position, table: PenaltyTable) -> Int {
  length = if at + meter <= flaw.span.end { meter } else { flaw.span.end - at }
  by_table = match table.bands_by_kind.get(flaw.kind) {
    some(own_bands) => points_due(own_bands, length)
    none => points_due(table.bands, length)
  }

  if at == flaw.span.start { by_table + flaw.extra_points } else { by_table }
}

spec fn is_due_for(due: Due, flaws: [Flaw], table: PenaltyTable) -> Bool {
  due.flaw < flaws.size
    and flaws[due.flaw].span.covers(due.at)
    and due.points == due_at(flaws[due.flaw], due.at, table)
}

fn dues_of(flaws: [Flaw], table: PenaltyTable) -> List<Due> {
  claim has_each_meter_once(result, flaws)
  claim every due in result { is_due_for(due, flaws, table) }

  var dues = List<Due>()
  dues.reserve(flaws.sum(flaw => flaw.span.length().ceil_div(meter)))
  for index, flaw in flaws {
    invariant has_each_meter_once(dues, flaws[..index])

    bands = table.bands_by_kind.get(flaw.kind) else table.bands
    for at in flaw.span.start..flaw.span.end by meter {
      invariant every i: Int, place: Int {
        is_done =
          0 <= i <= index and begins_a_meter(flaws[i].span, place) and (i < index or place < at)
        count_at(dues, i, place) == if is_done { 1 } else { 0 }
      }

      extra = if at == flaw.span.start { flaw.extra_points } else { 0 }
      dues.push(Due {
        flaw: index,
        at,
        points: points_due(bands, min(flaw.span.end - at, meter)) + extra,
      })
    }
  }

  dues
}

// A meter may start anywhere, and not just at a whole number of meters.
pub spec fn points_in_meter(charged: [Charge], start: Int) -> Int {
  charged.sum(charge => if start <= charge.due.at < start + meter { charge.points } else { 0 })
}

// Charges as much of each due as still fits in the meter that ends with it.
fn capped(dues: [Due], cap: Cap) -> List<Charge> {
  proved require dues.sorted((a, b) => a.at < b.at)
  claim every start: Int { points_in_meter(result, start) <= cap }
  claim result.map(charge => charge.due) == dues
  claim every charge in result { charge.points <= charge.due.points }

  // Only a full meter lets a fault off any of its points.
  claim every charge in result {
    charge.points == charge.due.points or points_in_meter(result, charge.due.at - meter + 1) == cap
  }

  // `load` is the points from `oldest` on, which are those of the last meter.
  var charged = List<Charge>(), oldest = 0, load = 0
  charged.reserve(dues.size)
  for done, due in dues {
    invariant charged.size == done and 0 <= oldest <= done
    invariant every i, charge in charged {
      charge.due == dues[i] and charge.points <= dues[i].points
    }

    invariant load == charged[oldest..].sum(charge => charge.points) and load <= cap

    // A new charge only adds to the meters that hold it, and `load` is the fullest of those.
    invariant every start: Int { points_in_meter(charged, start) <= cap }

    while oldest < charged.size and charged[oldest].due.at <= due.at - meter {
      invariant load == charged[oldest..].sum(charge => charge.points) and load <= cap

      load -= charged[oldest].points
      oldest += 1
    }

    proof last_meter_is_fullest(charged, oldest, due.at)
    points = min(due.points, cap - load)
    charged.push(Charge { due, points })
    load += points
  }

  charged
}

// Of the meters that hold `at`, the one that ends there has the most of the earlier points.
proof fn last_meter_is_fullest(earlier: [Charge], oldest: Int, at: Int) {
  require 0 <= oldest <= earlier.size
  require every i in 0..oldest { earlier[i].due.at <= at - meter }
  require every i in oldest..earlier.size { at - meter < earlier[i].due.at <= at }
  claim points_in_meter(earlier, at - meter + 1) == earlier[oldest..].sum(it => it.points)
  claim every start: Int {
    if start > at - meter {
      points_in_meter(earlier, start) <= earlier[oldest..].sum(it => it.points)
    }
  }

  if earlier.size > 0 {
    last_meter_is_fullest(earlier[..earlier.size - 1], min(oldest, earlier.size - 1), at)
  }
}
