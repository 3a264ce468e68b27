// The penalty points for the faults on a stretch of cloth.
import json { Json }
import ./geometry { Span }
import ./units { FaultKind, meter, Position }

pub type Points = Int where 0 <= it <= 1_000
pub type Cap = Int where 1 <= it <= 1_000

// A fault is scored a meter at a time, so a band for anything longer could never apply.
pub type BandStart = Int where 1 <= it <= meter

// A fault that's at least `from_mm` long is due at least these points.
pub data Band is Json { from_mm: BandStart, points: Points }

pub type Bands = List<Band> where 1 <= it.size <= 20, "must have 1 to 20 bands"

// `bands` is for every kind of fault that has none of its own.
pub data PenaltyTable is Json {
  cap_per_meter: Cap,
  bands: Bands,
  bands_by_kind: Map<FaultKind, Bands> = Map(),
}

// The textile trade's usual table, whose bands end at 3, 6 and 9 inches.
pub fn four_point_system() -> PenaltyTable {
  hole: Bands = [Band { from_mm: 1, points: 2 }, Band { from_mm: 26, points: 4 }]
  PenaltyTable {
    cap_per_meter: 4,
    bands: [
      Band { from_mm: 1, points: 1 },
      Band { from_mm: 76, points: 2 },
      Band { from_mm: 151, points: 3 },
      Band { from_mm: 231, points: 4 },
    ],
    bands_by_kind: Map.of_pairs([("hole", hole)]),
  }
}

// The most points of any band that the length reaches, so the bands' order doesn't matter.
fn points_due(bands: [Band], length: Int) -> Points {
  claim every band in bands {
    if band.from_mm <= length { band.points <= result }
  }

  claim result == 0 or any band in bands { band.from_mm <= length and band.points == result }

  var most: Points = 0
  for band in bands {
    if band.from_mm <= length and band.points > most { most = band.points }
  }

  most
}

// A fault, or the part of one that's on the stretch being scored.
pub data Flaw { kind: FaultKind, span: Span }

// Points for one meter or less of a flaw, placed where that part begins. `flaw` is its index.
pub data Penalty { flaw: Size, at: Position, points: Points }

// Returns what's charged for each meter of each flaw, in the order that they were woven.
pub fn charges(flaws: [Flaw], table: PenaltyTable) -> List<Penalty> {
  claim every start: Int { points_in_meter(result, start) <= table.cap_per_meter }

  var due = List<Penalty>()
  for index, flaw in flaws {
    bands = table.bands_by_kind.get(flaw.kind) else table.bands
    for at in flaw.span.start..flaw.span.end by meter {
      due.push(Penalty {
        flaw: index,
        at,
        points: points_due(bands, min(flaw.span.end - at, meter)),
      })
    }
  }

  due.sort_by_int(penalty => penalty.at)
  capped(due, table.cap_per_meter)
}

// A meter may start anywhere, and not just at a whole number of meters.
pub spec fn points_in_meter(penalties: [Penalty], start: Int) -> Int {
  penalties.sum(penalty => if start <= penalty.at < start + meter { penalty.points } else { 0 })
}

// Charges each penalty as much as still fits in the meter that ends with it.
fn capped(due: [Penalty], cap: Cap) -> List<Penalty> {
  proved require due.sorted((a, b) => a.at < b.at)
  claim every start: Int { points_in_meter(result, start) <= cap }
  claim result.size == due.size
  claim every i, charge in result {
    charge.flaw == due[i].flaw and charge.at == due[i].at and charge.points <= due[i].points
  }

  // Only a full meter lets a fault off any of its points.
  claim every i, charge in result {
    charge.points == due[i].points or points_in_meter(result, charge.at - meter + 1) == cap
  }

  // `load` is the points from `oldest` on, which are those of the last meter.
  var charged = List<Penalty>(), oldest = 0, load = 0
  for done, penalty in due {
    invariant charged.size == done and 0 <= oldest <= done
    invariant every i, charge in charged {
      charge.flaw == due[i].flaw and charge.at == due[i].at and charge.points <= due[i].points
    }

    invariant load == charged[oldest..].sum(charge => charge.points) and load <= cap

    // A new charge only adds to the meters that hold it, and `load` is the fullest of those.
    invariant every start: Int { points_in_meter(charged, start) <= cap }

    while oldest < charged.size and charged[oldest].at <= penalty.at - meter {
      invariant load == charged[oldest..].sum(charge => charge.points) and load <= cap

      load -= charged[oldest].points
      oldest += 1
    }

    proof last_meter_is_fullest(charged, oldest, penalty.at)
    points = min(penalty.points, cap - load)
    charged.push(Penalty { ..penalty, points })
    load += points
  }

  charged
}

// Of the meters that hold `at`, the one that ends there has the most of the earlier points.
proof fn last_meter_is_fullest(earlier: [Penalty], oldest: Int, at: Int) {
  require 0 <= oldest <= earlier.size
  require every i in 0..oldest { earlier[i].at <= at - meter }
  require every i in oldest..earlier.size { at - meter < earlier[i].at <= at }
  claim points_in_meter(earlier, at - meter + 1) == earlier[oldest..].sum(it => it.points)
  claim every start: Int {
    if start > at - meter {
      points_in_meter(earlier, start) <= earlier[oldest..].sum(it => it.points)
    }
  }

  if earlier.size > 0 {
    last_meter_is_fullest(earlier[..earlier.size - 1], min(oldest, earlier.size - 1), at)
  }
}
