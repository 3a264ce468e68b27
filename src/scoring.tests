fn flaw_at(kind: FaultKind, at: Position, length: Int, extra_points: Points = 0) -> Flaw {
  Flaw { kind, span: Span { start: at, end: at + length }, extra_points }
}

fn scored(flaws: [Flaw]) -> List<Int> {
  charges(flaws, four_point_system()).map(charge => Int(charge.points))
}

test "the four-point system, at the edges of its bands" {
  lengths = [1, 75, 76, 150, 151, 230, 231, 1_000]
  expect lengths.flat_map(it => scored([flaw_at("slub", 0, it)])) == [1, 1, 2, 2, 3, 3, 4, 4]
  expect [25, 26].flat_map(it => scored([flaw_at("hole", 0, it)])) == [2, 4]
  expect scored([]).is_empty()
}

test "a running fault is charged for each meter" {
  expect scored([flaw_at("missing_end", 500, 2_100)]) == [4, 4, 2]
}

test "faults share a cap if they're less than a meter apart, whatever their order" {
  expect scored([flaw_at("bar", 1_100, 300), flaw_at("slub", 900, 1)]) == [1, 3]
  expect scored([flaw_at("hole", 900, 30), flaw_at("hole", 1_899, 30)]) == [4, 0]
  expect scored([flaw_at("hole", 900, 30), flaw_at("hole", 1_900, 30)]) == [4, 4]
  expect scored([flaw_at("hole", 7, 1), flaw_at("hole", 7, 1), flaw_at("hole", 7, 1)]) == [2, 2, 0]
}

test "bands may be in any order, and a fault that's shorter than all of them is free" {
  bands = [Band { from_mm: 50, points: 9 }, Band { from_mm: 10, points: 2 }]
  expect [9, 10, 50].map(length => points_due(bands, length)) == [0, 2, 9]
}

test "extra points go with a fault's first meter, and what the cap lets off isn't carried on" {
  expect scored([flaw_at("oil", 0, 1, extra_points: 2)]) == [3]
  expect scored([flaw_at("bar", 500, 2_010, extra_points: 3)]) == [4, 4, 1]
}

test "extra points share the cap with the faults on either side" {
  oil = flaw_at("oil", 1_000, 1, extra_points: 2)
  expect scored([flaw_at("hole", 1, 1), oil]) == [2, 2]
  expect scored([oil, flaw_at("hole", 1_999, 1)]) == [3, 1]
  expect scored([flaw_at("hole", 0, 1), oil, flaw_at("hole", 2_000, 1)]) == [2, 3, 2]
}

test "the most extra points on top of the most that a band gives come to the largest cap" {
  table = PenaltyTable { cap_per_meter: 1_000, bands: [Band { from_mm: 1, points: 1_000 }] }
  expect charges([flaw_at("oil", 0, 1, extra_points: 1_000)], table).map(it => it.points) == [1_000]
}

// Places and lengths are near multiples of a quarter meter, so that they're often a meter apart.
type Quarters = Int where 0 <= it <= 12
type Nudge = Int where 0 <= it <= 2
type SmallCap = Int where 1 <= it <= 9
type FewPoints = Int where 0 <= it <= 10

data Drawn {
  at: (Quarters, Nudge),
  length: (Quarters, Nudge),
  is_hole: Bool,
  extra_points: FewPoints?,
}

fn Drawn.flaw(self) -> Flaw {
  length = max(@length.0 * 250 + @length.1 - 1, 1)
  flaw_at(if @is_hole { "hole" } else { "slub" }, @at.0 * 250 + @at.1, length, @extra_points else 0)
}

// The model lays out each point that's due. It keeps one unless that would make `cap + 1` of them
// within a meter, and goes from the far end, since the direction mustn't matter.
fn model_total(flaws: [Flaw], cap: Int) -> Int {
  var due = List<Int>(), kept = List<Int>()
  for flaw in flaws {
    var at = Int(flaw.span.start)
    due.grow_by(flaw.extra_points, at)
    while at < flaw.span.end {
      left = flaw.span.end - at
      steps: List<Int> = if flaw.kind == "hole" { [0, 0, 25, 25] } else { [0, 75, 150, 230] }
      due.grow_by(steps.count(step => left > step), at)
      at += 1_000
    }
  }

  for at in due.sorted().reversed() {
    if kept.count(other => other - at < 1_000) < cap { kept.push(at) }
  }

  kept.size
}

fn total_of(flaws: [Flaw], cap: Cap) -> Int {
  charges(flaws, PenaltyTable { ..four_point_system(), cap_per_meter: cap })
    .sum(it => Int(it.points))
}

test "the total agrees with a plain model" (drawn: List<Drawn>, cap: SmallCap) {
  flaws = drawn.map(it => it.flaw())
  expect total_of(flaws, cap) == model_total(flaws, cap)
}

test "one more fault never lowers the total" (drawn: List<Drawn>, extra: Drawn, cap: SmallCap) {
  flaws = drawn.map(it => it.flaw())
  expect total_of(flaws + [extra.flaw()], cap) >= total_of(flaws, cap)
}

test "extra points never lower the total, or raise it by more than themselves" (
  drawn: List<Drawn>,
  cap: SmallCap,
) {
  flaws = drawn.map(it => it.flaw())
  plain = total_of(flaws.map(flaw => Flaw { ..flaw, extra_points: 0 }), cap)
  expect plain <= total_of(flaws, cap) <= plain + flaws.sum(flaw => Int(flaw.extra_points))
}
