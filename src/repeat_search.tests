import random
import ./repeats { Tolerance }
import ./scenes { half_and_whole, roller }
import ./units { FaultKind, Position }

const usual = RepeatRule { min_occurrences: 4, tolerance_percent: 3 }

fn seen(kind: FaultKind, places: [Position]) -> List<Sighting> {
  places.map(at => Sighting { id: "{kind} {at}", kind, at })
}

// Each repeat's circumference and places.
fn found(
  sightings: [Sighting],
  sizes: [Length],
  rule: RepeatRule = usual,
) -> List<(Int, List<Int>)> {
  rollers = sizes.map(size => roller("r{size}", size))
  find(sightings, rollers, rule).map(repeat => {
    (Int(repeat.roller.circumference_mm), repeat.sightings.map(it => Int(it.at)))
  })
}

test "it takes several occurrences, each within the tolerance of a turn" {
  expect found(seen("oil", [1_500, 0, 515, 1_000]), [500]) == [(500, [0, 515, 1_000, 1_500])]
  expect found(seen("oil", [0, 500, 1_000]), [500]).is_empty()
  expect found(seen("oil", [0, 516, 1_016, 1_516]), [500]).is_empty()
  expect found(seen("oil", [0, 484, 984, 1_484]), [500]).is_empty()
  expect found(seen("oil", [0, 500, 1_500, 2_000]), [500]).is_empty()
  expect found(seen("oil", [0, 500, 1_000, 1_500]), [700]).is_empty()
  expect found([], [500]).is_empty()
}

test "neither faults of different kinds nor copies of one fault make a repeat" {
  expect found(seen("oil", [0, 1_000]) + seen("hole", [500, 1_500]), [500]).is_empty()
  expect found(seen("oil", [7, 7, 7, 7]), [1, 500]).is_empty()
  expect found(seen("oil", [0, 0, 500, 500]), [500]).is_empty()
}

test "stray faults neither break a run nor join it" {
  expect found(seen("oil", [0, 200, 486, 510, 1_020, 1_520, 1_530]), [500])
    == [(500, [0, 510, 1_020, 1_520])]
}

test "strays that make no repeat of their own don't take the place of a mark that fits better" {
  marks: List<Int> = [100, 600, 1_100, 1_600]
  for strays in [[90, 610, 1_090, 1_700], [110, 590, 1_110, 1_500], [300, 800, 1_090, 1_800]] {
    expect found(seen("oil", (marks + strays).map(at => Position(at))), [500]) == [(500, marks)]
  }
}

test "close faults that can be sorted into two marks are two repeats" {
  expect found(seen("oil", [100, 600, 1_100, 1_600, 90, 610, 1_090, 1_610]), [500]).size == 2
  expect found(seen("oil", [100, 600, 1_100, 1_600, 110, 590, 1_110, 1_590]), [500]).size == 2
}

test "two marks on one roller are two repeats" {
  expect found(seen("oil", [0, 100, 500, 600, 1_000, 1_100, 1_500, 1_600]), [500])
    == [(500, [0, 500, 1_000, 1_500]), (500, [100, 600, 1_100, 1_600])]
}

test "a repeat is found though its faults could also follow those of a longer one" {
  side_by_side = seen("oil", [0, 0, 500, 500, 1_000, 1_000, 1_500, 1_500])
  expect found(side_by_side, [500])
    == [(500, [0, 500, 1_000, 1_500]), (500, [0, 500, 1_000, 1_500])]

  longer = seen("oil", List.filled_by(10, i => i * 1_000))
  expect found(longer + seen("oil", [3_040, 4_025, 5_050, 6_050]), [1_000]).map(it => it.1.size)
    == [10, 4]
}

test "a smaller roller's marks don't hide a larger one's that lie near them" {
  marks = seen("oil", List.filled_by(9, i => i * 500)) + seen("oil", [2_025, 3_025, 4_025, 5_025])
  expect found(marks, [500, 1_000]).map(it => it.0) == [500, 1_000]
}

test "a roller of twice the size isn't blamed, but one of nearly the same size is" {
  marks = seen("oil", [0, 300, 600, 900, 1_200, 1_500, 1_800, 2_400])
  expect found(marks, [600, 305, 300]).map(it => it.0) == [300, 305]
  expect found(marks, [600]).map(it => it.0) == [600]
}

test "two marks that lie close together don't get a roller of twice the size blamed" {
  one = seen("oil", [103, 605, 1_096, 1_597, 2_096, 2_605, 3_102])
  other = seen("oil", [108, 616, 1_112, 1_613, 2_107, 2_617, 3_108])
  expect Set.of(found(one + other, [500, 1_000]).map(it => it.0)) == Set.of([500])
}

test "a smaller roller accounts for a fault only if it's under two thirds the size" {
  marks = seen("oil", List.filled_by(21, i => i * 100))
  expect found(marks, [400, 600]).map(it => it.0).has(600)
  expect not found(marks, [399, 600]).map(it => it.0).has(600)

  // The roller in between is named, and doesn't take the smallest one's place.
  expect Set.of(found(marks, [300, 400, 500]).map(it => it.0)) == Set.of([300, 400])
}

test "a larger roller's repeat may share a fault with a smaller one's, if it has enough others" {
  places: List<Position> = [0, 300, 600, 900, 1_900, 2_900, 3_900]
  expect found(seen("oil", places), [300, 1_000]).map(it => it.0) == [300]
  expect found(seen("oil", places + [4_900]), [300, 1_000]).map(it => it.0) == [300, 1_000]
}

type Slot = Int where 0 <= it < 48

// The best run from `at` on, for a roller of 50 mm and a tolerance of 10%. Returns how many of its
// marks count, and how many it has.
fn longest_from(at: Int, places: Set<Int>, is_after_miss: Bool = false) -> (Int, Int) {
  var rest = (0, 0)
  for gap in 45..=55 {
    if places.has(at + gap) { rest = max(rest, longest_from(at + gap, places)) }
    if places.has(at + 50 + gap) and not is_after_miss {
      rest = max(rest, longest_from(at + 50 + gap, places, is_after_miss: true))
    }
  }

  (rest.0 + if is_after_miss { 0 } else { 1 }, rest.1 + 1)
}

test "the longest run is always reported, if it's long enough" (slots: List<Slot>) {
  places: List<Position> = slots.map(slot => slot / 8 * 50 + slot % 8 * 2)
  all = Set.of(places.map(at => Int(at)))
  longest = all.map(at => longest_from(at, all)).max() else (0, 0)
  rule = RepeatRule { min_occurrences: 3, tolerance_percent: 10 }
  reported = found(seen("oil", places), [50], rule).map(((_, run)) => {
    misses = List.filled_by(run.size - 1, i => run[i + 1] - run[i]).count(gap => gap > 55)
    (run.size - misses, Int(run.size))
  })

  expect reported.max() == if longest.0 >= 3 { some(longest) } else { none }
}

// What matters about a run to the faults that might follow it.
data Ending { at: Int, counted: Int, is_after_miss: Bool, is_echo: Bool, has_target: Bool }

// Tries every run through `target`, to see whether one has enough faults that count.
fn is_on_a_run(
  target: Sighting,
  sightings: [Sighting],
  size: Int,
  echoes: [Sighting] = [],
) -> Bool {
  var endings = Set<Ending>()
  for next in sightings.filter(it => it.kind == target.kind).sorted_by(it => it.at) {
    is_echo = echoes.has(next)
    counted = if is_echo { 0 } else { 1 }
    alone = Ending {
      at: next.at,
      counted,
      is_after_miss: false,
      is_echo,
      has_target: next == target,
    }

    longer = endings.filter_map(it => {
      turns = try [1, 2].first_where(turns => {
        (next.at - it.at - turns * size).abs() * 100 <= size * usual.tolerance_percent
      })

      if (turns == 2 and it.is_after_miss) or (is_echo and it.is_echo) { return none }
      Ending {
        at: next.at,
        counted: it.counted + if turns == 1 { counted } else { 0 },
        is_after_miss: turns == 2,
        is_echo,
        has_target: it.has_target or alone.has_target,
      }
    })

    endings.extend(longer + [alone])
  }

  endings.any(it => it.has_target and it.counted >= usual.min_occurrences)
}

fn on_a_run(sightings: [Sighting], size: Int, echoes: [Sighting] = []) -> List<Sighting> {
  sightings.filter(it => is_on_a_run(it, sightings, size, echoes))
}

// A few marks on rollers of these sizes. They lie close together, and each is measured a little
// off. On half of the cloths, the inspector misses a fifth of them.
fn drawn_marks(seed: u64, sizes: [Length]) -> List<Sighting> {
  var rng = random.new(seed), sightings = List<Sighting>()
  misses_some = rng.chance(0.5)
  for _ in 0..rng.between(1, 4) {
    size = sizes[rng.below(sizes.size)]
    kind: FaultKind = if rng.chance(0.9) { "oil" } else { "hole" }
    start = 100 + rng.below(4) * 500 + rng.below(30)
    for turn in 0..rng.between(3, 12) {
      if misses_some and rng.chance(0.2) { continue }
      at = start + turn * size + rng.between(-7, 7)
      sightings.push(Sighting { id: "{sightings.size}", kind, at })
    }
  }

  sightings
}

fn blamed_on(name: Str, repeats: [Repeat]) -> List<Sighting> {
  repeats.filter(repeat => repeat.roller.name == name).flat_map(repeat => repeat.sightings)
}

test "no repeat is left among the faults that nothing accounts for, and none is counted twice" (
  seed: u64,
) {
  sightings = drawn_marks(seed, [500, 1_000])
  repeats = find(sightings, half_and_whole, usual)
  (by_half, by_whole) = (blamed_on("half", repeats), blamed_on("whole", repeats))
  expect [by_half, by_whole].all(blamed => Set.of(blamed.map(it => it.id)).size == blamed.size)
  expect on_a_run(sightings.filter(it => not by_half.has(it)), 500).is_empty()

  explained = on_a_run(sightings, 500) + by_whole
  expect on_a_run(sightings.filter(it => not explained.has(it)), 1_000).is_empty()
}

test "a larger roller is named only for enough faults that are on no run of a smaller one" (
  seed: u64,
) {
  damaged: List<List<Length>> = [[500], [500, 1_000]]
  for sizes in damaged {
    sightings = drawn_marks(seed, sizes)
    explained = on_a_run(sightings, 500)
    for repeat in find(sightings, half_and_whole, usual) {
      if repeat.roller.name == "half" { continue }
      expect repeat.sightings.count(it => not explained.has(it)) >= usual.min_occurrences
    }
  }
}

test "a roller accounts for just the faults on its runs, whichever a smaller one accounts for" (
  seed: u64,
) {
  var rng = random.new(seed)
  in_order = drawn_marks(seed, [500, 1_000]).sorted_by(it => it.at)
  echoes = rng.sample(in_order, in_order.size / 3)
  standings = in_order.map(it => if echoes.has(it) { Standing.echo } else { Standing.free })
  expect RunSearch(in_order, standings, 500, usual).on_any_run().map(i => in_order[i])
    == in_order.filter(it => is_on_a_run(it, in_order, 500, echoes))
}

// The faults that a smaller roller accounts for, to one of this size.
fn echoes_for(size: Int, sightings: [Sighting], sizes: [Length]) -> List<Sighting> {
  sizes
    .filter(smaller => smaller * 3 < size * 2)
    .flat_map(smaller => on_a_run(sightings, smaller, echoes_for(smaller, sightings, sizes)))
}

test "no repeat has two neighbors that a smaller roller accounts for, and no other is missed" (
  seed: u64,
) {
  sizes: List<Length> = [500, 1_000, 2_000]
  sightings = drawn_marks(seed, sizes)
  rollers = sizes.map(size => roller("r{size}", size))
  repeats = find(sightings, rollers, usual)
  for size in sizes {
    echoes = echoes_for(size, sightings, sizes)
    for repeat in repeats.filter(it => it.roller.circumference_mm == size) {
      for i in 1..repeat.sightings.size {
        expect not (echoes.has(repeat.sightings[i - 1]) and echoes.has(repeat.sightings[i]))
      }
    }

    in_repeats = blamed_on("r{size}", repeats)
    expect on_a_run(sightings.filter(it => not in_repeats.has(it)), size, echoes).is_empty()
  }
}

test "strays and misread marks that are over three of its turns apart never blame a sound roller" (
  seed: u64,
) {
  var rng = random.new(seed), places = List<Position>(), next_slip = rng.between(2, 20)
  for turn in 0..200 {
    at = 100 + turn * 500 + rng.between(-3, 3)
    if turn != next_slip or rng.chance(0.5) { places.push(at) }
    if turn == next_slip {
      places.push(at + rng.between(-30, 30))
      next_slip += rng.between(7, 30)
    }
  }

  expect found(seen("oil", places), [500, 1_000]).map(it => it.0) == [500]
}

// The places of one mark on a 500 mm roller. They're in stretches of two turns or more, with a
// missed turn between each and the next, and there are enough that count.
fn places_with_misses(edit rng: random.Rng, start: Int) -> List<Position> {
  var places = List<Position>(), turn = 0, misses = 0
  loop {
    for _ in 0..rng.between(2, 5) {
      places.push(start + turn * 500 + rng.between(-7, 7))
      turn += 1
    }

    if places.size - misses >= usual.min_occurrences and rng.chance(0.4) { return places }
    turn += 1
    misses += 1
  }
}

// Two marks on the same turns of a 500 mm roller, each of which is a repeat by itself. Their gaps
// use all of the tolerance, so they cross and drift apart, though never by more than 200 mm.
fn marks_side_by_side(edit rng: random.Rng, rule: RepeatRule) -> List<Position> {
  slack = 5 * rule.tolerance_percent
  var places = List<Position>(), one = 1_000, other = 1_000 + rng.below(2 * slack)
  var counted = 0, turns = 1
  loop {
    places.extend([one, other])
    if turns == 1 { counted += 1 }
    if counted >= rule.min_occurrences and rng.chance(0.3) { return places }

    turns = if turns == 1 and rng.chance(0.15) { 2 } else { 1 }
    (step, other_step) = (rng.between(-slack, slack), rng.between(-slack, slack))
    is_too_far = (other + other_step - one - step).abs() > 200
    one += turns * 500 + step
    other += turns * 500 + if is_too_far { step } else { other_step }
  }
}

test "two marks side by side on the same turns are two repeats that have all of their faults" (
  seed: u64,
  tolerance_percent: Tolerance,
) {
  var rng = random.new(seed)
  rule = RepeatRule { min_occurrences: rng.between(3, 6), tolerance_percent }
  var places = marks_side_by_side(edit rng, rule)
  rng.shuffle(edit places)

  // Faults of another kind make no difference, and nor do those that are far away.
  others = seen("hole", places.map(at => at + 1)).first_items(2) + seen("oil", [1_000_000])
  repeats = found(seen("oil", places) + others, [500, 1_000], rule)
  expect repeats.map(it => it.0) == [500, 500]
  expect repeats.flat_map(it => it.1).sorted() == places.map(at => Int(at)).sorted()
}

test "a damaged roller is named for all of its marks though some are missed, and no other is" (
  seed: u64,
) {
  var rng = random.new(seed)
  marks = [places_with_misses(edit rng, 100), places_with_misses(edit rng, 300)]
  for count in [1, 2] {
    oil = seen("oil", marks[..count].flat_map(places => places))
    expect found(oil, [250, 500, 1_000, 1_500, 2_000]).sorted()
      == marks[..count].map(places => (500, places.map(at => Int(at))))
  }
}
