import random

const usual = RepeatRule { min_occurrences: 4, tolerance_percent: 3 }

fn seen(kind: FaultKind, places: [Position]) -> List<Sighting> {
  places.map(at => Sighting { id: "{kind} {at}", kind, at })
}

// Each repeat's circumference and places.
fn found(
  sightings: [Sighting],
  sizes: [Length],
  rule: RepeatRule = usual,
) -> List<(Int, List<Int>)> {
  rollers = sizes.map(size => Roller { name: "r{size}", circumference_mm: size })
  find(sightings, rollers, rule).map(repeat => {
    (Int(repeat.roller.circumference_mm), repeat.sightings.map(it => Int(it.at)))
  })
}

test "it takes several occurrences, each within the tolerance of a turn" {
  expect found(seen("oil", [1_500, 0, 515, 1_000]), [500]) == [(500, [0, 515, 1_000, 1_500])]
  expect found(seen("oil", [0, 500, 1_000]), [500]).is_empty()
  expect found(seen("oil", [0, 516, 1_016, 1_516]), [500]).is_empty()
  expect found(seen("oil", [0, 484, 984, 1_484]), [500]).is_empty()
  expect found(seen("oil", [0, 500, 1_500, 2_000]), [500]).is_empty()
  expect found(seen("oil", [0, 500, 1_000, 1_500]), [700]).is_empty()
  expect found([], [500]).is_empty()
}

test "neither faults of different kinds nor copies of one fault make a repeat" {
  expect found(seen("oil", [0, 1_000]) + seen("hole", [500, 1_500]), [500]).is_empty()
  expect found(seen("oil", [7, 7, 7, 7]), [1, 500]).is_empty()
  expect found(seen("oil", [0, 0, 500, 500]), [500]).is_empty()
}

test "stray faults neither break a run nor join it" {
  expect found(seen("oil", [0, 200, 486, 510, 1_020, 1_520, 1_530]), [500])
    == [(500, [0, 510, 1_020, 1_520])]
}

test "two marks on one roller are two repeats" {
  expect found(seen("oil", [0, 100, 500, 600, 1_000, 1_100, 1_500, 1_600]), [500])
    == [(500, [0, 500, 1_000, 1_500]), (500, [100, 600, 1_100, 1_600])]
}

test "a repeat is found though its faults could also follow those of a longer one" {
  side_by_side = seen("oil", [0, 0, 500, 500, 1_000, 1_000, 1_500, 1_500])
  expect found(side_by_side, [500])
    == [(500, [0, 500, 1_000, 1_500]), (500, [0, 500, 1_000, 1_500])]

  longer = seen("oil", List.filled_by(10, i => i * 1_000))
  expect found(longer + seen("oil", [3_040, 4_025, 5_050, 6_050]), [1_000]).map(it => it.1.size)
    == [10, 4]
}

test "a smaller roller's marks don't hide a larger one's that lie near them" {
  marks = seen("oil", List.filled_by(9, i => i * 500)) + seen("oil", [2_025, 3_025, 4_025, 5_025])
  expect found(marks, [500, 1_000]).map(it => it.0) == [500, 1_000]
}

test "a roller of twice the size isn't blamed, but one of nearly the same size is" {
  marks = seen("oil", [0, 300, 600, 900, 1_200, 1_500, 1_800, 2_400])
  expect found(marks, [600, 305, 300]).map(it => it.0) == [300, 305]
  expect found(marks, [600]).map(it => it.0) == [600]
}

test "two marks that lie close together don't get a roller of twice the size blamed" {
  one = seen("oil", [103, 605, 1_096, 1_597, 2_096, 2_605, 3_102])
  other = seen("oil", [108, 616, 1_112, 1_613, 2_107, 2_617, 3_108])
  expect Set.of(found(one + other, [500, 1_000]).map(it => it.0)) == Set.of([500])
}

test "a smaller roller accounts for a fault only if it's under two thirds the size" {
  marks = seen("oil", List.filled_by(21, i => i * 100))
  expect found(marks, [400, 600]).map(it => it.0).has(600)
  expect not found(marks, [399, 600]).map(it => it.0).has(600)

  // The roller in between is named, and doesn't take the smallest one's place.
  expect Set.of(found(marks, [300, 400, 500]).map(it => it.0)) == Set.of([300, 400])
}

test "a larger roller's repeat may share a fault with a smaller one's, if it has enough others" {
  places: List<Position> = [0, 300, 600, 900, 1_900, 2_900, 3_900]
  expect found(seen("oil", places), [300, 1_000]).map(it => it.0) == [300]
  expect found(seen("oil", places + [4_900]), [300, 1_000]).map(it => it.0) == [300, 1_000]
}

type Slot = Int where 0 <= it < 40

// The longest run from `at` on, for a roller of 50 mm and a tolerance of 10%.
fn longest_from(at: Int, places: Set<Int>) -> Int {
  1
    + (List
        .filled_by(11, i => at + 45 + i)
        .filter(it => places.has(it))
        .map(it => longest_from(it, places))
        .max()
      else 0)
}

test "the longest run is always reported, if it's long enough" (slots: List<Slot>) {
  places: List<Position> = slots.map(slot => slot / 8 * 50 + slot % 8 * 2)
  all = Set.of(places.map(at => Int(at)))
  longest = all.map(at => longest_from(at, all)).max() else 0
  rule = RepeatRule { min_occurrences: 3, tolerance_percent: 10 }
  reported = found(seen("oil", places), [50], rule).map(it => it.1.size).max() else 0
  expect reported == if longest >= 3 { longest } else { 0 }
}

// The most faults in a run that begins with `first` and goes on through `others`, which is toward
// the cloth's end if `direction` is 1, and toward its start if that's -1.
fn longest_run(first: Sighting, others: [Sighting], size: Int, direction: Int) -> Int {
  var reached = Set.of([Int(first.at)]), count = 0
  while not reached.is_empty() {
    next = others.filter(it => {
      it.kind == first.kind and reached.any(at => {
        ((it.at - at) * direction - size).abs() * 100 <= size * usual.tolerance_percent
      })
    })

    reached = Set.of(next.map(it => Int(it.at)))
    count += 1
  }

  count
}

// The faults that are on any run that's long enough to be a repeat.
fn on_a_run(sightings: [Sighting], size: Int) -> List<Sighting> {
  sightings.filter(it => {
    longest_run(it, sightings, size, -1) + longest_run(it, sightings, size, 1) - 1
      >= usual.min_occurrences
  })
}

// A few marks on rollers of these sizes. They lie close together, and each is measured a little
// off.
fn drawn_marks(seed: u64, sizes: [Length]) -> List<Sighting> {
  var rng = random.new(seed), sightings = List<Sighting>()
  for _ in 0..rng.between(1, 4) {
    size = sizes[rng.below(sizes.size)]
    kind: FaultKind = if rng.chance(0.9) { "oil" } else { "hole" }
    start = 100 + rng.below(4) * 500 + rng.below(30)
    for turn in 0..rng.between(3, 12) {
      at = start + turn * size + rng.between(-7, 7)
      sightings.push(Sighting { id: "{sightings.size}", kind, at })
    }
  }

  sightings
}

const half_and_whole: List<Roller> = [
  Roller { name: "half", circumference_mm: 500 },
  Roller { name: "whole", circumference_mm: 1_000 },
]

fn blamed_on(name: Str, repeats: [Repeat]) -> List<Sighting> {
  repeats.filter(repeat => repeat.roller.name == name).flat_map(repeat => repeat.sightings)
}

test "no repeat is left among the faults that nothing accounts for, and none is counted twice" (
  seed: u64,
) {
  sightings = drawn_marks(seed, [500, 1_000])
  repeats = find(sightings, half_and_whole, usual)
  (by_half, by_whole) = (blamed_on("half", repeats), blamed_on("whole", repeats))
  expect [by_half, by_whole].all(blamed => Set.of(blamed.map(it => it.id)).size == blamed.size)
  expect on_a_run(sightings.filter(it => not by_half.has(it)), 500).is_empty()

  explained = on_a_run(sightings, 500) + by_whole
  expect on_a_run(sightings.filter(it => not explained.has(it)), 1_000).is_empty()
}

test "a larger roller is named only for enough faults that are on no run of a smaller one" (
  seed: u64,
) {
  damaged: List<List<Length>> = [[500], [500, 1_000]]
  for sizes in damaged {
    sightings = drawn_marks(seed, sizes)
    explained = on_a_run(sightings, 500)
    for repeat in find(sightings, half_and_whole, usual) {
      if repeat.roller.name == "half" { continue }
      expect repeat.sightings.count(it => not explained.has(it)) >= usual.min_occurrences
    }
  }
}
