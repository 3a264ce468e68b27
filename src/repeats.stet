// Finds the faults that come round with each turn of a roller.
import json { Json }
import ./state { Roller }
import ./units { FaultKind, Length, longest_cloth, Position }

// Two faults are always evenly spaced, so it takes three to show anything.
pub type Occurrences = Int where 3 <= it <= 1_000
pub type Tolerance = Int where 1 <= it <= 10

// Each gap may differ from the circumference by `tolerance_percent` of it. Since that's a share and
// not a length, one fault that's posted several times can't pass for a repeat.
pub data RepeatRule { min_occurrences: Occurrences, tolerance_percent: Tolerance }
pub RepeatRule is Json

// A fault, with the place where it begins on the woven scale.
pub data Sighting { id: Text, kind: FaultKind, at: Position }

// The sightings are in the order that they were woven.
pub data Repeat { roller: Roller, sightings: List<Sighting> }

spec fn is_one_turn_later(a: Sighting, b: Sighting, circumference: Int, percent: Int) -> Bool {
  a.kind == b.kind
    and circumference * (100 - percent) <= (b.at - a.at) * 100 <= circumference * (100 + percent)
}

pub spec fn Repeat.is_evenly_spaced(self, rule: RepeatRule) -> Bool {
  @sightings.size >= rule.min_occurrences and every i in 1..@sightings.size {
    is_one_turn_later(
      @sightings[i - 1],
      @sightings[i],
      @roller.circumference_mm,
      rule.tolerance_percent,
    )
  }
}

// The average gap, rounded down.
pub fn Repeat.spacing(self) -> Int {
  require @sightings.size >= 2
  claim every rule: RepeatRule {
    size = @roller.circumference_mm
    if @is_evenly_spaced(rule) { (result - size).abs() * 100 <= size * rule.tolerance_percent }
  } by {
    gaps_add_up(self, rule, @sightings.size - 1)
  }

  gaps = @sightings.size - 1
  (@sightings[gaps].at - @sightings[0].at) / gaps
}

proof fn gaps_add_up(repeat: Repeat, rule: RepeatRule, gaps: Int) {
  require repeat.is_evenly_spaced(rule), 0 <= gaps < repeat.sightings.size

  spec size = repeat.roller.circumference_mm
  spec slack = size * rule.tolerance_percent / 100
  claim gaps * (size - slack)
    <= repeat.sightings[gaps].at - repeat.sightings[0].at
    <= gaps * (size + slack)

  if gaps > 0 { gaps_add_up(repeat, rule, gaps - 1) }
}

// Rollers of nearly the same size each get a repeat, since the cloth can't say which it was.
pub fn find(sightings: [Sighting], rollers: [Roller], rule: RepeatRule) -> List<Repeat> {
  claim every repeat in result { is_genuine(repeat, sightings, rollers, rule) }

  in_order = sightings.sorted_by(it => it.at)

  // For each sighting, the circumference of the smallest roller that accounts for it.
  var blamed = List<Length?>.filled(in_order.size, none), repeats = List<Repeat>()
  for roller in rollers.sorted_by(it => it.circumference_mm) {
    invariant every repeat in repeats { is_genuine(repeat, sightings, rollers, rule) }

    size = roller.circumference_mm

    // Every other mark of a small roller also matches a roller that's twice its size.
    standings = blamed.map(it => {
      if it is some(smaller) and smaller * 3 < size * 2 { Standing.echo } else { Standing.free }
    })

    found = runs(in_order, standings, size, rule)
    if found.is_empty() { continue }
    for run in found {
      repeats.push(Repeat { roller, sightings: run.map(i => in_order[i]) })
    }

    for i in on_any_run(in_order, standings, size, rule) { blamed[i] = blamed[i] else size }
  }

  repeats
}

spec fn is_genuine(
  repeat: Repeat,
  sightings: [Sighting],
  rollers: [Roller],
  rule: RepeatRule,
) -> Bool {
  rollers.has(repeat.roller)
    and (every sighting in repeat.sightings { sightings.has(sighting) })
    and repeat.is_evenly_spaced(rule)
}

spec fn is_run(run: [Size], in_order: [Sighting], circumference: Int, percent: Int) -> Bool {
  (every index in run { index < in_order.size }) and every i in 1..run.size {
    is_one_turn_later(in_order[run[i - 1]], in_order[run[i]], circumference, percent)
  }
}

// What a sighting is to one roller. An `echo` is accounted for by a smaller one, so it can be in a
// run but doesn't count toward it. One that's `taken` is already in a run.
type Standing = free | echo | taken

// Returns the indexes of runs that have enough free sightings, the best one first. No sighting is
// in two, and those that are left over don't make another.
fn runs(
  in_order: [Sighting],
  take standings: List<Standing>,
  circumference: Length,
  rule: RepeatRule,
) -> List<List<Size>> {
  claim every run in result {
    run.size >= rule.min_occurrences
      and is_run(run, in_order, circumference, rule.tolerance_percent)
  }

  // Taking a run leaves the links out of date. They're too slow to redo for each run, so a round
  // takes all that they still lead to, which always includes the first.
  percent = rule.tolerance_percent
  var found = List<List<Size>>()
  loop {
    links = link_up(in_order, standings, circumference, percent)
    ends = List.filled_by(links.size, i => i).filter(i => links[i].free >= rule.min_occurrences)
    if ends.is_empty() { return found }

    for end in ends.sorted_by(i => links[i].rank()) {
      if standings[end] is :taken { continue }
      run = run_up_to(end, links, in_order, standings, circumference, percent)
      if run.count(i => standings[i] is :free) < rule.min_occurrences { continue }
      for i in run { standings[i] = :taken }
      found.push(run)
    }
  }
}

// Returns the index of each sighting that's on any run with enough free ones. That's more than
// `runs` has, since where marks lie close together, its runs may leave a few of them over.
fn on_any_run(
  in_order: [Sighting],
  standings: [Standing],
  circumference: Length,
  rule: RepeatRule,
) -> List<Int> {
  mirrored = in_order.reversed().map(it => Sighting { ..it, at: longest_cloth - it.at })
  ending = link_up(in_order, standings, circumference, rule.tolerance_percent)
  starting =
    link_up(mirrored, standings.reversed(), circumference, rule.tolerance_percent).reversed()
  List.filled_by(in_order.size, i => i).filter(i => {
    counted_twice = if standings[i] is :free { 1 } else { 0 }
    ending[i].free + starting[i].free - counted_twice >= rule.min_occurrences
  })
}

// Goes back from `end` a turn at a time, by the best sighting that hasn't been taken.
fn run_up_to(
  end: Size,
  links: [Link],
  in_order: [Sighting],
  standings: [Standing],
  circumference: Length,
  percent: Tolerance,
) -> List<Size> {
  claim is_run(result, in_order, circumference, percent)

  var run = List<Size>(), next: Size? = end
  while next is some(i) {
    invariant every k in 1..run.size {
      is_one_turn_later(in_order[run[k]], in_order[run[k - 1]], circumference, percent)
    }

    invariant if next is some(j) and run.last() is some(later) {
      is_one_turn_later(in_order[j], in_order[later], circumference, percent)
    }

    run.push(i)
    next = best_link(i, links, in_order, standings, circumference, percent).previous
  }

  run.reversed()
}

// A run that ends at some sighting. `count` is how many sightings it has, `free` is how many of
// those are free, and `error` is how far off its gaps are in all.
data Link { previous: Size? = none, free: Int = 0, count: Int = 0, error: Int = 0 }

// The lower, the better.
fn Link.rank(self) -> (Int, Int, Int) { (-@free, -@count, @error) }

// Returns the best run that ends at each sighting.
fn link_up(
  in_order: [Sighting],
  standings: [Standing],
  circumference: Length,
  percent: Tolerance,
) -> List<Link> {
  var links = List<Link>()
  for i, standing in standings {
    links.push(
      if standing is :taken {
        Link {}
      } else {
        best_link(i, links, in_order, standings, circumference, percent)
      }
    )
  }

  links
}

// Trying every predecessor keeps a stray fault from breaking a run in two.
fn best_link(
  i: Size,
  links: [Link],
  in_order: [Sighting],
  standings: [Standing],
  circumference: Length,
  percent: Tolerance,
) -> Link {
  claim i < in_order.size
  claim if result.previous is some(j) {
    j < i and is_one_turn_later(in_order[j], in_order[i], circumference, percent)
  }

  sighting = in_order[i]
  slack = circumference * percent / 100
  oldest = in_order[..i].partition_point(it => sighting.at - it.at > circumference + slack)
  free = if standings[i] is :free { 1 } else { 0 }
  var best = Link { free, count: 1 }
  for j in oldest..i {
    off_by = (sighting.at - in_order[j].at - circumference).abs()
    if off_by > slack { break }  // This one and the rest are too close.
    if standings[j] is :taken { continue }
    link = Link {
      previous: j,
      free: links[j].free + free,
      count: links[j].count + 1,
      error: links[j].error + off_by,
    }

    if link.rank() < best.rank() and in_order[j].kind == sighting.kind { best = link }
  }

  best
}
