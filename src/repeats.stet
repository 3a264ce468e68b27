// Finds the faults that come round with each turn of a roller.
import json { Json }
import ./state { Roller }
import ./units { FaultKind, Length, Position }

// Two faults are always evenly spaced, so it takes three to show anything.
pub type Occurrences = Int where 3 <= it <= 1_000
pub type Tolerance = Int where 1 <= it <= 10

// Each gap may differ from the circumference by `tolerance_percent` of it. Since that's a share and
// not a length, one fault that's posted several times can't pass for a repeat.
pub data RepeatRule { min_occurrences: Occurrences, tolerance_percent: Tolerance }
pub RepeatRule is Json

// A fault, with the place where it begins on the woven scale.
pub data Sighting { id: Text, kind: FaultKind, at: Position }

// The sightings are in the order that they were woven.
pub data Repeat { roller: Roller, sightings: List<Sighting> }

spec fn is_one_turn_later(a: Sighting, b: Sighting, circumference: Int, percent: Int) -> Bool {
  a.kind == b.kind
    and circumference * (100 - percent) <= (b.at - a.at) * 100 <= circumference * (100 + percent)
}

pub spec fn Repeat.is_evenly_spaced(self, rule: RepeatRule) -> Bool {
  @sightings.size >= rule.min_occurrences and every i in 1..@sightings.size {
    is_one_turn_later(
      @sightings[i - 1],
      @sightings[i],
      @roller.circumference_mm,
      rule.tolerance_percent,
    )
  }
}

// The average gap, rounded down.
pub fn Repeat.spacing(self) -> Int {
  require @sightings.size >= 2
  claim every rule: RepeatRule {
    size = @roller.circumference_mm
    if @is_evenly_spaced(rule) { (result - size).abs() * 100 <= size * rule.tolerance_percent }
  } by {
    gaps_add_up(self, rule, @sightings.size - 1)
  }

  gaps = @sightings.size - 1
  (@sightings[gaps].at - @sightings[0].at) / gaps
}

proof fn gaps_add_up(repeat: Repeat, rule: RepeatRule, gaps: Int) {
  require repeat.is_evenly_spaced(rule), 0 <= gaps < repeat.sightings.size

  spec size = repeat.roller.circumference_mm
  spec slack = size * rule.tolerance_percent / 100
  claim gaps * (size - slack)
    <= repeat.sightings[gaps].at - repeat.sightings[0].at
    <= gaps * (size + slack)

  if gaps > 0 { gaps_add_up(repeat, rule, gaps - 1) }
}

// Rollers of nearly the same size each get a repeat, since the cloth can't say which it was.
pub fn find(sightings: [Sighting], rollers: [Roller], rule: RepeatRule) -> List<Repeat> {
  claim every repeat in result { is_genuine(repeat, sightings, rollers, rule) }

  in_order = sightings.sorted_by(it => it.at)

  // For each sighting, the circumference of the smallest roller that accounts for it.
  var blamed = List<Length?>.filled(in_order.size, none), repeats = List<Repeat>()
  for roller in rollers.sorted_by(it => it.circumference_mm) {
    invariant every repeat in repeats { is_genuine(repeat, sightings, rollers, rule) }

    size = roller.circumference_mm
    for run in runs(in_order, size, rule) {
      // Every other mark of a small roller also matches a roller that's twice its size.
      echoes = run.count(i => blamed[i] is some(smaller) and smaller * 3 < size * 2)
      if run.size - echoes < rule.min_occurrences { continue }
      for i in run { blamed[i] = blamed[i] else size }
      repeats.push(Repeat { roller, sightings: run.map(i => in_order[i]) })
    }
  }

  repeats
}

spec fn is_genuine(
  repeat: Repeat,
  sightings: [Sighting],
  rollers: [Roller],
  rule: RepeatRule,
) -> Bool {
  rollers.has(repeat.roller)
    and (every sighting in repeat.sightings { sightings.has(sighting) })
    and repeat.is_evenly_spaced(rule)
}

spec fn is_run(run: [Size], in_order: [Sighting], circumference: Int, percent: Int) -> Bool {
  (every index in run { index < in_order.size }) and every i in 1..run.size {
    is_one_turn_later(in_order[run[i - 1]], in_order[run[i]], circumference, percent)
  }
}

// Returns the indexes of each run that's long enough, longest first. No sighting is in two.
fn runs(in_order: [Sighting], circumference: Length, rule: RepeatRule) -> List<List<Size>> {
  claim every run in result { is_run(run, in_order, circumference, rule.tolerance_percent) }

  links = link_up(in_order, circumference, rule.tolerance_percent)
  ends = List.filled_by(links.size, i => i).sorted_by(i => (-links[i].count, links[i].error))
  var is_taken = List.filled(links.size, false), found = List<List<Size>>()
  for end in ends {
    var run = List<Size>(), next: Size? = end
    while next is some(i) and not is_taken[i] {
      invariant every index in run { index < links.size }
      invariant every k in 1..run.size { links[run[k - 1]].previous == run[k] }
      invariant run.is_empty() or links[run[run.size - 1]].previous == next

      run.push(i)
      next = links[i].previous
    }

    if run.size < rule.min_occurrences { continue }
    for i in run { is_taken[i] = true }
    found.push(run.reversed())
  }

  found
}

// The best run that ends at a sighting: the longest, and of those the one whose gaps are the least
// off in all. Trying every predecessor keeps a stray fault from breaking a run in two.
data Link { previous: Size?, count: Int, error: Int }

spec fn is_linked(
  link: Link,
  i: Int,
  in_order: [Sighting],
  circumference: Int,
  percent: Int,
) -> Bool {
  if link.previous is some(j) {
    j < i < in_order.size and is_one_turn_later(in_order[j], in_order[i], circumference, percent)
  }
}

fn link_up(in_order: [Sighting], circumference: Length, percent: Tolerance) -> List<Link> {
  claim result.size == in_order.size
  claim every i, link in result { is_linked(link, i, in_order, circumference, percent) }

  slack = circumference * percent / 100
  var links = List<Link>(), oldest = 0
  for i, sighting in in_order {
    while oldest < i and sighting.at - in_order[oldest].at > circumference + slack { oldest += 1 }

    var best = Link { previous: none, count: 1, error: 0 }
    for j in oldest..i {
      off_by = (sighting.at - in_order[j].at - circumference).abs()
      if off_by > slack { break }  // This one and the rest are too close.
      link = Link { previous: j, count: links[j].count + 1, error: links[j].error + off_by }
      is_better = (-link.count, link.error) < (-best.count, best.error)
      if is_better and in_order[j].kind == sighting.kind { best = link }
    }

    links.push(best)
  }

  links
}
