// The search for one roller's runs, which are chains of sightings that are spaced by its turns.
import ./repeats {
  is_repeat, is_spaced_by_turns, is_turns_later, marks_that_count, RepeatRule, Sighting, Tolerance,
  turns_between,
}
import ./units { Length }

spec fn is_in_order(sightings: [Sighting]) -> Bool {
  every i in 0..sightings.size {
    every j in i..sightings.size { sightings[i].at <= sightings[j].at }
  }
}

spec fn is_run(run: [Size], in_order: [Sighting], circumference: Int, percent: Int) -> Bool {
  (every index in run { index < in_order.size })
    and is_spaced_by_turns(run.map(i => in_order[i]), circumference, percent)
}

// What a sighting is to one roller. An `echo` is accounted for by a smaller one, so it can be in a
// run but doesn't count toward it. One that's `taken` is already in a run.
pub type Standing = free | echo | taken

// If echoes could be neighbors, a smaller roller's marks would join up strays that are any distance
// apart.
fn Standing.may_follow(self, before: Standing) -> Bool {
  before is not :taken and not (self is :echo and before is :echo)
}

// What a sighting adds to a run's count, if it's this many turns after the one before. The first
// of a run counts as being one turn after.
fn Standing.worth(self, turns: Int) -> Int {
  if self is :free and turns == 1 { 1 } else { 0 }
}

spec fn has_echoes_apart(run: [Size], standings: [Standing]) -> Bool {
  every k in 1..run.size {
    not (standings.get(run[k - 1]) is some(:echo) and standings.get(run[k]) is some(:echo))
  }
}

// A run that could still be taken.
spec fn is_open_run(
  run: [Size],
  in_order: [Sighting],
  standings: [Standing],
  circumference: Int,
  percent: Int,
) -> Bool {
  is_run(run, in_order, circumference, percent)
    and has_echoes_apart(run, standings)
    and every i in run { i < standings.size and standings[i] is not :taken }
}

spec fn is_same_or_taken(now: [Standing], before: [Standing]) -> Bool {
  now.size == before.size and every i in 0..now.size { now[i] == before[i] or now[i] is :taken }
}

// Returns the indexes of runs that have enough sightings that count, the best one first. No
// sighting is in two, and those that are left over don't make another.
pub fn runs(
  take links: List<Links>,
  in_order: [Sighting],
  take standings: List<Standing>,
  circumference: Length,
  rule: RepeatRule,
) -> List<List<Size>> {
  proved require is_in_order(in_order)
  claim every run in result {
    (every index in run { index < in_order.size })
      and is_repeat(run.map(i => in_order[i]), circumference, rule)
  }

  claim every run in result { has_echoes_apart(run, old standings) }

  percent = rule.tolerance_percent
  ends = List
    .filled_by(links.size, i => i)
    .filter(i => links[i].best.counted >= rule.min_occurrences)
    .sorted_by(i => links[i].best.rank())

  // Taking a run can leave the links promising too much, but never too little. They're too slow to
  // redo for each run, so only those on a dead end are, until that has cost as much as redoing all.
  var found = List<List<Size>>(), wasted_steps = 0
  for end in ends {
    invariant is_same_or_taken(standings, old standings)

    while standings[end] is not :taken and links[end].best.counted >= rule.min_occurrences {
      run = run_up_to(end, links, in_order, standings, circumference, percent)
      if counted(run, in_order, standings, circumference) >= rule.min_occurrences {
        own = uncrossed(run, in_order, standings, circumference, percent)
        for i in own { standings[i] = :taken }
        found.push(own)
      } else if wasted_steps < in_order.size {
        for i in run {
          links[i] = links_to(i, links, in_order, standings, circumference, percent)
        }

        wasted_steps += run.size
      } else {
        links = link_up(in_order, standings, circumference, percent)
        wasted_steps = 0
      }
    }
  }

  found
}

// Where two marks lie side by side, the best run may cross from one to the other, and leave
// sightings that make no run. But if each mark is a run, then so are the earlier sightings of each
// turn, and so are the later. This returns whichever of those ends as `run` does, or `run` itself
// if there's no such pair.
fn uncrossed(
  run: [Size],
  in_order: [Sighting],
  standings: [Standing],
  circumference: Length,
  percent: Tolerance,
) -> List<Size> {
  proved require is_open_run(run, in_order, standings, circumference, percent)
  claim is_open_run(result, in_order, standings, circumference, percent)
  claim counted(result, in_order, standings, circumference)
    == counted(run, in_order, standings, circumference)

  var earlier = List<Size>(), later = List<Size>()
  for i in run {
    j = nearest_on_its_turn(i, in_order, standings, circumference) else return run
    earlier.push(min(i, j))
    later.push(max(i, j))
  }

  count = counted(run, in_order, standings, circumference)
  for side in [earlier, later] {
    if not makes_a_run(side, in_order, standings, circumference, percent) { return run }
    if counted(side, in_order, standings, circumference) != count { return run }
  }

  if earlier.last() == run.last() { earlier } else { later }
}

// Returns the nearest other sighting of the same kind that's within half a turn, and isn't taken.
fn nearest_on_its_turn(
  i: Size,
  in_order: [Sighting],
  standings: [Standing],
  circumference: Length,
) -> Size? {
  sighting = in_order[i]
  var nearest: Size? = none, least = circumference / 2 + 1
  for step in [-1, 1] {
    var j = i + step
    while in_order.get(j) is some(other) and (other.at - sighting.at).abs() < least {
      if standings[j] is not :taken and other.kind == sighting.kind {
        (nearest, least) = (j, (other.at - sighting.at).abs())
      }

      j += step
    }
  }

  nearest
}

fn makes_a_run(
  run: [Size],
  in_order: [Sighting],
  standings: [Standing],
  circumference: Length,
  percent: Tolerance,
) -> Bool {
  claim if result {
    is_open_run(run, in_order, standings, circumference, percent)
  }

  var is_after_miss = false
  for k, i in run {
    invariant is_open_run(run[..k], in_order, standings, circumference, percent)
    invariant if k >= 2 and not is_after_miss {
      is_turns_later(1, in_order[run[k - 2]], in_order[run[k - 1]], circumference, percent)
    }

    sighting = in_order[i]
    if standings[i] is :taken { return false }
    if k == 0 { continue }

    j = run[k - 1]
    turns = turns_between(in_order[j], sighting, circumference)
    off_by = (sighting.at - in_order[j].at - turns * circumference).abs()
    if off_by * 100 > circumference * percent or (turns == 2 and is_after_miss) { return false }
    if in_order[j].kind != sighting.kind or not standings[i].may_follow(standings[j]) {
      return false
    }

    is_after_miss = turns == 2
  }

  true
}

// How many of a run's sightings count.
fn counted(run: [Size], in_order: [Sighting], standings: [Standing], circumference: Length) -> Int {
  claim every percent: Tolerance {
    if is_run(run, in_order, circumference, percent) {
      result <= marks_that_count(run.map(i => in_order[i]), run.size, circumference, percent)
    }
  }

  var total = 0
  for k, i in run {
    invariant every percent: Tolerance {
      if is_run(run, in_order, circumference, percent) {
        total <= marks_that_count(run.map(j => in_order[j]), k, circumference, percent)
      }
    }

    turns = if k == 0 {
      1
    } else {
      turns_between(in_order[run[k - 1]], in_order[i], circumference)
    }

    total += standings[i].worth(turns)
  }

  total
}

// Returns the index of each sighting that's on any run with enough that count. That's more than
// `runs` has, since where marks lie close together, its runs may leave a few of them over.
pub fn on_any_run(
  links: [Links],
  in_order: [Sighting],
  standings: [Standing],
  circumference: Length,
  rule: RepeatRule,
) -> List<Int> {
  percent = rule.tolerance_percent

  // The most that later sightings can add to a run, if the next is one turn on, or if it's two.
  var by_one = List.filled(in_order.size, 0), by_two = List.filled(in_order.size, 0)
  for i, sighting in reverse in_order {
    onward = standings[i].worth(1) + max(by_one[i], by_two[i])
    (from, to) = turns_before(i, 1, in_order, circumference, percent)
    for j in from..to {
      if onward <= by_one[j] or not standings[i].may_follow(standings[j]) { continue }
      if in_order[j].kind == sighting.kind { by_one[j] = onward }
    }

    (far_from, far_to) = turns_before(i, 2, in_order, circumference, percent)
    for j in far_from..far_to {
      if by_one[i] <= by_two[j] or not standings[i].may_follow(standings[j]) { continue }
      if in_order[j].kind == sighting.kind { by_two[j] = by_one[i] }
    }
  }

  List.filled_by(in_order.size, i => i).filter(i => {
    max(links[i].best.counted + by_one[i], links[i].without_miss.counted + by_two[i])
      >= rule.min_occurrences
  })
}

// Goes back from `end` a gap at a time, by the best sighting that hasn't been taken.
fn run_up_to(
  end: Size,
  links: [Links],
  in_order: [Sighting],
  standings: [Standing],
  circumference: Length,
  percent: Tolerance,
) -> List<Size> {
  require end < in_order.size, standings[end] is not :taken
  proved require is_in_order(in_order)
  claim is_open_run(result, in_order, standings, circumference, percent)

  var run = List<Size>(), next: Size? = end, is_before_miss = false
  while next is some(i) {
    // With the next sighting, it's still a run.
    invariant is_open_run(
      (if next is some(j) { run + [j] } else { run }).reversed(),
      in_order,
      standings,
      circumference,
      percent,
    )
    invariant if next is some(j) and run.last() is some(later) and not is_before_miss {
      is_turns_later(1, in_order[j], in_order[later], circumference, percent)
    }

    run.push(i)
    choices = links_to(i, links, in_order, standings, circumference, percent)
    link = if is_before_miss { choices.without_miss } else { choices.best }
    next = link.previous
    is_before_miss = link.turns == 2
  }

  run.reversed()
}

// A run that ends at some sighting, which is `turns` after the `previous`. `size` is how many
// sightings it has, `counted` is how many of those count, and `error` is how far off its gaps are
// in all.
pub data Link {
  previous: Size? = none,
  turns: Int = 0,
  counted: Int = 0,
  size: Int = 0,
  error: Int = 0,
}

spec fn Link.leads_to(
  self,
  i: Size,
  in_order: [Sighting],
  circumference: Int,
  percent: Int,
) -> Bool {
  if @previous is some(j) {
    j < i < in_order.size
      and 1 <= @turns <= 2
      and is_turns_later(@turns, in_order[j], in_order[i], circumference, percent)
  }
}

spec fn Link.may_lead_to(self, i: Size, standings: [Standing]) -> Bool {
  if @previous is some(j) {
    i < standings.size and j < standings.size and standings[i].may_follow(standings[j])
  }
}

// The lower, the better.
fn Link.rank(self) -> (Int, Int, Int) { (-@counted, -@size, @error) }

// The best run that ends at some sighting, and the best whose last gap isn't two turns. Only that
// one can go on over a missed turn.
pub data Links { best: Link = Link {}, without_miss: Link = Link {} }

pub fn link_up(
  in_order: [Sighting],
  standings: [Standing],
  circumference: Length,
  percent: Tolerance,
) -> List<Links> {
  var links = List<Links>()
  for i, standing in standings {
    links.push(
      if standing is :taken {
        Links {}
      } else {
        links_to(i, links, in_order, standings, circumference, percent)
      }
    )
  }

  links
}

// Trying every predecessor keeps a stray fault from breaking a run in two.
fn links_to(
  i: Size,
  links: [Links],
  in_order: [Sighting],
  standings: [Standing],
  circumference: Length,
  percent: Tolerance,
) -> Links {
  claim i < in_order.size and result.without_miss.turns != 2
  claim if is_in_order(in_order) {
    result.best.leads_to(i, in_order, circumference, percent)
      and result.without_miss.leads_to(i, in_order, circumference, percent)
  }

  claim result.best.may_lead_to(i, standings) and result.without_miss.may_lead_to(i, standings)

  (sighting, standing) = (in_order[i], standings[i])
  var best = Link { counted: standing.worth(1), size: 1 }, without_miss = best
  for turns in 1..=2 {
    if turns == 2 { without_miss = best }
    (from, to) = turns_before(i, turns, in_order, circumference, percent)
    for j in from..to {
      if not standing.may_follow(standings[j]) { continue }
      before = if turns == 1 { links[j].best } else { links[j].without_miss }
      link = Link {
        previous: j,
        turns,
        counted: before.counted + standing.worth(turns),
        size: before.size + 1,
        error: before.error + (sighting.at - in_order[j].at - turns * circumference).abs(),
      }

      if link.rank() < best.rank() and in_order[j].kind == sighting.kind { best = link }
    }
  }

  Links { best, without_miss }
}

// Returns the range of indexes of the sightings that are this many turns before the one at `i`.
fn turns_before(
  i: Size,
  turns: Int,
  in_order: [Sighting],
  circumference: Length,
  percent: Tolerance,
) -> (Size, Size) {
  place = in_order[i].at - turns * circumference
  slack = circumference * percent / 100
  (
    in_order[..i].partition_point(it => it.at < place - slack),
    in_order[..i].partition_point(it => it.at <= place + slack),
  )
}
