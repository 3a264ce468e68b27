// The search for one roller's runs. A run is sightings that are spaced by the roller's turns, and
// it's a repeat if enough of them count. Here it's written as a list of their indexes.
import ./repeats {
  is_repeat, is_spaced_by_turns, is_turns_later, marks_that_count, RepeatRule, Sighting, Turns,
}
import ./units { Length }

// What a sighting is to one roller. An `echo` is accounted for by a smaller one, so it can be in a
// run but doesn't count toward it. One that's `taken` is already in a run.
pub type Standing = free | echo | taken

// Whether this leaves room for `before` just ahead of it in a run. If echoes could be neighbors, a
// smaller roller's marks would join up strays that are any distance apart.
fn Standing.allows(self, before: Standing) -> Bool {
  before is not :taken and not (self is :echo and before is :echo)
}

// What a sighting adds to a run's count, if it's this many turns after the one before. The first
// of a run counts as being one turn after.
fn Standing.worth(self, turns: Turns) -> Int {
  if self is :free and turns == 1 { 1 } else { 0 }
}

// The last step of a run that ends at some sighting, which is `turns` after the `previous`. `size`
// is how many sightings the run has, `counted` is how many of those count, and `error` is how far
// off its gaps are in all.
data Link {
  previous: Size? = none,
  turns: Int = 0,
  counted: Int = 0,
  size: Int = 0,
  error: Int = 0,
}

// The lower, the better.
fn Link.rank(self) -> (Int, Int, Int) { (-@counted, -@size, @error) }

// The best run that ends at some sighting, and the best whose last gap isn't two turns. Only that
// one can go on over a missed turn.
data Choices { best: Link = Link {}, without_miss: Link = Link {} }

// `in_order` is the sightings as they were woven. `standings` and `choices` have an item for each.
pub type RunSearch {
  pub readonly in_order: [Sighting],
  pub readonly circumference: Length,
  pub readonly rule: RepeatRule,
  pub readonly standings: List<Standing>,
  choices: List<Choices> = [],
} where standings.size == in_order.size

pub fn RunSearch.new(
  in_order: [Sighting],
  take standings: List<Standing>,
  circumference: Length,
  rule: RepeatRule,
) -> RunSearch {
  proved require is_in_order(in_order)
  claim result.standings == old standings

  var search = RunSearch { in_order, circumference, rule, standings }
  search.link_up()
  search
}

// The rules of a run

// Whether the sighting at `i` may come next in a run, this many turns after the one at `j`. Every
// step of the search asks this.
inline fn RunSearch.may_follow(self, i: Size, j: Size, turns: Turns) -> Bool {
  claim result == @are_neighbors(turns, j, i)

  @standings[i].allows(@standings[j])
    and @off_by(i, j, turns) <= @slack()
    and @in_order[i].kind == @in_order[j].kind
}

fn RunSearch.off_by(self, i: Size, j: Size, turns: Turns) -> Int {
  (@in_order[i].at - @in_order[j].at - turns * @circumference).abs()
}

fn RunSearch.slack(self) -> Int { @circumference * @rule.tolerance_percent / 100 }

// Returns the range of indexes to look in for what `i` may follow, this many turns back.
fn RunSearch.turns_before(self, i: Size, turns: Turns) -> (Size, Size) {
  (place, slack) = (@in_order[i].at - turns * @circumference, @slack())
  (
    @in_order[..i].partition_point(it => it.at < place - slack),
    @in_order[..i].partition_point(it => it.at <= place + slack),
  )
}

fn RunSearch.turns_between(self, j: Size, i: Size) -> Turns {
  repeats.turns_between(@in_order[j], @in_order[i], @circumference)
}

fn RunSearch.makes_a_run(self, run: [Size]) -> Bool {
  claim if result { @is_open_run(run) }

  var is_after_miss = false
  for k, i in run {
    // The sightings so far are a run.
    invariant @is_open_run(run[..k])
    invariant if k >= 2 and not is_after_miss { @are_turns_apart(1, run[k - 2], run[k - 1]) }

    if @standings[i] is :taken { return false }
    if k == 0 { continue }

    turns = @turns_between(run[k - 1], i)
    if not @may_follow(i, run[k - 1], turns) or (turns == 2 and is_after_miss) { return false }
    is_after_miss = turns == 2
  }

  true
}

// How many of a run's sightings count.
fn RunSearch.counted(self, run: [Size]) -> Int {
  claim if @is_run(run) { result <= @count_of_first(run.size, run) }

  var total = 0
  for k, i in run {
    invariant if @is_run(run) { total <= @count_of_first(k, run) }

    total += @standings[i].worth(if k == 0 { 1 } else { @turns_between(run[k - 1], i) })
  }

  total
}

// Working out the best run that ends at each sighting

fn RunSearch.link_up(edit self) {
  @choices.clear()
  for i in 0..@in_order.size {
    @choices.push(if @standings[i] is :taken { Choices {} } else { @choices_at(i) })
  }
}

// Trying every predecessor keeps a stray fault from breaking a run in two.
inline fn RunSearch.choices_at(self, i: Size) -> Choices {
  claim i < @in_order.size and result.without_miss.turns != 2
  claim @leads_to(result.best, i) and @leads_to(result.without_miss, i)

  standing = @standings[i]
  var best = Link { counted: standing.worth(1), size: 1 }, without_miss = best
  for turns in 1..=2 {
    if turns == 2 { without_miss = best }
    (from, to) = @turns_before(i, turns)
    for offset, earlier in @standings[from..to] {
      // On a crowded cloth this loop is most of a report's time, so the cheapest tests come first.
      if not standing.allows(earlier) { continue }
      j = from + offset
      before = if turns == 1 { @choices[j].best } else { @choices[j].without_miss }
      counted = before.counted + standing.worth(turns)
      if counted < best.counted { continue }

      link = Link {
        previous: j,
        turns,
        counted,
        size: before.size + 1,
        error: before.error + @off_by(i, j, turns),
      }

      if link.rank() < best.rank() and @may_follow(i, j, turns) { best = link }
    }
  }

  Choices { best, without_miss }
}

// Finding the faults that the roller accounts for

pub fn RunSearch.has_repeat(self) -> Bool {
  @choices.any(it => it.best.counted >= @rule.min_occurrences)
}

// Returns the index of each sighting that's on any run with enough that count. That's more than
// `take_runs` finds, since where marks lie close together, its runs may leave a few of them over.
// Call this first, since it knows nothing of runs that have been taken.
pub fn RunSearch.on_any_run(self) -> List<Int> {
  // The most that later sightings can add to a run, if the next is one turn on, and if it's two.
  var ahead = List.filled(@in_order.size, [0, 0])
  for i in reverse 0..@in_order.size {
    [by_one, by_two] = ahead[i]
    for turns in 1..=2 {
      onward = @standings[i].worth(turns) + if turns == 1 { max(by_one, by_two) } else { by_one }
      if onward == 0 { continue }
      (from, to) = @turns_before(i, turns)
      for j in from..to {
        if onward > ahead[j][turns - 1] and @may_follow(i, j, turns) {
          ahead[j][turns - 1] = onward
        }
      }
    }
  }

  List.filled_by(@in_order.size, i => i).filter(i => {
    [by_one, by_two] = ahead[i]
    max(@choices[i].best.counted + by_one, @choices[i].without_miss.counted + by_two)
      >= @rule.min_occurrences
  })
}

// Taking the runs that are reported

// Returns runs that have enough sightings that count, the best one first. No sighting is in two,
// and those that are left over don't make another.
pub fn RunSearch.take_runs(edit self) -> List<List<Size>> {
  claim every run in result {
    (every index in run { index < @in_order.size })
      and is_repeat(run.map(i => @in_order[i]), @circumference, @rule)
  }

  claim every run in result { has_echoes_apart(run, old @standings) }

  ends = List
    .filled_by(@choices.size, i => i)
    .filter(i => @choices[i].best.counted >= @rule.min_occurrences)
    .sorted_by(i => @choices[i].best.rank())

  // Taking a run can leave the links promising too much, but never too little. They're too slow to
  // redo for each run, so only those on a dead end are, until that has cost as much as redoing all.
  var found = List<List<Size>>(), wasted_steps = 0
  for end in ends {
    invariant is_same_or_taken(@standings, old @standings)

    while @standings[end] is not :taken and @choices[end].best.counted >= @rule.min_occurrences {
      run = @run_up_to(end)
      if @counted(run) >= @rule.min_occurrences {
        own = @uncrossed(run)
        for i in own { @standings[i] = :taken }
        found.push(own)
      } else if wasted_steps < @in_order.size {
        for i in run { @choices[i] = @choices_at(i) }
        wasted_steps += run.size
      } else {
        @link_up()
        wasted_steps = 0
      }
    }
  }

  found
}

// Goes back from `end` a gap at a time, by the best sighting that hasn't been taken.
fn RunSearch.run_up_to(self, end: Size) -> List<Size> {
  require end < @in_order.size, @standings[end] is not :taken
  claim @is_open_run(result)

  var run = List<Size>(), next: Size? = end, is_before_miss = false
  while next is some(i) {
    // With the next sighting, it's still a run.
    invariant @is_open_run((if next is some(j) { run + [j] } else { run }).reversed())
    invariant if next is some(j) and run.last() is some(later) and not is_before_miss {
      @are_turns_apart(1, j, later)
    }

    run.push(i)
    choices = @choices_at(i)
    link = if is_before_miss { choices.without_miss } else { choices.best }
    next = link.previous
    is_before_miss = link.turns == 2
  }

  run.reversed()
}

// Where two marks lie side by side, the best run may cross from one to the other, and leave
// sightings that make no run. But if each mark is a run, then so are the earlier sightings of each
// turn, and so are the later. This returns whichever of those ends as `run` does, or `run` itself
// if there's no such pair.
fn RunSearch.uncrossed(self, run: [Size]) -> List<Size> {
  proved require @is_open_run(run)
  claim @is_open_run(result) and @counted(result) == @counted(run)

  var earlier = List<Size>(), later = List<Size>()
  for i in run {
    j = @nearest_on_its_turn(i) else return run
    earlier.push(min(i, j))
    later.push(max(i, j))
  }

  count = @counted(run)
  for side in [earlier, later] {
    if not @makes_a_run(side) or @counted(side) != count { return run }
  }

  if earlier.last() == run.last() { earlier } else { later }
}

// Returns the nearest other sighting of the same kind that's within half a turn, and isn't taken.
fn RunSearch.nearest_on_its_turn(self, i: Size) -> Size? {
  sighting = @in_order[i]
  var nearest: Size? = none, least = @circumference / 2 + 1
  for step in [-1, 1] {
    var j = i + step
    while @in_order.get(j) is some(other) and (other.at - sighting.at).abs() < least {
      if @standings[j] is not :taken and other.kind == sighting.kind {
        (nearest, least) = (j, (other.at - sighting.at).abs())
      }

      j += step
    }
  }

  nearest
}

// Terms for the claims above. They rest on repeats.stet, and not on the code that they check.

spec fn is_in_order(sightings: [Sighting]) -> Bool {
  every i in 0..sightings.size {
    every j in i..sightings.size { sightings[i].at <= sightings[j].at }
  }
}

spec fn RunSearch.are_turns_apart(self, turns: Int, j: Int, i: Int) -> Bool {
  is_turns_later(turns, @in_order[j], @in_order[i], @circumference, @rule.tolerance_percent)
}

spec fn RunSearch.is_run(self, run: [Size]) -> Bool {
  (every index in run { index < @in_order.size })
    and is_spaced_by_turns(run.map(i => @in_order[i]), @circumference, @rule.tolerance_percent)
}

spec fn RunSearch.count_of_first(self, size: Int, run: [Size]) -> Int {
  marks_that_count(run.map(i => @in_order[i]), size, @circumference, @rule.tolerance_percent)
}

// A run that could still be taken.
spec fn RunSearch.is_open_run(self, run: [Size]) -> Bool {
  @is_run(run)
    and has_echoes_apart(run, @standings)
    and every i in run { i < @standings.size and @standings[i] is not :taken }
}

spec fn RunSearch.are_neighbors(self, turns: Int, j: Size, i: Size) -> Bool {
  i < @in_order.size
    and j < @in_order.size
    and @are_turns_apart(turns, j, i)
    and j < @standings.size
    and @standings[j] is not :taken
    and not (@standings.get(i) is some(:echo) and @standings[j] is :echo)
}

spec fn RunSearch.leads_to(self, link: Link, i: Size) -> Bool {
  if link.previous is some(j) {
    j < i and 1 <= link.turns <= 2 and @are_neighbors(link.turns, j, i)
  }
}

spec fn has_echoes_apart(run: [Size], standings: [Standing]) -> Bool {
  every k in 1..run.size {
    not (standings.get(run[k - 1]) is some(:echo) and standings.get(run[k]) is some(:echo))
  }
}

spec fn is_same_or_taken(now: [Standing], before: [Standing]) -> Bool {
  now.size == before.size and every i in 0..now.size { now[i] == before[i] or now[i] is :taken }
}
