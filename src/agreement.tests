// Sends a drawn day's work through the routes, and after each step compares every report with what
// the plain model says.
import json { Json }
import random { Rng }
import server/scenarios { kill, power_loss, Reply, start, TestClient }
import ./plain_mill {
  Band, Cause, Cloth, Event, Fault, Grade, Limits, Penalties, RepeatRule, Roll, Run, Standard, Tag,
  Total,
}
import ./scenes {
  cut_at, fault_at, finished_cloth, loom_with_key, Mill, open_mill, reading_at, roller, set_rollers,
  tag_at, with_server,
}

with scenarios

const kinds: List<Text> = ["slub", "hole", "oil"]
const looms: List<Text> = ["L1", "L2"]

// The server's clients, and the model of what it should hold. There's a key for each of `looms`.
data Day {
  mill: Mill,
  keys: List<TestClient>,
  rng: Rng,
  standard: Standard,
  circumferences: Map<Text, Int>,  // of each loom's one roller
  cloths: List<Cloth> = [],
}

fn Day.one_of<T: Copy>(edit self, choices: [T]) -> T { choices[@rng.below(choices.size)] }

// Places are near multiples of a quarter meter, so that they often meet, or are just a meter apart.
fn Day.place_below(edit self, limit: Int) -> Int {
  (@rng.below(20) * 250 + @rng.between(-1, 1)).floor_mod(limit)
}

fn winding(is_turned: Bool) -> Str {
  if is_turned { "backward" } else { "forward" }
}

fn Day.weave(edit self, id: Str) {
  loom = @rng.below(looms.size)
  finished_mm = @one_of([2_000, 3_001, 4_000])
  woven_mm = finished_mm + @one_of([0, 0, 333, 1_000])
  is_turned = @rng.chance(0.5)
  mill = Mill { ..@mill, loom: @keys[loom] }
  finished_cloth(mill, id, id, finished_mm, woven_mm, winding(is_turned))

  var cloth = Cloth { id, loom: looms[loom], woven_mm, finished_mm }
  tape = if is_turned { cloth.whole_tape().reversed() } else { cloth.whole_tape() }
  cloth.rolls.push(Roll { id, tape, is_turned })
  @cloths.push(cloth)
}

// Half of the cuts say how the roll was wound when they were measured, which may be either way.
fn Day.cut(edit self, cloth: Int, index: Int) {
  roll = copy @cloths[cloth].rolls[index]
  if roll.tape.size == 1 { return }
  at = 1 + @place_below(roll.tape.size - 1)
  (head, tail) = ("{roll.id}a", "{roll.id}b")
  names_winding = @rng.chance(0.5)
  was_turned = if names_winding { @rng.chance(0.5) } else { roll.is_turned }
  sent = cut_at(at, head, tail, if names_winding { winding(was_turned) } else { none })
  status = @mill.inspector.post("/rolls/{roll.id}/cut", sent).status()
  expect status == if roll.is_cut { 409 } else { 201 }
  if roll.is_cut { return }

  edit rolls = @cloths[cloth].rolls
  rolls[index].is_cut = true
  from_inside = roll.tape.size - at
  (head_tape, tail_tape) = if was_turned == roll.is_turned {
    (roll.tape[..at], roll.tape[at..])
  } else {
    (roll.tape[from_inside..], roll.tape[..from_inside])
  }

  rolls.push(Roll { id: head, tape: head_tape, is_turned: roll.is_turned })
  rolls.push(Roll { id: tail, tape: tail_tape, is_turned: roll.is_turned })
}

fn Day.rewind(edit self, cloth: Int, index: Int) {
  is_turned = @rng.chance(0.5)
  edit roll = @cloths[cloth].rolls[index]
  sent = json.object().put("winding", winding(is_turned)).finish()
  status = @mill.inspector.put("/rolls/{roll.id}/winding", sent).status()
  expect status == if roll.is_cut { 409 } else { 200 }
  if roll.is_cut or roll.is_turned == is_turned { return }

  roll.is_turned = is_turned
  roll.tape.reverse()
}

// Now and then, the fault was measured while the roll was wound the other way. Only the first
// cloth gets extra points, so that there's always one with none.
fn Day.post_fault(edit self, cloth: Int, index: Int, kind: Str, at: Int, length: Int) {
  is_from_other_end = @rng.chance(0.2)
  extra_points = if cloth == 0 { @one_of([0, 0, 0, 1, 1, 2, 5, 12]) } else { 0 }
  roll = @cloths[cloth].rolls[index]
  extra: Int? = if extra_points > 0 { extra_points } else { none }
  sent = if is_from_other_end and at + length <= roll.tape.size {
    fault_at(kind, roll.tape.size - at - length, length, extra, winding(not roll.is_turned))
  } else {
    fault_at(kind, at, length, extra)
  }

  reply = @mill.inspector.post("/rolls/{roll.id}/faults", sent)
  if at + length > roll.tape.size {
    expect reply.status() == 422
    return
  }

  (a, b) = (roll.tape[at], roll.tape[at + length - 1])
  fault = Fault { id: reply.text_at("id"), kind, first: min(a, b), last: max(a, b), extra_points }
  @cloths[cloth].faults.push(fault)
}

fn Day.find_fault(edit self, cloth: Int, index: Int) {
  at = @place_below(@cloths[cloth].rolls[index].tape.size)
  length = @one_of([1, 1, 25, 26, 250, 251, 1_000, 1_001, 1_026, 2_250])
  kind = @one_of(kinds)
  @post_fault(cloth, index, kind, at, length)
}

// Posts faults that are about a turn of the loom's roller apart, or now and then two. The last may
// be off the roll.
fn Day.find_marks(edit self, cloth: Int, index: Int) {
  Cloth { loom, finished_mm, .. } = copy @cloths[cloth]
  (from, to) = @cloths[cloth].kept()
  turn = @circumferences[loom] * finished_mm / (to - from)
  kind = @one_of(kinds)
  var at = @rng.below(500)
  for _ in 0..@rng.between(2, 7) {
    length = @one_of([1, 1, 30])
    @post_fault(cloth, index, kind, at, length)
    at += turn + turn * @one_of([0, 0, 0, 0, -1, 4, -10, 11]) / 100
    if @rng.chance(0.2) { at += turn }
  }
}

// The points of each roll that shares no cloth with this one.
fn Day.points_apart_from(self, cloth: Cloth, roll: Roll) -> List<Int> {
  numbers = Set.of(roll.tape)
  cloth.rolls
    .filter(other => not other.tape.any(number => numbers.has(number)))
    .map(other => @mill.manager.get("/reports/rolls/{other.id}").int_at("points"))
}

fn Day.withdraw_fault(edit self, cloth: Int, index: Int) {
  if @cloths[cloth].faults.is_empty() { return }
  which = @rng.below(@cloths[cloth].faults.size)
  (roll, fault) = (@cloths[cloth].rolls[index], @cloths[cloth].faults[which])
  points = @points_apart_from(@cloths[cloth], roll)
  reply = @mill.inspector.delete("/rolls/{roll.id}/faults/{fault.id}")
  expect @points_apart_from(@cloths[cloth], roll) == points

  if roll.has_all_of(fault) {
    expect reply.status() == 204
    _ = @cloths[cloth].faults.remove(which)
  } else if roll.tape.any(number => fault.first <= number <= fault.last) {
    newest = @cloths[cloth].rolls.last_where(it => it.has_all_of(fault))
    expect reply.status() == 409 and reply.text_at("error") == "fault_is_cut"
    expect reply.text_at("message").words().has(newest?.id else panic("the first roll has it"))
  } else {
    expect reply.status() == 404
  }
}

fn Day.post_event(edit self, cloth: Int) {
  kind = @one_of(["stop", "yarn_change"])
  at_mm = @rng.below(@cloths[cloth].woven_mm / 250 + 1) * 250
  key = @keys[looms.find(@cloths[cloth].loom) else panic("every cloth has a loom")]
  sent = json.object().put("kind", kind).put("at_mm", at_mm).finish()
  id = key.post("/cloths/{@cloths[cloth].id}/events", sent).text_at("id")
  @cloths[cloth].events.push(Event { id, kind, at_mm })
}

fn Day.strike_out_event(edit self, cloth: Int) {
  event = @cloths[cloth].events.pop() else return
  expect @mill.manager.delete("/cloths/{@cloths[cloth].id}/events/{event.id}").status() == 204
}

fn Day.place_tag(edit self, cloth: Int) {
  tag = Tag { id: "T{@rng.below(12)}", woven_mm: @place_below(@cloths[cloth].woven_mm + 2) }
  key = @keys[looms.find(@cloths[cloth].loom) else panic("every cloth has a loom")]
  status = key.post("/cloths/{@cloths[cloth].id}/tags", tag_at(tag.id, tag.woven_mm)).status()
  if @cloths[cloth].tags.any(it => it.id == tag.id) {
    expect status == 409
  } else if tag.woven_mm > @cloths[cloth].woven_mm {
    expect status == 422
  } else {
    expect status == 201
    @cloths[cloth].tags.push(tag)
  }
}

// Most readings are near where the tag is expected, or just as far from an end or from another tag
// as it was woven, since few others would fit.
fn Day.likely_reading(edit self, cloth: Cloth, tag: Tag) -> Int {
  other = @one_of(cloth.tags)
  by_other = (other.finished_mm else 0) + tag.woven_mm - other.woven_mm
  even = tag.woven_mm * cloth.finished_mm / cloth.woven_mm
  by_end = cloth.finished_mm - (cloth.woven_mm - tag.woven_mm)
  place = @one_of([even, even, even - 100, tag.woven_mm, by_end, by_other, 0, cloth.finished_mm])
  place + @one_of([0, 0, 0, -1, 1])
}

// The tape's millimeters are numbered, so a line is named by the higher number beside it.
fn line_at(roll: Roll, at: Int) -> Int {
  if roll.is_turned { roll.tape[0] + 1 - at } else { roll.tape[0] + at }
}

fn Day.find_tag(edit self, cloth: Int, which: Int) {
  var changed = copy @cloths[cloth]
  line = @likely_reading(changed, changed.tags[which])
  rolls = changed.rolls.filter_map(roll => {
    at = (line - line_at(roll, 0)) * if roll.is_turned { -1 } else { 1 }
    if 0 <= at <= roll.tape.size + 1 { (roll, at) } else { none }
  })

  if rolls.is_empty() { return }
  (roll, at) = @one_of(rolls)
  sent = if at <= roll.tape.size and @rng.chance(0.3) {
    reading_at(roll.tape.size - at, winding(not roll.is_turned))
  } else {
    reading_at(at)
  }

  reply = @mill.inspector.put("/rolls/{roll.id}/tags/{changed.tags[which].id}", sent)
  changed.tags[which].finished_mm = line
  if at > roll.tape.size {
    expect reply.text_at("error") == "past_the_end"
  } else if not changed.is_possible() {
    expect reply.text_at("error") == "doesnt_fit"
  } else {
    expect json.decode<Tag>(reply.body) == changed.tags[which]
    @cloths[cloth] = changed
  }
}

fn Day.forget_reading(edit self, cloth: Int, which: Int) {
  roll = @one_of(@cloths[cloth].rolls)
  edit tag = @cloths[cloth].tags[which]
  is_on_roll = tag.finished_mm is some(line) and (roll.tape.has(line) or roll.tape.has(line - 1))
  status = @mill.inspector.delete("/rolls/{roll.id}/tags/{tag.id}").status()
  expect status == if is_on_roll { 204 } else { 404 }
  if is_on_roll { tag.finished_mm = none }
}

fn Day.strike_out_tag(edit self, cloth: Int, which: Int) {
  tag = @cloths[cloth].tags.remove(which)
  expect @mill.manager.delete("/cloths/{@cloths[cloth].id}/tags/{tag.id}").status() == 204
}

fn Day.take_tag_step(edit self) {
  cloth = @rng.below(@cloths.size)
  if @cloths[cloth].tags.is_empty() { return @place_tag(cloth) }
  which = @rng.below(@cloths[cloth].tags.size)
  match @rng.below(16) {
    0..=3 => @place_tag(cloth)
    4..=5 => @forget_reading(cloth, which)
    6 => @strike_out_tag(cloth, which)
    else => @find_tag(cloth, which)
  }
}

fn Day.change_roller(edit self) {
  loom = @one_of(looms)
  size = @one_of([250, 490, 500])
  set_rollers(@mill.manager, loom, [roller("take-up", size)])
  @circumferences[loom] = size
}

fn Day.bands(edit self) -> List<Band> {
  var bands = List<Band>()
  for _ in 0..@rng.between(1, 3) {
    bands.push(Band { from_mm: @one_of([1, 1, 26, 251, 1_000]), points: @rng.between(0, 6) })
  }

  bands
}

fn Day.set_standard(edit self) {
  cap_per_meter = @rng.between(1, 9)
  bands = @bands()
  var bands_by_kind = Map<Text, List<Band>>()
  for kind in kinds {
    if @rng.chance(0.4) { bands_by_kind[kind] = @bands() }
  }

  first = @one_of([0, 100, 200])
  @standard = Standard {
    penalties: Penalties { cap_per_meter, bands, bands_by_kind },
    grade_limits: Limits { first, second: first + @one_of([0, 100, 400]) },
    event_reach_mm: @one_of([0, 125, 250, 1_000]),
    repeats: RepeatRule {
      min_occurrences: @rng.between(3, 5),
      tolerance_percent: @one_of([1, 4, 10]),
    },
  }

  expect @mill.manager.put("/standard", json.encode(@standard)).status() == 200
}

fn Day.take_step(edit self) {
  cloth = @rng.below(@cloths.size)
  index = @rng.below(@cloths[cloth].rolls.size)
  match @rng.below(29) {
    0..=2 => @cut(cloth, index)
    3..=5 => @rewind(cloth, index)
    6..=7 => @set_standard()
    8 | 26..=28 => @withdraw_fault(cloth, index)
    9 => {
      if @rng.chance(0.5) { kill() } else { power_loss() }
      start([])
    }
    10..=14 => @post_event(cloth)
    15 => @strike_out_event(cloth)
    16 => @change_roller()
    17..=19 => @find_marks(cloth, index)
    else => @find_fault(cloth, index)
  }
}

data SeenFault is Json {
  id: Text,
  kind: Text,
  at_mm: Int,
  length_mm: Int,
  woven_from_mm: Int,
  woven_to_mm: Int,
  extra_points: Int,
  points: Int,
}

fn list_at<T: Json + Owned>(reply: Reply, path: Str) -> List<T> {
  json.decode<List<T>>(reply.json_at(path))
}

fn Day.check_points(self, cloth: Cloth, roll: Roll, report: Reply) {
  expect json.decode<Grade>(report.body) == cloth.grade(roll, @standard)

  found = cloth.found_on(roll.tape, @standard.penalties).sorted_by(it => it.at_mm)
  expect list_at<SeenFault>(report, "faults") == found.map(it => SeenFault {
    id: it.fault.id,
    kind: it.fault.kind,
    at_mm: it.at_mm,
    length_mm: it.length_mm,
    woven_from_mm: cloth.as_woven(it.fault.first),
    woven_to_mm: cloth.as_woven(it.fault.last + 1),
    extra_points: it.fault.extra_points,
    points: it.points,
  })
}

data Traced is Json { id: Text, likely_events: List<Cause>, likely_rollers: List<Text> }

fn Day.check_events(self, cloth: Cloth, report: Reply) {
  for traced in list_at<Traced>(report, "faults") {
    fault = cloth.faults.first_where(it => it.id == traced.id) else panic("an unknown fault")
    expect traced.likely_events == cloth.likely_events(fault, @standard.event_reach_mm)
  }
}

data SeenRepeat is Json {
  circumference_mm: Int,
  kind: Text,
  occurrences: Int,
  spacing_mm: Int,
  woven_from_mm: Int,
  woven_to_mm: Int,
}

fn seen_as(run: Run, circumference_mm: Int) -> SeenRepeat {
  SeenRepeat {
    circumference_mm,
    kind: run.kind,
    occurrences: run.count,
    spacing_mm: (run.to - run.from) / run.turns,
    woven_from_mm: run.from,
    woven_to_mm: run.to,
  }
}

// The ids of the faults that a report blames on a roller.
fn blamed(report: Reply) -> Set<Text> {
  Set.of(
    list_at<Traced>(report, "faults")
      .filter(it => it.likely_rollers == ["take-up"])
      .map(it => it.id)
  )
}

// Runs may share faults, and NOTES.md doesn't say which of those is chosen. So each repeat has to
// be a run, the longest has to be reported, and the faults that are left over mustn't make one.
// `whole` is the report of the cloth's first roll.
fn Day.check_repeats(self, cloth: Cloth, whole: Reply) {
  size = @circumferences[cloth.loom]
  runs = cloth.runs(size, @standard.repeats)
  repeats = list_at<SeenRepeat>(whole, "repeats")
  expect repeats.all(repeat => runs.any(run => seen_as(run, size) == repeat))

  most = runs.map(run => (run.counted(), run.count)).max()
  longest = runs.filter(run => (run.counted(), run.count) == most)
  expect runs.is_empty() or longest.any(run => repeats.has(seen_as(run, size)))

  in_repeats = blamed(whole)
  expect repeats.sum(it => it.occurrences) == in_repeats.size

  rest = Cloth { ..cloth, faults: cloth.faults.filter(fault => not in_repeats.has(fault.id)) }
  expect rest.runs(size, @standard.repeats).is_empty()
}

// A cut neither hides a repeat nor makes one.
fn check_part_of(whole: Reply, part: Reply) {
  on_part = Set.of(list_at<Traced>(part, "faults").map(it => it.id))
  expect blamed(part) == blamed(whole).intersection(on_part)

  (all, shown) = (list_at<SeenRepeat>(whole, "repeats"), list_at<SeenRepeat>(part, "repeats"))
  expect shown.all(repeat => all.has(repeat)) and shown.is_empty() == blamed(part).is_empty()
}

fn Day.check_tags(self, cloth: Cloth) {
  expect list_at<Tag>(@mill.inspector.get("/cloths/{cloth.id}/tags"), "items")
    == cloth.tags.sorted_by(tag => (tag.woven_mm, tag.id[..]))

  shown = @mill.inspector.get("/cloths/{cloth.id}")
  expect (shown.int_at("kept_from_mm"), shown.int_at("kept_to_mm")) == cloth.kept()
}

fn Day.check_reports(self) {
  var grades = List<Grade>()
  for cloth in @cloths {
    whole = @mill.manager.get("/reports/rolls/{cloth.id}")
    @check_tags(cloth)
    @check_repeats(cloth, whole)
    for roll in cloth.rolls {
      report = @mill.manager.get("/reports/rolls/{roll.id}")
      @check_points(cloth, roll, report)
      @check_events(cloth, report)
      check_part_of(whole, report)
      if not roll.is_cut { grades.push(cloth.grade(roll, @standard)) }
    }
  }

  grades.sort_by(grade => grade.roll[..])
  expect list_at<Grade>(@mill.manager.get("/reports/rolls"), "items") == grades
  expect list_at<Grade>(@mill.manager.get("/reports/rolls?loom=L2"), "items")
    == grades.filter(grade => grade.loom == "L2")
  expect list_at<Total>(@mill.manager.get("/reports/looms"), "items")
    == looms.map(loom => plain_mill.total(loom, @cloths, @standard.penalties))
}

// Each of the day's steps comes after this many that are about tags.
fn check_day(seed: u64, tag_steps: Int) {
  with_server(() => {
    mill = open_mill()
    var day = Day {
      mill,
      keys: [mill.loom, loom_with_key(mill.manager, "L2")],
      rng: random.new(seed),
      standard: json.decode<Standard>(mill.manager.get("/standard").body),
      circumferences: Map.of(looms, loom => (loom, 500)),
    }

    for id in ["C1", "C10"] { day.weave(id) }
    for _ in 0..50 {
      for _ in 0..tag_steps { day.take_tag_step() }
      day.take_step()
      day.check_reports()
    }
  })
}

test "the reports agree with a plain model, however the cloth is cut and wound" (seed: u64) {
  set_time_limit(5m)
  check_day(seed, 0)
}

test "the reports agree with a plain model, whichever tags are found and in whatever order" (
  seed: u64,
) {
  set_time_limit(5m)
  check_day(seed, 3)
}
