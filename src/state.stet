// The stored data, and the rules that every change to it has to follow.
import json { Json }
import server/api_keys
import server/saved_state { Tx }
import server/store
import ./geometry { Piece, Shrinkage, Span }
import ./scale { Pin, Scale }
import ./scoring { Points }
import ./standard { Standard }
import ./units { FaultKind, Label, Length, Note, Position }

// Each role includes the ones with a lower rank. The rank is what's stored with an account.
pub table Role | rank: Int {
  inspector    | 0
  manager      | 1
  admin        | 2
}

pub data Roller is Json { name: Label, circumference_mm: Length }

pub type Rollers = List<Roller> where it.size <= 20, "can have at most 20 rollers"

pub data Loom { rollers: Rollers }

// A cloth is one piece as the loom wove it, however it's cut later. `woven` holds its length.
pub type Stage = weaving | woven(Length) | finished(Shrinkage)
pub data Cloth { loom: Text, started_at: Moment, stage: Stage }

pub data ClothIndexes { started: store.Index<(Text, Moment)> }

pub ClothIndexes is store.Indexes<Text, Cloth> {
  fn add_keys(edit self, _id: Text, cloth: Cloth) { @started.add((cloth.loom, cloth.started_at)) }
}

pub fn Cloth.woven_mm(self) -> Length? {
  // The rules and the routes both call this and `shrinkage`, so only their claims would notice a
  // mistake in them.
  claim match @stage {
    :weaving => result is none
    :woven(length) => result == length
    :finished(lengths) => result == lengths.woven_mm
  }

  match @stage {
    :weaving => none
    :woven(length) => length
    :finished(shrinkage) => shrinkage.woven_mm
  }
}

pub fn Cloth.shrinkage(self) -> Shrinkage? {
  claim if @stage is :finished(lengths) { result == lengths } else { result is none }

  if @stage is :finished(shrinkage) { shrinkage } else { none }
}

pub type EventKind = stop | yarn_change

// `at_mm` is how much of the cloth had been woven.
pub data Event { kind: EventKind, at_mm: Position, note: Note }

pub data EventIndexes { place: store.Index<(Text, Int)> }

pub EventIndexes is store.Indexes<(Text, Text), Event> {
  fn add_keys(edit self, key: (Text, Text), event: Event) { @place.add((key.0, event.at_mm)) }
}

// A line across the cloth, which its loom marked at `woven_mm`. `finished_mm` is where an inspector
// found it, on the finished scale of the whole cloth.
pub data Tag { woven_mm: Position, finished_mm: Position? = none }

pub fn Tag.pin(self) -> Pin? {
  claim result?.finished_mm == @finished_mm
  claim if result is some(pin) { pin.woven_mm == @woven_mm }

  Pin { finished_mm: try @finished_mm, woven_mm: @woven_mm }
}

pub data TagIndexes { place: store.Index<(Text, Int)> }

pub TagIndexes is store.Indexes<(Text, Text), Tag> {
  fn add_keys(edit self, key: (Text, Text), tag: Tag) { @place.add((key.0, tag.woven_mm)) }
}

// A roll that has been cut is kept, with the labels of its head and its tail.
pub data Roll { cloth: Text, piece: Piece, cut_into: List<Text> = [] }

pub fn Roll.is_cut(self) -> Bool { not @cut_into.is_empty() }

pub data RollIndexes { cloth: store.Index<Text> }

pub RollIndexes is store.Indexes<Text, Roll> {
  fn add_keys(edit self, _id: Text, roll: Roll) { @cloth.add(roll.cloth) }
}

// `span` is on the finished scale of the whole cloth, and `inspector` is the id of whoever posted
// it. `extra_points` are due on top of what the mill's table gives it.
pub data Fault {
  kind: FaultKind,
  span: Span,
  note: Note,
  inspector: Text,
  extra_points: Points = 0,
}

pub type State {
  // It has one row at most. As a plain field, it would be copied by every change.
  standards: store.Table<Text, Standard> = store.Table(),
  pub looms: store.Table<Text, Loom> = store.Table(),
  pub cloths: store.Table<Text, Cloth, store.InMemory, ClothIndexes> = store.Table(),
  pub rolls: store.Table<Text, Roll, store.InMemory, RollIndexes> = store.Table(),

  // by cloth and id
  pub faults: store.Table<(Text, Text), Fault> = store.Table(),
  pub events: store.Table<(Text, Text), Event, store.InMemory, EventIndexes> = store.Table(),
  pub tags: store.Table<(Text, Text), Tag, store.InMemory, TagIndexes> = store.Table(),
}

pub State is store.Tables

pub fn State.standard(self) -> Standard { @standards.get("mill") else standard.initial() }

pub fn State.set_standard(edit self, take new: Standard) {
  claim identical(@standard(), old new)

  @standards.put("mill", new)
}

pub fn State.loom_of(self, roll: Roll) -> Text {
  @cloths.get(roll.cloth)?.loom else panic("a cloth is never removed")
}

// Returns none until the cloth is finished.
pub fn State.scale(self, cloth: Str) -> Scale? {
  claim result?.whole == @cloths.row(cloth)?.shrinkage()
  claim every label: Text {
    if result is some(scale) and @tags.row((cloth, label))?.pin() is some(pin) {
      scale.tags.has(pin)
    }
  }

  claim if result is some(scale) {
    every pin in scale.tags {
      any label: Text { @tags.row((cloth, label))?.pin() == pin }
    }
  }

  whole = try @cloths.get(cloth)?.shrinkage()
  in_order = @tags.all_by(it => it.place).under(cloth).values()
  Scale(whole, in_order.filter_map(tag => tag.pin()))
}

pub fn State.scale_of(self, roll: Roll) -> Scale {
  @scale(roll.cloth) else panic("only a finished cloth has rolls")
}

pub proof fn found_tag_maps_exactly(
  state: State,
  cloth: Text,
  label: Text,
  tag: Tag,
  at: Position,
) {
  require state.tags.row((cloth, label)) == tag, tag.finished_mm == at
  claim if state.scale(cloth) is some(scale) { scale.as_woven(at) == tag.woven_mm }
}

fn State.has_readings(self, cloth: Str) -> Bool {
  claim result == any label: Text { @tags.row((cloth, label))?.finished_mm is not none }

  for row in @tags.all().under(cloth) {
    if row.value().finished_mm is none { continue }
    prove @tags.row((cloth, row.key().1))?.finished_mm is not none
    return true
  }

  false
}

pub fn State.forget_readings(edit self, cloth: Str) {
  claim every label: Text { @tags.row((cloth, label))?.finished_mm is none }

  for key in @tags.all().under(cloth).keys() {
    _ = @tags.update(key, tag => { tag.finished_mm = none })
  }
}

// Whether the tag with this label can be found at `pin`, given the cloth's other tags.
pub fn State.fits(self, cloth: Str, label: Str, pin: Pin) -> Bool {
  claim result
    == (@cloths.row(cloth)?.shrinkage() is some(lengths)
      and pin.fits_in(lengths)
      and every other: Text {
        if other != label and @tags.row((cloth, other))?.pin() is some(found) {
          pin.fits_with(found)
        }
      })

  whole = @cloths.get(cloth)?.shrinkage() else return false
  for row in @tags.all().under(cloth) {
    other = row.value().pin() else continue
    if row.key().1 != label and not pin.fits_with(other) { return false }
  }

  pin.fits_in(whole)
}

pub spec fn State.differs_only_in_rolls(self, other: State) -> Bool {
  identical(self, State { ..other, rolls: @rolls })
}

pub spec fn State.differs_only_in_tags(self, other: State) -> Bool {
  identical(self, State { ..other, tags: @tags })
}

spec fn State.has_rolls_within_cloths(self) -> Bool {
  every id: Text {
    if @rolls.row(id) is some(roll) {
      @cloths.row(roll.cloth)?.stage is some(:finished(lengths))
        and roll.piece.span.end <= lengths.finished_mm
    }
  }
}

pub proof fn new_mill_has_rolls_within_cloths() { claim State {}.has_rolls_within_cloths() }

// Whether a change is being made with this loom's key. A key's user id is "key:" and its own id.
pub fn is_by_loom(tx: Tx, loom: Str) -> Bool {
  api_keys.list(tx.members, :team(loom))
    .any(key => not key.revoked and tx.user_id == "key:{key.id}")
}

pub const database = saved_state.Database<State>.new()

pub State is saved_state.Stored {
  keeps_members = true

  fn rules(before: State, after: State, edit tx: Tx) {
    // A new table won't compile until it's listed here.
    State { standards, looms, cloths, rolls, faults, events, tags } = after
    is_manager = tx.role >= Role.manager.rank

    only_managers = looms.all_changes(before.looms, (_, _, _) => is_manager)
      and standards.all_changes(before.standards, (_, _, _) => is_manager)
    kept_only_managers =
      tx.keeps_rule("only a manager changes a loom or the standard", only_managers)
    proved require kept_only_managers

    same_loom =
      cloths.all_changes(before.cloths, (_, was, now) => was is none or now?.loom == was?.loom)

    kept_same_loom = tx.keeps_rule("a cloth stays with the loom that wove it", same_loom)
    proved require kept_same_loom

    // An inspector finishes a cloth, but the rest of its row is the loom's.
    own_cloths = cloths.all_changes(before.cloths, (_, was, now) => {
      cloth = now else return true
      (was is some(earlier)
          and earlier.started_at == cloth.started_at
          and earlier.woven_mm() == cloth.woven_mm())
        or is_by_loom(tx, cloth.loom)
    })

    kept_own_cloths =
      tx.keeps_rule("only its own loom starts a cloth or gives its woven length", own_cloths)
    proved require kept_own_cloths

    own_events = events.all_changes(before.events, ((id, _), _, now) => {
      now is none or (cloths.get(id) is some(cloth) and is_by_loom(tx, cloth.loom))
    })

    kept_own_events = tx.keeps_rule("only its own loom posts a cloth's events", own_events)
    proved require kept_own_events

    own_tags = tags.all_changes(before.tags, ((id, _), was, now) => match (was, now) {
      (none, some(_)) => cloths.get(id) is some(cloth) and is_by_loom(tx, cloth.loom)
      (some(a), some(b)) => a.woven_mm == b.woven_mm
      else => true
    })

    kept_own_tags = tx.keeps_rule("only its own loom says where a cloth's tag was woven", own_tags)
    proved require kept_own_tags

    // A route's options say whether it takes a key, and a proof can't see those.
    is_person = not tx.user_id.starts_with("key:")
    only_people = rolls.all_changes(before.rolls, (_, _, _) => is_person)
      and faults.all_changes(before.faults, (_, _, _) => is_person)
      and tags.all_changes(
        before.tags,
        (_, was, now) => is_person or was?.finished_mm == now?.finished_mm,
      )
      and cloths.all_changes(
        before.cloths,
        (_, was, now) => is_person or was?.shrinkage() == now?.shrinkage(),
      )
    tx.guard_rule("a loom changes no finishing, roll, fault or reading", only_people)

    same_stretch = rolls.all_changes(before.rolls, (_, was, now) => match (was, now) {
      (some(a), some(b)) => a.cloth == b.cloth and a.piece.span == b.piece.span
      else => true
    })

    kept_same_stretch =
      tx.keeps_rule("a roll's label always means the same stretch of cloth", same_stretch)
    proved require kept_same_stretch

    rolls_stay = rolls.all_changes(before.rolls, (_, was, now) => match (was, now) {
      (some(removed), none) => faults.count_under(removed.cloth) == 0
      else => true
    })

    kept_rolls_stay = tx.keeps_rule("a cloth that has faults keeps its rolls", rolls_stay)
    proved require kept_rolls_stay

    cut_in_two = rolls.all_changes(before.rolls, (_, was, now) => {
      roll = now else return true
      if was is some(earlier) and earlier.is_cut() { return roll == earlier }
      [head, tail] = roll.cut_into else return not roll.is_cut()

      // The head is the inner part if the roll was rewound after the cut was measured.
      rolls.get(head) is some(a)
        and rolls.get(tail) is some(b)
        and a.cloth == roll.cloth
        and b.cloth == roll.cloth
        and (roll.piece.is_made_of(a.piece, b.piece) or roll.piece.is_made_of(b.piece, a.piece))
    })

    kept_cut_in_two =
      tx.keeps_rule("a roll is cut once, into two parts that make it up", cut_in_two)
    proved require kept_cut_in_two

    is_rest_unchanged = cloths.all_changes(before.cloths, (_, _, _) => false)
      and faults.all_changes(before.faults, (_, _, _) => false)
      and standards.all_changes(before.standards, (_, _, _) => false)
    are_tags_unchanged = tags.all_changes(before.tags, (_, _, _) => false)
    only_rolls = rolls.all_changes(
      before.rolls,
      (_, was, now) => was is none or now is none or (is_rest_unchanged and are_tags_unchanged),
    )
    kept_only_rolls =
      tx.keeps_rule("a cut or a rewinding changes no cloth, fault, tag or standard", only_rolls)
    proved require kept_only_rolls

    // The exception is that undoing a finishing forgets its readings.
    are_rolls_unchanged = rolls.all_changes(before.rolls, (_, _, _) => false)
    only_tags = tags.all_changes(before.tags, ((id, _), _, _) => {
      (is_rest_unchanged and are_rolls_unchanged)
        or (before.cloths.get(id)?.shrinkage() is not none and cloths.get(id)?.shrinkage() is none)
    })

    kept_only_tags = tx.keeps_rule("a tag changes no cloth, roll, fault or standard", only_tags)
    proved require kept_only_tags

    readings_fit = tags.all_changes(before.tags, ((id, label), _, now) => {
      after.fits(id, label, now?.pin() else return true)
    })

    kept_readings_fit = tx.keeps_rule("a reading fits its cloth and the other tags", readings_fit)
    proved require kept_readings_fit

    readings_go = cloths.all_changes(before.cloths, (id, was, now) => {
      was?.shrinkage() is none or was?.stage == now?.stage or not after.has_readings(id)
    })

    kept_readings_go = tx.keeps_rule("no reading outlasts its cloth's finishing", readings_go)
    proved require kept_readings_go

    events_stay = events.all_changes(before.events, (_, was, _) => was is none or is_manager)
    kept_events_stay = tx.keeps_rule("only a manager strikes out an event", events_stay)
    proved require kept_events_stay

    tags_stay = tags.all_changes(before.tags, (_, _, now) => now is not none or is_manager)
    kept_tags_stay = tx.keeps_rule("only a manager strikes out a tag", tags_stay)
    proved require kept_tags_stay

    own_faults = faults.all_changes(before.faults, (_, was, now) => match (was, now) {
      (none, some(posted)) => posted.inspector == tx.user_id
      (some(withdrawn), none) => withdrawn.inspector == tx.user_id or is_manager
      else => true
    })

    kept_own_faults =
      tx.keeps_rule("an inspector posts and withdraws only their own faults", own_faults)
    proved require kept_own_faults

    // A fault's woven place comes from its span, its finished cloth's two lengths and the found
    // tags. The last three rules pin down all but the tags.
    faults_fixed = faults.all_changes(before.faults, (_, was, now) => was is none or now is none)
    kept_faults_fixed = tx.keeps_rule("a fault is never edited", faults_fixed)
    proved require kept_faults_fixed

    scale_fixed = cloths.all_changes(before.cloths, (id, was, now) => {
      was?.shrinkage() is none or was?.stage == now?.stage or faults.count_under(id) == 0
    })

    kept_scale_fixed =
      tx.keeps_rule("a finished cloth that has faults keeps its lengths", scale_fixed)
    proved require kept_scale_fixed

    on_the_cloth = faults.all_changes(before.faults, ((cloth, _), _, now) => {
      fault = now else return true
      cloths.get(cloth)?.shrinkage() is some(lengths) and fault.span.end <= lengths.finished_mm
    })

    tx.guard_rule("a fault lies within a finished cloth", on_the_cloth)

    // The proof of that last rule needs a fact about the rolls that a change doesn't touch.
    if not tx.skips_proof {
      proved require if before.has_rolls_within_cloths() { after.has_rolls_within_cloths() }
      proved require if before.has_rolls_within_cloths() { on_the_cloth }
    }
  }
}
