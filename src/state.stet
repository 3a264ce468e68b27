// The stored data. The rules that every change to it has to follow are in state_rules.stet.
part state_rules

import json { Json }
import server/api_keys
import server/saved_state { Tx }
import server/store
import ./geometry { Piece, Shrinkage, Span }
import ./scale { Pin, Scale }
import ./scoring { Points }
import ./standard { Standard }
import ./units { FaultKind, Label, Length, Note, Position }

// Each role includes the ones with a lower rank. The rank is what's stored with an account.
pub table Role | rank: Int {
  inspector    | 0
  manager      | 1
  admin        | 2
}

pub data Roller is Json { name: Label, circumference_mm: Length }

pub type Rollers = List<Roller> where it.size <= 20, "can have at most 20 rollers"

pub data Loom { rollers: Rollers }

// A cloth is one piece as the loom wove it, however it's cut later. `woven` holds its length.
pub type Stage = weaving | woven(Length) | finished(Shrinkage)
pub data Cloth { loom: Text, started_at: Moment, stage: Stage }

pub data ClothIndexes { started: store.Index<(Text, Moment)> }

pub ClothIndexes is store.Indexes<Text, Cloth> {
  fn add_keys(edit self, _id: Text, cloth: Cloth) { @started.add((cloth.loom, cloth.started_at)) }
}

pub fn Cloth.woven_mm(self) -> Length? {
  // The rules and the routes both call this and `shrinkage`, so only their claims would notice a
  // mistake in them.
  claim match @stage {
    :weaving => result is none
    :woven(length) => result == length
    :finished(lengths) => result == lengths.woven_mm
  }

  match @stage {
    :weaving => none
    :woven(length) => length
    :finished(shrinkage) => shrinkage.woven_mm
  }
}

pub fn Cloth.shrinkage(self) -> Shrinkage? {
  claim if @stage is :finished(lengths) { result == lengths } else { result is none }

  if @stage is :finished(shrinkage) { shrinkage } else { none }
}

pub type EventKind = stop | yarn_change

// `at_mm` is how much of the cloth had been woven.
pub data Event { kind: EventKind, at_mm: Position, note: Note }

pub data EventIndexes { place: store.Index<(Text, Int)> }

pub EventIndexes is store.Indexes<(Text, Text), Event> {
  fn add_keys(edit self, key: (Text, Text), event: Event) { @place.add((key.0, event.at_mm)) }
}

// A line across the cloth, which its loom marked at `woven_mm`. `finished_mm` is where an inspector
// found it, on the finished scale of the whole cloth.
pub data Tag { woven_mm: Position, finished_mm: Position? = none }

pub fn Tag.pin(self) -> Pin? {
  claim result?.finished_mm == @finished_mm
  claim if result is some(pin) { pin.woven_mm == @woven_mm }

  Pin { finished_mm: try @finished_mm, woven_mm: @woven_mm }
}

pub data TagIndexes { place: store.Index<(Text, Int)> }

pub TagIndexes is store.Indexes<(Text, Text), Tag> {
  fn add_keys(edit self, key: (Text, Text), tag: Tag) { @place.add((key.0, tag.woven_mm)) }
}

// A roll that has been cut is kept, with the labels of its head and its tail.
pub data Roll { cloth: Text, piece: Piece, cut_into: List<Text> = [] }

pub fn Roll.is_cut(self) -> Bool { not @cut_into.is_empty() }

pub data RollIndexes { cloth: store.Index<Text> }

pub RollIndexes is store.Indexes<Text, Roll> {
  fn add_keys(edit self, _id: Text, roll: Roll) { @cloth.add(roll.cloth) }
}

// `span` is on the finished scale of the whole cloth, and `inspector` is the id of whoever posted
// it. `extra_points` are due on top of what the mill's table gives it.
pub data Fault {
  kind: FaultKind,
  span: Span,
  note: Note,
  inspector: Text,
  extra_points: Points = 0,
}

pub type State {
  // It has one row at most. As a plain field, it would be copied by every change.
  standards: store.Table<Text, Standard> = store.Table(),
  pub looms: store.Table<Text, Loom> = store.Table(),
  pub cloths: store.Table<Text, Cloth, store.InMemory, ClothIndexes> = store.Table(),
  pub rolls: store.Table<Text, Roll, store.InMemory, RollIndexes> = store.Table(),

  // by cloth and id
  pub faults: store.Table<(Text, Text), Fault> = store.Table(),
  pub events: store.Table<(Text, Text), Event, store.InMemory, EventIndexes> = store.Table(),
  pub tags: store.Table<(Text, Text), Tag, store.InMemory, TagIndexes> = store.Table(),
}

pub State is store.Tables

pub fn State.standard(self) -> Standard { @standards.get("mill") else standard.initial() }

pub fn State.set_standard(edit self, take new: Standard) {
  claim identical(@standard(), old new)

  @standards.put("mill", new)
}

pub fn State.loom_of(self, roll: Roll) -> Text {
  @cloths.get(roll.cloth)?.loom else panic("a cloth is never removed")
}

// Returns none until the cloth is finished.
pub fn State.scale(self, cloth: Str) -> Scale? {
  claim result?.whole == @cloths.row(cloth)?.shrinkage()
  claim every label: Text {
    if result is some(scale) and @tags.row((cloth, label))?.pin() is some(pin) {
      scale.tags.has(pin)
    }
  }

  claim if result is some(scale) {
    every pin in scale.tags {
      any label: Text { @tags.row((cloth, label))?.pin() == pin }
    }
  }

  whole = try @cloths.get(cloth)?.shrinkage()
  in_order = @tags.all_by(it => it.place).under(cloth).values()
  Scale(whole, in_order.filter_map(tag => tag.pin()))
}

pub fn State.scale_of(self, roll: Roll) -> Scale {
  @scale(roll.cloth) else panic("only a finished cloth has rolls")
}

pub proof fn found_tag_maps_exactly(
  state: State,
  cloth: Text,
  label: Text,
  tag: Tag,
  at: Position,
) {
  require state.tags.row((cloth, label)) == tag, tag.finished_mm == at
  claim if state.scale(cloth) is some(scale) { scale.as_woven(at) == tag.woven_mm }
}

pub fn State.forget_readings(edit self, cloth: Str) {
  claim every label: Text { @tags.row((cloth, label))?.finished_mm is none }

  for key in @tags.all().under(cloth).keys() {
    _ = @tags.update(key, tag => { tag.finished_mm = none })
  }
}

// Whether the tag with this label can be found at `pin`, given the cloth's other tags.
pub fn State.fits(self, cloth: Str, label: Str, pin: Pin) -> Bool {
  claim result
    == (@cloths.row(cloth)?.shrinkage() is some(lengths)
      and pin.fits_in(lengths)
      and every other: Text {
        if other != label and @tags.row((cloth, other))?.pin() is some(found) {
          pin.fits_with(found)
        }
      })

  whole = @cloths.get(cloth)?.shrinkage() else return false
  for row in @tags.all().under(cloth) {
    other = row.value().pin() else continue
    if row.key().1 != label and not pin.fits_with(other) { return false }
  }

  pin.fits_in(whole)
}

pub spec fn State.differs_only_in_rolls(self, other: State) -> Bool {
  identical(self, State { ..other, rolls: @rolls })
}

pub spec fn State.differs_only_in_tags(self, other: State) -> Bool {
  identical(self, State { ..other, tags: @tags })
}

// Whether a change is being made with this loom's key. A key's user id is "key:" and its own id.
pub fn is_by_loom(tx: Tx, loom: Str) -> Bool {
  api_keys.list(tx.members, :team(loom))
    .any(key => not key.revoked and tx.user_id == "key:{key.id}")
}

pub const database = saved_state.Database<State>.new()
