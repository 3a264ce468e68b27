// Which of the loom's rollers are the likely causes of a roll's faults, as a report shows them.
import json { Json }
import ./repeat_search
import ./repeats { Repeat, RepeatRule, Sighting }
import ./state { Roll, State }

// This is about the whole cloth, so it may count faults that are on other rolls.
pub data RepeatView {
  roller: Text,
  circumference_mm: Int,
  kind: Text,
  occurrences: Int,
  spacing_mm: Int,
  woven_from_mm: Int,
  woven_to_mm: Int,
}

pub RepeatView is Json

pub spec fn RepeatView.follows(self, rule: RepeatRule) -> Bool {
  @occurrences >= rule.min_occurrences
    and (@spacing_mm - @circumference_mm).abs() * 100 <= @circumference_mm * rule.tolerance_percent
}

// `names_by_fault` has the names of the rollers whose repeats a fault is in, by the fault's id.
pub data LikelyRollers { repeats: List<RepeatView>, names_by_fault: Map<Text, List<Text>> }

// Returns the repeats that have any of the faults with these ids, which are on `roll`.
pub fn of_faults(state: State, roll: Roll, ids: Set<Text>, rule: RepeatRule) -> LikelyRollers {
  claim every repeat in result.repeats { repeat.follows(rule) }

  found =
    repeats_in_cloth(state, roll, rule).filter(repeat => repeat.sightings.any(it => ids.has(it.id)))

  var names_by_fault = Map<Text, List<Text>>()
  for repeat in found {
    for sighting in repeat.sightings {
      names_by_fault.get_or_insert(sighting.id, []).push(repeat.roller.name)
    }
  }

  LikelyRollers { repeats: found.map(repeat => repeat_view(repeat)), names_by_fault }
}

// This searches the whole cloth that the roll came from, so that a cut can't hide a repeat.
fn repeats_in_cloth(state: State, roll: Roll, rule: RepeatRule) -> List<Repeat> {
  claim every repeat in result { repeat.is_evenly_spaced(rule) }

  scale = state.scale_of(roll)
  sightings = state.faults.all().under(roll.cloth).map(row => {
    fault = row.value()
    Sighting { id: row.key().1, kind: fault.kind, at: scale.as_woven(fault.span.start) }
  })

  loom = state.looms.get(state.loom_of(roll)) else panic("a loom is never removed")
  repeat_search.find(sightings, loom.rollers, rule)
}

fn repeat_view(repeat: Repeat) -> RepeatView {
  claim every rule: RepeatRule {
    if repeat.is_evenly_spaced(rule) { result.follows(rule) }
  }

  occurrences = repeat.sightings.size
  (first, last) = (repeat.sightings[0], repeat.sightings[occurrences - 1])
  RepeatView {
    roller: repeat.roller.name,
    circumference_mm: repeat.roller.circumference_mm,
    kind: first.kind,
    occurrences,
    spacing_mm: repeat.spacing(),
    woven_from_mm: first.at,
    woven_to_mm: last.at,
  }
}
