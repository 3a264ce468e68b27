// Finds a cloth's repeats. It tries each roller in turn, the smallest first, so that a larger one
// isn't blamed for a smaller one's marks.
import ./repeats { Repeat, RepeatRule, Sighting }
import ./run_search { RunSearch, Standing }
import ./state { Roller }
import ./units { Length }

// Rollers of nearly the same size each get a repeat, since the cloth can't say which it was.
pub fn find(sightings: [Sighting], rollers: [Roller], rule: RepeatRule) -> List<Repeat> {
  claim every repeat in result { is_genuine(repeat, sightings, rollers, rule) }

  in_order = sightings.sorted_by(it => it.at)

  // For each sighting, the circumference of the smallest roller that accounts for it.
  var blamed = List<Length?>.filled(in_order.size, none), repeats = List<Repeat>()
  for roller in rollers.sorted_by(it => it.circumference_mm) {
    invariant every repeat in repeats { is_genuine(repeat, sightings, rollers, rule) }

    size = roller.circumference_mm
    standings = blamed.map(it => {
      if it is some(smaller) and is_much_smaller(smaller, size) {
        Standing.echo
      } else {
        Standing.free
      }
    })

    var search = RunSearch(in_order, standings, size, rule)
    if not search.has_repeat() { continue }
    for i in search.on_any_run() { blamed[i] = blamed[i] else size }
    for run in search.take_runs() {
      repeats.push(Repeat { roller, sightings: run.map(i => in_order[i]) })
    }
  }

  repeats
}

// Whether one roller is small enough to account for faults that match another. Every other mark of
// a roller also matches one that's twice its size.
fn is_much_smaller(circumference: Length, other: Length) -> Bool { circumference * 3 < other * 2 }

spec fn is_genuine(
  repeat: Repeat,
  sightings: [Sighting],
  rollers: [Roller],
  rule: RepeatRule,
) -> Bool {
  rollers.has(repeat.roller)
    and (every sighting in repeat.sightings { sightings.has(sighting) })
    and repeat.is_evenly_spaced(rule)
}
