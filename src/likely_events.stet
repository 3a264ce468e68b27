// Which of the loom's events are the likely causes of a fault.
import format { Flat }
import json { Json }
import ./cloths { EventView }
import ./faults { FaultView }
import ./state { Event, EventKind, State }
import ./units { Position }

// A cloth's events of one kind, in the order that they were woven, and then posted.
type Track { ids: List<Text>, events: List<Event>, places: List<Position> }
  claim @places == @events.map(event => event.at_mm)

pub type LoomLog { tracks: List<Track> }

pub fn LoomLog.new(state: State, cloth: Str) -> LoomLog {
  in_order = state.events.all_by(it => it.place).under(cloth).to_list()
  tracks = EventKind.all.map(kind => {
    rows = in_order.filter(row => row.1.kind == kind)
    Track {
      ids: rows.map(row => row.0.1),
      events: rows.map(row => row.1),
      places: rows.map(row => row.1.at_mm),
    }
  })

  LoomLog { tracks }
}

// The end of a fault, as woven, that an event's distance is measured from.
pub type Near = start | end
pub Near is Json

pub data EventCause { event: Flat<EventView>, near: Near, distance_mm: Int }
pub EventCause is Json

pub spec fn EventCause.is_within(self, reach_mm: Int, fault: FaultView) -> Bool {
  place = if @near is :start { fault.woven_from_mm } else { fault.woven_to_mm }
  @distance_mm == (@event.value.at_mm - place).abs() and @distance_mm <= reach_mm
}

// Returns the likeliest event of each kind, nearest first. A loom is often stopped to change its
// yarn, and then the stop shouldn't hide the change.
pub fn LoomLog.likely_events(self, fault: FaultView, reach_mm: Position) -> List<EventCause> {
  claim every cause in result { cause.is_within(reach_mm, fault) }

  found = @tracks.filter_map(track => {
    track.cause(:start, fault.woven_from_mm, reach_mm)
      else track.cause(:end, fault.woven_to_mm, reach_mm)
  })

  found.sorted_by(cause => cause.distance_mm)
}

fn Track.cause(self, near: Near, at: Position, reach_mm: Position) -> EventCause? {
  index = try nearest(@places, at, reach_mm)
  event = cloths.event_view(@ids[index], @events[index])
  EventCause { event: Flat(event), near, distance_mm: (@places[index] - at).abs() }
}

// A tie goes to the earlier event, since a cause comes before its effect.
fn nearest(places: [Position], at: Position, reach: Position) -> Size? {
  claim if result is some(index) { index < places.size and (places[index] - at).abs() <= reach }
  claim if places.is_sorted() {
    every place in places {
      match result {
        some(index) => (places[index] - at).abs() <= (place - at).abs()
        none => (place - at).abs() > reach
      }
    }
  }

  claim if places.is_sorted() and result is some(index) {
    every earlier in 0..index { (places[earlier] - at).abs() > (places[index] - at).abs() }
  }

  after = places.partition_point(place => place < at)
  is_earlier = after > 0 and (after == places.size or at - places[after - 1] <= places[after] - at)
  index = if is_earlier {
    places.partition_point(place => place < places[after - 1])
  } else {
    after
  }

  if index < places.size and (places[index] - at).abs() <= reach { index } else { none }
}

test "the nearest place within reach is chosen" {
  places: List<Position> = [100, 120, 500]
  expect nearest(places, 110, 50) == 0 and nearest(places, 111, 50) == 1
  expect nearest(places, 50, 50) == 0 and nearest(places, 550, 50) == 2
  expect [49, 300, 551].all(at => nearest(places, at, 50) is none)
  expect nearest([], 0, 50) is none
}
