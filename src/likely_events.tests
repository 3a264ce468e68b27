import server/scenarios
import ./scenes { change_standard, cut_at, fault_at, finished_cloth, Mill, open_mill, with_server }

with scenarios

// The likely events of a roll's first fault.
fn likely_events(mill: Mill, roll: Str) -> List<Text> {
  report = mill.manager.get("/reports/rolls/{roll}")
  List.filled_by(report.int_at("faults.0.likely_events.size"), i => {
    event = "faults.0.likely_events.{i}"
    (kind, near) = (report.text_at("{event}.kind"), report.text_at("{event}.near"))
    (at, distance) = (report.int_at("{event}.at_mm"), report.int_at("{event}.distance_mm"))
    "{kind} at {at}, {distance} from the {near}"
  })
}

test "an event is a likely cause only within the mill's own reach" {
  with_server(() => {
    mill = open_mill()
    finished_cloth(mill, "C1", "R1")
    _ = mill.loom.post("/cloths/C1/events", `{"kind":"stop","at_mm":9700}`)
    _ = mill.loom.post("/cloths/C1/events", `{"kind":"yarn_change","at_mm":10100}`)
    _ = mill.inspector.post("/rolls/R1/faults", fault_at("bar", 8_000, 1))  // woven at 10 m

    change = "yarn_change at 10100, 100 from the start"
    reaches: List<(Int, Int, List<Text>)> = [
      (200, 300, [change, "stop at 9700, 300 from the start"]),
      (300, 299, [change]),
      (299, 100, [change]),
      (100, 99, ["yarn_change at 10100, 99 from the end"]),
      (99, 98, []),
    ]

    for (from, to, likely) in reaches {
      change_standard(mill, "event_reach_mm", from, to)
      expect likely_events(mill, "R1") == likely
    }
  })
}

test "of two stops at one place, the likely one is the first, on whichever side the fault is" {
  with_server(() => {
    mill = open_mill()
    finished_cloth(mill, "C1", "R1")
    _ = mill.loom.post("/cloths/C1/events", `{"kind":"stop","at_mm":10000,"note":"weft break"}`)
    _ = mill.loom.post("/cloths/C1/events", `{"kind":"stop","at_mm":10000,"note":"false start"}`)
    _ = mill.inspector.post("/rolls/R1/faults", fault_at("bar", each(7_996, 8_000, 8_004), 1))
    expect mill.manager.get("/reports/rolls/R1").text_at("faults.0.likely_events.0.note")
      == "weft break"
  })
}

// R1 is wound backward, and has a broken end that was woven from 12 m to 14 m, 50 mm before a stop.
fn roll_with_broken_end(mill: Mill) {
  finished_cloth(mill, "C1", "R1")
  _ = mill.loom.post("/cloths/C1/events", `{"kind":"stop","at_mm":14050}`)
  _ = mill.inspector.put("/rolls/R1/winding", `{"winding":"backward"}`)
  fault = mill.inspector.post("/rolls/R1/faults", fault_at("broken_end", 68_800, 1_600))
  expect fault.int_at("woven_from_mm") == 12_000 and fault.int_at("woven_to_mm") == 14_000
}

test "a broken end is traced to the stop at its end, however the roll is wound or cut" {
  with_server(() => {
    mill = open_mill()
    roll_with_broken_end(mill)
    traced = likely_events(mill, "R1")
    expect traced == ["stop at 14050, 50 from the end"]

    expect mill.inspector.put("/rolls/R1/winding", `{"winding":"forward"}`).status() == 200
    expect mill.inspector.post("/rolls/R1/cut", cut_at(10_000, "A", "B")).status() == 201
    expect ["R1", "A", "B"].all(roll => likely_events(mill, roll) == traced)
  })
}

test "an event near a fault's start displaces a nearer one at its end, but only of its own kind" {
  with_server(() => {
    mill = open_mill()
    roll_with_broken_end(mill)
    _ = mill.loom.post("/cloths/C1/events", `{"kind":"yarn_change","at_mm":11900}`)
    expect likely_events(mill, "R1")
      == ["stop at 14050, 50 from the end", "yarn_change at 11900, 100 from the start"]

    _ = mill.loom.post("/cloths/C1/events", `{"kind":"stop","at_mm":12200}`)
    expect likely_events(mill, "R1")
      == ["yarn_change at 11900, 100 from the start", "stop at 12200, 200 from the start"]
  })
}

test "a fault on a shrunk, reversed and cut roll is traced to the events where it was woven" {
  with_server(() => {
    mill = open_mill()
    finished_cloth(mill, "C1", "R1")
    finished_cloth(mill, "C2", "R2")
    _ = mill.loom.post("/cloths/C1/events", `{"kind":"stop","at_mm":9900}`)
    _ = mill.loom.post("/cloths/C1/events", `{"kind":"stop","at_mm":10030,"note":"weft break"}`)
    _ = mill.loom.post("/cloths/C1/events", `{"kind":"yarn_change","at_mm":9990}`)
    _ = mill.loom.post("/cloths/C2/events", `{"kind":"stop","at_mm":50000}`)
    _ = mill.inspector.put("/rolls/R1/winding", `{"winding":"backward"}`)
    _ = mill.inspector.post("/rolls/R1/cut", cut_at(30_000, "A", "B"))

    // These begin 10 m and 50 m into the weaving.
    _ = mill.inspector.post("/rolls/B/faults", fault_at("bar", 41_700, 300))
    _ = mill.inspector.post("/rolls/B/faults", fault_at("slub", 9_999, 1))

    report = mill.manager.get("/reports/rolls/B")
    expect report.int_at("faults.0.woven_from_mm") == 50_000
    expect report.int_at("faults.0.likely_events.size") == 0
    expect report.int_at("faults.1.likely_events.size") == 2
    expect report.text_at("faults.1.likely_events.0.kind") == "yarn_change"
    expect report.text_at("faults.1.likely_events.1.note") == "weft break"
    expect report.int_at("faults.1.likely_events.1.distance_mm") == 30
  })
}
