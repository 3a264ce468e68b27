import json
import server/scenarios { day, kill, move_clock, start }
import ./state { Roller }
import ./scenes {
  cut_at, fault_at, finished_cloth, half_and_whole, post_faults, roller, set_rollers, loom_with_key,
  Mill, open_mill, with_server,
}

with scenarios

// R1 gets two holes that share a meter, and a fault that runs for 4.1 m.
fn faulty_roll(mill: Mill) {
  finished_cloth(mill, "C1", "R1")
  post_faults(mill, "R1", [
    fault_at("missing_end", 50_000, 4_100),
    fault_at("hole", 9_900, 30),
    fault_at("hole", 10_100, 30),
  ])
}

test "a roll is graded by its points per 100 m, whichever way it's wound" {
  with_server(() => {
    mill = open_mill()
    faulty_roll(mill)
    report = mill.manager.get("/reports/rolls/R1")
    expect [0, 1, 2].map(i => report.int_at("faults.{i}.points")) == [4, 0, 18]
    expect report.int_at("points") == 22 and report.int_at("points_per_100m") == 28
    expect report.text_at("grade") == "second" and report.text_at("loom") == "L1"

    _ = mill.inspector.put("/rolls/R1/winding", `{"winding":"backward"}`)
    reversed = mill.manager.get("/reports/rolls/R1")
    expect [0, 1, 2].map(i => reversed.int_at("faults.{i}.points")) == [18, 0, 4]
    expect reversed.text_at("grade") == "second"
  })
}

test "each part of a cut roll answers for the faults that are on it" {
  with_server(() => {
    mill = open_mill()
    faulty_roll(mill)
    _ = mill.inspector.post("/rolls/R1/cut", cut_at(10_000, "A", "rest"))
    _ = mill.inspector.post("/rolls/rest/cut", cut_at(44_000, "B", "C"))
    finished_cloth(Mill { ..mill, loom: loom_with_key(mill.manager, "L2") }, "C2", "D")

    grades = mill.manager.get("/reports/rolls")
    expect [0, 1, 2, 3].map(i => grades.int_at("items.{i}.points")) == [4, 20, 2, 0]
    expect [0, 1, 2, 3].map(i => grades.text_at("items.{i}.grade"))
      == ["second", "reject", "first", "first"]
    expect grades.int_at("items.size") == 4
    expect mill.manager.get("/reports/rolls?loom=L1").int_at("items.size") == 3
  })
}

test "a new standard regrades the rolls, and one that makes no sense is refused" {
  with_server(() => {
    mill = open_mill()
    faulty_roll(mill)
    usual = mill.inspector.get("/standard").body
    lenient = usual.replace(`"cap_per_meter":4`, `"cap_per_meter":2`)
    expect mill.inspector.put("/standard", lenient).status() == 403
    expect mill.manager.put("/standard", lenient).status() == 200
    expect mill.manager.get("/reports/rolls/R1").int_at("points") == 12
    expect mill.manager.get("/reports/rolls/R1").text_at("grade") == "first"

    for (good, bad) in [
      (`"cap_per_meter":4`, `"cap_per_meter":0`),
      (`"points":1`, `"points":1.5`),
      (`"points":1`, `"points":-1`),
      (`"first":20`, `"first":41`),
      (`"hole"`, `"Hole"`),
    ] {
      expect mill.manager.put("/standard", usual.replace(good, bad)).status() == 400
    }
  })
}

// Replaces one setting of the mill's standard.
fn change_standard(mill: Mill, setting: Str, from: Int, to: Int) {
  standard = mill.manager.get("/standard").body
  changed = standard.replace("\"{setting}\":{from}", "\"{setting}\":{to}")
  expect changed != standard and mill.manager.put("/standard", changed).status() == 200
}

// R1's points in its own report, in the list of grades and in its loom's total.
fn points_in_each_report(mill: Mill) -> List<Int> {
  [
    mill.manager.get("/reports/rolls/R1").int_at("points"),
    mill.manager.get("/reports/rolls").int_at("items.0.points"),
    mill.manager.get("/reports/looms").int_at("items.0.points"),
  ]
}

test "every report follows the mill's own cap, bands and grade limits" {
  with_server(() => {
    mill = open_mill()
    faulty_roll(mill)
    change_standard(mill, "cap_per_meter", 4, 1)
    expect points_in_each_report(mill) == [6, 6, 6]
    change_standard(mill, "cap_per_meter", 1, 9)
    expect points_in_each_report(mill) == [26, 26, 26]
    change_standard(mill, "from_mm", 26, 31)  // The holes are now small ones.
    expect points_in_each_report(mill) == [22, 22, 22]

    for (limit, from, to, grade) in [("second", 40, 27, "reject"), ("second", 27, 28, "second")] {
      change_standard(mill, limit, from, to)
      expect mill.manager.get("/reports/rolls/R1").text_at("grade") == grade
      expect mill.manager.get("/reports/rolls").text_at("items.0.grade") == grade
    }
  })
}

// One field of each fault in a roll's report.
fn of_each_fault(mill: Mill, roll: Str, field: Str) -> List<Int> {
  report = mill.manager.get("/reports/rolls/{roll}")
  List.filled_by(report.int_at("faults.size"), i => report.int_at("faults.{i}.{field}"))
}

fn change_penalties(mill: Mill, change: fn(edit PenaltyTable)) {
  var standard = json.decode<Standard>(mill.manager.get("/standard").body)
  change(edit standard.penalties)
  expect mill.manager.put("/standard", json.encode(standard)).status() == 200
}

fn one_band(points: scoring.Points) -> scoring.Bands { [scoring.Band { from_mm: 1, points }] }

test "extra points are charged on top of the table's, through a restart and a new standard" {
  with_server(() => {
    mill = open_mill()
    finished_cloth(mill, "C1", "R1", finished_mm: 100_000)
    spot = mill.inspector.post("/rolls/R1/faults", fault_at("oil", 10_000, 1, extra_points: 2))
    post_faults(mill, "R1", [fault_at("slub", 20_000, 100)])
    if each(false, true) {
      kill()
      start([])
    }

    expect of_each_fault(mill, "R1", "points") == [3, 2]
    expect points_in_each_report(mill) == [5, 5, 5]

    change_penalties(mill, table => { table.bands_by_kind["oil"] = one_band(0) })
    expect of_each_fault(mill, "R1", "points") == [2, 2]
    expect points_in_each_report(mill) == [4, 4, 4]

    expect mill.inspector.delete("/rolls/R1/faults/{spot.text_at("id")}").status() == 204
    expect points_in_each_report(mill) == [2, 2, 2]
  })
}

test "extra points go into a roll's rate and grade, and its loom's total" {
  with_server(() => {
    mill = open_mill()
    for id in ["A", "B"] {
      finished_cloth(mill, id, id, finished_mm: 20_000, woven_mm: 20_000)
    }

    post_faults(mill, "A", [fault_at("oil", 5_000, 1), fault_at("oil", 15_000, 1)])
    post_faults(mill, "B", [
      fault_at("oil", 5_000, 1, extra_points: 2),
      fault_at("oil", 15_000, 1, extra_points: 1),
    ])

    for (roll, points, rate, grade) in [("A", 2, 10, "first"), ("B", 5, 25, "second")] {
      report = mill.manager.get("/reports/rolls/{roll}")
      expect report.int_at("points") == points and report.int_at("points_per_100m") == rate
      expect report.text_at("grade") == grade
    }

    totals = mill.manager.get("/reports/looms")
    expect totals.int_at("items.0.points") == 7 and totals.int_at("items.0.points_per_100m") == 18
  })
}

test "each roll that has part of a fault is charged its extra points, and the loom only once" {
  with_server(() => {
    mill = open_mill()
    finished_cloth(mill, "C1", "R1", finished_mm: 100_000)
    change_penalties(mill, table => { table.bands = one_band(1) })
    post_faults(mill, "R1", [fault_at("bar", 30_000, 2_100, extra_points: 2)])
    expect of_each_fault(mill, "R1", "points") == [5]

    expect mill.inspector.post("/rolls/R1/cut", cut_at(31_500, "A", "B")).status() == 201
    for roll in ["A", "B"] {
      if each(false, true) {
        expect mill.inspector.put("/rolls/{roll}/winding", `{"winding":"backward"}`).status() == 200
      }
    }

    for (roll, points) in [("A", 4), ("B", 3)] {
      expect mill.manager.get("/reports/rolls/{roll}").int_at("points") == points
      expect of_each_fault(mill, roll, "extra_points") == [2]
    }

    expect mill.manager.get("/reports/looms").int_at("items.0.points") == 5
  })
}

test "a fault with extra points is still in its repeat, and is still traced to its stop" {
  with_server(() => {
    mill = open_mill()
    finished_cloth(mill, "C1", "R1", finished_mm: 100_000)
    _ = mill.loom.post("/cloths/C1/events", `{"kind":"stop","at_mm":40500}`)
    post_faults(mill, "R1", [
      fault_at("oil", 40_000, 1),
      fault_at("oil", 40_500, 1, extra_points: 1),
      fault_at("oil", 41_000, 1),
      fault_at("oil", 41_500, 1),
    ])

    expect of_each_fault(mill, "R1", "points") == [1, 2, 1, 1]

    report = mill.manager.get("/reports/rolls/R1")
    expect report.int_at("repeats.size") == 1 and report.int_at("repeats.0.occurrences") == 4
    expect report.int_at("repeats.0.spacing_mm") == 500
    expect report.text_at("faults.1.likely_events.0.kind") == "stop"
    expect report.int_at("faults.1.likely_events.0.distance_mm") == 0
  })
}

test "extra points never pass the cap, and count in full once that's raised" {
  with_server(() => {
    mill = open_mill()
    finished_cloth(mill, "C1", "R1")
    post_faults(mill, "R1", [
      fault_at("oil", 10_000, 1, extra_points: 10),
      fault_at("slub", 10_500, 1),
    ])
    expect of_each_fault(mill, "R1", "points") == [4, 0]
    expect of_each_fault(mill, "R1", "extra_points") == [10, 0]
    expect points_in_each_report(mill) == [4, 4, 4]

    change_standard(mill, "cap_per_meter", 4, 12)
    expect of_each_fault(mill, "R1", "points") == [11, 1]
  })
}

test "extra points are let off if the first meter is full, though a later one has room" {
  with_server(() => {
    mill = open_mill()
    finished_cloth(mill, "C1", "R1")
    post_faults(mill, "R1", [fault_at("bar", 30_000, 1_010, extra_points: 2)])
    expect of_each_fault(mill, "R1", "points") == [5]

    // The tail's part begins with those last 10 mm.
    expect mill.inspector.post("/rolls/R1/cut", cut_at(31_000, "A", "B")).status() == 201
    expect ["A", "B"].flat_map(roll => of_each_fault(mill, roll, "points")) == [4, 3]
  })
}

// The likely events of a roll's first fault.
fn likely_events(mill: Mill, roll: Str) -> List<Text> {
  report = mill.manager.get("/reports/rolls/{roll}")
  List.filled_by(report.int_at("faults.0.likely_events.size"), i => {
    event = "faults.0.likely_events.{i}"
    (kind, near) = (report.text_at("{event}.kind"), report.text_at("{event}.near"))
    (at, distance) = (report.int_at("{event}.at_mm"), report.int_at("{event}.distance_mm"))
    "{kind} at {at}, {distance} from the {near}"
  })
}

test "an event is a likely cause only within the mill's own reach" {
  with_server(() => {
    mill = open_mill()
    finished_cloth(mill, "C1", "R1")
    _ = mill.loom.post("/cloths/C1/events", `{"kind":"stop","at_mm":9700}`)
    _ = mill.loom.post("/cloths/C1/events", `{"kind":"yarn_change","at_mm":10100}`)
    _ = mill.inspector.post("/rolls/R1/faults", fault_at("bar", 8_000, 1))  // woven at 10 m

    change = "yarn_change at 10100, 100 from the start"
    reaches: List<(Int, Int, List<Text>)> = [
      (200, 300, [change, "stop at 9700, 300 from the start"]),
      (300, 299, [change]),
      (299, 100, [change]),
      (100, 99, ["yarn_change at 10100, 99 from the end"]),
      (99, 98, []),
    ]

    for (from, to, likely) in reaches {
      change_standard(mill, "event_reach_mm", from, to)
      expect likely_events(mill, "R1") == likely
    }
  })
}

test "of two stops at one place, the likely one is the first, on whichever side the fault is" {
  with_server(() => {
    mill = open_mill()
    finished_cloth(mill, "C1", "R1")
    _ = mill.loom.post("/cloths/C1/events", `{"kind":"stop","at_mm":10000,"note":"weft break"}`)
    _ = mill.loom.post("/cloths/C1/events", `{"kind":"stop","at_mm":10000,"note":"false start"}`)
    _ = mill.inspector.post("/rolls/R1/faults", fault_at("bar", each(7_996, 8_000, 8_004), 1))
    expect mill.manager.get("/reports/rolls/R1").text_at("faults.0.likely_events.0.note")
      == "weft break"
  })
}

// R1 is wound backward, and has a broken end that was woven from 12 m to 14 m, 50 mm before a stop.
fn roll_with_broken_end(mill: Mill) {
  finished_cloth(mill, "C1", "R1")
  _ = mill.loom.post("/cloths/C1/events", `{"kind":"stop","at_mm":14050}`)
  _ = mill.inspector.put("/rolls/R1/winding", `{"winding":"backward"}`)
  fault = mill.inspector.post("/rolls/R1/faults", fault_at("broken_end", 68_800, 1_600))
  expect fault.int_at("woven_from_mm") == 12_000 and fault.int_at("woven_to_mm") == 14_000
}

test "a broken end is traced to the stop at its end, however the roll is wound or cut" {
  with_server(() => {
    mill = open_mill()
    roll_with_broken_end(mill)
    traced = likely_events(mill, "R1")
    expect traced == ["stop at 14050, 50 from the end"]

    expect mill.inspector.put("/rolls/R1/winding", `{"winding":"forward"}`).status() == 200
    expect mill.inspector.post("/rolls/R1/cut", cut_at(10_000, "A", "B")).status() == 201
    expect ["R1", "A", "B"].all(roll => likely_events(mill, roll) == traced)
  })
}

test "an event near a fault's start displaces a nearer one at its end, but only of its own kind" {
  with_server(() => {
    mill = open_mill()
    roll_with_broken_end(mill)
    _ = mill.loom.post("/cloths/C1/events", `{"kind":"yarn_change","at_mm":11900}`)
    expect likely_events(mill, "R1")
      == ["stop at 14050, 50 from the end", "yarn_change at 11900, 100 from the start"]

    _ = mill.loom.post("/cloths/C1/events", `{"kind":"stop","at_mm":12200}`)
    expect likely_events(mill, "R1")
      == ["yarn_change at 11900, 100 from the start", "stop at 12200, 200 from the start"]
  })
}

test "a repeat takes the mill's own number of occurrences, within its own tolerance" {
  with_server(() => {
    mill = open_mill()
    finished_cloth(mill, "C1", "R1")

    // As woven, the gaps are 500, 500, 510 and 525 mm.
    for at in [0, 400, 800, 1_208, 1_628] {
      _ = mill.inspector.post("/rolls/R1/faults", fault_at("oil", at, 1))
    }

    for (setting, from, to, occurrences) in [
      ("min_occurrences", 4, 5, 0),
      ("tolerance_percent", 3, 5, 5),
      ("tolerance_percent", 5, 1, 0),
      ("min_occurrences", 5, 3, 3),
    ] {
      change_standard(mill, setting, from, to)
      report = mill.manager.get("/reports/rolls/R1")
      expect report.int_at("repeats.size") == min(occurrences, 1)
      if occurrences > 0 { expect report.int_at("repeats.0.occurrences") == occurrences }
    }
  })
}

test "a fault on a shrunk, reversed and cut roll is traced to the events where it was woven" {
  with_server(() => {
    mill = open_mill()
    finished_cloth(mill, "C1", "R1")
    finished_cloth(mill, "C2", "R2")
    _ = mill.loom.post("/cloths/C1/events", `{"kind":"stop","at_mm":9900}`)
    _ = mill.loom.post("/cloths/C1/events", `{"kind":"stop","at_mm":10030,"note":"weft break"}`)
    _ = mill.loom.post("/cloths/C1/events", `{"kind":"yarn_change","at_mm":9990}`)
    _ = mill.loom.post("/cloths/C2/events", `{"kind":"stop","at_mm":50000}`)
    _ = mill.inspector.put("/rolls/R1/winding", `{"winding":"backward"}`)
    _ = mill.inspector.post("/rolls/R1/cut", cut_at(30_000, "A", "B"))

    // These begin 10 m and 50 m into the weaving.
    _ = mill.inspector.post("/rolls/B/faults", fault_at("bar", 41_700, 300))
    _ = mill.inspector.post("/rolls/B/faults", fault_at("slub", 9_999, 1))

    report = mill.manager.get("/reports/rolls/B")
    expect report.int_at("faults.0.woven_from_mm") == 50_000
    expect report.int_at("faults.0.likely_events.size") == 0
    expect report.int_at("faults.1.likely_events.size") == 2
    expect report.text_at("faults.1.likely_events.0.kind") == "yarn_change"
    expect report.text_at("faults.1.likely_events.1.note") == "weft break"
    expect report.int_at("faults.1.likely_events.1.distance_mm") == 30
  })
}

test "a roller's marks are recognized through shrinkage, and across rolls that are wound apart" {
  with_server(() => {
    mill = open_mill()
    finished_cloth(mill, "C1", "R1")
    _ = mill.inspector.post("/rolls/R1/cut", cut_at(1_000, "A", "rest"))
    _ = mill.inspector.post("/rolls/rest/cut", cut_at(2_000, "B", "C"))
    _ = mill.inspector.put("/rolls/B/winding", `{"winding":"backward"}`)

    // A turn of 500 mm has shrunk to 400 mm, so the slubs on C are too far apart to match.
    for at in [0, 500, 1_000, 1_500] {
      _ = mill.inspector.post("/rolls/C/faults", fault_at("slub", at, 5))
    }

    for (roll, at) in [("A", 400), ("A", 800), ("B", 1_795)] {
      _ = mill.inspector.post("/rolls/{roll}/faults", fault_at("oil", at, 5))
    }

    expect mill.manager.get("/reports/rolls/A").int_at("repeats.size") == 0

    _ = mill.inspector.post("/rolls/B/faults", fault_at("oil", 1_395, 5))
    report = mill.manager.get("/reports/rolls/A")
    expect report.json_at("faults.1.likely_rollers") == `["take-up"]`
    expect ["occurrences", "spacing_mm", "woven_from_mm", "woven_to_mm"].map(
      field => report.int_at("repeats.0.{field}")
    ) == [4, 500, 500, 2_000]
    expect mill.manager.get("/reports/rolls/B").json_at("repeats") == report.json_at("repeats")
    expect mill.manager.get("/reports/rolls/C").int_at("repeats.size") == 0

    two = mill.manager.get("/standard").body.replace(`"min_occurrences":4`, `"min_occurrences":2`)
    expect mill.manager.put("/standard", two).status() == 400
  })
}

test "a report names each of the loom's rollers that fits" {
  with_server(() => {
    mill = open_mill()
    finished_cloth(mill, "C1", "R1")
    rollers = [roller("beam", 900), roller("guide", 505), roller("take-up", 500)]
    set_rollers(mill.manager, "L1", rollers)
    for at in [0, 400, 800, 1_200] {
      _ = mill.inspector.post("/rolls/R1/faults", fault_at("oil", at, 1))
    }

    report = mill.manager.get("/reports/rolls/R1")
    expect report.json_at("faults.0.likely_rollers") == `["take-up","guide"]`
    expect [0, 1].map(i => report.text_at("repeats.{i}.roller")) == ["take-up", "guide"]
  })
}

// Posts oil spots on a cloth that hasn't shrunk, from a loom with these rollers. Returns
// each repeat's circumference, occurrences, spacing and two ends, and the rollers that each spot
// names.
fn traced_spots(
  places: [Int],
  rollers: [Roller] = half_and_whole,
) -> (List<List<Int>>, List<Text>) {
  mill = open_mill()
  set_rollers(mill.manager, "L1", rollers)
  finished_cloth(mill, "C1", "R1", finished_mm: 100_000)
  for at in places {
    _ = mill.inspector.post("/rolls/R1/faults", fault_at("oil", at, 1))
  }

  report = mill.manager.get("/reports/rolls/R1")
  fields = ["circumference_mm", "occurrences", "spacing_mm", "woven_from_mm", "woven_to_mm"]
  repeats = List.filled_by(report.int_at("repeats.size"), i => {
    fields.map(field => report.int_at("repeats.{i}.{field}"))
  })

  named = List.filled_by(places.size, i => {
    json.decode<List<Text>>(report.json_at("faults.{i}.likely_rollers")).join(" and ")
  })

  (repeats, named)
}

test "one missed mark doesn't get a roller of twice the size blamed" {
  with_server(() => {
    (repeats, named) = traced_spots([0, 500, 1_000, 2_000, 2_500, 3_000])
    expect repeats == [[500, 6, 500, 0, 3_000]]
    expect named.all(it => it == "half")
  })
}

test "a gap of two turns may be off by as much as a gap of one, and no more" {
  with_server(() => {
    expect traced_spots([0, 500, 1_000, 2_015, 2_515]).0 == [[500, 5, 503, 0, 2_515]]
  })

  with_server(() => {
    expect traced_spots([0, 500, 1_000, 2_016, 2_516]).0.is_empty()
  })
}

test "the mark after a missed turn doesn't count toward the mill's number" {
  with_server(() => { expect traced_spots([0, 500, 1_500, 2_000]).0.is_empty() })
  with_server(() => {
    (repeats, named) = traced_spots([0, 1_000, 1_500, 2_000, 3_000])
    expect repeats == [[1_000, 4, 1_000, 0, 3_000]]
    expect named == ["whole", "whole", "", "whole", "whole"]
  })
}

test "a repeat doesn't pass over a turn twice running" {
  with_server(() => {
    (repeats, named) = traced_spots([0, 500, 1_000, 1_500, 2_500, 3_500])
    expect repeats == [[500, 5, 500, 0, 2_500]]
    expect named == ["half", "half", "half", "half", "half", ""]
  })
}

test "a few strays among a damaged roller's marks don't get a sound roller blamed" {
  marks = List.filled_by(200, i => i * 500)
  strays: List<Int> = [10_020, 30_020, 50_020, 70_020]
  with_server(() => {
    (repeats, named) = traced_spots(marks + strays)
    expect repeats == [[500, 200, 500, 0, 99_500]]
    for i, at in (marks + strays).sorted() {
      expect named[i] == if strays.has(at) { "" } else { "half" }
    }
  })

  with_server(() => {
    misread = marks.map(at => if strays.has(at + 20) { at + 20 } else { at })
    expect traced_spots(misread).0 == [[500, 196, 500, 0, 99_500]]
  })
}

test "two damaged rollers are both named, though every other mark of the larger is shared" {
  with_server(() => {
    places = List.filled_by(21, i => i * 400) + [1_000, 3_000, 5_000, 7_000]
    expect traced_spots(places, [roller("small", 400), roller("large", 1_000)]).0
      == [[400, 21, 400, 0, 8_000], [1_000, 9, 1_000, 0, 8_000]]
  })
}

test "two marks side by side are two repeats, in whichever order they're posted" {
  with_server(() => {
    places: List<Int> = [998, 1_497, 2_005, 2_498, 1_014, 1_505, 2_011, 2_510]
    (repeats, named) = traced_spots(each(places, places.reversed()), [roller("take-up", 500)])
    expect repeats.map(it => (it[0], it[1])) == [(500, 4), (500, 4)]
    expect named.all(it => it == "take-up")
  })
}

test "a loom's total stays the same however its cloth is cut and wound" {
  with_server(() => {
    mill = open_mill()
    faulty_roll(mill)
    whole = mill.manager.get("/reports/looms")
    expect whole.int_at("items.0.points") == 22 and whole.int_at("items.0.faults") == 3

    // One cut parts the two holes, and the other goes through the running fault.
    expect mill.inspector.post("/rolls/R1/cut", cut_at(10_000, "A", "rest")).status() == 201
    expect mill.inspector.put("/rolls/rest/winding", `{"winding":"backward"}`).status() == 200
    expect mill.inspector.post("/rolls/rest/cut", cut_at(28_500, "B", "C")).status() == 201
    expect mill.manager.get("/reports/looms").body == whole.body
  })
}

test "a loom's total adds up its own finished cloths from the period" {
  with_server(() => {
    mill = open_mill()
    _ = loom_with_key(mill.manager, "L10")
    faulty_roll(mill)  // on 1 March
    move_clock(day * 2)
    finished_cloth(mill, "C2", "R2")
    _ = mill.inspector.post("/rolls/R2/faults", fault_at("slub", 0, 1))
    _ = mill.loom.post("/cloths", `{"id":"unfinished"}`)

    totals = mill.manager.get("/reports/looms")
    expect totals.json_at("items.0")
      == `{"loom":"L1","cloths":2,"finished_mm":160000,"faults":4,"points":23,"points_per_100m":15}`
    expect totals.json_at("items.1")
      == `{"loom":"L10","cloths":0,"finished_mm":0,"faults":0,"points":0,"points_per_100m":null}`

    for (query, points) in [
      ("from=2027-03-02T00:00:00Z", 1),
      ("before=2027-03-02T00:00:00Z", 22),
      ("from=2027-03-02T00:00:00Z&before=2027-03-01T00:00:00Z", 0),
    ] {
      expect mill.manager.get("/reports/looms?{query}").int_at("items.0.points") == points
    }
  })
}

test "a cloth that's started just as one period ends counts in the next, and only there" {
  with_server(() => {
    mill = open_mill()
    finished_cloth(mill, "C1", "R1")
    time = mill.manager.get("/cloths/C1").text_at("started_at")
    expect mill.manager.get("/reports/looms?before={time}").int_at("items.0.cloths") == 0
    expect mill.manager.get("/reports/looms?from={time}").int_at("items.0.cloths") == 1
  })
}

test "a mistyped filter is refused, and doesn't give the totals for all time" {
  with_server(() => {
    mill = open_mill()
    faulty_roll(mill)
    for (path, name) in [
      ("/reports/looms?to=2020-01-01T00:00:00Z", "to"),
      ("/reports/rolls?lom=L1", "lom"),
      ("/cloths?loom=L1", "loom"),
    ] {
      reply = mill.manager.get(path)
      expect reply.status() == 400 and reply.text_at("error") == "bad_request"
      expect reply.text_at("message").starts_with("{name}: ")
    }

    for path in ["/reports/looms?before=2020-01-01T00:00:00Z&limit=5", "/reports/rolls?loom=L1"] {
      expect mill.manager.get(path).status() == 200
    }
  })
}
