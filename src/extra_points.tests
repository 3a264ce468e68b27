// A fault's extra points, as each report shows them.
import json
import server/scenarios { kill, start }
import ./scenes {
  change_standard, cut_at, fault_at, finished_cloth, Mill, open_mill, points_in_each_report,
  post_faults, with_server,
}
import ./scoring { PenaltyTable }
import ./standard { Standard }

with scenarios

// One field of each fault in a roll's report.
fn of_each_fault(mill: Mill, roll: Str, field: Str) -> List<Int> {
  report = mill.manager.get("/reports/rolls/{roll}")
  List.filled_by(report.int_at("faults.size"), i => report.int_at("faults.{i}.{field}"))
}

fn change_penalties(mill: Mill, change: fn(edit PenaltyTable)) {
  var standard = json.decode<Standard>(mill.manager.get("/standard").body)
  change(edit standard.penalties)
  expect mill.manager.put("/standard", json.encode(standard)).status() == 200
}

fn one_band(points: scoring.Points) -> scoring.Bands { [scoring.Band { from_mm: 1, points }] }

test "extra points are charged on top of the table's, through a restart and a new standard" {
  with_server(() => {
    mill = open_mill()
    finished_cloth(mill, "C1", "R1", finished_mm: 100_000)
    spot = mill.inspector.post("/rolls/R1/faults", fault_at("oil", 10_000, 1, extra_points: 2))
    post_faults(mill, "R1", [fault_at("slub", 20_000, 100)])
    if each(false, true) {
      kill()
      start([])
    }

    expect of_each_fault(mill, "R1", "points") == [3, 2]
    expect points_in_each_report(mill) == [5, 5, 5]

    change_penalties(mill, table => { table.bands_by_kind["oil"] = one_band(0) })
    expect of_each_fault(mill, "R1", "points") == [2, 2]
    expect points_in_each_report(mill) == [4, 4, 4]

    expect mill.inspector.delete("/rolls/R1/faults/{spot.text_at("id")}").status() == 204
    expect points_in_each_report(mill) == [2, 2, 2]
  })
}

test "extra points go into a roll's rate and grade, and its loom's total" {
  with_server(() => {
    mill = open_mill()
    for id in ["A", "B"] {
      finished_cloth(mill, id, id, finished_mm: 20_000, woven_mm: 20_000)
    }

    post_faults(mill, "A", [fault_at("oil", 5_000, 1), fault_at("oil", 15_000, 1)])
    post_faults(mill, "B", [
      fault_at("oil", 5_000, 1, extra_points: 2),
      fault_at("oil", 15_000, 1, extra_points: 1),
    ])

    for (roll, points, rate, grade) in [("A", 2, 10, "first"), ("B", 5, 25, "second")] {
      report = mill.manager.get("/reports/rolls/{roll}")
      expect report.int_at("points") == points and report.int_at("points_per_100m") == rate
      expect report.text_at("grade") == grade
    }

    totals = mill.manager.get("/reports/looms")
    expect totals.int_at("items.0.points") == 7 and totals.int_at("items.0.points_per_100m") == 18
  })
}

test "each roll that has part of a fault is charged its extra points, and the loom only once" {
  with_server(() => {
    mill = open_mill()
    finished_cloth(mill, "C1", "R1", finished_mm: 100_000)
    change_penalties(mill, table => { table.bands = one_band(1) })
    post_faults(mill, "R1", [fault_at("bar", 30_000, 2_100, extra_points: 2)])
    expect of_each_fault(mill, "R1", "points") == [5]

    expect mill.inspector.post("/rolls/R1/cut", cut_at(31_500, "A", "B")).status() == 201
    for roll in ["A", "B"] {
      if each(false, true) {
        expect mill.inspector.put("/rolls/{roll}/winding", `{"winding":"backward"}`).status() == 200
      }
    }

    for (roll, points) in [("A", 4), ("B", 3)] {
      expect mill.manager.get("/reports/rolls/{roll}").int_at("points") == points
      expect of_each_fault(mill, roll, "extra_points") == [2]
    }

    expect mill.manager.get("/reports/looms").int_at("items.0.points") == 5
  })
}

test "a fault with extra points is still in its repeat, and is still traced to its stop" {
  with_server(() => {
    mill = open_mill()
    finished_cloth(mill, "C1", "R1", finished_mm: 100_000)
    _ = mill.loom.post("/cloths/C1/events", `{"kind":"stop","at_mm":40500}`)
    post_faults(mill, "R1", [
      fault_at("oil", 40_000, 1),
      fault_at("oil", 40_500, 1, extra_points: 1),
      fault_at("oil", 41_000, 1),
      fault_at("oil", 41_500, 1),
    ])

    expect of_each_fault(mill, "R1", "points") == [1, 2, 1, 1]

    report = mill.manager.get("/reports/rolls/R1")
    expect report.int_at("repeats.size") == 1 and report.int_at("repeats.0.occurrences") == 4
    expect report.int_at("repeats.0.spacing_mm") == 500
    expect report.text_at("faults.1.likely_events.0.kind") == "stop"
    expect report.int_at("faults.1.likely_events.0.distance_mm") == 0
  })
}

test "extra points never pass the cap, and count in full once that's raised" {
  with_server(() => {
    mill = open_mill()
    finished_cloth(mill, "C1", "R1")
    post_faults(mill, "R1", [
      fault_at("oil", 10_000, 1, extra_points: 10),
      fault_at("slub", 10_500, 1),
    ])
    expect of_each_fault(mill, "R1", "points") == [4, 0]
    expect of_each_fault(mill, "R1", "extra_points") == [10, 0]
    expect points_in_each_report(mill) == [4, 4, 4]

    change_standard(mill, "cap_per_meter", 4, 12)
    expect of_each_fault(mill, "R1", "points") == [11, 1]
  })
}

test "extra points are let off if the first meter is full, though a later one has room" {
  with_server(() => {
    mill = open_mill()
    finished_cloth(mill, "C1", "R1")
    post_faults(mill, "R1", [fault_at("bar", 30_000, 1_010, extra_points: 2)])
    expect of_each_fault(mill, "R1", "points") == [5]

    // The tail's part begins with those last 10 mm.
    expect mill.inspector.post("/rolls/R1/cut", cut_at(31_000, "A", "B")).status() == 201
    expect ["A", "B"].flat_map(roll => of_each_fault(mill, roll, "points")) == [4, 3]
  })
}
