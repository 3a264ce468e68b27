import server/scenarios
import ./scenes {
  change_standard, cut_at, faulty_roll, finished_cloth, loom_with_key, Mill, open_mill,
  points_in_each_report, post_faults, fault_at, with_server,
}

with scenarios

test "a roll is graded by its points per 100 m, whichever way it's wound" {
  with_server(() => {
    mill = open_mill()
    faulty_roll(mill)
    report = mill.manager.get("/reports/rolls/R1")
    expect [0, 1, 2].map(i => report.int_at("faults.{i}.points")) == [4, 0, 18]
    expect report.int_at("points") == 22 and report.int_at("points_per_100m") == 28
    expect report.text_at("grade") == "second" and report.text_at("loom") == "L1"

    _ = mill.inspector.put("/rolls/R1/winding", `{"winding":"backward"}`)
    reversed = mill.manager.get("/reports/rolls/R1")
    expect [0, 1, 2].map(i => reversed.int_at("faults.{i}.points")) == [18, 0, 4]
    expect reversed.text_at("grade") == "second"
  })
}

test "each part of a cut roll answers for the faults that are on it" {
  with_server(() => {
    mill = open_mill()
    faulty_roll(mill)
    _ = mill.inspector.post("/rolls/R1/cut", cut_at(10_000, "A", "rest"))
    _ = mill.inspector.post("/rolls/rest/cut", cut_at(44_000, "B", "C"))
    finished_cloth(Mill { ..mill, loom: loom_with_key(mill.manager, "L2") }, "C2", "D")

    grades = mill.manager.get("/reports/rolls")
    expect [0, 1, 2, 3].map(i => grades.int_at("items.{i}.points")) == [4, 20, 2, 0]
    expect [0, 1, 2, 3].map(i => grades.text_at("items.{i}.grade"))
      == ["second", "reject", "first", "first"]
    expect grades.int_at("items.size") == 4
    expect mill.manager.get("/reports/rolls?loom=L1").int_at("items.size") == 3
  })
}

test "a new standard regrades the rolls, and one that makes no sense is refused" {
  with_server(() => {
    mill = open_mill()
    faulty_roll(mill)
    usual = mill.inspector.get("/standard").body
    lenient = usual.replace(`"cap_per_meter":4`, `"cap_per_meter":2`)
    expect mill.inspector.put("/standard", lenient).status() == 403
    expect mill.manager.put("/standard", lenient).status() == 200
    expect mill.manager.get("/reports/rolls/R1").int_at("points") == 12
    expect mill.manager.get("/reports/rolls/R1").text_at("grade") == "first"

    for (good, bad) in [
      (`"cap_per_meter":4`, `"cap_per_meter":0`),
      (`"points":1`, `"points":1.5`),
      (`"points":1`, `"points":-1`),
      (`"first":20`, `"first":41`),
      (`"hole"`, `"Hole"`),
    ] {
      expect mill.manager.put("/standard", usual.replace(good, bad)).status() == 400
    }
  })
}

test "every report follows the mill's own cap, bands and grade limits" {
  with_server(() => {
    mill = open_mill()
    faulty_roll(mill)
    change_standard(mill, "cap_per_meter", 4, 1)
    expect points_in_each_report(mill) == [6, 6, 6]
    change_standard(mill, "cap_per_meter", 1, 9)
    expect points_in_each_report(mill) == [26, 26, 26]
    change_standard(mill, "from_mm", 26, 31)  // The holes are now small ones.
    expect points_in_each_report(mill) == [22, 22, 22]

    for (limit, from, to, grade) in [("second", 40, 27, "reject"), ("second", 27, 28, "second")] {
      change_standard(mill, limit, from, to)
      expect mill.manager.get("/reports/rolls/R1").text_at("grade") == grade
      expect mill.manager.get("/reports/rolls").text_at("items.0.grade") == grade
    }
  })
}

test "a fault is charged where it begins as woven, which on a backward roll is its far end" {
  with_server(() => {
    mill = open_mill()
    for (winding, points) in [("forward", [4, 0]), ("backward", [4, 4])] {
      finished_cloth(mill, winding, winding, finished_mm: 100_000, winding: winding)
      post_faults(mill, winding, [fault_at("bar", 0, 300), fault_at("bar", 900, 500)])
      report = mill.manager.get("/reports/rolls/{winding}")
      expect [0, 1].map(i => report.int_at("faults.{i}.points")) == points
    }
  })
}
