import server/scenarios { day, move_clock }
import ./scenes {
  cut_at, fault_at, faulty_roll, finished_cloth, loom_with_key, open_mill, with_server,
}

with scenarios

test "a loom's total stays the same however its cloth is cut and wound" {
  with_server(() => {
    mill = open_mill()
    faulty_roll(mill)
    whole = mill.manager.get("/reports/looms")
    expect whole.int_at("items.0.points") == 22 and whole.int_at("items.0.faults") == 3

    // One cut parts the two holes, and the other goes through the running fault.
    expect mill.inspector.post("/rolls/R1/cut", cut_at(10_000, "A", "rest")).status() == 201
    expect mill.inspector.put("/rolls/rest/winding", `{"winding":"backward"}`).status() == 200
    expect mill.inspector.post("/rolls/rest/cut", cut_at(28_500, "B", "C")).status() == 201
    expect mill.manager.get("/reports/looms").body == whole.body
  })
}

test "a loom's total adds up its own finished cloths from the period" {
  with_server(() => {
    mill = open_mill()
    _ = loom_with_key(mill.manager, "L10")
    faulty_roll(mill)  // on 1 March
    move_clock(day * 2)
    finished_cloth(mill, "C2", "R2")
    _ = mill.inspector.post("/rolls/R2/faults", fault_at("slub", 0, 1))
    _ = mill.loom.post("/cloths", `{"id":"unfinished"}`)

    totals = mill.manager.get("/reports/looms")
    expect totals.json_at("items.0")
      == `{"loom":"L1","cloths":2,"finished_mm":160000,"faults":4,"points":23,"points_per_100m":15}`
    expect totals.json_at("items.1")
      == `{"loom":"L10","cloths":0,"finished_mm":0,"faults":0,"points":0,"points_per_100m":null}`

    for (query, points) in [
      ("from=2027-03-02T00:00:00Z", 1),
      ("before=2027-03-02T00:00:00Z", 22),
      ("from=2027-03-02T00:00:00Z&before=2027-03-01T00:00:00Z", 0),
    ] {
      expect mill.manager.get("/reports/looms?{query}").int_at("items.0.points") == points
    }
  })
}

test "a cloth that's started just as one period ends counts in the next, and only there" {
  with_server(() => {
    mill = open_mill()
    finished_cloth(mill, "C1", "R1")
    time = mill.manager.get("/cloths/C1").text_at("started_at")
    expect mill.manager.get("/reports/looms?before={time}").int_at("items.0.cloths") == 0
    expect mill.manager.get("/reports/looms?from={time}").int_at("items.0.cloths") == 1
  })
}
