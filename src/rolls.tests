import tasks
import server/scenarios
import ./scenes { cut_at, fault_at, finished_cloth, Mill, open_mill, with_server }

with scenarios

test "a cloth is finished once, after it's woven, and can't have grown" {
  with_server(() => {
    Mill { inspector, loom, .. } = open_mill()
    finishing = `{"finished_mm":1000,"roll":"R1","winding":"backward"}`
    _ = loom.post("/cloths", `{"id":"C1"}`)
    expect inspector.post("/cloths/C1/finishing", finishing).text_at("error") == "still_weaving"

    _ = loom.put("/cloths/C1/woven", `{"woven_mm":999}`)
    expect inspector.post("/cloths/C1/finishing", finishing).text_at("error") == "longer_than_woven"

    _ = loom.put("/cloths/C1/woven", `{"woven_mm":1000}`)
    expect inspector.post("/cloths/C1/finishing", finishing).text_at("winding") == "backward"
    expect inspector.post("/cloths/C1/finishing", finishing).text_at("error") == "finished"
    expect inspector.get("/cloths/C1").int_at("finished_mm") == 1000

    // The loom may repeat itself, but it's too late to change its mind.
    expect loom.put("/cloths/C1/woven", `{"woven_mm":1000}`).int_at("finished_mm") == 1000
    expect loom.put("/cloths/C1/woven", `{"woven_mm":1001}`).text_at("error") == "finished"
  })
}

test "a roll that's wound backward is cut from the end that was woven last" {
  with_server(() => {
    mill = open_mill()
    finished_cloth(mill, "C1", "R1")
    for _ in 0..2 {
      _ = mill.inspector.put("/rolls/R1/winding", `{"winding":"backward"}`)
    }

    cut = mill.inspector.post("/rolls/R1/cut", cut_at(30_000, "A", "B"))
    expect cut.int_at("head.cloth_from_mm") == 50_000 and cut.int_at("head.cloth_to_mm") == 80_000
    expect cut.int_at("tail.length_mm") == 50_000 and cut.text_at("tail.winding") == "backward"

    expect mill.inspector.get("/rolls/R1").json_at("cut_into") == `["A","B"]`
    expect mill.inspector.get("/cloths/C1/rolls").int_at("items.size") == 2
    expect mill.inspector.put("/rolls/R1/winding", `{"winding":"forward"}`).status() == 409
  })
}

// R1 gets a 6 m bar at 5 m, and is then rewound.
fn rewound_roll(mill: Mill) {
  finished_cloth(mill, "C1", "R1", finished_mm: 100_000)
  _ = mill.inspector.post("/rolls/R1/faults", fault_at("bar", 5_000, 6_000))
  _ = mill.inspector.put("/rolls/R1/winding", `{"winding":"backward"}`)
}

// A part's stretch of cloth, its winding, its points and its grade.
fn part(mill: Mill, id: Str) -> Text {
  (roll, report) = (mill.inspector.get("/rolls/{id}"), mill.manager.get("/reports/rolls/{id}"))
  stretch = "{roll.int_at("cloth_from_mm")} to {roll.int_at("cloth_to_mm")}"
  "{stretch}, {roll.text_at("winding")}, {report.int_at("points")}, {report.text_at("grade")}"
}

test "a cut that's posted after a rewinding is measured in the winding that it names" {
  with_server(() => {
    mill = open_mill()
    rewound_roll(mill)
    expect mill.inspector.post("/rolls/R1/cut", cut_at(30_000, "A", "B", winding: "forward"))
        .status()
      == 201
    expect part(mill, "A") == "0 to 30000, backward, 24, reject"
    expect part(mill, "B") == "30000 to 100000, backward, 0, first"
    expect mill.inspector.get("/rolls/A/faults").int_at("items.0.at_mm") == 19_000
    expect mill.inspector.get("/rolls/R1").json_at("cut_into") == `["A","B"]`
    expect mill.manager.get("/reports/looms").int_at("items.0.points") == 24
  })
}

test "a cut that names the present winding, or none, is measured as the roll is wound now" {
  with_server(() => {
    mill = open_mill()
    rewound_roll(mill)
    expect mill.inspector.post("/rolls/R1/cut", cut_at(30_000, "A", "B", winding: "sideways"))
        .status()
      == 400
    expect mill.inspector.get("/rolls/R1").json_at("cut_into") == "[]"

    cut = each(cut_at(30_000, "A", "B"), cut_at(30_000, "A", "B", winding: "backward"))
    expect mill.inspector.post("/rolls/R1/cut", cut).status() == 201
    expect part(mill, "A") == "70000 to 100000, backward, 0, first"
    expect part(mill, "B") == "0 to 70000, backward, 24, second"
    expect mill.manager.get("/reports/looms").int_at("items.0.points") == 24
  })
}

test "a cut that's refused leaves the roll whole" {
  with_server(() => {
    mill = open_mill()
    finished_cloth(mill, "C1", "R1")
    expect mill.inspector.post("/rolls/R1/cut", cut_at(0, "A", "B")).status() == 400
    expect mill.inspector.post("/rolls/R1/cut", cut_at(80_000, "A", "B")).status() == 422
    expect mill.inspector.post("/rolls/R1/cut", cut_at(5, "A", "A")).status() == 409
    expect mill.inspector.post("/rolls/R1/cut", cut_at(5, "A", "R1")).status() == 409
    expect mill.inspector.get("/cloths/C1/rolls").int_at("items.size") == 1
    expect mill.inspector.get("/rolls/A").status() == 404
  })
}

test "when two people cut the same roll, only one succeeds" {
  with_server(() => {
    mill = open_mill()
    finished_cloth(mill, "C1", "R1")
    statuses = simulate(only: [], () => tasks.map_index(2, i => {
      mill.inspector.post("/rolls/R1/cut", cut_at(100 + i, "A{i}", "B{i}")).status()
    }))

    expect statuses.sorted() == [201, 409]
    expect mill.inspector.get("/cloths/C1/rolls").int_at("items.size") == 2
  })
}

test "undoing a finishing frees the cloth's labels, and leaves other cloths alone" {
  with_server(() => {
    mill = open_mill()
    finished_cloth(mill, "C1", "R1")
    finished_cloth(mill, "C2", "R2")
    _ = mill.inspector.post("/rolls/R1/cut", cut_at(5, "A", "B"))
    expect mill.inspector.delete("/cloths/C1/finishing").status() == 204
    expect ["R1", "A", "B", "R2"].map(id => mill.inspector.get("/rolls/{id}").status())
      == [404, 404, 404, 200]

    again = `{"finished_mm":90000,"roll":"R1","winding":"forward"}`
    expect mill.inspector.post("/cloths/C1/finishing", again).int_at("length_mm") == 90_000
  })
}
