import tasks
import server/scenarios { kill, start }
import ./scenes { cut_at, fault_at, finished_cloth, hired, Mill, open_mill, with_server }

with scenarios

// The first fault's place and length on the roll, and where it begins and ends as woven.
fn first_place(faults: scenarios.Reply) -> List<Int> {
  ["at_mm", "length_mm", "woven_from_mm", "woven_to_mm"].map(it => faults.int_at("items.0.{it}"))
}

test "a fault keeps its woven place through a rewinding and a cut across it" {
  with_server(() => {
    mill = open_mill()
    ivo = mill.inspector
    finished_cloth(mill, "C1", "R1")
    expect ivo.post("/rolls/R1/faults", fault_at("bar", 8_000, 400)).status() == 201
    expect first_place(ivo.get("/rolls/R1/faults")) == [8_000, 400, 10_000, 10_500]

    _ = ivo.put("/rolls/R1/winding", `{"winding":"backward"}`)
    expect first_place(ivo.get("/rolls/R1/faults")) == [71_600, 400, 10_000, 10_500]

    _ = ivo.post("/rolls/R1/cut", cut_at(71_700, "A", "B"))
    expect first_place(ivo.get("/rolls/A/faults")) == [71_600, 100, 10_000, 10_500]
    expect first_place(ivo.get("/rolls/B/faults")) == [0, 300, 10_000, 10_500]

    // This was measured before the cut, and posted after it.
    late = ivo.post("/rolls/R1/faults", fault_at("hole", 0, 4))
    expect late.int_at("woven_from_mm") == 99_995 and late.int_at("woven_to_mm") == 100_000
    expect ivo.get("/rolls/A/faults").int_at("items.size") == 2
    expect ivo.get("/rolls/B/faults").int_at("items.size") == 1
  })
}

test "a fault that names its winding lands in one place, whoever rewinds the roll meanwhile" {
  with_server(() => {
    mill = open_mill()
    finished_cloth(mill, "C1", "R1")
    fault = `{"kind":"slub","at_mm":800,"winding":"forward"}`
    _ = simulate(
      only: [],
      () => tasks.all(
        () => mill.manager.put("/rolls/R1/winding", `{"winding":"backward"}`),
        () => mill.inspector.post("/rolls/R1/faults", fault),
      ),
    )

    expect first_place(mill.inspector.get("/rolls/R1/faults")) == [79_199, 1, 1_000, 1_001]
  })
}

test "a fault has to fit on its roll, and have a kind in lower case" {
  with_server(() => {
    mill = open_mill()
    finished_cloth(mill, "C1", "R1")
    expect mill.inspector.post("/rolls/R1/faults", fault_at("slub", 79_990, 10)).status() == 201
    expect mill.inspector.post("/rolls/R1/faults", fault_at("slub", 79_990, 11)).status() == 422
    expect mill.inspector.post("/rolls/R1/faults", fault_at("slub", -1, 1)).status() == 400
    expect mill.inspector.post("/rolls/R1/faults", fault_at("slub", 5, 0)).status() == 400
    expect mill.inspector.post("/rolls/R1/faults", fault_at("Slub", 5, 1)).status() == 400
    expect mill.inspector.post("/rolls/R2/faults", fault_at("slub", 5, 1)).status() == 404
  })
}

test "a fault shows its extra points as they were posted, or 0, even after a restart" {
  with_server(() => {
    mill = open_mill()
    finished_cloth(mill, "C1", "R1", finished_mm: 100_000)
    for (fault, extra_points) in [
      (fault_at("oil", 10_000, 1, extra_points: 2), 2),
      (fault_at("slub", 20_000, 100), 0),
      (fault_at("oil", 30_000, 1, extra_points: 1_000), 1_000),
    ] {
      posted = mill.inspector.post("/rolls/R1/faults", fault)
      expect posted.status() == 201 and posted.int_at("extra_points") == extra_points
    }

    if each(false, true) {
      kill()
      start([])
    }

    (listed, report) =
      (mill.inspector.get("/rolls/R1/faults"), mill.manager.get("/reports/rolls/R1"))
    expect [0, 1, 2].map(i => listed.int_at("items.{i}.extra_points")) == [2, 0, 1_000]
    expect [0, 1, 2].map(i => report.int_at("faults.{i}.extra_points")) == [2, 0, 1_000]
  })
}

test "extra points have to be a whole number from 0 to 1,000" {
  with_server(() => {
    mill = open_mill()
    finished_cloth(mill, "C1", "R1", finished_mm: 100_000)
    fault = fault_at("oil", 5, 1, extra_points: 0)
    for bad in ["-1", "1001", "1.5", `"2"`, `""`, "null", "true", "[2]", "18446744073709551618"] {
      reply = mill.inspector.post("/rolls/R1/faults", fault.replace(":0", ":{bad}"))
      expect reply.status() == 400 and reply.text_at("error") == "bad_request"
    }

    expect mill.inspector.get("/rolls/R1/faults").int_at("items.size") == 0
    expect mill.inspector.post("/rolls/R1/faults", fault).status() == 201
    expect mill.manager.get("/reports/rolls/R1").int_at("faults.0.points") == 1
  })
}

test "a fault is withdrawn by its inspector or a manager, and only then can finishing be undone" {
  with_server(() => {
    mill = open_mill()
    finished_cloth(mill, "C1", "R1")
    ids = [1, 2].map(at => {
      mill.inspector.post("/rolls/R1/faults", fault_at("slub", at, 1)).text_at("id")
    })

    _ = mill.inspector.post("/rolls/R1/cut", cut_at(100, "A", "B"))
    expect hired(mill.manager, "una", "inspector").delete("/rolls/A/faults/{ids[0]}").status()
      == 403
    expect mill.inspector.delete("/rolls/B/faults/{ids[0]}").status() == 404
    expect mill.inspector.delete("/rolls/A/faults/{ids[0]}").status() == 204
    expect mill.inspector.delete("/cloths/C1/finishing").text_at("error") == "has_faults"
    expect mill.manager.delete("/rolls/A/faults/{ids[1]}").status() == 204
    expect mill.inspector.delete("/cloths/C1/finishing").status() == 204
  })
}

// Posts a 6 m bar at 30 m, and returns its id.
fn post_bar(mill: Mill, roll: Str) -> Text {
  mill.inspector.post("/rolls/{roll}/faults", fault_at("bar", 30_000, 6_000)).text_at("id")
}

fn points_of(mill: Mill, rolls: [Str]) -> List<Int> {
  rolls.map(roll => mill.manager.get("/reports/rolls/{roll}").int_at("points"))
}

fn is_sent_to(label: Str, refusal: scenarios.Reply) -> Bool {
  refusal.status() == 409
    and refusal.text_at("error") == "fault_is_cut"
    and refusal.text_at("message").words().has(label)
}

test "a fault that a cut runs through is corrected on the old label, and not on either part" {
  with_server(() => {
    mill = open_mill()
    finished_cloth(mill, "C1", "R", finished_mm: 100_000)
    bar = post_bar(mill, "R")
    _ = mill.inspector.post("/rolls/R/cut", cut_at(30_500, "H", "T"))
    other = hired(mill.manager, "una", "inspector")
    for part in ["H", "T"] {
      expect is_sent_to("R", mill.inspector.delete("/rolls/{part}/faults/{bar}"))
      expect is_sent_to("R", mill.manager.delete("/rolls/{part}/faults/{bar}"))
      expect other.delete("/rolls/{part}/faults/{bar}").status() == 403
    }

    expect points_of(mill, ["H", "T"]) == [4, 24]
    expect mill.manager.get("/reports/rolls/T").text_at("grade") == "second"

    expect mill.inspector.delete("/rolls/R/faults/{bar}").status() == 204
    expect points_of(mill, ["H", "T"]) == [0, 0]
    _ = post_bar(mill, "R")
    expect points_of(mill, ["H", "T"]) == [4, 24]
  })
}

test "the refusal of a cut fault names the newest label that has all of it" {
  with_server(() => {
    mill = open_mill()
    finished_cloth(mill, "C1", "S", finished_mm: 100_000)
    bar = post_bar(mill, "S")
    _ = mill.inspector.post("/rolls/S/cut", cut_at(50_000, "S1", "S2"))
    _ = mill.inspector.post("/rolls/S1/cut", cut_at(30_500, "S3", "S4"))
    expect is_sent_to("S1", mill.inspector.delete("/rolls/S4/faults/{bar}"))
    expect mill.inspector.delete("/rolls/S2/faults/{bar}").status() == 404
    expect mill.inspector.delete("/rolls/S1/faults/{bar}").status() == 204
  })
}

test "when a fault arrives as its cloth's finishing is undone, only one is accepted" {
  with_server(() => {
    mill = open_mill()
    finished_cloth(mill, "C1", "R1")
    statuses = simulate(
      only: [],
      () => tasks.all(
        () => mill.inspector.post("/rolls/R1/faults", fault_at("slub", 5, 1)).status(),
        () => mill.manager.delete("/cloths/C1/finishing").status(),
      ),
    )

    expect statuses == (201, 409) or statuses == (404, 204)
    expect mill.manager.get("/reports/looms").int_at("items.0.faults")
      == if statuses.0 == 201 { 1 } else { 0 }
  })
}
