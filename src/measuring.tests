import server/scenarios { Reply }
import ./scenes {
  cut_at, fault_at, finished_cloth, open_mill, post_faults, reading_at, tag_at, with_server,
}

with scenarios

fn is_past_the_end(reply: Reply, message: Str = "that's past the end of the roll") -> Bool {
  reply.status() == 422
    and reply.text_at("error") == "past_the_end"
    and reply.text_at("message") == message
}

test "a fault may reach a roll's end and a tag may be at it, but a cut has to be short of it" {
  with_server(() => {
    mill = open_mill()
    ivo = mill.inspector
    finished_cloth(mill, "C1", "R1", finished_mm: 100_000)
    expect mill.loom.post("/cloths/C1/tags", tag_at("T1", 0)).status() == 201

    expect is_past_the_end(
      ivo.post("/rolls/R1/faults", fault_at("oil", 100_000, 1, winding: "backward"))
    )
    post_faults(mill, "R1", [fault_at("oil", 99_999, 1, winding: "backward")])
    expect ivo.get("/rolls/R1/faults").int_at("items.0.at_mm") == 0

    expect is_past_the_end(ivo.put("/rolls/R1/tags/T1", reading_at(100_001, "backward")))
    expect ivo.put("/rolls/R1/tags/T1", reading_at(100_000, "backward")).int_at("finished_mm") == 0

    at_the_end = ivo.post("/rolls/R1/cut", cut_at(100_000, "A", "B", "backward"))
    expect is_past_the_end(at_the_end, "a cut has to be inside the roll")
    cut = ivo.post("/rolls/R1/cut", cut_at(99_999, "A", "B", "backward"))
    expect cut.int_at("tail.cloth_from_mm") == 0 and cut.int_at("tail.cloth_to_mm") == 1
    expect cut.text_at("tail.winding") == "forward"
    expect mill.manager.get("/reports/rolls/B").int_at("points") == 1
  })
}
