import json
import tasks
import server/scenarios
import ./scenes { finished_cloth, loom_with_key, Mill, open_mill, tag_at, with_server }

with scenarios

data SeenTag is Json { id: Text, woven_mm: Int, finished_mm: Int? }

fn tags_of(mill: Mill, cloth: Str) -> List<SeenTag> {
  json.decode<List<SeenTag>>(mill.inspector.get("/cloths/{cloth}/tags").json_at("items"))
}

test "tags may come late, and are listed in woven order and then by label" {
  with_server(() => {
    mill = open_mill()
    _ = mill.loom.post("/cloths", `{"id":"C1"}`)
    placed = mill.loom.post("/cloths/C1/tags", tag_at("b", 900))
    expect placed.status() == 201 and placed.body == `{"id":"b","woven_mm":900,"finished_mm":null}`

    _ = mill.loom.put("/cloths/C1/woven", `{"woven_mm":1000}`)
    for (id, at) in [("a", 1_000), ("T2", 900), ("T10", 900), ("T1", 900), ("z", 0)] {
      expect mill.loom.post("/cloths/C1/tags", tag_at(id, at)).status() == 201
    }

    expect tags_of(mill, "C1").map(it => it.id) == ["z", "T1", "T10", "T2", "b", "a"]
    expect mill.inspector.get("/cloths/C2/tags").status() == 404
  })
}

test "only its own loom tags a cloth, within its length, and once for each label" {
  with_server(() => {
    mill = open_mill()
    for cloth in ["C1", "C10"] {
      finished_cloth(mill, cloth, cloth)
      expect mill.loom.post("/cloths/{cloth}/tags", tag_at("T1", 10_000)).status() == 201
    }

    expect mill.loom.post("/cloths/C1/tags", tag_at("T4", 100_000)).status() == 201
    for (client, sent, status, code) in [
      (mill.loom, tag_at("T5", 100_001), 422, "past_the_end"),
      (mill.loom, tag_at("T1", 20_000), 409, "taken"),
      (mill.loom, tag_at("T1", 100_001), 409, "taken"),
      (mill.loom, tag_at("T5", -1), 400, "bad_request"),
      (mill.loom, tag_at("T/5", 1), 400, "bad_request"),
      (loom_with_key(mill.manager, "L2"), tag_at("T1", 1), 404, "not_found"),
    ] {
      reply = client.post("/cloths/C1/tags", sent)
      expect reply.status() == status and reply.text_at("error") == code
    }

    expect mill.manager.post("/cloths/C1/tags", tag_at("T5", 1)).status() == 401
    expect tags_of(mill, "C1").map(it => it.woven_mm) == [10_000, 100_000]
  })
}

test "a cloth can't end before a tag, until a manager strikes that out" {
  with_server(() => {
    Mill { manager, inspector, loom } = open_mill()
    _ = loom.post("/cloths", `{"id":"C1"}`)
    _ = loom.post("/cloths/C1/tags", tag_at("T2", 1_000))
    _ = loom.post("/cloths/C1/tags", tag_at("T1", 1_001))
    short = loom.put("/cloths/C1/woven", `{"woven_mm":1000}`)
    expect short.status() == 409 and short.text_at("error") == "tag_past_the_end"

    expect inspector.delete("/cloths/C1/tags/T1").status() == 403
    expect manager.delete("/cloths/C1/tags/T1").status() == 204
    expect manager.delete("/cloths/C1/tags/T1").status() == 404
    expect loom.put("/cloths/C1/woven", `{"woven_mm":1000}`).status() == 200
    expect loom.post("/cloths/C1/tags", tag_at("T1", 1)).status() == 201
  })
}

test "when a length and a tag past it arrive together, only one is accepted" {
  with_server(() => {
    Mill { loom, .. } = open_mill()
    _ = loom.post("/cloths", `{"id":"C1"}`)
    statuses = simulate(
      only: [],
      () => tasks.all(
        () => loom.put("/cloths/C1/woven", `{"woven_mm":1000}`).status(),
        () => loom.post("/cloths/C1/tags", tag_at("T1", 1_001)).status(),
      ),
    )

    expect statuses == (200, 422) or statuses == (409, 201)
  })
}
