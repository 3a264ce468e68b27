import json
import tasks
import server/scenarios { kill, Reply, start }
import ./scenes {
  cut_at, fault_at, finish_started_cloth, finished_cloth, post_faults, reading_at, hired,
  loom_with_key, Mill, open_mill, tag_at, with_server,
}

with scenarios

data SeenTag is Json { id: Text, woven_mm: Int, finished_mm: Int? }

fn tags_of(mill: Mill, cloth: Str) -> List<SeenTag> {
  json.decode<List<SeenTag>>(mill.inspector.get("/cloths/{cloth}/tags").json_at("items"))
}

test "tags may come late, and are listed in woven order and then by label" {
  with_server(() => {
    mill = open_mill()
    _ = mill.loom.post("/cloths", `{"id":"C1"}`)
    placed = mill.loom.post("/cloths/C1/tags", tag_at("b", 900))
    expect placed.status() == 201 and placed.body == `{"id":"b","woven_mm":900,"finished_mm":null}`

    _ = mill.loom.put("/cloths/C1/woven", `{"woven_mm":1000}`)
    for (id, at) in [("a", 1_000), ("T2", 900), ("T10", 900), ("T1", 900), ("z", 0)] {
      expect mill.loom.post("/cloths/C1/tags", tag_at(id, at)).status() == 201
    }

    expect tags_of(mill, "C1").map(it => it.id) == ["z", "T1", "T10", "T2", "b", "a"]
    expect mill.inspector.get("/cloths/C2/tags").status() == 404
  })
}

test "only its own loom tags a cloth, within its length, and once for each label" {
  with_server(() => {
    mill = open_mill()
    for cloth in ["C1", "C10"] {
      finished_cloth(mill, cloth, cloth)
      expect mill.loom.post("/cloths/{cloth}/tags", tag_at("T1", 10_000)).status() == 201
    }

    expect mill.loom.post("/cloths/C1/tags", tag_at("T4", 100_000)).status() == 201
    for (client, sent, status, code) in [
      (mill.loom, tag_at("T5", 100_001), 422, "past_the_end"),
      (mill.loom, tag_at("T1", 20_000), 409, "taken"),
      (mill.loom, tag_at("T1", 100_001), 409, "taken"),
      (mill.loom, tag_at("T5", -1), 400, "bad_request"),
      (mill.loom, tag_at("T/5", 1), 400, "bad_request"),
      (loom_with_key(mill.manager, "L2"), tag_at("T1", 1), 404, "not_found"),
    ] {
      reply = client.post("/cloths/C1/tags", sent)
      expect reply.status() == status and reply.text_at("error") == code
    }

    expect mill.manager.post("/cloths/C1/tags", tag_at("T5", 1)).status() == 401
    expect tags_of(mill, "C1").map(it => it.woven_mm) == [10_000, 100_000]
  })
}

test "a cloth can't end before a tag, until a manager strikes that out" {
  with_server(() => {
    Mill { manager, inspector, loom } = open_mill()
    _ = loom.post("/cloths", `{"id":"C1"}`)
    _ = loom.post("/cloths/C1/tags", tag_at("T2", 1_000))
    _ = loom.post("/cloths/C1/tags", tag_at("T1", 1_001))
    short = loom.put("/cloths/C1/woven", `{"woven_mm":1000}`)
    expect short.status() == 409 and short.text_at("error") == "tag_past_the_end"

    expect inspector.delete("/cloths/C1/tags/T1").status() == 403
    expect manager.delete("/cloths/C1/tags/T1").status() == 204
    expect manager.delete("/cloths/C1/tags/T1").status() == 404
    expect loom.put("/cloths/C1/woven", `{"woven_mm":1000}`).status() == 200
    expect loom.post("/cloths/C1/tags", tag_at("T1", 1)).status() == 201
  })
}

test "when a length and a tag past it arrive together, only one is accepted" {
  with_server(() => {
    Mill { loom, .. } = open_mill()
    _ = loom.post("/cloths", `{"id":"C1"}`)
    statuses = simulate(
      only: [],
      () => tasks.all(
        () => loom.put("/cloths/C1/woven", `{"woven_mm":1000}`).status(),
        () => loom.post("/cloths/C1/tags", tag_at("T1", 1_001)).status(),
      ),
    )

    expect statuses == (200, 422) or statuses == (409, 201)
  })
}

// C1 is woven at 100 m, with a stop at 30 m and tags at 10, 50 and 90 m. It's finished at 90 m, as
// the roll R.
fn tagged_cloth(mill: Mill, winding: Str) {
  _ = mill.loom.post("/cloths", `{"id":"C1"}`)
  _ = mill.loom.post("/cloths/C1/events", `{"kind":"stop","at_mm":30000}`)
  for (id, at) in [("T1", 10_000), ("T2", 50_000), ("T3", 90_000)] {
    expect mill.loom.post("/cloths/C1/tags", tag_at(id, at)).status() == 201
  }

  finish_started_cloth(mill, "C1", "R", finished_mm: 90_000, woven_mm: 100_000, winding)
}

fn find(mill: Mill, roll: Str, tag: Str, at_mm: Int) -> Reply {
  mill.inspector.put("/rolls/{roll}/tags/{tag}", reading_at(at_mm))
}

fn find_all(mill: Mill) {
  for (tag, at) in [("T1", 7_200), ("T2", 43_200), ("T3", 81_200)] {
    expect find(mill, "R", tag, at).status() == 200
  }
}

fn readings(mill: Mill) -> List<Int?> { tags_of(mill, "C1").map(it => it.finished_mm) }

fn kept(mill: Mill) -> (Int, Int) {
  cloth = mill.inspector.get("/cloths/C1")
  expect mill.inspector.get("/cloths").json_at("items.0") == cloth.body
  (cloth.int_at("kept_from_mm"), cloth.int_at("kept_to_mm"))
}

// Where R's first fault was woven, which its list and its report have to agree on.
fn bar(mill: Mill) -> (Int, Int) {
  (listed, report) = (mill.inspector.get("/rolls/R/faults"), mill.manager.get("/reports/rolls/R"))
  (from, to) = (listed.int_at("items.0.woven_from_mm"), listed.int_at("items.0.woven_to_mm"))
  expect report.int_at("faults.0.woven_from_mm") == from
  expect report.int_at("faults.0.woven_to_mm") == to
  (from, to)
}

fn is_refused(reply: Reply, code: Str) -> Bool {
  reply.status() == 422 and reply.text_at("error") == code
}

fn post_bar_and_spots(mill: Mill) {
  spots = [52_700, 53_175, 53_650, 54_125].map(at => fault_at("oil", at, 1))
  post_faults(mill, "R", [fault_at("bar", 25_200, 100)] + spots)
}

test "each tag that's found brings the faults nearer their causes, and changes no points" {
  with_server(() => {
    mill = open_mill()
    tagged_cloth(mill, "forward")
    post_bar_and_spots(mill)
    totals = mill.manager.get("/reports/looms").body
    var report = mill.manager.get("/reports/rolls/R")
    expect kept(mill) == (0, 100_000) and bar(mill) == (28_000, 28_111)
    expect report.int_at("faults.0.likely_events.size") == 0 and report.int_at("repeats.size") == 0
    expect report.int_at("points") == 6

    for (tag, at, ends, place, events) in [
      ("T1", 7_200, (2_000, 100_000), (29_565, 29_673), 0),
      ("T2", 43_200, (2_000, 100_000), (30_000, 30_111), 1),
      ("T3", 81_200, (2_000, 99_263), (30_000, 30_111), 1),
    ] {
      expect find(mill, "R", tag, at).status() == 200
      expect kept(mill) == ends and bar(mill) == place
      report = mill.manager.get("/reports/rolls/R")
      expect report.int_at("faults.0.likely_events.size") == events
      if events == 1 {
        expect report.int_at("faults.0.likely_events.0.distance_mm") == 0
      }

      expect report.int_at("points") == 6 and mill.manager.get("/reports/looms").body == totals
    }

    expect report.int_at("repeats.size") == 1
    expect ["occurrences", "spacing_mm", "woven_from_mm", "woven_to_mm"].map(
      name => report.int_at("repeats.0.{name}")
    ) == [4, 500, 60_000, 61_500]
  })
}

test "a tag that's forgotten or struck out pins nothing, even after a restart" {
  with_server(() => {
    mill = open_mill()
    tagged_cloth(mill, "forward")
    post_bar_and_spots(mill)
    find_all(mill)
    expect mill.inspector.delete("/rolls/R/tags/T2").status() == 204
    expect readings(mill) == [7_200, none, 81_200]
    expect kept(mill) == (2_217, 99_513) and bar(mill) == (29_459, 29_567)

    expect mill.inspector.delete("/cloths/C1/tags/T1").status() == 403
    expect mill.manager.delete("/cloths/C1/tags/T1").status() == 204
    for _ in 0..2 {
      expect readings(mill) == [none, 81_200]
      expect kept(mill) == (0, 99_777) and bar(mill) == (27_931, 28_041)
      kill()
      start([])
    }
  })
}

test "a new fault is answered by the tags, and so is a loom that repeats its length" {
  with_server(() => {
    mill = open_mill()
    tagged_cloth(mill, "forward")
    find_all(mill)
    whole = mill.inspector.post("/rolls/R/faults", fault_at("bar", 0, 90_000))
    expect whole.int_at("woven_from_mm") == 2_000 and whole.int_at("woven_to_mm") == 99_263
    expect mill.loom.put("/cloths/C1/woven", `{"woven_mm":100000}`).int_at("kept_to_mm") == 99_263
  })
}

test "a new reading replaces the old, if it fits between the other tags" {
  with_server(() => {
    mill = open_mill()
    tagged_cloth(mill, "forward")
    find_all(mill)
    for at in [47_201, 41_199, 7_200] {
      expect is_refused(find(mill, "R", "T2", at), "doesnt_fit")
      expect readings(mill) == [7_200, 43_200, 81_200]
    }

    expect find(mill, "R", "T2", 47_200).status() == 200
    expect find(mill, "R", "T2", 41_200).body == `{"id":"T2","woven_mm":50000,"finished_mm":41200}`
    for at in [90_001, 10_000_001] { expect is_refused(find(mill, "R", "T2", at), "past_the_end") }
    expect find(mill, "R", "T2", -1).status() == 400
    expect find(mill, "R", "T9", 1).status() == 404 and find(mill, "Q", "T2", 1).status() == 404
    expect mill.loom.put("/rolls/R/tags/T2", `{"at_mm":43200}`).status() == 401
    expect readings(mill) == [7_200, 41_200, 81_200]
  })
}

test "of two tags that were woven at one place, only one can be found" {
  with_server(() => {
    mill = open_mill()
    tagged_cloth(mill, "forward")
    _ = mill.loom.post("/cloths/C1/tags", tag_at("twin", 50_000))
    expect find(mill, "R", "T2", 43_200).status() == 200
    for at in 43_199..=43_201 { expect is_refused(find(mill, "R", "twin", at), "doesnt_fit") }
  })
}

test "a tag is found on any roll, however that's been cut or wound" {
  with_server(() => {
    mill = open_mill()
    tagged_cloth(mill, "backward")
    _ = mill.inspector.post("/rolls/R/faults", fault_at("bar", 64_700, 100))
    _ = mill.inspector.post("/rolls/R/cut", cut_at(40_000, "Ra", "Rb"))
    expect find(mill, "R", "T3", 8_800).status() == 200
    expect find(mill, "Rb", "T2", 6_800).status() == 200
    _ = mill.inspector.put("/rolls/Rb/winding", `{"winding":"forward"}`)
    as_measured = `{"at_mm":42800,"winding":"backward"}`
    expect mill.inspector.put("/rolls/Rb/tags/T1", as_measured).status() == 200

    expect mill.inspector.delete("/rolls/Ra/tags/T1").status() == 404
    expect tags_of(mill, "C1").map(it => it.id) == ["T1", "T2", "T3"]
    expect readings(mill) == [7_200, 43_200, 81_200]
    expect kept(mill) == (2_000, 99_263) and bar(mill) == (30_000, 30_111)

    // A late tag pins nothing until it's found, so it may be in the cloth that was trimmed off.
    expect mill.loom.post("/cloths/C1/tags", tag_at("T4", 100_000)).status() == 201
    expect kept(mill) == (2_000, 99_263)
    unknown = mill.inspector.get("/cloths/C1/tags?found=true")
    expect unknown.status() == 400 and unknown.text_at("message").contains("found")
  })
}

test "anyone may forget a reading, through any roll that has the tag" {
  with_server(() => {
    mill = open_mill()
    tagged_cloth(mill, "forward")
    _ = mill.inspector.post("/rolls/R/cut", cut_at(43_200, "A", "B"))
    other = hired(mill.manager, "ida", "inspector")
    for roll in ["A", "B", "R"] {
      expect find(mill, "A", "T2", 43_200).status() == 200
      expect other.delete("/rolls/{roll}/tags/T2").status() == 204
      expect other.delete("/rolls/{roll}/tags/T2").status() == 404
    }

    expect find(mill, "B", "T2", 1).int_at("finished_mm") == 43_201
    expect ["A/tags/T2", "B/tags/T9"].all(path => other.delete("/rolls/{path}").status() == 404)
  })
}

test "a reading has to fit the cloth's ends, and is forgotten with the finishing" {
  with_server(() => {
    mill = open_mill()
    tagged_cloth(mill, "forward")
    finished_cloth(mill, "C10", "Q")
    _ = mill.loom.post("/cloths/C10/tags", tag_at("T1", 5))
    expect find(mill, "Q", "T1", 0).status() == 200

    expect is_refused(find(mill, "R", "T1", 10_001), "doesnt_fit")
    expect is_refused(find(mill, "R", "T3", 79_999), "doesnt_fit")
    expect find(mill, "R", "T1", 0).status() == 200
    expect kept(mill) == (10_000, 100_000)

    expect mill.inspector.delete("/cloths/C1/finishing").status() == 204
    cloth = mill.inspector.get("/cloths/C1")
    expect cloth.json_at("kept_from_mm") == "null" and cloth.json_at("kept_to_mm") == "null"
    expect readings(mill) == [none, none, none] and tags_of(mill, "C10")[0].finished_mm == 0
    short = mill.loom.put("/cloths/C1/woven", `{"woven_mm":89999}`)
    expect short.status() == 409 and short.text_at("error") == "tag_past_the_end"
    expect mill.loom.put("/cloths/C1/woven", `{"woven_mm":90000}`).status() == 200
  })
}

test "when two readings that don't fit each other arrive together, only one is accepted" {
  with_server(() => {
    mill = open_mill()
    tagged_cloth(mill, "forward")
    statuses = simulate(
      only: [],
      () => tasks.all(
        () => find(mill, "R", "T1", 0).status(),
        () => find(mill, "R", "T2", 40_001).status(),
      ),
    )

    expect statuses == (200, 422) or statuses == (422, 200)
  })
}

test "a reading that arrives as the finishing is undone isn't kept" {
  with_server(() => {
    mill = open_mill()
    tagged_cloth(mill, "forward")
    statuses = simulate(
      only: [],
      () => tasks.all(
        () => find(mill, "R", "T1", 7_200).status(),
        () => mill.inspector.delete("/cloths/C1/finishing").status(),
      ),
    )

    expect statuses is (200 | 404, 204) and readings(mill) == [none, none, none]
  })
}

test "whatever fails, a tag or a reading that's acknowledged is kept" {
  set_time_limit(5m)
  with_server(() => {
    mill = open_mill()
    tagged_cloth(mill, "forward")
    (placed, found) = simulate(
      () => tasks.all(
        () => mill.loom.post("/cloths/C1/tags", tag_at("T4", 95_000)),
        () => find(mill, "R", "T1", 7_200),
      )
    )

    if placed.end is :status(201) { expect tags_of(mill, "C1").any(it => it.id == "T4") }
    if found.end is :status(200) { expect readings(mill)[0] == 7_200 }
    expect kept(mill) == (if readings(mill)[0] is none { 0 } else { 2_000 }, 100_000)
  })
}
