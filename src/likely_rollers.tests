import json
import server/scenarios { Reply }
import ./scenes {
  change_standard, cut_at, fault_at, finished_cloth, half_and_whole, open_mill, post_faults, roller,
  set_rollers, with_server,
}
import ./state { Roller }

with scenarios

test "a repeat takes the mill's own number of occurrences, within its own tolerance" {
  with_server(() => {
    mill = open_mill()
    finished_cloth(mill, "C1", "R1")

    // As woven, the gaps are 500, 500, 510 and 525 mm.
    for at in [0, 400, 800, 1_208, 1_628] {
      _ = mill.inspector.post("/rolls/R1/faults", fault_at("oil", at, 1))
    }

    for (setting, from, to, occurrences) in [
      ("min_occurrences", 4, 5, 0),
      ("tolerance_percent", 3, 5, 5),
      ("tolerance_percent", 5, 1, 0),
      ("min_occurrences", 5, 3, 3),
    ] {
      change_standard(mill, setting, from, to)
      report = mill.manager.get("/reports/rolls/R1")
      expect report.int_at("repeats.size") == min(occurrences, 1)
      if occurrences > 0 { expect report.int_at("repeats.0.occurrences") == occurrences }
    }
  })
}

test "a roller's marks are recognized through shrinkage, and across rolls that are wound apart" {
  with_server(() => {
    mill = open_mill()
    finished_cloth(mill, "C1", "R1")
    _ = mill.inspector.post("/rolls/R1/cut", cut_at(1_000, "A", "rest"))
    _ = mill.inspector.post("/rolls/rest/cut", cut_at(2_000, "B", "C"))
    _ = mill.inspector.put("/rolls/B/winding", `{"winding":"backward"}`)

    // A turn of 500 mm has shrunk to 400 mm, so the slubs on C are too far apart to match.
    for at in [0, 500, 1_000, 1_500] {
      _ = mill.inspector.post("/rolls/C/faults", fault_at("slub", at, 5))
    }

    for (roll, at) in [("A", 400), ("A", 800), ("B", 1_795)] {
      _ = mill.inspector.post("/rolls/{roll}/faults", fault_at("oil", at, 5))
    }

    expect mill.manager.get("/reports/rolls/A").int_at("repeats.size") == 0

    _ = mill.inspector.post("/rolls/B/faults", fault_at("oil", 1_395, 5))
    report = mill.manager.get("/reports/rolls/A")
    expect report.json_at("faults.1.likely_rollers") == `["take-up"]`
    expect ["occurrences", "spacing_mm", "woven_from_mm", "woven_to_mm"].map(
      field => report.int_at("repeats.0.{field}")
    ) == [4, 500, 500, 2_000]
    expect mill.manager.get("/reports/rolls/B").json_at("repeats") == report.json_at("repeats")
    expect mill.manager.get("/reports/rolls/C").int_at("repeats.size") == 0

    two = mill.manager.get("/standard").body.replace(`"min_occurrences":4`, `"min_occurrences":2`)
    expect mill.manager.put("/standard", two).status() == 400
  })
}

test "a report names each of the loom's rollers that fits" {
  with_server(() => {
    mill = open_mill()
    finished_cloth(mill, "C1", "R1")
    rollers = [roller("beam", 900), roller("guide", 505), roller("take-up", 500)]
    set_rollers(mill.manager, "L1", rollers)
    for at in [0, 400, 800, 1_200] {
      _ = mill.inspector.post("/rolls/R1/faults", fault_at("oil", at, 1))
    }

    report = mill.manager.get("/reports/rolls/R1")
    expect report.json_at("faults.0.likely_rollers") == `["take-up","guide"]`
    expect [0, 1].map(i => report.text_at("repeats.{i}.roller")) == ["take-up", "guide"]
  })
}

// Each repeat's circumference, occurrences, spacing and two ends.
fn repeats_in(report: Reply) -> List<List<Int>> {
  fields = ["circumference_mm", "occurrences", "spacing_mm", "woven_from_mm", "woven_to_mm"]
  List.filled_by(report.int_at("repeats.size"), i => {
    fields.map(field => report.int_at("repeats.{i}.{field}"))
  })
}

// Posts oil spots on a cloth that hasn't shrunk, from a loom with these rollers. Returns the
// repeats, and the rollers that each spot names.
fn traced_spots(
  places: [Int],
  rollers: [Roller] = half_and_whole,
) -> (List<List<Int>>, List<Text>) {
  mill = open_mill()
  set_rollers(mill.manager, "L1", rollers)
  finished_cloth(mill, "C1", "R1", finished_mm: 100_000)
  for at in places {
    _ = mill.inspector.post("/rolls/R1/faults", fault_at("oil", at, 1))
  }

  report = mill.manager.get("/reports/rolls/R1")
  named = List.filled_by(places.size, i => {
    json.decode<List<Text>>(report.json_at("faults.{i}.likely_rollers")).join(" and ")
  })

  (repeats_in(report), named)
}

test "one missed mark doesn't get a roller of twice the size blamed" {
  with_server(() => {
    (repeats, named) = traced_spots([0, 500, 1_000, 2_000, 2_500, 3_000])
    expect repeats == [[500, 6, 500, 0, 3_000]]
    expect named.all(it => it == "half")
  })
}

test "a gap of two turns may be off by as much as a gap of one, and no more" {
  with_server(() => {
    expect traced_spots([0, 500, 1_000, 2_015, 2_515]).0 == [[500, 5, 503, 0, 2_515]]
  })

  with_server(() => {
    expect traced_spots([0, 500, 1_000, 2_016, 2_516]).0.is_empty()
  })
}

test "the mark after a missed turn doesn't count toward the mill's number" {
  with_server(() => { expect traced_spots([0, 500, 1_500, 2_000]).0.is_empty() })
  with_server(() => {
    (repeats, named) = traced_spots([0, 1_000, 1_500, 2_000, 3_000])
    expect repeats == [[1_000, 4, 1_000, 0, 3_000]]
    expect named == ["whole", "whole", "", "whole", "whole"]
  })
}

test "a repeat doesn't pass over a turn twice running" {
  with_server(() => {
    (repeats, named) = traced_spots([0, 500, 1_000, 1_500, 2_500, 3_500])
    expect repeats == [[500, 5, 500, 0, 2_500]]
    expect named == ["half", "half", "half", "half", "half", ""]
  })
}

test "a few strays among a damaged roller's marks don't get a sound roller blamed" {
  marks = List.filled_by(200, i => i * 500)
  strays: List<Int> = [10_020, 30_020, 50_020, 70_020]
  with_server(() => {
    (repeats, named) = traced_spots(marks + strays)
    expect repeats == [[500, 200, 500, 0, 99_500]]
    for i, at in (marks + strays).sorted() {
      expect named[i] == if strays.has(at) { "" } else { "half" }
    }
  })

  with_server(() => {
    misread = marks.map(at => if strays.has(at + 20) { at + 20 } else { at })
    expect traced_spots(misread).0 == [[500, 196, 500, 0, 99_500]]
  })
}

test "two damaged rollers are both named, though every other mark of the larger is shared" {
  with_server(() => {
    places = List.filled_by(21, i => i * 400) + [1_000, 3_000, 5_000, 7_000]
    expect traced_spots(places, [roller("small", 400), roller("large", 1_000)]).0
      == [[400, 21, 400, 0, 8_000], [1_000, 9, 1_000, 0, 8_000]]
  })
}

test "two marks side by side are two repeats, in whichever order they're posted" {
  with_server(() => {
    places: List<Int> = [998, 1_497, 2_005, 2_498, 1_014, 1_505, 2_011, 2_510]
    (repeats, named) = traced_spots(each(places, places.reversed()), [roller("take-up", 500)])
    expect repeats.map(it => (it[0], it[1])) == [(500, 4), (500, 4)]
    expect named.all(it => it == "take-up")
  })
}

test "marks of varying length are a repeat on a forward roll, but are missed on a backward one" {
  with_server(() => {
    mill = open_mill()
    marks =
      List.filled_by(6, i => fault_at("oil", 1_000 + i * 500, if i % 2 == 0 { 10 } else { 40 }))
    for winding in ["forward", "backward"] {
      finished_cloth(mill, winding, winding, finished_mm: 100_000, winding: winding)
      post_faults(mill, winding, marks)
    }

    expect repeats_in(mill.manager.get("/reports/rolls/forward")) == [[500, 6, 500, 1_000, 3_500]]
    expect repeats_in(mill.manager.get("/reports/rolls/backward")).is_empty()
  })
}

test "two strays between a larger roller's marks can get the smaller one named in its place" {
  with_server(() => {
    (repeats, _) = traced_spots([0, 1_000, 2_000, 3_000, 4_000, 5_000, 1_500, 3_500])
    expect repeats == [[500, 8, 500, 0, 5_000]]
  })
}
