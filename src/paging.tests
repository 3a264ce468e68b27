import json
import server/scenarios { TestClient }
import ./scenes {
  cut_at, fault_at, faulty_roll, finished_cloth, loom_with_key, Mill, open_mill, tag_at,
  with_server,
}

with scenarios

// Returns the JSON of each item in a list. `path` ends where another parameter can follow.
fn items_in_pages_of(limit: Int, client: TestClient, path: Str) -> List<Text> {
  var items = List<Text>(), cursor = ""
  for _ in 0..20 {
    page = client.get("{path}limit={limit}&cursor={cursor}")
    expect page.int_at("items.size") <= limit
    for i in 0..page.int_at("items.size") { items.push(page.json_at("items.{i}")) }
    if page.json_at("next") == "null" { return items }
    cursor = page.text_at("next")
  }

  panic("the pages never end")
}

// The lists of rolls and faults skip rows: R1 is cut, Q is another loom's, and S has half the
// faults.
test "paging through a list gives each of its items once" {
  with_server(() => {
    mill = open_mill()
    finished_cloth(mill, "C1", "R1")
    finished_cloth(Mill { ..mill, loom: loom_with_key(mill.manager, "L2") }, "C2", "Q")
    _ = mill.inspector.post("/rolls/R1/cut", cut_at(100, "A", "S"))
    for at in [0, 200, 1, 201] {
      _ = mill.inspector.post("/rolls/R1/faults", fault_at("slub", at, 1))
      _ = mill.loom.post("/cloths/C1/tags", tag_at("T{at}", at % 2))
      _ = mill.loom.post(
        "/cloths/C1/events",
        json.object().put("kind", "stop").put("at_mm", at % 2).finish(),
      )
    }

    for (path, count) in [
      ("/people?", 3),
      ("/looms?", 2),
      ("/cloths?", 2),
      ("/cloths/C1/events?", 4),
      ("/cloths/C1/tags?", 4),
      ("/cloths/C1/rolls?", 2),
      ("/rolls/S/faults?", 2),
      ("/reports/rolls?", 3),
      ("/reports/rolls?loom=L1&", 2),
      ("/reports/looms?", 2),
    ] {
      whole = items_in_pages_of(200, mill.manager, path)
      expect whole.size == count and items_in_pages_of(1, mill.manager, path) == whole
    }
  })
}

// Each list, and the filters that README.md gives it.
const lists: List<(Text, List<Text>)> = [
  ("/people", []),
  ("/looms", []),
  ("/cloths", []),
  ("/cloths/C1/events", []),
  ("/cloths/C1/tags", []),
  ("/cloths/C1/rolls", []),
  ("/rolls/R1/faults", []),
  ("/reports/rolls", ["loom"]),
  ("/reports/looms", ["from", "before"]),
]

const likely_names: List<Text> = [
  "cursor", "limit", "loom", "from", "before", "id", "Limit", "loom[]",
]

type QueryName = Text where 1 <= it.size <= 40

test "each list takes just its own query names, and says which other it was sent" (
  drawn: QueryName,
) {
  with_server(() => {
    mill = open_mill()
    finished_cloth(mill, "C1", "R1")
    for (path, filters) in lists {
      for name in likely_names + [drawn] {
        sent = name.percent_encode()
        if name is "cursor" | "limit" or filters.has(name) {
          value = if name == "limit" { "5" } else { "" }
          expect mill.manager.get("{path}?{sent}={value}").status() == 200
          continue
        }

        for query in [sent, "{sent}=", "limit=5&{sent}=L1", "{sent}=L1&cursor="] {
          reply = mill.manager.get("{path}?{query}")
          expect reply.status() == 400 and reply.text_at("error") == "bad_request"
          expect reply.text_at("message").contains(name)
        }
      }
    }
  })
}

test "a filter is applied or refused, however it's written" {
  with_server(() => {
    mill = open_mill()
    finished_cloth(mill, "C1", "R1")
    for query in ["%6Coom=L2", "&&loom=L2&"] {
      expect mill.manager.get("/reports/rolls?{query}").int_at("items.size") == 0
    }

    for query in [
      "loom=L1&loom=L2", "limit=5;loom=L2", "?loom=L2", "+loom=L2", "loom%3DL2", "=L2",
    ] {
      expect mill.manager.get("/reports/rolls?{query}").status() == 400
    }
  })
}

test "a mistyped filter is refused, and doesn't give the totals for all time" {
  with_server(() => {
    mill = open_mill()
    faulty_roll(mill)
    for (path, name) in [
      ("/reports/looms?to=2020-01-01T00:00:00Z", "to"),
      ("/reports/rolls?lom=L1", "lom"),
      ("/cloths?loom=L1", "loom"),
    ] {
      reply = mill.manager.get(path)
      expect reply.status() == 400 and reply.text_at("error") == "bad_request"
      expect reply.text_at("message").starts_with("{name}: ")
    }

    for path in ["/reports/looms?before=2020-01-01T00:00:00Z&limit=5", "/reports/rolls?loom=L1"] {
      expect mill.manager.get(path).status() == 200
    }
  })
}
