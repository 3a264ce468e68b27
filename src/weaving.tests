import tasks
import server/scenarios { move_clock, TestClient }
import ./scenes { loom_with_key, Mill, open_mill, tag_at, with_server }

with scenarios

test "a loom starts a cloth, and later says how long it is" {
  with_server(() => {
    Mill { inspector, loom, .. } = open_mill()
    expect loom.post("/cloths", `{"id":"C1"}`).json_at("woven_mm") == "null"
    expect loom.post("/cloths", `{"id":"C1"}`).status() == 409
    expect loom.put("/cloths/C1/woven", `{"woven_mm":0}`).status() == 400
    expect loom.put("/cloths/C1/woven", `{"woven_mm":100000}`).status() == 200
    expect inspector.get("/cloths/C1").int_at("woven_mm") == 100_000
    expect inspector.get("/cloths").text_at("items.0.loom") == "L1"
  })
}

test "nobody else writes about a loom's cloth" {
  with_server(() => {
    Mill { manager, loom, .. } = open_mill()
    other = loom_with_key(manager, "L2")
    _ = loom.post("/cloths", `{"id":"C1"}`)
    expect other.put("/cloths/C1/woven", `{"woven_mm":5}`).status() == 404
    expect other.post("/cloths/C1/events", `{"kind":"stop","at_mm":5}`).status() == 404
    expect manager.put("/cloths/C1/woven", `{"woven_mm":5}`).status() == 401
  })
}

test "events may come late, and are listed in the order that they were woven" {
  with_server(() => {
    Mill { inspector, loom, .. } = open_mill()
    _ = loom.post("/cloths", `{"id":"C1"}`)
    _ = loom.post("/cloths/C1/events", `{"kind":"stop","at_mm":900,"note":"weft break"}`)
    _ = loom.put("/cloths/C1/woven", `{"woven_mm":1000}`)
    expect loom.post("/cloths/C1/events", `{"kind":"yarn_change","at_mm":0}`).status() == 201
    expect loom.post("/cloths/C1/events", `{"kind":"stop","at_mm":1000}`).status() == 201
    expect loom.post("/cloths/C1/events", `{"kind":"stop","at_mm":1001}`).status() == 422

    events = inspector.get("/cloths/C1/events")
    expect [0, 1, 2].map(i => events.int_at("items.{i}.at_mm")) == [0, 900, 1000]
    expect events.text_at("items.1.note") == "weft break"
  })
}

test "a cloth can't end before an event, until a manager strikes that out" {
  with_server(() => {
    Mill { manager, inspector, loom } = open_mill()
    _ = loom.post("/cloths", `{"id":"C1"}`)
    _ = loom.post("/cloths/C1/events", `{"kind":"stop","at_mm":1000}`)
    wild = loom.post("/cloths/C1/events", `{"kind":"stop","at_mm":1001}`).text_at("id")
    expect loom.put("/cloths/C1/woven", `{"woven_mm":1000}`).status() == 409
    expect inspector.delete("/cloths/C1/events/{wild}").status() == 403
    expect manager.delete("/cloths/C1/events/{wild}").status() == 204
    expect loom.put("/cloths/C1/woven", `{"woven_mm":1000}`).status() == 200
  })
}

test "a length that's short of both an event and a tag is refused for the event first" {
  with_server(() => {
    Mill { manager, loom, .. } = open_mill()
    _ = loom.post("/cloths", `{"id":"C1"}`)
    stop = loom.post("/cloths/C1/events", `{"kind":"stop","at_mm":2000}`).text_at("id")
    _ = loom.post("/cloths/C1/tags", tag_at("T1", 3_000))
    first = loom.put("/cloths/C1/woven", `{"woven_mm":1000}`)
    expect first.status() == 409 and first.text_at("error") == "event_past_the_end"

    expect manager.delete("/cloths/C1/events/{stop}").status() == 204
    second = loom.put("/cloths/C1/woven", `{"woven_mm":1000}`)
    expect second.status() == 409 and second.text_at("error") == "tag_past_the_end"
  })
}

test "when a length and an event past it arrive together, only one is accepted" {
  with_server(() => {
    Mill { loom, .. } = open_mill()
    _ = loom.post("/cloths", `{"id":"C1"}`)
    statuses = simulate(
      only: [],
      () => tasks.all(
        () => loom.put("/cloths/C1/woven", `{"woven_mm":1000}`).status(),
        () => loom.post("/cloths/C1/events", `{"kind":"stop","at_mm":1001}`).status(),
      ),
    )

    expect statuses == (200, 422) or statuses == (409, 201)
  })
}

// The looms use the same idempotency key, as machines that count their requests would.
fn post_stop(loom: TestClient, cloth: Int) -> scenarios.Reply {
  loom.with_header("idempotency-key", "1")
    .post("/cloths/C{cloth}/events", `{"kind":"stop","at_mm":5}`)
}

test "whatever fails, each loom's acknowledged event is kept, and a retry doesn't post it twice" {
  set_time_limit(5m)
  with_server(() => {
    mill = open_mill()
    looms = [mill.loom, loom_with_key(mill.manager, "L2")]
    for i, loom in looms {
      _ = loom.post("/cloths", json.object().put("id", "C{i}").finish())
    }

    replies = simulate(() => tasks.map_index(2, i => post_stop(looms[i], i)))

    for i, reply in replies {
      saved = mill.inspector.get("/cloths/C{i}/events")
      if reply.end is :status(201) { expect saved.contains(reply.text_at("id")) }
      expect post_stop(looms[i], i).status() == 201
      expect mill.inspector.get("/cloths/C{i}/events").int_at("items.size") == 1
    }
  })
}

test "a retry doesn't post an event twice, though the loom has been given a new key" {
  with_server(() => {
    mill = open_mill()
    _ = mill.loom.post("/cloths", `{"id":"C0"}`)
    first = post_stop(mill.loom, 0)
    if each(false, true) { expect mill.manager.delete("/looms/L1/key").status() == 204 }

    expect post_stop(loom_with_key(mill.manager, "L1"), 0).text_at("id") == first.text_at("id")
    expect mill.inspector.get("/cloths/C0/events").int_at("items.size") == 1
  })
}

test "an idempotency key lasts for a day" {
  with_server(() => {
    Mill { inspector, loom, .. } = open_mill()
    _ = loom.post("/cloths", `{"id":"C0"}`)
    for (pause, events) in [(0h, 1), (23h, 1), (2h, 2)] {
      move_clock(pause)
      expect post_stop(loom, 0).status() == 201
      expect inspector.get("/cloths/C0/events").int_at("items.size") == events
    }
  })
}
