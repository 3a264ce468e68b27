import server/scenarios
import ./scenes { loom_with_key, Mill, open_mill, with_server }

with scenarios

test "a loom starts a cloth, and later says how long it is" {
  with_server(() => {
    Mill { inspector, loom, .. } = open_mill()
    expect loom.post("/cloths", `{"id":"C1"}`).json_at("woven_mm") == "null"
    expect loom.post("/cloths", `{"id":"C1"}`).status() == 409
    expect loom.put("/cloths/C1/woven", `{"woven_mm":0}`).status() == 400
    expect loom.put("/cloths/C1/woven", `{"woven_mm":100000}`).status() == 200
    expect inspector.get("/cloths/C1").int_at("woven_mm") == 100_000
    expect inspector.get("/cloths").text_at("items.0.loom") == "L1"
  })
}

test "nobody else writes about a loom's cloth" {
  with_server(() => {
    Mill { manager, loom, .. } = open_mill()
    other = loom_with_key(manager, "L2")
    _ = loom.post("/cloths", `{"id":"C1"}`)
    expect other.put("/cloths/C1/woven", `{"woven_mm":5}`).status() == 404
    expect manager.put("/cloths/C1/woven", `{"woven_mm":5}`).status() == 401
  })
}
