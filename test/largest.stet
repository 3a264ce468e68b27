// Fills one cloth to every quota on the built server, with its faults laid out to make the reports
// as slow and as large as they can be. Then it kills the server, and asks for those reports. Two
// more cloths have faults that lead the search for repeats into dead ends, one has two marks side
// by side, and the last has shrunk differently between each pair of its tags.
import exec
import json { Json }
import settings
import tasks
import web

const cloth_mm = 10_000_000
const password = "a long password"

// Starts the server, and waits until it says that it's ready.
fn start() -> exec.Child {
  program = settings.program("PROGRAM") else panic("PROGRAM isn't set")
  options = exec.Start {
    output: :pipe,
    env: [
      exec.Variable { name: "ADMIN_NAME", value: "admin" },
      exec.Variable { name: "ADMIN_PASSWORD", value: password },
    ],
    overrides: exec.any_environment(),
  }

  :started(server) = exec.start(program, options) else panic("the server didn't start")
  if Exec.stream(server, :output)?.next() is none { panic("the server didn't start") }
  server
}

fn with_json(method: Str, body: Str) -> web.Request {
  web.Request { method, body: :bytes("application/json", body) }
}

fn send(client: web.Client, method: Str, path: Url, body: Str) -> json.Doc {
  json.parse(client.request(path, with_json(method, body)).body)
}

fn expect_over_quota(client: web.Client, path: Url, body: Str) {
  :response(reply) = client.send(path, with_json("POST", body)) else panic("there was no reply")
  if reply.status != 409 or not reply.body.contains("too_many_") { panic("a quota was ignored") }
}

fn fault(at_mm: Int, length_mm: Int) -> Text {
  place = json.object().put("at_mm", at_mm).put("length_mm", length_mm)
  place.put("kind", "k".repeat(64)).put("extra_points", 1_000).put("note", "n".repeat(500)).finish()
}

fn event(i: Int) -> Text {
  kind = if i % 2 == 0 { "stop" } else { "yarn_change" }
  json.object().put("kind", kind).put("at_mm", i * 20).put("note", "n".repeat(500)).finish()
}

// Takes the next meter off the rest of the cloth.
fn cut(i: Int) -> Text {
  json.object().put("at_mm", 1_000).put("head", "meter-{i}").put("tail", "rest-{i + 1}").finish()
}

fn set_rollers(admin: web.Client, sizes: [Int]) {
  rollers = List.filled_by(sizes.size, i => {
    json.object().put("name", "{i}".pad_end(64, 'r')).put("circumference_mm", sizes[i]).finish()
  })

  _ = send(admin, "PUT", "/looms/L", "\{\"rollers\":[{rollers.join(",")}]}")
}

fn finish_cloth(
  admin: web.Client,
  loom: web.Client,
  cloth: Str,
  roll: Str,
  finished_mm: Int = cloth_mm,
) {
  _ = send(loom, "PUT", "/cloths/{cloth}/woven", json.object().put("woven_mm", cloth_mm).finish())
  finishing = json.object().put("finished_mm", finished_mm).put("roll", roll)
  _ = send(admin, "POST", "/cloths/{cloth}/finishing", finishing.put("winding", "forward").finish())
}

fn tag_label(i: Int) -> Text { "{i}".pad_end(64, 't') }
fn tag_woven_mm(i: Int) -> Int { 5_000 + i * 10_000 }

fn tag(i: Int, woven_mm: Int) -> Text {
  json.object().put("id", tag_label(i)).put("woven_mm", woven_mm).finish()
}

// Places the most tags allowed, 10 m apart, and finds them at these places on the roll.
fn find_tags(admin: web.Client, loom: web.Client, cloth: Str, roll: Str, places: [Int]) {
  _ = tasks.map_index(20, lane => {
    for i in lane..1_000 by 20 {
      _ = send(loom, "POST", "/cloths/{cloth}/tags", tag(i, tag_woven_mm(i)))
      reading = json.object().put("at_mm", places[i]).finish()
      _ = send(admin, "PUT", "/rolls/{roll}/tags/{tag_label(i)}", reading)
    }
  })

  expect_over_quota(loom, "/cloths/{cloth}/tags", tag(1_000, 0))
}

fn fill_cloth(admin: web.Client, loom: web.Client) {
  _ = send(loom, "POST", "/cloths", `{"id":"C"}`)
  _ = tasks.map_index(20, lane => {
    for i in lane..20_000 by 20 { _ = send(loom, "POST", "/cloths/C/events", event(i)) }
  })

  expect_over_quota(loom, "/cloths/C/events", event(0))
  finish_cloth(admin, loom, "C", "rest-0")
  find_tags(admin, loom, "C", "rest-0", List.filled_by(1_000, tag_woven_mm))

  // The quota of length is ten times this cloth, so the post that's refused is 1 mm over.
  for _ in 0..9 {
    _ = send(admin, "POST", "/rolls/rest-0/faults", fault(0, cloth_mm))
  }

  _ = send(admin, "POST", "/rolls/rest-0/faults", fault(0, 1))
  expect_over_quota(admin, "/rolls/rest-0/faults", fault(0, cloth_mm))

  // The rest are in four clusters, a turn apart, so each has 1,250 that it might follow.
  _ = tasks.map_index(20, lane => {
    for i in 10 + lane..5_000 by 20 {
      _ = send(admin, "POST", "/rolls/rest-0/faults", fault(i % 4 * 100_000 + i / 4, 2_000))
    }
  })

  expect_over_quota(admin, "/rolls/rest-0/faults", fault(0, 1))
  for i in 0..999 { _ = send(admin, "POST", "/rolls/rest-{i}/cut", cut(i)) }
  expect_over_quota(admin, "/rolls/rest-999/cut", cut(999))
}

fn timed_get(admin: web.Client, path: Url) -> json.Doc {
  began = Clock.monotonic()
  body = admin.request(path, web.Request { max_body: 100_000_000 }).body
  took = Clock.monotonic() - began
  Console.print("{Str(path)}: {body.size} bytes in {took}")
  if took > 10s { panic("a report took over 10 seconds") }
  json.parse(body)
}

// Adds a cloth that has a fault at each place, and returns how many repeats its report has.
fn repeats_among(admin: web.Client, loom: web.Client, cloth: Str, places: [Int]) -> Int {
  _ = send(loom, "POST", "/cloths", json.object().put("id", cloth).finish())
  finish_cloth(admin, loom, cloth, cloth)
  _ = tasks.map_index(20, lane => {
    for i in lane..places.size by 20 {
      _ = send(admin, "POST", "/rolls/{cloth}/faults", fault(places[i], 1))
    }
  })

  timed_get(admin, "/reports/rolls/{cloth}").at("repeats").decode<List<json.Tree>>().size
}

fn check_dead_ends(admin: web.Client, loom: web.Client) {
  // The second turn's faults are in pairs, at the edge of the tolerance. Taking a run through one
  // of a pair leaves the other with nothing to follow, though it looks the best for every later
  // run.
  set_rollers(admin, List.filled(20, 100_000))
  stairs = List.filled_by(800, i => i)
    + List.filled_by(1_600, i => 97_000 + i / 2)
    + List.filled(1_300, 196_000)
    + List.filled(1_300, 296_000)
  if repeats_among(admin, loom, "stairs", stairs) != 20 * 800 { panic("a repeat was missed") }

  // A larger roller's few marks lead into a long chain of a smaller one's, which its repeat may
  // share only one of.
  set_rollers(admin, [500] + List.filled(19, 1_000))
  chains = [0, 1_025, 2_050, 3_075, 5_125, 6_150, 7_175, 8_200]
    + List.filled_by(4_992, i => 4_100 + i * 500)
  if repeats_among(admin, loom, "chains", chains) != 20 { panic("a repeat was missed") }
}

// Two marks run side by side down the whole cloth, and the best fit keeps crossing between them.
fn check_close_marks(admin: web.Client, loom: web.Client) {
  set_rollers(admin, List.filled(20, 500))
  offsets = [0, 16, 0, 8, 7, 13, 0, 12]
  places = List.filled_by(5_000, i => i / 2 * 500 + offsets[i % 8])
  if repeats_among(admin, loom, "close", places) != 20 * 2 {
    panic("two marks weren't two repeats")
  }
}

data Placed is Json { woven_from_mm: Int }

// There's a fault at each tag, so they're evenly spaced only as woven.
fn check_uneven_cloth(admin: web.Client, loom: web.Client) {
  set_rollers(admin, [10_000])
  _ = send(loom, "POST", "/cloths", `{"id":"uneven"}`)
  finish_cloth(admin, loom, "uneven", "uneven", 9_000_000)
  places = List.filled_by(1_000, i => 4_500 + i * 9_000 + i * i % 991)
  find_tags(admin, loom, "uneven", "uneven", places)
  _ = tasks.map_index(20, lane => {
    for i in lane..places.size by 20 {
      _ = send(admin, "POST", "/rolls/uneven/faults", fault(places[i], 1))
    }
  })

  report = timed_get(admin, "/reports/rolls/uneven")
  if report.at("repeats").item(0).at("occurrences").int() != 1_000 { panic("a mark was missed") }
  woven = report.at("faults").decode<List<Placed>>().map(it => it.woven_from_mm)
  if woven != List.filled_by(1_000, tag_woven_mm) { panic("a tag isn't where it was woven") }
}

fn main() {
  url = settings.url("URL") else panic("URL isn't set")
  var server = start()
  var admin = web.Client { site: web.site(url) }, loom = web.Client { site: web.site(url) }
  login = json.object().put("name", "admin").put("password", password).finish()
  admin.auth = web.bearer_from_secret(send(admin, "POST", "/login", login).at("token").text(), url)

  set_rollers(admin, List.filled_by(20, i => 100_000 + i))
  loom.auth =
    web.bearer_from_secret(send(admin, "POST", "/looms/L/key", "\{}").at("key").text(), url)
  fill_cloth(admin, loom)

  _ = exec.stop(server, :kill, 0s)
  server = start()

  // Every meter of the cloth is at the cap of 4 points.
  report = timed_get(admin, "/reports/rolls/rest-0")
  if report.at("points").int() != 40_000 { panic("the roll has the wrong points") }
  if report.at("repeats").item(0).at("occurrences").int() != 4 { panic("the repeat was missed") }
  total = timed_get(admin, "/reports/looms").at("items").item(0).decode<json.Tree>()
  if total.at("faults").int() != 5_000 { panic("a fault was lost") }
  if total.at("points").int() != 40_000 { panic("the loom has the wrong points") }

  _ = timed_get(admin, "/reports/rolls?limit=200")
  _ = timed_get(admin, "/rolls/rest-0/faults?limit=200")
  _ = timed_get(admin, "/cloths/C/events?limit=200")
  _ = timed_get(admin, "/cloths/C/rolls?limit=200")
  _ = timed_get(admin, "/cloths/C/tags?limit=200")
  _ = timed_get(admin, "/cloths?limit=200")
  check_dead_ends(admin, loom)
  check_close_marks(admin, loom)
  check_uneven_cloth(admin, loom)

  if exec.stop(server, :term, 10s) is not :exited(0) { panic("the server didn't stop cleanly") }
}
