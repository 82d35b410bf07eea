// What the scenes in this folder share: the server, its callers, and their requests. A scene runs
// the real server on a simulated network, disk and clock.
import csv
import json { Json }
import time
import server/scenarios { Reply, TestClient, as_user, checkpoint }
import /src/correlation { Correlation }
import /src/main

pub const tokens: List<Text> = [
  "GROWER_TOKENS=ann:ann-0123456789abcdef",
  "SENSOR_TOKENS=probe:probe-0123456789abcdef",
]

pub fn with_server(scene: fn()) { scenarios.run(main.main, settings: tokens, scene) }

pub fn client(name: Str) -> TestClient {
  as_user(name).with_header("authorization", "Bearer {name}-0123456789abcdef")
}

pub fn grower() -> TestClient { client("ann") }
pub fn sensor() -> TestClient { client("probe") }

// Every scene counts its times in minutes after 09:00 on 2027-01-07.
pub fn minute(count: Int) -> Moment {
  (time.parse("2027-01-07T09:00:00Z") else panic("that's a time")) + 1m * count
}

pub data Sent is Json { at: Moment, humidity: Int }

// A reading for each minute, from `first_minute` on.
pub fn each_minute(first_minute: Int, values: [Int]) -> List<Sent> {
  List.filled_by(values.size, i => Sent { at: minute(first_minute + i), humidity: values[i] })
}

pub fn post_series(zone: Str, first_minute: Int, values: [Int]) -> Reply {
  sent = each_minute(first_minute, values)
  sensor().post("/zones/{zone}/readings", json.object().put("readings", sent).finish())
}

pub fn post_from(zone: Str, name: Str, sent: [Sent]) -> Reply {
  batch = json.object().put("sensor", name).put("readings", sent).finish()
  sensor().post("/zones/{zone}/readings", batch)
}

// One reading, with its time just as it's written here.
pub fn post_at(zone: Str, at: Str) -> Reply {
  sensor().post("/zones/{zone}/readings", "\{\"readings\":[\{\"at\":\"{at}\",\"humidity\":50}]}")
}

pub fn post_pair(first_minute: Int, a: [Int], b: [Int]) {
  expect post_series("a", first_minute, a).status() == 200
  expect post_series("b", first_minute, b).status() == 200
}

pub fn get_series(zone: Str, from: Int, to: Int, more: Str = "") -> Reply {
  grower().get("/zones/{zone}/readings?from={minute(from)}&to={minute(to)}{more}")
}

pub fn connect(first: Str, second: Str) {
  expect grower().put("/neighbors/{first}/{second}", "").status() == 204
}

pub fn retune(body: Str) { expect grower().patch("/settings", body).status() == 200 }

pub fn put_clock(zone: Str, name: Str, body: Str) -> Reply {
  grower().put("/zones/{zone}/sensors/{name}/clock", body)
}

pub fn put_offset(zone: Str, name: Str, seconds: Int) -> Reply {
  put_clock(zone, name, json.object().put("offset_seconds", seconds).finish())
}

pub fn set_offset(zone: Str, name: Str, seconds: Int) {
  expect put_offset(zone, name, seconds).status() == 204
}

pub fn listed_clocks() -> List<Text> {
  items_of(grower().get("/clocks"), "clocks", ["zone", "sensor", "offset_seconds"])
}

pub fn ignored_path(zone: Str, name: Str) -> Text { "/zones/{zone}/sensors/{name}/ignored" }
pub fn put_ignored(zone: Str, name: Str) -> Reply { grower().put(ignored_path(zone, name), "") }

pub fn ignore(zone: Str, name: Str) { expect put_ignored(zone, name).status() == 204 }

pub fn window_at(count: Int) -> Reply { grower().get("/windows/{minute(count)}") }

// What a window says of one pair, and the likely sources that it names.
pub data Verdict {
  lag: Int?,
  leader: Text?,
  correlations: List<Correlation?>,  // at that lag, at lag 0, and in reverse
  clear: Bool,
  sources: List<Text>,
}

// Reads the window of 09:00, in one request.
pub fn verdict(pair: Int = 0) -> Verdict {
  answer = window_at(0)
  Verdict {
    lag: json.decode<Int?>(answer.json_at("pairs.{pair}.lag_steps")),
    leader: json.decode<Text?>(answer.json_at("pairs.{pair}.leader")),
    correlations: ["correlation", "zero_lag_correlation", "reverse_correlation"].map(
      field => json.decode<Correlation?>(answer.json_at("pairs.{pair}.{field}"))
    ),
    clear: json.decode<Bool>(answer.json_at("pairs.{pair}.clear")),
    sources: json.decode<List<Text>>(answer.json_at("likely_sources")),
  }
}

pub fn revisions() -> List<Int> { [0, 12].map(start => window_at(start).int_at("revision")) }

pub fn is_worked_out(count: Int) -> Bool {
  since = checkpoint()
  expect window_at(count).status() == 200
  since.was_logged("working out a window")
}

pub fn last_revision() -> Text { grower().get("/changes").json_at("revision") }
pub fn changes_after(revision: Str) -> Reply { grower().get("/changes?after={revision}") }

pub fn starts_in(changes: Reply) -> List<Text> {
  List.filled_by(changes.int_at("windows.size"), i => changes.text_at("windows.{i}.start"))
}

pub fn export(first: Str, second: Str, from: Int, to: Int) -> Reply {
  grower().get("/neighbors/{first}/{second}/lags.csv?from={minute(from)}&to={minute(to)}")
}

// The sheet's rows, without the quotes that the writer may put around any cell.
pub fn rows_of(sheet: Reply) -> List<Text> { csv.rows(sheet.body, ',').map(row => row.join(",")) }

pub fn report(from: Int, to: Int) -> Reply {
  grower().get("/sources?from={minute(from)}&to={minute(to)}")
}

pub fn zones_in(reply: Reply) -> List<Text> {
  items_of(reply, "zones", ["zone", "source_windows", "led_windows"])
}

pub fn pairs_in(reply: Reply) -> List<Text> {
  fields = ["first", "second", "first_led", "second_led", "unjudged", "typical_lag_seconds"]
  items_of(reply, "pairs", fields)
}

// The items of a list in a reply, each as these fields with spaces between.
pub fn items_of(reply: Reply, list: Str, fields: [Str]) -> List<Text> {
  List.filled_by(reply.int_at("{list}.size"), i => {
    fields.map(field => reply.json_at("{list}.{i}.{field}").replace(`"`, "")).join(" ")
  })
}
