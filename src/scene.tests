// Helpers for tests that run the real server beside an empty database, on a simulated network and
// clock.
import json
import keys { FakeKeys }
import server/db { Schema }
import server/scenarios { Reply, TestClient, as_user, wait }
import server/test_db
import ./database
import ./main as service

const admin_token: Str = "the integrator's token for tests"

// The test database accepts any client, so its password is empty.
pub fn test_keys() -> FakeKeys {
  FakeKeys.with_keys([("DATABASE_URL", "".bytes), ("ADMIN_TOKEN", admin_token.bytes)])
}

pub fn with_server(scene: fn()) { test_db.run(service.main, database.Migrations.steps, scene) }

pub fn with_token(name: Str, token: Str) -> TestClient {
  as_user(name).with_header("authorization", "Bearer {token}")
}

pub fn integrator() -> TestClient { with_token("integrator", admin_token) }

// Returns the account's id, and a client that's signed in to it.
pub fn add_account(factory_id: Int, name: Str, role: Str) -> (Int, TestClient) {
  body = json.object().put("factory_id", factory_id).put("name", name).put("role", role).finish()
  id = integrator().post("/accounts", body).int_at("id")
  (id, with_token(name, integrator().post("/accounts/{id}/token", "").text_at("token")))
}

// A factory with one account in each role.
pub data TestFactory {
  id: Int,
  path: Text,
  engineer: TestClient,
  operator: TestClient,
  supplier: TestClient,
  supplier_id: Int,
}

pub fn add_factory(name: Str = "North") -> TestFactory {
  id = integrator().post("/factories", json.object().put("name", name).finish()).int_at("id")
  staff_factory(id, name)
}

pub fn staff_factory(id: Int, name: Str) -> TestFactory {
  (_, engineer) = add_account(id, "{name} engineer", "engineer")
  (_, operator) = add_account(id, "{name} operator", "operator")
  (supplier_id, supplier) = add_account(id, "{name} supplier", "supplier")
  TestFactory { id, path: "/factories/{id}", engineer, operator, supplier, supplier_id }
}

pub const weekdays: Str = `{"days":["mon","tue","wed","thu","fri"],"from":"06:00","to":"22:00"}`

// `shifts` is the JSON of one shift, or of several with commas between them.
pub fn calendar_json(shifts: Str = weekdays, time_zone: Str = "UTC", name: Str = "Days") -> Text {
  "\{\"name\":\"{name}\",\"time_zone\":\"{time_zone}\",\"shifts\":[{shifts}]}"
}

// Returns the calendar's id.
pub fn TestFactory.add_calendar(self, body: Str = calendar_json()) -> Int {
  @engineer.post("{@path}/calendars", body).int_at("id")
}

pub data TestLoop { factory: TestFactory, id: Int, path: Text }

// The loop has 50 parts in a bin, and the factory's supplier refills them.
pub fn TestFactory.add_loop(self, part: Str = "bolts") -> TestLoop {
  body = json.object()
    .put("part", part)
    .put("station", "Press 1")
    .put("parts_per_bin", 50)
    .put("supplier_id", @supplier_id)
    .finish()
  id = @engineer.post("{@path}/loops", body).int_at("id")
  TestLoop { factory: self, id, path: "{@path}/loops/{id}" }
}

pub fn TestLoop.set(self, setting: Str, value: Int) -> Reply {
  @factory.engineer.patch(@path, json.object().put(setting, value).finish())
}

// Tests date their scans in minutes from a week before the scene begins.
pub fn minute(n: Int) -> Moment { Moment.from_seconds(1_803_286_800) + n * 1m }

pub const hour = 60
pub const now = 7 * 24 * hour  // The scene begins at 09:00 on a Monday.

// Waits until minute 0 was 200 hours ago, for a story that's longer than a week. Call it first.
pub fn skip_to_hour_200() { wait(minute(200 * hour) - minute(now)) }

pub fn TestLoop.add_card(self, code: Str, stage: Str = "delivered", since: Int = 0) -> Reply {
  body = json.object().put("code", code).put("stage", stage).put("since", minute(since)).finish()
  @factory.engineer.post("{@path}/cards", body)
}

// Reads a path under the factory's, as its engineer.
pub fn TestFactory.get(self, path: Str) -> Reply { @engineer.get("{@path}/{path}") }

// Returns one field of each item on a page.
pub fn column(page: Reply, field: Str) -> List<Text> {
  List.filled_by(page.int_at("items.size"), i => page.text_at("items.{i}.{field}"))
}

// Returns the codes of the cards that match a query.
pub fn TestFactory.cards(self, query: Str) -> List<Text> { column(@get("cards?{query}"), "code") }

// Returns the card's code for each refill that matches a query.
pub fn TestFactory.refilled(self, query: Str) -> List<Text> {
  column(@get("refills?{query}"), "card_code")
}

pub fn TestFactory.scan_as(self, client: TestClient, code: Str, stage: Str, at: Int) -> Reply {
  body = json.object().put("stage", stage).put("scanned_at", minute(at)).finish()
  client.post("{@path}/cards/{code}/scans", body)
}

pub fn TestFactory.scan(self, code: Str, stage: Str, at: Int) -> Reply {
  @scan_as(@operator, code, stage, at)
}

pub fn TestFactory.retire(self, code: Str) -> Reply {
  @engineer.post("{@path}/cards/{code}/retire", "")
}

pub fn TestLoop.recommendation(self, query: Str = "") -> Reply {
  @factory.engineer.get("{@path}/recommendation?{query}")
}

// Returns a recommendation's advice, as in "reduce 6 to 4".
pub fn summary(reply: Reply) -> Text {
  "{reply.text_at("action")} {reply.int_at("bins_in_use")} to {reply.int_at("recommended_bins")}"
}

// `numbers` are other fields of the reply, which also has to be first in the factory's list. While
// a replay waits for an overdue bin, no two replies have the same seconds, so use `summary` then.
pub fn TestLoop.expect_advice(self, advised: Str, numbers: [(Text, Int)] = [], query: Str = "") {
  reply = @recommendation(query)
  expect summary(reply) == advised
  for (field, number) in numbers { expect (field, reply.int_at(field)) == (field, number) }
  expect @factory.get("recommendations?{query}").json_at("items.0") == reply.body
}

pub fn TestLoop.reduce_as(self, client: TestClient, bins: Int) -> Reply {
  client.post("{@path}/reduce", json.object().put("bins", bins).finish())
}

pub fn TestLoop.reduce(self, bins: Int) -> Reply { @reduce_as(@factory.engineer, bins) }

// Returns a reduction's `retired` and `bins_in_use`.
pub fn reduced(reply: Reply) -> (List<Text>, Int) {
  expect reply.status() == 200
  (json.decode<List<Text>>(reply.json_at("retired")), reply.int_at("bins_in_use"))
}

// Scans a card, and expects that to move it.
pub fn TestFactory.move(self, code: Str, stage: Str, at: Int) {
  reply = @scan(code, stage, at)
  expect reply.text_at("outcome") == if stage == "emptied" { "ordered" } else { "moved" }
  expect reply.text_at("card.stage") == stage
}

// Takes a bin from the line and back again, with no scan as it's filled.
pub fn TestFactory.trip(self, code: Str, start: Int, minutes: Int) {
  @move(code, "emptied", start)
  @move(code, "collected", start + 1)
  @move(code, "delivered", start + minutes)
}

// The bin is filled and delivered at that time.
pub fn TestFactory.bring_back(self, code: Str, at: Int) {
  for stage in ["filled", "delivered"] { @move(code, stage, at) }
}

// The bin is emptied, and is back half an hour later.
pub fn TestFactory.quick_trip(self, code: Str, start: Int) {
  @move(code, "emptied", start)
  @bring_back(code, start + 30)
}

// The cards make quick trips in turn, an hour apart.
pub fn TestFactory.warm_up(self, codes: [Text], start: Int = hour, trips: Int = 12) {
  for i in 0..trips { @quick_trip(codes[i % codes.size], start + i * hour) }
}
