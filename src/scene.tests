// Steps for the tests that run the real server beside an empty database. The network and the clock
// are simulated, and the clock starts on 2027-03-01.
import json
import keys { FakeKeys }
import sql
import server/db { Schema }
import server/scenarios { Reply, TestClient, as_user }
import server/test_db
import ./database
import ./main
import ./samples

const admin_token: Str = "the first officer's token for tests"

// The test database accepts any client, so its password is empty.
pub fn fake_keys() -> FakeKeys {
  FakeKeys.with_keys([("DATABASE_URL", "".bytes), ("ADMIN_TOKEN", admin_token.bytes)])
}

pub fn with_server(scene: fn()) { test_db.run(main.main, database.Migrations.steps, scene) }

pub fn with_token(name: Str, token: Str) -> TestClient {
  as_user(name).with_header("authorization", "Bearer {token}")
}

// The first officer is account 1, so those that a test adds are numbered from 2.
pub fn officer() -> TestClient { with_token("first officer", admin_token) }

pub fn add_account(name: Str, role: Str) -> TestClient {
  body = json.object().put("name", name).put("role", role).finish()
  id = officer().post("/accounts", body).int_at("id")
  with_token(name, officer().post("/accounts/{id}/token", "").text_at("token"))
}

pub fn set_licence(account_id: Int, expires_on: Str) -> Reply {
  licence = json.object().put("number", "PLA-{account_id}").put("expires_on", expires_on)
  officer().put("/accounts/{account_id}/licence", licence.finish())
}

pub fn add_searcher(name: Str) -> TestClient {
  searcher = add_account(name, "searcher")
  expect set_licence(searcher.get("/me").int_at("id"), "2029-12-31").status() == 204
  searcher
}

pub fn attribution(materials: [Str], earliest_year: Int, latest_year: Int) -> json.Writer {
  json.object()
    .put("materials", materials)
    .put("earliest_year", earliest_year)
    .put("latest_year", latest_year)
}

// The body that records a fragment with a private find spot.
pub fn fragment(
  materials: [Str] = ["stoneware"],
  earliest_year: Int = 1550,
  latest_year: Int = 1700,
  edge_count: Int = 4,
) -> Text {
  json
    .object()
    .object("attribution", attribution(materials, earliest_year, latest_year))
    .put("edge_count", edge_count)
    .object("find_spot", json.object().put("place", "Queenhithe"))
    .finish()
}

pub fn record(
  searcher: TestClient,
  materials: [Str] = ["stoneware"],
  earliest_year: Int = 1550,
  latest_year: Int = 1700,
  edge_count: Int = 4,
) -> Int {
  body = fragment(materials, earliest_year, latest_year, edge_count)
  searcher.post("/fragments", body).int_at("id")
}

// The body that gives a fragment this attribution, and the description "new".
pub fn correction(earliest_year: Int, latest_year: Int, materials: [Str] = ["stoneware"]) -> Text {
  json.object()
    .put("description", "new")
    .object("attribution", attribution(materials, earliest_year, latest_year))
    .finish()
}

// Returns Ann, who holds fragments 1 and 3, and Bo, who holds 2. Any of them could be joined, since
// 3 is of 1600 to 1650 and the others are of 1550 to 1700.
pub fn record_matching_stoneware() -> (TestClient, TestClient) {
  (ann, bo) = (add_searcher("ann"), add_searcher("bo"))
  for holder in [ann, bo] { _ = record(holder) }
  _ = record(ann, ["stoneware"], 1600, 1650)
  (ann, bo)
}

// The ids on one page of a list.
pub fn ids(page: Reply, field: Str = "id") -> List<Int> {
  List.filled_by(page.int_at("items.size"), at => page.int_at("items.{at}.{field}"))
}

// Every page of a list.
pub fn pages(client: TestClient, path: Str) -> List<Reply> {
  separator = if path.has('?') { "&" } else { "?" }
  var replies: List<Reply> = [client.get(path)]
  while json.parse(replies[replies.size - 1].body).at("next").opt_text() is some(next) {
    replies.push(client.get("{path}{separator}after={next}"))
  }

  replies
}

// The ids on all the pages of a list.
pub fn all_ids(client: TestClient, path: Str, field: Str = "id") -> List<Int> {
  pages(client, path).flat_map(page => ids(page, field))
}

// Two fields of each item, from all the pages of a list.
pub fn all_pairs(client: TestClient, path: Str, first: Str, second: Str) -> List<(Int, Int)> {
  pages(client, path).flat_map(page => {
    (firsts, seconds) = (ids(page, first), ids(page, second))
    List.filled_by(firsts.size, at => (firsts[at], seconds[at]))
  })
}

pub fn candidates_path(edge: (Int, Int)) -> Text { "/fragments/{edge.0}/edges/{edge.1}/candidates" }

// The candidates on all the pages, as in "2/1 3/2".
pub fn offered(client: TestClient, edge: (Int, Int), query: Str = "") -> Text {
  edges = all_pairs(client, "{candidates_path(edge)}?{query}", "fragment_id", "edge")
  edges.map(((fragment_id, number)) => "{fragment_id}/{number}").join(" ")
}

// If `is_public` is none it isn't sent, which tries the server's default.
pub fn set_spot(holder: TestClient, id: Int, place: Str, is_public: Bool? = none) -> Reply {
  var spot = json.object().put("place", place)
  if is_public is some(sent) { spot = spot.put("is_public", sent) }
  holder.put("/fragments/{id}/find_spot", spot.finish())
}

// Each side is a fragment's id and an edge's number.
pub fn propose(searcher: TestClient, first: (Int, Int), second: (Int, Int)) -> Reply {
  searcher.post("/fits", json.encode(samples.joint(first, second)))
}

pub fn measure(client: TestClient, edge: (Int, Int), length_mm: Int, thickness_mm: Int) -> Reply {
  body = json.object().put("length_mm", length_mm).put("thickness_mm", thickness_mm)
  client.put("/fragments/{edge.0}/edges/{edge.1}", body.finish())
}

pub fn confirm(fit_id: Int) -> Reply { officer().post("/fits/{fit_id}/confirm", "") }

// Proposes a fit and has it confirmed. Returns its id.
pub fn join(searcher: TestClient, first: (Int, Int), second: (Int, Int)) -> Int {
  confirm(propose(searcher, first, second).int_at("id")).int_at("id")
}

// The object that each fragment is in, in the order that they were recorded.
pub fn object_ids() -> List<Int> { ids(officer().get("/fragments"), "object_id") }

pub fn withdraw(client: TestClient, fit_id: Int) -> Reply {
  client.post("/fits/{fit_id}/withdraw", "")
}

// Sends a statement straight to the database, round the server's own checks.
pub fn execute(statement: sql.Statement) {
  with db.Pool = db.new_pool(), db.Db = test_db.of_scene() { _ = db.execute(statement) }
}

pub fn is_refused_by(rule: Str, statement: sql.Statement) -> Bool {
  execute(statement) catch e { return e.operator_message().contains(rule) }
  false
}

// Divides a number of rows among statements that are each well within the test database's timeout.
pub fn batches(rows: Size) -> List<Int> {
  size = 2500
  List.filled_by(rows.ceil_div(size), at => min(size, rows - at * size))
}
