// Helpers for tests that run the real server beside an empty database, on a simulated network. The
// clock starts on 2027-03-01.
import json
import sql
import tasks
import server/db { Schema }
import server/scenarios { Reply, TestClient, anonymous, as_user }
import server/test_db
import ./database
import ./main

pub fn with_server(scene: fn()) { with_server_after([], scene) }

// The statements run after the migrations, and before the server starts.
pub fn with_server_after(statements: [Sql], scene: fn()) {
  run_server(database.Migrations.steps, statements, scene)
}

// The statements run on the tables as the first release had them, and the server then migrates
// those as it starts.
pub fn with_old_data(statements: [Sql], scene: fn()) {
  run_server(database.Migrations.steps[..8], statements, scene)
}

fn run_server(migrated: [db.Step], statements: [Sql], scene: fn()) {
  settings = ["DEALER_NAME=dealer", "DEALER_PASSWORD={password_of("dealer")}"]
  test_db.run(main.main, migrated, settings: settings, inserts: statements, scene)
}

// Adds this many unmarked tires, which all match.
pub fn identical_stock(count: Int) -> Sql {
  """
    insert into tire (size, brand, tread_mm, load_index, date_code, rack)
    select '225/45R17', 'Nokian', 6.5, 94, '2324', 'A1' from generate_series(1, {count})
    """
}

// Goes straight to the running scene's database, behind the server's back.
pub fn execute_directly(statement: sql.Statement) {
  with db.Pool = db.new_pool(), db.Db = test_db.of_scene() { _ = db.execute(statement) }
}

// Sends two requests at the same time, and returns their statuses. The test runs again for other
// orders of the server's tasks.
pub fn at_once(first: concurrent fn() -> Reply, second: concurrent fn() -> Reply) -> List<Int> {
  simulate(only: [], () => tasks.map_index(2, i => if i == 0 {
    first().status()
  } else {
    second().status()
  }))
}

pub fn password_of(name: Str) -> Text { "{name} has a long password" }

pub fn login_body(name: Str, password: Str) -> Text {
  json.object().put("name", name).put("password", password).finish()
}

pub fn logged_in(name: Str) -> TestClient {
  as_user(name).with_login(anonymous().post("/login", login_body(name, password_of(name))))
}

pub fn set_password(client: TestClient, new: Str) -> Reply {
  change = json.object().put("password", password_of(client.name)).put("new_password", new)
  client.post("/password", change.finish())
}

pub fn hire(dealer: TestClient, name: Str) -> TestClient {
  expect dealer.post("/staff", login_body(name, password_of(name))).status() == 201
  logged_in(name)
}

pub type Hundredths = Decimal(2)

// A tire as a client would send it, so any field may be wrong.
pub data NewTire {
  size: Text = "225/45R17",
  brand: Text = "Nokian",
  tread_mm: Hundredths = 6.5,
  load_index: Int = 94,
  date_code: Text = "2324",
  rack: Text = "A1",
}

pub NewTire is json.Json

pub fn post_tire(staff: TestClient, new: NewTire = NewTire {}) -> Reply {
  staff.post("/tires", json.encode(new))
}

pub fn stock_tire(staff: TestClient, new: NewTire = NewTire {}) -> Int {
  post_tire(staff, new).int_at("id")
}

pub fn dealer_with(stock: [NewTire]) -> TestClient {
  dealer = logged_in("dealer")
  for new in stock { _ = stock_tire(dealer, new) }
  dealer
}

// A small stock in which each of the six fields varies.
pub fn stocked_dealer() -> TestClient {
  dealer_with([
    NewTire { tread_mm: 5, date_code: "5219", brand: "Michelin" },
    NewTire { tread_mm: 4.9, date_code: "0124", load_index: 91 },
    NewTire { tread_mm: 10, date_code: "3023", rack: "B2" },
    NewTire { tread_mm: 7, date_code: "0224", size: "205/55R16" },
  ])
}

pub fn mark(client: TestClient, id: Int, for_partners: Bool = true) -> Reply {
  client.put("/tires/{id}/for-partners", json.object().put("for_partners", for_partners).finish())
}

pub fn search(client: TestClient, filter: Str, sort: Str = "") -> Reply {
  client.get("/tires?filter={filter.percent_encode()}&sort={sort}")
}

pub fn found_ids(page: Reply) -> List<Int> {
  List.filled_by(Size(page.int_at("items.size")), i => page.int_at("items.{i}.id"))
}

// `kind` is "axles" or "cars".
pub fn propose(client: TestClient, kind: Str, filter: Str = "", same: Str? = none) -> Reply {
  also = if same is some(fields) { "&same={fields.percent_encode()}" } else { "" }
  client.get("/proposals/{kind}?filter={filter.percent_encode()}{also}")
}

// The reply of each route that takes a filter.
pub fn search_and_proposals(client: TestClient, filter: Str) -> List<Reply> {
  [search(client, filter), propose(client, "axles", filter), propose(client, "cars", filter)]
}

pub fn axle_ids(proposal: Reply) -> List<(Int, Int)> {
  List.filled_by(Size(proposal.int_at("sets.size")), i => ids_at(proposal, "sets.{i}"))
}

// Each car's front axle, and then its rear one.
pub fn car_ids(proposal: Reply) -> List<((Int, Int), (Int, Int))> {
  List.filled_by(Size(proposal.int_at("sets.size")), i => {
    (ids_at(proposal, "sets.{i}.front"), ids_at(proposal, "sets.{i}.rear"))
  })
}

fn ids_at(proposal: Reply, axle_path: Str) -> (Int, Int) {
  expect proposal.int_at("{axle_path}.tires.size") == 2
  (proposal.int_at("{axle_path}.tires.0.id"), proposal.int_at("{axle_path}.tires.1.id"))
}

pub data NewHold { tires: List<Int>, note: Text? = none, seconds: Int? = none }
pub NewHold is json.Json

pub fn hold(client: TestClient, tires: [Int], note: Text? = none, seconds: Int? = none) -> Reply {
  client.post("/holds", json.encode(NewHold { tires, note, seconds }))
}

pub fn address_of(placed: Reply) -> Text { "/holds/{placed.int_at("id")}" }

pub fn sell(client: TestClient, placed: Reply) -> Reply {
  client.post("{address_of(placed)}/sell", "")
}

pub fn tire_ids(placed: Reply) -> List<Int> {
  List.filled_by(Size(placed.int_at("tires.size")), i => placed.int_at("tires.{i}.id"))
}

pub fn new_partner(dealer: TestClient, name: Str) -> Int {
  dealer.post("/partners", json.object().put("name", name).finish()).int_at("id")
}

pub fn request_key(client: TestClient, partner: Int, password: Str = "") -> Reply {
  typed = if password.is_empty() { password_of(client.name) } else { copy password }
  body = json.object().put("label", "the till").put("password", typed).finish()
  client.post("/partners/{partner}/keys", body)
}

pub fn with_key(issued: Reply) -> TestClient {
  as_user("partner").with_header("authorization", "Bearer {issued.text_at("key")}")
}

pub fn partner_of(dealer: TestClient, name: Str = "North") -> TestClient {
  with_key(request_key(dealer, new_partner(dealer, name)))
}
