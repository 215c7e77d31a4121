// Tests of the whole server, with generated stock, filters and requests.
import sql
import server/access_test { Customer }
import server/request_search
import server/scenarios { TestClient, anonymous, as_user }
import server/test_db
import server/two_worlds
import ./samples { Drawn, SampleDate, SampleTenths, is_match, stock_of }
import ./shop {
  NewTire, axle_ids, car_ids, found_ids, hire, logged_in, mark, partner_of, propose, stock_tire,
  with_server,
}
import ./tire { Millimetres, Tire }

with scenarios

test "staff see the stock, and strangers don't" {
  with_server(() => {
    expect logged_in("dealer").get("/tires").int_at("items.size") == 0
    expect anonymous().get("/tires").status() == 401
  })
}

// ## Filters, against a plain model

type Condition = tread_at_least(SampleTenths) | made_since(SampleDate) | is_wide | is_marked

data Term { condition: Condition, is_negated: Bool }

fn Term.text(self) -> Text {
  condition = match @condition {
    :tread_at_least(tenths) => "tread_mm >= {Millimetres.units(tenths)}"
    :made_since(date) => "date_code >= \"{samples.dates[date]}\""
    :is_wide => "size = \"225/45 r17\""
    :is_marked => "for_partners"
  }

  if @is_negated { "not {condition}" } else { condition }
}

fn Term.passes(self, one: Tire) -> Bool {
  holds = match @condition {
    :tread_at_least(tenths) => one.tread_mm.units >= tenths
    :made_since(date) => {
      since = samples.sample(0, 0, samples.dates[date]).date_code
      (one.date_code.year, one.date_code.week) >= (since.year, since.week)
    }
    :is_wide => one.size.spelling == "225/45R17"
    :is_marked => one.for_partners
  }

  holds != @is_negated
}

fn enter(dealer: TestClient, one: Tire) {
  tread_mm = shop.Hundredths.units(one.tread_mm.units * 10)
  new = NewTire { size: "{one.size}", tread_mm, date_code: "{one.date_code}" }
  expect stock_tire(dealer, new) == one.id.value
  if one.for_partners { expect mark(dealer, one.id.value).status() == 200 }
}

// Expects that the pairs match and use each of the allowed tires at most once. Returns the rest.
fn left_after(pairs: [(Int, Int)], allowed: [Tire]) -> List<Tire> {
  var left = copy allowed
  for (a, b) in pairs {
    pair = left.filter(one => one.id.value == a or one.id.value == b)
    expect pair.size == 2 and is_match(pair[0], pair[1])
    left.retain(one => not pair.has(one))
  }

  left
}

fn expect_answers(client: TestClient, filter: Str, allowed: [Tire]) {
  expect found_ids(shop.search(client, filter)) == allowed.map(one => one.id.value)

  left = left_after(axle_ids(propose(client, "axles", filter)), allowed)
  expect not left.any(a => left.any(b => is_match(a, b)))

  cars = car_ids(propose(client, "cars", filter))
  _ = left_after(cars.flat_map(((front, rear)) => [front, rear]), allowed)
}

test "sets are made of just the tires that pass the filter and that the caller may see" (
  drawn: [(Drawn, Bool); 12],
  terms: [Term; 3],
) {
  set_time_limit(5m)
  var stock = stock_of(drawn.map(((tire, _)) => tire))
  for i, (_, is_marked) in drawn { stock[i].for_partners = is_marked }

  [a, b, c] = terms
  filter = "{a.text()} or {b.text()} and {c.text()}"
  passing = stock.filter(one => a.passes(one) or (b.passes(one) and c.passes(one)))

  with_server(() => {
    dealer = logged_in("dealer")
    for one in stock { enter(dealer, one) }
    expect_answers(dealer, filter, passing)
    expect_answers(partner_of(dealer), filter, passing.filter(one => one.for_partners))
  })
}

// ## Every route, including those that are added later

test "an unmarked tire changes nothing that a partner is sent" {
  set_time_limit(5m)
  two_worlds.run(with_server, worlds => {
    dealer = logged_in("dealer")
    partner = partner_of(dealer)
    for _ in 0..3 { _ = mark(dealer, stock_tire(dealer)) }
    _ = worlds.secretly(
      owner: dealer,
      outsiders: [partner, anonymous()],
      () => shop.post_tire(dealer),
    )
    worlds.also_get(["/tires?limit=3", "/tires?filter=not%20for_partners", "/tires?sort=-id"])
  })
}

test "a partner can't tell a tire that has lost its mark from one that's been sold" {
  set_time_limit(5m)
  two_worlds.run(with_server, worlds => {
    dealer = logged_in("dealer")
    partner = partner_of(dealer)

    // Tire 2 ends the first page, is the closest match for tire 1, and would complete a car.
    treads: List<shop.Hundredths> = [7, 6.9, 6, 5]
    for tread_mm in treads { _ = mark(dealer, stock_tire(dealer, NewTire { tread_mm })) }
    pages = ["-tread_mm", "brand,rack"].map(sort => {
      first = "/tires?sort={sort}&limit=2"
      "{first}&after={partner.get(first).text_at("next")}"
    })

    _ = worlds.secretly_either(
      owner: dealer,
      outsiders: [partner, anonymous()],
      () => mark(dealer, 2, false),
      () => dealer.delete("/tires/2"),
    )
    worlds.also_get(pages)
    worlds.also_get(["/tires/2", "/tires?limit=3", "/proposals/axles?filter=id%3C3"])
  })
}

// Staff may sell a marked tire, so no query of the tires themselves would stay the same for them.
// This logs each write of a mark instead, even if the tire that's tried has that mark already.
const log_marks: Sql = """
  create table mark_write (tire_id bigint not null);
  create function log_mark_write() returns trigger language plpgsql as $$
    begin insert into mark_write values (new.id); return null; end $$;
  create trigger added_with_mark after insert on tire for each row
    when (new.for_partners) execute function log_mark_write();
  create trigger mark_set after update of id, for_partners on tire for each row
    execute function log_mark_write()
  """

fn with_marks_logged(scene: fn()) { shop.with_server_after([log_marks], scene) }

fn set_up_partner(name: Str) -> Customer {
  dealer = logged_in("dealer")
  hired = hire(dealer, "{name}-clerk")
  clerk = as_user(hired.name).with_login(shop.set_password(hired, "only this clerk knows"))
  partner = partner_of(dealer, name)
  for _ in 0..4 { _ = mark(dealer, stock_tire(clerk)) }
  _ = stock_tire(clerk, NewTire { brand: "Kept back from {name}" })
  _ = partner.get(
    "/tires?filter=true&sort=id&after={partner.get("/tires?limit=1").text_at("next")}"
  )

  Customer {
    people: [partner],
    staff: [dealer, clerk],
    refused: [
      (partner, "POST PUT PATCH DELETE /* except /login"),
      (partner, "GET /* except /tires /tires/:id /proposals/* /healthz"),
      (clerk, "/partners/*"),
      (clerk, "/staff/*"),
    ],
    never_changes: [
      ([partner], "select * from tire"),
      ([partner, clerk], "select * from partner"),
      ([partner, clerk], "select * from mark_write"),
    ],
    never_sees: [([partner], "select brand from tire where not for_partners")],
  }
}

test "no route lets a partner change the stock or see an unmarked tire, or a clerk change a mark" {
  set_time_limit(5m)
  access_test.run(with_marks_logged, set_up_partner, [:shared("/*")], read_rows: test_db.rows)
}

test "no request gets a 500" (seed: request_search.Seed) {
  set_time_limit(5m)
  request_search.run(with_server, seed, set_up_partner, requests: 300)
}
