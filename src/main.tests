// Tests of the whole server, with generated stock, filters and requests.
import json
import sql
import server/access_test { Customer }
import server/request_search
import server/scenarios { TestClient, anonymous, as_user, becomes_true, set_peer, wait }
import server/test_db
import server/two_worlds
import ./plain_filters { Field, Filter, Pick }
import ./replies { AxleProposal, AxleView, CarProposal }
import ./samples { Drawn, is_match, stock_of, wear_apart }
import ./shop { NewTire, hire, logged_in, mark, partner_of, propose, stock_tire, with_server }
import ./tire { Tire }

with scenarios

test "staff see the stock, and strangers don't" {
  with_server(() => {
    expect logged_in("dealer").get("/tires").int_at("items.size") == 0
    expect anonymous().get("/tires").status() == 401
  })
}

// Asks as a monitor would, with no login.
fn expect_health_within_5s(status: Int) {
  began = Clock.monotonic()
  expect becomes_true(5s, () => anonymous().get("/healthz").status() == status)
  expect Clock.monotonic() - began <= 5s
}

test "the health check fails while the database is down or silent, and then passes again" {
  outage: scenarios.PeerResponse = each(:down, :stall)
  with_server(() => {
    expect anonymous().get("/healthz").status() == 200
    set_peer("sql", outage)
    expect_health_within_5s(503)
    wait(1m)
    expect anonymous().get("/healthz").status() == 503
    set_peer("sql", :ok)
    expect_health_within_5s(200)
  })
}

// ## Filters, against a plain model

fn enter(dealer: TestClient, one: Tire) {
  tread_mm = shop.Hundredths.units(one.tread_mm.units * 10)
  new = NewTire {
    size: "{one.size}",
    brand: one.brand,
    tread_mm,
    load_index: one.load_index,
    date_code: "{one.date_code}",
    rack: one.rack,
  }

  expect stock_tire(dealer, new) == one.id.value
  if one.for_partners { expect mark(dealer, one.id.value).status() == 200 }
  if one.held { expect shop.hold(dealer, [one.id.value]).status() == 201 }
}

data Described {
  drawn: Drawn,
  brand: Pick,
  load_index: Pick,
  rack: Pick,
  is_marked: Bool,
  holding: Pick,  // Only the last is held, so that enough tires are left to pair.
}

fn described_stock(described: [Described]) -> List<Tire> {
  var stock = stock_of(described.map(one => one.drawn))
  for i, one in described {
    stock[i].brand = plain_filters.brands[one.brand]
    stock[i].load_index = plain_filters.load_indexes[one.load_index]
    stock[i].rack = plain_filters.racks[one.rack]
    stock[i].for_partners = one.is_marked
    stock[i].held = one.holding == 5
  }

  stock
}

// Expects that the axles match, have true gaps, and use each of the allowed tires at most once.
// Returns the rest.
fn left_after(axles: [AxleView], allowed: [Tire]) -> List<Tire> {
  var left = copy allowed
  for axle in axles {
    expect axle.tires.size == 2 and axle.tires.all(one => left.has(one))
    expect is_match(axle.tires[0], axle.tires[1])
    expect axle.tread_gap_mm == wear_apart(axle.tires[0], axle.tires[1])
    left.retain(one => not axle.tires.has(one))
  }

  left
}

fn expect_answers(client: TestClient, filter: Str, allowed: [Tire]) {
  found = json.decode<db.Page<Tire>>(shop.search(client, filter).body)
  expect (filter, found.items) == (filter, allowed)

  free = allowed.filter(one => not one.held)
  axles = json.decode<AxleProposal>(propose(client, "axles", filter).body).sets
  left = left_after(axles, free)
  expect not left.any(a => left.any(b => is_match(a, b)))

  cars = json.decode<CarProposal>(propose(client, "cars", filter).body).sets
  spare = left_after(cars.flat_map(car => [car.front, car.rear]), free)
  expect samples.closest_gap_on_a_car(spare) is none
}

// Each case is a filter, and the tires that pass it.
fn expect_all_answers(stock: [Tire], cases: [(Text, List<Tire>)], refused: [Text] = []) {
  with_server(() => {
    dealer = logged_in("dealer")
    partner = partner_of(dealer)
    for one in stock { enter(dealer, one) }
    for (filter, passing) in cases {
      expect_answers(dealer, filter, passing)
      expect_answers(partner, filter, passing.filter(one => one.for_partners))
    }

    for filter in refused {
      replies = [dealer, partner].flat_map(client => shop.search_and_proposals(client, filter))
      expect (filter, replies.all(reply => reply.status() == 400)) == (filter, true)
    }
  })
}

test "sets are made of just the tires that pass the filter and that the caller may see" (
  described: [Described; 12],
  filters: [Filter; 3],
) {
  set_time_limit(5m)
  stock = described_stock(described)
  taken = filters.filter(filter => not filter.is_refused())
  expect_all_answers(
    stock,
    taken.map(filter => (filter.text(), stock.filter(one => filter.passes(one)))),
    refused: filters.filter(filter => filter.is_refused()).map(filter => filter.text()),
  )
}

test "each comparison of each field means the same in a search and in a proposal" {
  set_time_limit(5m)

  // There are four of each kind, so a tire that wrongly passes or fails shows in the sets. A fifth
  // is held.
  tenths: [samples.SampleTenths; 6] = [0, 29, 30, 45, 46, 60]
  stock = described_stock(List.filled_by(30, i => {
    kind = i % 6
    drawn = Drawn { tenths: tenths[kind], date: kind, is_narrow: kind % 3 == 0 }
    Described {
      drawn,
      brand: kind,
      load_index: kind,
      rack: kind,
      is_marked: i >= 8,
      holding: if i >= 24 { 5 } else { 0 },
    }
  }))

  conditions = each(Field.all).conditions()
  taken = conditions.filter(condition => not condition.is_refused())
  expect_all_answers(
    stock,
    taken.map(condition => (condition.text(), stock.filter(one => condition.passes(one)))),
    refused: conditions.filter(one => one.is_refused()).map(condition => condition.text()),
  )
}

// Their fields are often the same as each other, or the same but for case, or patterns for each
// other.
fn look_alike_stock() -> List<Tire> {
  labels: [tire.Label; 6] = ["225/45R17", "225/45r17", "225/45 R17", "225", "2_5%", `A\`]
  List.filled_by(36, i => {
    var one = samples.sample(i + 1, tire.Millimetres.units(i % 7 * 5))
    (one.brand, one.rack) = (copy labels[i % 6], copy labels[i / 6])
    one.load_index = i % 4
    one.for_partners = i % 5 > 0
    one.held = i % 11 == 10
    one
  })
}

test "two fields are compared as they're shown, in a search and in a proposal" {
  set_time_limit(5m)
  stock = look_alike_stock()
  pairs = plain_filters.field_pairs().filter(pair => pair.is_allowed())
  expect_all_answers(stock, pairs.map(pair => (pair.text(), stock.filter(one => pair.passes(one)))))
}

test "two fields that can't be compared as they're shown are refused" {
  with_server(() => {
    dealer = logged_in("dealer")
    filters =
      plain_filters.field_pairs().filter(pair => not pair.is_allowed()).map(pair => pair.text())
    expect filters.filter(filter => shop.search(dealer, filter).status() != 400) == []
  })
}

// ## Every route, including those that are added later

test "an unmarked tire changes nothing that a partner is sent" {
  set_time_limit(5m)

  // A twin of the marked tires would show in a set, and a tire like no other in a list of values.
  unlike = NewTire {
    size: "205/55R16",
    brand: "Pirelli",
    tread_mm: 9,
    load_index: 88,
    date_code: "0126",
    rack: "Z9",
  }

  unmarked = each(NewTire {}, unlike)
  two_worlds.run(with_server, worlds => {
    dealer = logged_in("dealer")
    partner = partner_of(dealer)
    for _ in 0..3 { _ = mark(dealer, stock_tire(dealer)) }
    _ = worlds.secretly(
      owner: dealer,
      outsiders: [partner, anonymous()],
      () => shop.post_tire(dealer, unmarked),
    )
    worlds.also_get(["/tires?limit=3", "/tires?filter=not%20for_partners", "/tires?sort=-id"])
  })
}

test "a partner can't tell a tire that has lost its mark from one that's been sold" {
  set_time_limit(5m)
  two_worlds.run(with_server, worlds => {
    dealer = logged_in("dealer")
    partner = partner_of(dealer)

    // Tire 2 ends the first page, is the closest match for tire 1, and would complete a car.
    treads: List<shop.Hundredths> = [7, 6.9, 6, 5]
    for tread_mm in treads { _ = mark(dealer, stock_tire(dealer, NewTire { tread_mm })) }
    pages = ["-tread_mm", "brand,rack"].map(sort => {
      first = "/tires?sort={sort}&limit=2"
      "{first}&after={partner.get(first).text_at("next")}"
    })

    _ = worlds.secretly_either(
      owner: dealer,
      outsiders: [partner, anonymous()],
      () => mark(dealer, 2, false),
      () => dealer.delete("/tires/2"),
    )
    worlds.also_get(pages)
    worlds.also_get(["/tires/2", "/tires?limit=3", "/proposals/axles?filter=id%3C3"])
  })
}

test "a partner can't tell whose a held tire is" {
  set_time_limit(5m)
  two_worlds.run(with_server, worlds => {
    dealer = logged_in("dealer")
    (north, south) = (partner_of(dealer), partner_of(dealer, "South"))
    for _ in 0..4 { _ = mark(dealer, stock_tire(dealer)) }
    _ = shop.hold(south, [3])
    _ = worlds.secretly_either(
      owner: dealer,
      outsiders: [south, anonymous()],
      () => shop.hold(north, [1, 2], note: "Order 17"),
      () => shop.hold(dealer, [2, 1], seconds: 604_800),
    )
    worlds.also_get(["/holds?limit=1", "/tires?filter=held"])
  })
}

// Staff may sell a marked tire, so no query of the tires themselves would stay the same for them.
// This logs each write of a mark instead, even if the tire that's tried has that mark already.
const log_marks: Sql = """
  create table mark_write (tire_id bigint not null);
  create function log_mark_write() returns trigger language plpgsql as $$
    begin insert into mark_write values (new.id); return null; end $$;
  create trigger added_with_mark after insert on tire for each row
    when (new.for_partners) execute function log_mark_write();
  create trigger mark_set after update of id, for_partners on tire for each row
    execute function log_mark_write()
  """

fn with_marks_logged(scene: fn()) { shop.with_server_after([log_marks], scene) }

fn set_up_partner(name: Str) -> Customer {
  dealer = logged_in("dealer")
  hired = hire(dealer, "{name}-clerk")
  clerk = as_user(hired.name).with_login(shop.set_password(hired, "only this clerk knows"))
  shop_id = shop.new_partner(dealer, name)
  partner = shop.with_key(shop.request_key(dealer, shop_id))
  for _ in 0..4 { _ = mark(dealer, stock_tire(clerk)) }
  _ = stock_tire(clerk, NewTire { brand: "Kept back from {name}" })
  held = [1, 2, 3].map(_ => mark(dealer, stock_tire(clerk)).int_at("id"))
  unmarked = stock_tire(clerk, NewTire { brand: "Held back from {name}" })
  _ = shop.hold(partner, held[..2], note: "For {name}")
  _ = shop.hold(clerk, [held[2], unmarked], note: "Not for {name}")
  _ = partner.get(
    "/tires?filter=true&sort=id&after={partner.get("/tires?limit=1").text_at("next")}"
  )

  Customer {
    people: [partner],
    staff: [dealer, clerk],
    refused: [
      (partner, "POST PUT PATCH DELETE /* except /login /holds /holds/:id"),
      (partner, "GET /* except /tires /tires/:id /proposals/* /holds /holds/:id /healthz"),
      (clerk, "/partners/*"),
      (clerk, "/staff/*"),
    ],
    never_changes: [
      ([partner], "select * from tire"),
      ([partner, clerk], "select * from partner"),
      ([partner, clerk], "select * from mark_write"),
      (
        [partner],
        "select * from hold where partner_id is distinct from {shop_id} and expires_at > now()",
      ),
    ],
    never_sees: [
      ([partner], "select brand from tire where not for_partners"),
      ([partner], "select note from hold where partner_id is distinct from {shop_id}"),
    ],
  }
}

test "no route lets a partner change the stock or see an unmarked tire, or a clerk change a mark" {
  set_time_limit(5m)
  access_test.run(with_marks_logged, set_up_partner, [:shared("/*")], read_rows: test_db.rows)
}

test "no request gets a 500" (seed: request_search.Seed) {
  set_time_limit(5m)
  request_search.run(with_server, seed, set_up_partner, requests: 300)
}
