import tasks
import server/scenarios { Reply, TestClient, anonymous, day, kill, move_clock, start, wait }
import ./shop {
  NewTire, address_of, at_once, execute_directly, found_ids, hire, hold, logged_in, mark,
  stock_tire, axle_ids, car_ids, propose, search, sell, new_partner, partner_of, request_key,
  with_key, tire_ids, with_server,
}

with scenarios

// The ids of the tires that `set_up` adds. Any two make an axle, except that e is too worn for any
// other. All but f are marked.
const a = 1
const b = 2
const c = 3
const d = 4
const e = 5
const f = 6

// North is partner 1, and has two keys. `norths_key` is the id of the first.
data Cast {
  dealer: TestClient,
  clerk: TestClient,
  north: TestClient,
  north_too: TestClient,
  south: TestClient,
  norths_key: Text,
}

fn set_up() -> Cast {
  dealer = logged_in("dealer")
  treads: List<shop.Hundredths> = [7, 7, 6, 5.5, 3, 6.9]
  for tread_mm in treads { _ = stock_tire(dealer, NewTire { tread_mm }) }
  for id in a..=e { _ = mark(dealer, id) }
  north = new_partner(dealer, "North")
  keys = [1, 2].map(_ => request_key(dealer, north))
  Cast {
    dealer,
    clerk: hire(dealer, "clerk"),
    north: with_key(keys[0]),
    north_too: with_key(keys[1]),
    south: partner_of(dealer, "South"),
    norths_key: keys[0].text_at("id"),
  }
}

fn listed(client: TestClient) -> List<Int> { found_ids(client.get("/holds")) }
fn held_ids(client: TestClient) -> List<Int> { found_ids(search(client, "held")) }

// ## Placing and seeing

test "a hold has its tires in the order given, lasts a day, and outlasts a restart" {
  with_server(() => {
    Cast { dealer, clerk, .. } = set_up()
    placed = hold(clerk, [b, a], note: "Order 17")
    expect placed.status() == 201 and placed.is_time_near("expires_at", day)
    expect placed.body
      == "\{\"id\":1,\"tires\":[{clerk.get("/tires/{b}").body},{clerk.get("/tires/{a}").body}],"
        + "\"note\":\"Order 17\",\"partner\":null,\"expires_at\":{placed.json_at("expires_at")}}"
    expect hold(clerk, [e]).json_at("note") == "null"

    kill()
    start([])
    expect dealer.get(address_of(placed)).body == placed.body
    expect dealer.get("/holds").json_at("items.0") == placed.body
    expect anonymous().get("/holds").status() == 401
  })
}

test "a bad body is refused before anything else" {
  with_server(() => {
    clerk = set_up().clerk
    bad_ids: List<List<Int>> = [[], [c, c], [c, d, e], [a, b, c, a], [a, b, c, d, f], [99, 99]]
    for ids in bad_ids { expect hold(clerk, ids).status() == 400 }
    for seconds in [-1, 0, 604_801] { expect hold(clerk, [99], seconds: seconds).status() == 400 }
    notes: List<Text> = ["Š".repeat(101), "a\0b"]
    for note in notes { expect hold(clerk, [99], note: note).status() == 400 }
    bodies: List<Text> = [
      "\{}",
      `{"tires":["1"]}`,
      `{"tires":[1],"seconds":1.5}`,
      `{"tires":[1],"seconds":null}`,
      `{"tires":[1],"partner":"North"}`,
    ]

    for body in bodies { expect clerk.post("/holds", body).status() == 400 }
    expect listed(clerk) == []

    longest = hold(clerk, [a], note: "Š".repeat(100), seconds: 604_800)
    expect longest.text_at("note") == "Š".repeat(100)
      and longest.is_time_near("expires_at", day * 7)
    expect hold(clerk, [b], note: "", seconds: 1).json_at("note") == `""`
    expect clerk.post("/holds", `{"tires":[3],"note":null}`).status() == 201
  })
}

test "a missing tire is refused, then a bad set, and then a held tire" {
  with_server(() => {
    clerk = set_up().clerk
    first = hold(clerk, [a]).int_at("id")
    for missing in [0, -1, 99, Int.max_value()] {
      expect hold(clerk, [a, e, b, missing]).status() == 404
    }

    expect hold(clerk, [a, e]).status() == 422
    refusal = hold(clerk, [b, a])
    expect refusal.status() == 409 and refusal.text_at("code") == "tire_held"
    expect refusal.text_at("error") == "Tire 1 is already held."
    expect listed(clerk) == [first] and hold(clerk, [b]).status() == 201
  })
}

test "a held car is two good axles of one size, in the pairs that were given" {
  with_server(() => {
    clerk = set_up().clerk
    worn = stock_tire(clerk, NewTire { tread_mm: 3 })
    newer = stock_tire(clerk, NewTire { date_code: "2425" })
    narrow = [1, 2].map(_ => stock_tire(clerk, NewTire { size: "205/55R16" }))
    bad_sets: List<List<Int>> = [
      [a, newer],
      [a, narrow[0]],
      [a, b, d, e],
      [d, e, a, b],
      [a, e, b, worn],
      [a, b, narrow[0], narrow[1]],
    ]

    for ids in bad_sets { expect hold(clerk, ids).status() == 422 }

    // The more worn axle may be at the rear, though no proposal would put it there.
    expect tire_ids(hold(clerk, [b, a, worn, e])) == [b, a, worn, e]
  })
}

test "holds are listed oldest first, in pages" {
  with_server(() => {
    clerk = set_up().clerk
    placed = [hold(clerk, [f], seconds: 900), hold(clerk, [d, c], seconds: 60), hold(clerk, [a, b])]
    first = clerk.get("/holds?limit=2")
    last = clerk.get("/holds?limit=2&after={first.text_at("next")}")
    expect found_ids(first).size == 2 and found_ids(last).size == 1
    expect [first.json_at("items.0"), first.json_at("items.1"), last.json_at("items.0")]
      == placed.map(one => copy one.body)
  })
}

// ## Held tires

test "a held tire is still found, but isn't proposed until its hold ends" {
  with_server(() => {
    Cast { dealer, clerk, .. } = set_up()
    before = ["axles", "cars"].map(kind => copy propose(clerk, kind).body)
    _ = hold(clerk, [b, a], seconds: 60)
    expect held_ids(clerk) == [a, b] and found_ids(search(clerk, "not held")) == [c, d, e, f]
    expect found_ids(search(clerk, "", sort: "held")) == [c, d, e, f, a, b]
    expect clerk.get("/tires/{a}").json_at("held") == "true"
    expect mark(dealer, a).json_at("held") == "true"
    expect axle_ids(propose(clerk, "axles")) == [(c, d)]
    expect axle_ids(propose(clerk, "axles", "held")) == [] and car_ids(propose(clerk, "cars")) == []

    wait(1m)
    expect held_ids(clerk) == []
    expect ["axles", "cars"].map(kind => copy propose(clerk, kind).body) == before
  })
}

// One for each field but the rack.
const corrections: List<Text> = [
  `{"size":"205/55R16"}`,
  `{"brand":"NOKIAN"}`,
  `{"tread_mm":6.8,"rack":"C3"}`,
  `{"load_index":91}`,
  `{"date_code":"2424"}`,
]

test "a held tire can move to another rack, but can't be changed or removed" {
  with_server(() => {
    clerk = set_up().clerk
    placed = hold(clerk, [b, a])
    expect clerk.delete("/tires/{a}").text_at("code") == "tire_held"
    for patch in corrections {
      refusal = clerk.patch("/tires/{a}", patch)
      expect refusal.status() == 409 and refusal.text_at("code") == "tire_held"
    }

    expect clerk.patch("/tires/{a}", `{"size":"225/45"}`).status() == 400
    expect clerk.get(address_of(placed)).body == placed.body

    same = NewTire { size: "225/45 r17", brand: " Nokian", tread_mm: 7, rack: "B2" }
    moved = clerk.patch("/tires/{a}", json.encode(same))
    expect moved.body == placed.json_at("tires.1").replace("A1", "B2")
    expect clerk.get(address_of(placed)).json_at("tires.1") == moved.body
  })
}

test "a correction is refused for a missing tire, then its size, then its date, and then a hold" {
  with_server(() => {
    clerk = set_up().clerk
    _ = hold(clerk, [c])
    expect clerk.patch("/tires/99", `{"size":"225/45"}`).status() == 404

    both = clerk.patch("/tires/{c}", `{"size":"225/45","date_code":"0199"}`)
    expect both.status() == 400 and both.text_at("field") == "size"
    future = clerk.patch("/tires/{c}", `{"date_code":"0199"}`)
    expect future.status() == 400 and future.text_at("code") == "future_date_code"
    sound = clerk.patch("/tires/{c}", `{"date_code":"0124"}`)
    expect sound.status() == 409 and sound.text_at("code") == "tire_held"
  })
}

test "once its hold expires a tire can be changed or removed, and the hold is then gone for good" {
  with_server(() => {
    clerk = set_up().clerk
    for ids in [[a, b], [c, d]] { _ = hold(clerk, ids, seconds: 60) }
    wait(1m)
    expect clerk.patch("/tires/{a}", `{"tread_mm":1}`).json_at("held") == "false"
    expect clerk.delete("/tires/{d}").status() == 204

    move_clock(0s - 1m)
    expect listed(clerk) == [] and held_ids(clerk) == []
  })
}

test "the database keeps a held tire as it was promised, as from an older copy of the server" {
  with_server(() => {
    clerk = set_up().clerk
    placed = hold(clerk, [a, b])
    careless: List<sql.Statement> = [
      "update tire set size = '205/55R16'",
      "update tire set brand = 'Pirelli'",
      "update tire set tread_mm = 1",
      "update tire set load_index = 91",
      "update tire set date_code = '2424'",
    ]

    for statement in careless {
      expect execute_directly(statement) fails error.Error { cause: :constraint(_), .. }
    }

    expect execute_directly("delete from tire") fails error.Error { cause: :foreign_key(_), .. }

    expect clerk.get(address_of(placed)).body == placed.body
  })
}

test "tires that were saved earlier are free, and held ones don't count toward the 10,000" {
  set_time_limit(5m)
  shop.with_old_data([shop.identical_stock(10_001)], () => {
    dealer = logged_in("dealer")
    expect held_ids(dealer) == []
    expect dealer.get("/proposals/axles?limit=1").status() == 422
    expect dealer.get("/proposals/axles?limit=1&same=brand").status() == 422
    _ = hold(dealer, [1])
    expect axle_ids(dealer.get("/proposals/axles?limit=1")) == [(2, 3)]
    expect car_ids(dealer.get("/proposals/cars?limit=1")) == [((4, 5), (2, 3))]
  })
}

// ## Ending

fn expect_ended(clerk: TestClient, placed: Reply) {
  expect clerk.get(address_of(placed)).status() == 404
    and not listed(clerk).has(placed.int_at("id"))
  expect clerk.delete(address_of(placed)).status() == 404 and sell(clerk, placed).status() == 404
}

test "a release frees just that hold's tires" {
  with_server(() => {
    clerk = set_up().clerk
    (placed, other) = (hold(clerk, [c, f]), hold(clerk, [a]))
    expect clerk.delete(address_of(placed)).status() == 204
    expect_ended(clerk, placed)
    expect held_ids(clerk) == [a] and listed(clerk) == [other.int_at("id")]
    expect hold(clerk, [f, c]).status() == 201
  })
}

test "a sale removes just that hold's tires, and says which racks they're in" {
  with_server(() => {
    clerk = set_up().clerk
    (placed, other) = (hold(clerk, [b, a, d, c]), hold(clerk, [e]))
    _ = clerk.patch("/tires/{a}", `{"rack":"B2"}`)
    before = clerk.get(address_of(placed))
    sold = sell(clerk, placed)
    expect sold.status() == 200 and sold.body == before.body
    expect sold.text_at("tires.0.rack") == "A1" and sold.text_at("tires.1.rack") == "B2"
    expect_ended(clerk, placed)
    expect found_ids(search(clerk, "")) == [e, f] and listed(clerk) == [other.int_at("id")]
  })
}

test "a sale is whole even if the server is killed, and a retry finishes it" {
  with_server(() => {
    clerk = set_up().clerk
    placed = hold(clerk, [a, b, c, d])
    _ = simulate(only: [:process_crash, :lost_reply], () => sell(clerk, placed))
    start([])
    outcome = (found_ids(search(clerk, "")), held_ids(clerk), sell(clerk, placed).status())
    expect outcome == ([e, f], [], 404) or outcome == ([a, b, c, d, e, f], [a, b, c, d], 200)
  })
}

test "a repeated sale is told that it's done, and isn't shown the tires again" {
  with_server(() => {
    clerk = set_up().clerk
    (placed, keyed) = (hold(clerk, [a, b]), clerk.with_header("idempotency-key", "k"))
    expect sell(keyed, placed).status() == 200
    expect sell(keyed, placed).text_at("code") == "already_done"
  })
}

test "a hold ends when it expires, and frees all of its tires" {
  with_server(() => {
    clerk = set_up().clerk
    placed = hold(clerk, [c, d], seconds: 2)
    wait(1.5s)  // Each request also takes some tens of milliseconds.
    expect clerk.get(address_of(placed)).status() == 200 and hold(clerk, [d]).status() == 409

    wait(500ms)
    expect_ended(clerk, placed)
    later = [d, c].map(id => hold(clerk, [id]).int_at("id"))
    expect listed(clerk) == later and not later.has(placed.int_at("id"))
  })
}

test "a retry doesn't place a hold twice, or bring back one that has ended" {
  with_server(() => {
    clerk = set_up().clerk
    keyed = clerk.with_header("idempotency-key", "k")
    _ = simulate(only: [:lost_reply], () => hold(keyed, [c, d], seconds: 3_600))
    placed = hold(keyed, [c, d], seconds: 3_600)
    expect placed.status() == 201 and listed(clerk) == [placed.int_at("id")]
    expect hold(keyed, [a, b]).text_at("code") == "key_reused"

    if each(true, false) { wait(1h) } else { _ = clerk.delete(address_of(placed)) }
    expect hold(keyed, [c, d], seconds: 3_600).text_at("code") == "already_done"
    expect listed(clerk) == []
  })
}

// ## Shops

test "a shop sees and releases just its own holds, by any of its keys" {
  with_server(() => {
    Cast { clerk, north, north_too, south, .. } = set_up()
    placed = [hold(north, [b, a], note: "Order 17"), hold(clerk, [c]), hold(south, [d])]
    expect placed.map(one => one.json_at("partner")) == [`"North"`, "null", `"South"`]
    expect listed(clerk) == [1, 2, 3] and listed(north_too) == [1] and listed(south) == [3]
    expect north_too.get("/holds/1").body == placed[0].body
    expect clerk.get("/holds/1").body == placed[0].body

    for method in ["GET", "DELETE"] {
      missing = south.call(method, "/holds/99", "")
      expect missing.status() == 404
      for id in [1, 2] {
        expect south.call(method, "/holds/{id}", "").body == missing.body
      }
    }

    expect sell(north, placed[0]).status() == 401 and held_ids(south) == [a, b, c, d]
    expect north_too.delete("/holds/1").status() == 204 and clerk.delete("/holds/3").status() == 204
    expect listed(clerk) == [2]
  })
}

test "a shop can't tell an unmarked tire from a missing one, even if it's held or wouldn't fit" {
  with_server(() => {
    Cast { clerk, south, .. } = set_up()
    missing = hold(south, [c, 99])
    expect missing.status() == 404
    for ids in [[c, f], [e, f]] { expect hold(south, ids).body == missing.body }
    _ = hold(clerk, [c, f])
    expect hold(south, [f]).body == missing.body and hold(south, [c]).status() == 409
    expect held_ids(south) == [c]
  })
}

// Adds thirteen marked tires that all match, and returns their ids.
fn thirteen_more(dealer: TestClient) -> List<Int> {
  ids = List.filled_by(13, _ => stock_tire(dealer, NewTire { size: "205/55R16", tread_mm: 6 }))
  for id in ids { _ = mark(dealer, id) }
  ids
}

test "a shop may have twelve tires in live holds, whichever keys it uses" {
  with_server(() => {
    Cast { dealer, clerk, north, north_too, south, .. } = set_up()
    ids = thirteen_more(dealer)
    _ = [hold(south, [c]), hold(clerk, [d])]
    _ = [hold(north, ids[..4], seconds: 60), hold(north_too, ids[4..8]), hold(north, ids[8..10])]
    expect hold(north, [e]).status() == 201
    expect hold(north, [a, b]).text_at("code") == "too_many_held"
    expect hold(north_too, [a]).status() == 201

    refusal = hold(north, [b])
    expect refusal.status() == 409 and refusal.text_at("code") == "too_many_held"
    expect hold(north, [c]).text_at("code") == "tire_held" and hold(north, [b, e]).status() == 422

    wait(1m)
    expect hold(north, ids[10..12]).status() == 201
  })
}

test "unmarking a tire ends a shop's hold on it for good, but not the staff's" {
  with_server(() => {
    Cast { dealer, clerk, north, .. } = set_up()
    keyed = north.with_header("idempotency-key", "k")
    (ended, kept) = (hold(keyed, [c, d]), [hold(north, [e]), hold(clerk, [a, b])])
    expect mark(dealer, d).json_at("held") == "true"
    expect mark(dealer, d, false).json_at("held") == "false"
    expect mark(dealer, a, false).json_at("held") == "true"
    expect hold(keyed, [c, d]).text_at("code") == "already_done"

    _ = mark(dealer, d)
    expect_ended(clerk, ended)
    expect held_ids(clerk) == [a, b, e] and listed(clerk) == kept.map(one => one.int_at("id"))
  })
}

test "a tire can be unmarked once a shop's hold has expired" {
  with_server(() => {
    Cast { dealer, north, .. } = set_up()
    _ = hold(north, [c, d], seconds: 60)
    wait(1m)
    expect mark(dealer, d, false).status() == 200
  })
}

test "the database puts no tire in two holds" {
  with_server(() => {
    clerk = set_up().clerk
    for id in [a, b] { _ = hold(clerk, [id]) }
    expect execute_directly("insert into held_tire values ({a}, 2, 1)") fails error.Error {
      code: "23505",
      ..,
    }
  })
}

test "the database leaves no unmarked tire in a shop's hold, as from an older copy of the server" {
  with_server(() => {
    _ = hold(set_up().north, [a, b])
    expect execute_directly("update tire set for_partners = false") fails error.Error {
      cause: :constraint(_),
      ..,
    }
  })
}

test "a shop's holds end with the shop, and not with a key" {
  with_server(() => {
    Cast { dealer, clerk, north, north_too, south, norths_key } = set_up()
    placed = [hold(north, [a, b]), hold(south, [c]), hold(clerk, [d])]
    expect dealer.delete("/partners/1/keys/{norths_key}").status() == 204
    expect listed(north_too) == [1] and north.delete("/holds/1").status() == 401

    expect dealer.delete("/partners/1").status() == 204
    expect_ended(clerk, placed[0])
    expect held_ids(clerk) == [c, d]
  })
}

// ## Callers who act at once
// test/holds_at_once.py runs these races on two real copies of the server.

test "of two holds that share a tire, just one is placed" {
  with_server(() => {
    Cast { clerk, north, .. } = set_up()
    if each(false, true) {
      _ = hold(clerk, [c, b], seconds: 1)
      wait(1s)
    }

    statuses = at_once(() => hold(north, [a, b]), () => hold(clerk, [c, b]))
    outcome = (statuses, held_ids(clerk))
    expect outcome == ([201, 409], [a, b]) or outcome == ([409, 201], [b, c])
  })
}

test "two keys can't take a shop over its limit together" {
  with_server(() => {
    Cast { dealer, north, north_too, .. } = set_up()
    ids = thirteen_more(dealer)
    for set in ids[..10].chunks(4) { _ = hold(north, set) }
    statuses = at_once(() => hold(north, [a, b]), () => hold(north_too, [c, d]))
    expect statuses.sorted() == [201, 409] and held_ids(dealer).size == 12
  })
}

test "a hold that's sold as it's ended in another way is either all gone or all free" {
  with_server(() => {
    Cast { dealer, clerk, north, .. } = set_up()
    placed = hold(north, [c, d])
    way = each(0..3)
    statuses = at_once(
      () => sell(clerk, placed),
      () => match way {
        0 => sell(dealer, placed)
        1 => north.delete(address_of(placed))
        else => mark(dealer, d, false)
      },
    )

    expect statuses == [200, 404] or statuses == [404, if way == 1 { 204 } else { 200 }]
    is_sold = statuses[0] == 200 or way == 0
    expect found_ids(search(clerk, "id in (3, 4)")).size == if is_sold { 0 } else { 2 }
    expect held_ids(clerk) == [] and listed(clerk) == []
  })
}

test "a tire isn't both held and removed or changed" {
  with_server(() => {
    Cast { clerk, north, .. } = set_up()
    if each(false, true) {
      statuses = at_once(() => hold(north, [c, d]), () => clerk.delete("/tires/{d}"))
      expect statuses == [201, 409] or statuses == [404, 204]
    } else {
      statuses =
        at_once(() => hold(north, [c, d]), () => clerk.patch("/tires/{d}", `{"tread_mm":1}`))
      expect statuses == [201, 409] or statuses == [422, 200]
    }
  })
}

test "no hold outlasts its shop or a mark, even one that's placed meanwhile" {
  with_server(() => {
    Cast { dealer, north, .. } = set_up()
    if each(false, true) {
      statuses = at_once(() => hold(north, [c, d]), () => mark(dealer, d, false))
      expect statuses == [201, 200] or statuses == [404, 200]
    } else {
      statuses = at_once(() => hold(north, [c, d]), () => dealer.delete("/partners/1"))
      expect statuses == [201, 204] or statuses == [401, 204]
    }

    expect held_ids(dealer) == [] and listed(dealer) == []
  })
}

// ## One day at the shop
// Each part goes on from the one before it.

test "sets are held, refused, sold, expired and ended in turn, on one database" {
  set_time_limit(2m)
  with_server(() => {
    cast = set_up()
    first = cast.north_holds_an_axle()
    cast.south_is_refused()
    cast.clerk_sells(first)
    second = cast.a_hold_expires()
    cast.dealer_unmarks(second)
    cast.south_reaches_its_limit()
    cast.twenty_ask_at_once()
  })
}

fn Cast.north_holds_an_axle(self) -> Reply {
  placed = hold(@north, [b, a], note: "Order 17")
  expect placed.status() == 201 and tire_ids(placed) == [b, a]
  expect placed.text_at("partner") == "North" and placed.is_time_near("expires_at", day)
  for client in [@north, @south, @clerk] {
    expect axle_ids(propose(client, "axles")) == [(c, d)] and car_ids(propose(client, "cars")) == []
    expect held_ids(client) == [a, b]
  }

  expect listed(@north_too) == [1] and listed(@clerk) == [1] and listed(@south) == []
  expect @south.get("/holds/1").status() == 404 and @south.delete("/holds/1").status() == 404
  placed
}

fn Cast.south_is_refused(self) {
  expect hold(@south, [b, c]).status() == 409
  missing = hold(@south, [c, 99])
  expect missing.status() == 404
  for ids in [[c, f], [e, f]] { expect hold(@south, ids).body == missing.body }
  bad_sets: List<List<Int>> = [[c, e], [a, e], [a, b, d, e]]
  for ids in bad_sets { expect hold(@south, ids).status() == 422 }
  bad_ids: List<List<Int>> = [[], [c, c], [c, d, e]]
  for ids in bad_ids { expect hold(@south, ids).status() == 400 }
  for seconds in [0, 604_801] { expect hold(@south, [c], seconds: seconds).status() == 400 }
  expect held_ids(@clerk) == [a, b]
}

fn Cast.clerk_sells(self, placed: Reply) {
  expect @clerk.delete("/tires/{a}").status() == 409
  expect @clerk.patch("/tires/{a}", `{"tread_mm":6.8}`).status() == 409
  expect @clerk.patch("/tires/{a}", `{"rack":"B2","tread_mm":7.0}`).status() == 200
  expect sell(@north, placed).status() == 401 and listed(@north) == [1]

  sold = sell(@clerk, placed)
  expect sold.status() == 200 and tire_ids(sold) == [b, a]
  expect sold.text_at("tires.0.rack") == "A1" and sold.text_at("tires.1.rack") == "B2"
  for id in [a, b] { expect @clerk.get("/tires/{id}").status() == 404 }
  expect_ended(@clerk, placed)
}

fn Cast.a_hold_expires(self) -> Reply {
  brief = hold(@south, [c, d], seconds: 2)
  wait(3s)
  expect [@north, @south, @clerk].all(client => listed(client).is_empty())
  expect_ended(@clerk, brief)
  expect held_ids(@clerk) == [] and axle_ids(propose(@south, "axles")) == [(c, d)]

  placed = hold(@north, [c, d])
  expect placed.status() == 201
  expect @dealer.delete("/partners/1/keys/{@norths_key}").status() == 204
  expect listed(@north_too) == [placed.int_at("id")]
  placed
}

fn Cast.dealer_unmarks(self, norths: Reply) {
  for for_partners in [false, true] {
    _ = mark(@dealer, d, for_partners)
    expect @north_too.get(address_of(norths)).status() == 404 and held_ids(@clerk) == []
    expect_ended(@clerk, norths)
  }

  clerks = hold(@clerk, [c, f])
  expect clerks.json_at("partner") == "null"
  expect hold(@south, [c]).status() == 409 and hold(@south, [f]).status() == 404
  for for_partners in [false, true] { _ = mark(@dealer, c, for_partners) }
  expect @clerk.get(address_of(clerks)).body == clerks.body
  expect @clerk.delete(address_of(clerks)).status() == 204
}

fn Cast.south_reaches_its_limit(self) {
  ids = thirteen_more(@dealer)
  expect hold(@clerk, [c, d, ids[0], ids[1]]).status() == 422
  expect ids.chunks(4).map(set => hold(@south, set).status()) == [201, 201, 201, 409]
  expect @dealer.delete("/partners/2").status() == 204 and held_ids(@clerk) == []
  expect ids.chunks(4).map(set => hold(@clerk, set).status()) == [201, 201, 201, 201]
}

fn Cast.twenty_ask_at_once(self) {
  askers = List.filled_by(20, i => {
    (if i % 2 == 0 { @north_too } else { @clerk }).with_header("idempotency-key", "k{i}")
  })

  replies = tasks.map_index(20, i => hold(askers[i], [c, d]))
  expect replies.count(reply => reply.status() == 409) == 19
  winner = replies.find_where(reply => reply.status() == 201) else panic("nobody got the hold")
  placed = replies[winner]
  expect hold(askers[winner], [c, d]).body == placed.body
  expect listed(@clerk).size == 5 and @clerk.get("/holds").json_at("items.4") == placed.body
  expect tire_ids(placed) == [c, d]

  kill()
  start([])
  expect @clerk.get(address_of(placed)).body == placed.body
  statuses = at_once(() => sell(@clerk, placed), () => @clerk.delete(address_of(placed)))
  outcome = (statuses, found_ids(search(@clerk, "id in (3, 4)")))
  expect outcome == ([200, 404], []) or outcome == ([404, 204], [c, d])
  expect not held_ids(@clerk).any(id => id == c or id == d)
}
