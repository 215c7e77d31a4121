import server/scenarios { Reply, TestClient, anonymous }
import ./shop {
  NewTire, axle_ids, car_ids, dealer_with, hire, hold, logged_in, mark, partner_of, propose,
  with_server,
}

with scenarios

test "axles are made of tires that pass the filter, closest in wear first" {
  with_server(() => {
    dealer = dealer_with([
      NewTire { tread_mm: 8 },
      NewTire { tread_mm: 7 },
      NewTire { tread_mm: 5 },
      NewTire { tread_mm: 4.9 },
      NewTire { tread_mm: 8, date_code: "2425" },
      NewTire { tread_mm: 6, size: "205/55R16" },
      NewTire { tread_mm: 5.5, size: "205/55R16" },
    ])

    everything = propose(dealer, "axles")
    expect axle_ids(everything) == [(3, 4), (6, 7), (1, 2)]
    expect everything.json_at("sets.1.tread_gap_mm") == "0.5"
    expect everything.json_at("sets.1.tires.0") == dealer.get("/tires/6").body

    expect axle_ids(propose(dealer, "axles", `size = "225/45R17" and tread_mm >= 5`)) == [(1, 2)]
    expect axle_ids(propose(dealer, "axles", "id in (2, 3)")) == [(2, 3)]
    expect axle_ids(propose(dealer, "axles", "tread_mm > 9")).is_empty()
    expect axle_ids(dealer.get("/proposals/axles?limit=2")) == [(3, 4), (6, 7)]

    expect dealer.delete("/tires/1").status() == 204
    expect axle_ids(propose(dealer, "axles")) == [(3, 4), (6, 7)]
  })
}

test "cars are made of tires that pass the filter" {
  with_server(() => {
    treads: List<shop.Hundredths> = [8, 8, 7, 6.9, 5, 5, 3, 2.5, 2]
    dealer = dealer_with(treads.map(tread_mm => NewTire { tread_mm }))

    expect car_ids(propose(dealer, "cars")) == [((5, 6), (1, 2)), ((7, 8), (3, 4))]
    expect car_ids(dealer.get("/proposals/cars?limit=1")) == [((5, 6), (1, 2))]
    expect car_ids(propose(dealer, "cars", "tread_mm > 5")) == [((3, 4), (1, 2))]
    expect car_ids(propose(dealer, "cars", "id in (3, 5, 6, 7)")) == [((6, 7), (5, 3))]
    expect car_ids(propose(dealer, "cars", "tread_mm >= 7")).is_empty()
  })
}

test "of equally close pairs, the deeper and then the newer come first" {
  with_server(() => {
    (worn, older, newer) =
      (NewTire { tread_mm: 4 }, NewTire { date_code: "5019" }, NewTire { date_code: "0124" })
    dealer = dealer_with([worn, worn, older, older, newer, newer])
    expect axle_ids(propose(dealer, "axles")) == [(5, 6), (3, 4), (1, 2)]
  })
}

test "an axle ranks as new as its more worn tire" {
  with_server(() => {
    dealer = dealer_with([
      NewTire { tread_mm: 7, date_code: "4024" },
      NewTire { tread_mm: 6, date_code: "0124" },
      NewTire { tread_mm: 7, date_code: "0523", size: "205/55R16" },
      NewTire { tread_mm: 6, date_code: "0224", size: "205/55R16" },
    ])

    expect axle_ids(propose(dealer, "axles")) == [(3, 4), (1, 2)]
  })
}

fn tires_of(size: Str, treads: [shop.Hundredths], date_code: Str = "2324") -> List<NewTire> {
  treads.map(tread_mm => NewTire { size, tread_mm, date_code })
}

test "of two equally close cars the deeper comes first, even if it took a split" {
  with_server(() => {
    dealer = dealer_with(
      tires_of("225/45R17", [9, 7, 7, 5])
        + tires_of("205/55R16", [4, 2])
        + tires_of("205/55R16", [4, 2], "2320")
    )

    expect car_ids(propose(dealer, "cars")) == [((3, 4), (2, 1)), ((7, 8), (5, 6))]
    expect car_ids(dealer.get("/proposals/cars?limit=1")) == [((3, 4), (2, 1))]
    expect axle_ids(propose(dealer, "axles")) == [(2, 3), (5, 6), (7, 8)]
  })
}

test "of two cars that tie on their most worn tires too, one that took a split comes last" {
  with_server(() => {
    dealer = dealer_with(
      tires_of("225/45R17", [9, 7, 7, 5])
        + tires_of("205/55R16", [7, 5])
        + tires_of("205/55R16", [7, 5], "2320")
    )

    expect car_ids(propose(dealer, "cars")) == [((7, 8), (5, 6)), ((3, 4), (2, 1))]
  })
}

test "a car ranks by its gaps, and then by its most worn tire" {
  with_server(() => {
    dealer = dealer_with(
      tires_of("225/45R17", [9, 9, 3, 3])
        + tires_of("205/55R16", [5, 5, 4, 4])
        + tires_of("195/65R15", [8, 8, 7, 6.9])
    )

    expect car_ids(propose(dealer, "cars"))
      == [((7, 8), (5, 6)), ((3, 4), (1, 2)), ((11, 12), (9, 10))]
  })
}

test "a car's other treads don't break a tie" {
  deeper: List<shop.Hundredths> = each([5, 9], [9, 5])
  with_server(() => {
    dealer = dealer_with(
      tires_of("225/45R17", [deeper[0], deeper[0], 4, 4])
        + tires_of("205/55R16", [deeper[1], deeper[1], 4, 4])
    )

    expect car_ids(propose(dealer, "cars")) == [((3, 4), (1, 2)), ((7, 8), (5, 6))]
  })
}

test "a proposal needs a caller, and a filter and a limit that make sense" {
  with_server(() => {
    dealer = logged_in("dealer")
    for kind in ["axles", "cars"] {
      expect propose(anonymous(), kind).status() == 401
      expect propose(dealer, kind, `colour = "black"`).status() == 400
      expect dealer.get("/proposals/{kind}?limit=0").status() == 400
      expect dealer.get("/proposals/{kind}?limit={Int.max_value()}").status() == 200
    }
  })
}

// ## One brand or one load index

fn tire_of(size: Str, brand: Str, tread_mm: shop.Hundredths, load_index: Int) -> NewTire {
  NewTire { size, brand, tread_mm, load_index }
}

// The ids of the axles in the stock below, closest in wear first.
const michelins = (1, 2)
const mixed_loads = (3, 4)
const mixed_brands = (5, 6)
const nokians = (7, 8)
const pirellis = (9, 10)

// All but tire 3 are marked.
fn with_mixed_stock(scene: fn(TestClient)) {
  with_server(() => {
    dealer = dealer_with([
      tire_of("225/45R17", "Michelin", 8.0, 94),
      tire_of("225/45R17", "MICHELIN", 8.0, 94),
      tire_of("225/45R17", "Michelin", 7.0, 94),
      tire_of("225/45R17", "Michelin", 6.9, 91),
      tire_of("205/55R16", "Nokian", 4.0, 91),
      tire_of("205/55R16", "Pirelli", 3.8, 91),
      tire_of("195/65R15", "Nokian", 6.0, 91),
      tire_of("195/65R15", "Nokian", 5.7, 91),
      tire_of("195/65R15", "Pirelli", 3.0, 91),
      tire_of("195/65R15", "Pirelli", 2.6, 91),
    ])

    for id in 1..=10 {
      if id != 3 { _ = mark(dealer, id) }
    }

    scene(hire(dealer, "clerk"))
  })
}

test "without `same`, or with an empty one, a set may mix brands and load indexes" {
  with_mixed_stock(clerk => {
    expect axle_ids(clerk.get("/proposals/axles"))
      == [michelins, mixed_loads, mixed_brands, nokians, pirellis]
    expect car_ids(clerk.get("/proposals/cars")) == [(mixed_loads, michelins), (pirellis, nokians)]
    for kind in ["axles", "cars"] {
      expect propose(clerk, kind, same: "").body == clerk.get("/proposals/{kind}").body
    }
  })
}

test "with `same=brand` each set is of one brand, whatever its case" {
  with_mixed_stock(clerk => {
    by_brand = propose(clerk, "axles", same: "brand")
    expect axle_ids(by_brand) == [michelins, mixed_loads, nokians, pirellis]
    expect by_brand.text_at("sets.0.tires.1.brand") == "MICHELIN"
    expect car_ids(propose(clerk, "cars", same: "brand")) == [(mixed_loads, michelins)]
  })
}

test "with `same=load_index` each set is of one load index" {
  with_mixed_stock(clerk => {
    expect axle_ids(propose(clerk, "axles", same: "load_index"))
      == [michelins, mixed_brands, nokians, pirellis]
    expect car_ids(propose(clerk, "cars", same: "load_index")) == [(pirellis, nokians)]
  })
}

test "`same` may ask for both, in either order" {
  with_mixed_stock(clerk => {
    for both in ["brand,load_index", "load_index,brand"] {
      expect axle_ids(clerk.get("/proposals/axles?same={both}")) == [michelins, nokians, pirellis]
      cars = propose(clerk, "cars", same: both)
      expect cars.status() == 200 and cars.body == `{"sets":[]}`
    }
  })
}

test "a proposal with `same` still keeps to its limit, its filter and a partner's tires" {
  with_mixed_stock(clerk => {
    expect axle_ids(clerk.get("/proposals/axles?same=brand&limit=2")) == [michelins, mixed_loads]
    expect axle_ids(propose(clerk, "axles", "tread_mm < 6.5", same: "brand")) == [nokians, pirellis]

    north = partner_of(logged_in("dealer"))
    expect axle_ids(propose(north, "axles", same: "brand")) == [michelins, nokians, pirellis]
    expect car_ids(propose(north, "cars", same: "brand")).is_empty()
  })
}

test "a mixed set can be held, and a proposal with `same` has no held tire" {
  with_mixed_stock(clerk => {
    north = partner_of(logged_in("dealer"))
    expect hold(north, [mixed_brands.0, mixed_brands.1]).status() == 201
    expect hold(clerk, [michelins.0, michelins.1]).status() == 201
    expect axle_ids(propose(clerk, "axles", same: "brand")) == [mixed_loads, nokians, pirellis]
    expect car_ids(propose(clerk, "cars", same: "brand")).is_empty()
  })
}

test "only a proposal takes `same`" {
  with_mixed_stock(clerk => {
    for path in ["/tires", "/holds"] { expect_same_refused(clerk.get("{path}?same=brand")) }
  })
}

fn expect_same_refused(reply: Reply) {
  expect reply.status() == 400 and reply.text_at("error").contains("same")
}

test "`same` takes nothing but its exact values, and only once" {
  with_server(() => {
    dealer = logged_in("dealer")
    values: List<Text> = [
      "rack", "size", "Brand", "brand%2C", "brand%2Cbrand", "brand%2C%20load_index",
      ",", ",brand", "brand,,load_index", "brand,load_index,", "brand,load_index,brand", "+", "%20",
      "+brand", "brand%20", "brand%0A", "brand%00", "%FF", "LOAD_INDEX", "brand;load_index", "null",
      "brand&same=brand", "brand&same=load_index", "brand&same=", "&same=brand", "&same=",
    ]

    for client in [dealer, hire(dealer, "clerk"), partner_of(dealer)] {
      for kind in ["axles", "cars"] {
        for value in values {
          expect_same_refused(client.get("/proposals/{kind}?same={value}"))
        }
      }
    }
  })
}

test "a set of one kind is found even if the plain proposal has only mixed ones" {
  same = each("brand", "load_index", "brand,load_index")
  with_server(() => {
    treads: List<shop.Hundredths> = [8, 7.5, 6, 5.9]
    dealer = dealer_with(treads.flat_map(tread_mm => {
      [NewTire { tread_mm }, NewTire { tread_mm, brand: "Falken", load_index: 91 }]
    }))

    expect axle_ids(propose(dealer, "axles")) == [(1, 2), (3, 4), (5, 6), (7, 8)]
    expect axle_ids(propose(dealer, "axles", same: same)) == [(5, 7), (6, 8), (1, 3), (2, 4)]
    expect car_ids(propose(dealer, "cars", same: same)) == [((5, 7), (1, 3)), ((6, 8), (2, 4))]
    expect car_ids(dealer.get("/proposals/cars?same={same}&limit=1")) == [((5, 7), (1, 3))]
  })
}
