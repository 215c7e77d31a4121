import server/scenarios { TestClient, anonymous }
import ./shop { NewTire, axle_ids, car_ids, logged_in, propose, stock_tire, with_server }

with scenarios

fn dealer_with(stock: [NewTire]) -> TestClient {
  dealer = logged_in("dealer")
  for new in stock { _ = stock_tire(dealer, new) }
  dealer
}

test "axles are made of tires that pass the filter, closest in wear first" {
  with_server(() => {
    dealer = dealer_with([
      NewTire { tread_mm: 8 },
      NewTire { tread_mm: 7 },
      NewTire { tread_mm: 5 },
      NewTire { tread_mm: 4.9 },
      NewTire { tread_mm: 8, date_code: "2425" },
      NewTire { tread_mm: 6, size: "205/55R16" },
      NewTire { tread_mm: 5.5, size: "205/55R16" },
    ])

    everything = propose(dealer, "axles")
    expect axle_ids(everything) == [(3, 4), (6, 7), (1, 2)]
    expect everything.json_at("sets.1.tread_gap_mm") == "0.5"
    expect everything.json_at("sets.1.tires.0") == dealer.get("/tires/6").body

    expect axle_ids(propose(dealer, "axles", `size = "225/45R17" and tread_mm >= 5`)) == [(1, 2)]
    expect axle_ids(propose(dealer, "axles", "id in (2, 3)")) == [(2, 3)]
    expect axle_ids(propose(dealer, "axles", "tread_mm > 9")).is_empty()
    expect axle_ids(dealer.get("/proposals/axles?limit=2")) == [(3, 4), (6, 7)]

    expect dealer.delete("/tires/1").status() == 204
    expect axle_ids(propose(dealer, "axles")) == [(3, 4), (6, 7)]
  })
}

test "cars are made of tires that pass the filter" {
  with_server(() => {
    treads: List<shop.Hundredths> = [8, 8, 7, 6.9, 5, 5, 3, 2.5, 2]
    dealer = dealer_with(treads.map(tread_mm => NewTire { tread_mm }))

    expect car_ids(propose(dealer, "cars")) == [((5, 6), (1, 2)), ((7, 8), (3, 4))]
    expect car_ids(dealer.get("/proposals/cars?limit=1")) == [((5, 6), (1, 2))]
    expect car_ids(propose(dealer, "cars", "tread_mm > 5")) == [((3, 4), (1, 2))]
    expect car_ids(propose(dealer, "cars", "id in (3, 5, 6, 7)")) == [((6, 7), (5, 3))]
    expect car_ids(propose(dealer, "cars", "tread_mm >= 7")).is_empty()
  })
}

test "of equally close pairs, the deeper and then the newer come first" {
  with_server(() => {
    (worn, older, newer) =
      (NewTire { tread_mm: 4 }, NewTire { date_code: "5019" }, NewTire { date_code: "0124" })
    dealer = dealer_with([worn, worn, older, older, newer, newer])
    expect axle_ids(propose(dealer, "axles")) == [(5, 6), (3, 4), (1, 2)]
  })
}

test "an axle ranks as new as its more worn tire" {
  with_server(() => {
    dealer = dealer_with([
      NewTire { tread_mm: 7, date_code: "4024" },
      NewTire { tread_mm: 6, date_code: "0124" },
      NewTire { tread_mm: 7, date_code: "0523", size: "205/55R16" },
      NewTire { tread_mm: 6, date_code: "0224", size: "205/55R16" },
    ])

    expect axle_ids(propose(dealer, "axles")) == [(3, 4), (1, 2)]
  })
}

test "a proposal needs a caller, and a filter and a limit that make sense" {
  with_server(() => {
    dealer = logged_in("dealer")
    for kind in ["axles", "cars"] {
      expect propose(anonymous(), kind).status() == 401
      expect propose(dealer, kind, `colour = "black"`).status() == 400
      expect dealer.get("/proposals/{kind}?limit=0").status() == 400
      expect dealer.get("/proposals/{kind}?limit={Int.max_value()}").status() == 200
    }
  })
}
