import server/scenarios { kill, start }
import ./shop { NewTire, at_once, hire, logged_in, mark, post_tire, stock_tire, with_server }

with scenarios

test "a tire is added, corrected and removed" {
  with_server(() => {
    ann = hire(logged_in("dealer"), "ann")
    added = post_tire(ann, NewTire { size: "225/45 r17", date_code: "0324" })
    expect added.status() == 201
    expect added.body
      == `{"id":1,"size":"225/45R17","brand":"Nokian","tread_mm":6.5,`
        + `"load_index":94,"date_code":"0324","rack":"A1","for_partners":false,"held":false}`

    kill()
    start([])
    expect ann.get("/tires/1").body == added.body

    corrected = ann.patch("/tires/1", `{"tread_mm":5.9,"rack":"B2"}`)
    expect corrected.body == added.body.replace("6.5", "5.9").replace("A1", "B2")
    expect ann.patch("/tires/1", "\{}").body == corrected.body

    expect ann.delete("/tires/1").status() == 204
    expect ann.get("/tires/1").status() == 404
    expect ann.patch("/tires/1", `{"rack":"C3"}`).status() == 404
  })
}

test "a tire that can't exist is refused" {
  with_server(() => {
    dealer = logged_in("dealer")
    impossible: List<NewTire> = [
      NewTire { size: "round" },
      NewTire { brand: " " },
      NewTire { brand: "a\0b" },
      NewTire { rack: "A".repeat(101) },
      NewTire { tread_mm: -0.1 },
      NewTire { tread_mm: 6.55 },
      NewTire { tread_mm: 200.1 },
      NewTire { load_index: 280 },
      NewTire { date_code: "5424" },
      NewTire { date_code: "1127" },
      NewTire { date_code: "0342" },
    ]

    for new in impossible { expect post_tire(dealer, new).status() == 400 }

    id = stock_tire(dealer, NewTire { date_code: "1027" })
    for patch in [
      `{"date_code":"0128"}`,
      `{"tread_mm":-1}`,
      `{"brand":null}`,
      `{"id":9}`,
      `{"held":true}`,
    ] {
      expect dealer.patch("/tires/{id}", patch).status() == 400
    }

    expect dealer.get("/tires").int_at("items.size") == 1
  })
}

test "each of a tire's six fields is needed, and none can be set to null" {
  fields = [
    ("size", `"225/45R17"`),
    ("brand", `"Nokian"`),
    ("tread_mm", "6.0"),
    ("load_index", "94"),
    ("date_code", `"2324"`),
    ("rack", `"A1"`),
  ]

  with_server(() => {
    dealer = logged_in("dealer")
    id = stock_tire(dealer, NewTire { tread_mm: 6 })
    before = dealer.get("/tires").body
    for (field, _) in fields {
      expect dealer.patch("/tires/{id}", "\{\"{field}\":null}").status() == 400

      others =
        fields.filter(((name, _)) => name != field).map(((name, value)) => "\"{name}\":{value}")
      refusal = dealer.post("/tires", "\{{others.join(",")}}")
      expect refusal.status() == 400 and refusal.text_at("field") == field
    }

    expect dealer.get("/tires").body == before
  })
}

test "a new tire is refused for a value that can't be read, then for its rim, and then for its date" {
  with_server(() => {
    dealer = logged_in("dealer")
    mistaken = NewTire { size: "225/45", date_code: "0199" }
    expect post_tire(dealer, NewTire { ..mistaken, rack: "" }).text_at("field") == "rack"
    expect post_tire(dealer, mistaken).text_at("field") == "size"
  })
}

test "only the dealer marks a tire for partners" {
  with_server(() => {
    dealer = logged_in("dealer")
    ann = hire(dealer, "ann")
    (id, other) = (stock_tire(ann), stock_tire(ann))
    expect mark(ann, id).status() == 403
    expect ann.patch("/tires/{id}", `{"for_partners":true}`).status() == 400
    marked_body = json.encode(NewTire {}).replace("\{", `{"for_partners":true,`)
    expect ann.post("/tires", marked_body).status() == 400

    expect mark(dealer, id).json_at("for_partners") == "true"
    expect ann.get("/tires/{other}").json_at("for_partners") == "false"
    expect ann.patch("/tires/{id}", `{"rack":"B2"}`).json_at("for_partners") == "true"
    expect mark(dealer, id, false).json_at("for_partners") == "false"
    expect mark(dealer, 99).status() == 404
  })
}

test "a correction doesn't bring back a mark that the dealer takes off meanwhile" {
  with_server(() => {
    dealer = logged_in("dealer")
    (ann, id) = (hire(dealer, "ann"), stock_tire(dealer))
    _ = mark(dealer, id)
    statuses =
      at_once(() => ann.patch("/tires/{id}", `{"rack":"B2"}`), () => mark(dealer, id, false))
    expect statuses == [200, 200]
    saved = dealer.get("/tires/{id}")
    expect saved.text_at("rack") == "B2" and saved.json_at("for_partners") == "false"
  })
}

test "when two people sell a tire at once, only one succeeds" {
  with_server(() => {
    dealer = logged_in("dealer")
    (ann, bo, id) = (hire(dealer, "ann"), hire(dealer, "bo"), stock_tire(dealer))
    statuses = at_once(() => ann.delete("/tires/{id}"), () => bo.delete("/tires/{id}"))
    expect statuses.sorted() == [204, 404]
  })
}

test "two corrections at once are both kept" {
  with_server(() => {
    dealer = logged_in("dealer")
    id = stock_tire(dealer)
    statuses = at_once(
      () => dealer.patch("/tires/{id}", `{"rack":"B2"}`),
      () => dealer.patch("/tires/{id}", `{"tread_mm":4}`),
    )

    expect statuses == [200, 200]
    saved = dealer.get("/tires/{id}")
    expect saved.text_at("rack") == "B2" and saved.json_at("tread_mm") == "4.0"
  })
}

// A second row would let one real tire be proposed as its own match.
test "a retry doesn't add a tire twice, even if a reply is lost" {
  with_server(() => {
    dealer = logged_in("dealer").with_header("idempotency-key", "k")
    _ = simulate(only: [:lost_reply], () => post_tire(dealer))
    expect post_tire(dealer).status() == 201
    expect dealer.get("/tires").int_at("items.size") == 1
  })
}
