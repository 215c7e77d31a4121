import server/scenarios { anonymous }
import ./shop {
  axle_ids, car_ids, execute_directly, found_ids, hire, logged_in, mark, new_partner, partner_of,
  propose, request_key, search, stock_tire, with_key, with_server,
}

with scenarios

test "a partner sees a tire only while it's marked" {
  with_server(() => {
    dealer = logged_in("dealer")
    partner = partner_of(dealer)
    for _ in 0..5 { _ = stock_tire(dealer) }
    expect found_ids(search(partner, "")).is_empty()

    for id in [2, 3, 5] { _ = mark(dealer, id) }
    expect found_ids(search(partner, "")) == [2, 3, 5]
    expect found_ids(search(partner, "true or not for_partners")) == [2, 3, 5]
    expect found_ids(search(partner, "not for_partners or id = 1")).is_empty()
    expect partner.get("/tires/2").status() == 200 and partner.get("/tires/1").status() == 404
    expect axle_ids(propose(partner, "axles")) == [(2, 3)]
    expect car_ids(propose(partner, "cars")).is_empty()
    expect car_ids(propose(hire(dealer, "ann"), "cars")) == [((3, 4), (1, 2))]

    _ = mark(dealer, 2, false)
    expect partner.get("/tires/2").status() == 404
    expect axle_ids(propose(partner, "axles")) == [(3, 5)]
  })
}

test "a partner gets the same 404 for an unmarked tire as for one that doesn't exist" {
  with_server(() => {
    dealer = logged_in("dealer")
    partner = partner_of(dealer)
    unmarked = stock_tire(dealer)
    replies = [unmarked, 99, 0, -1].map(id => partner.get("/tires/{id}"))
    expect replies.all(reply => reply.status() == 404 and reply.body == replies[0].body)
  })
}

test "only marked tires count toward a partner's 422 for too many" {
  set_time_limit(5m)

  // Tires 1 to 3 are unmarked, and the 10,000 after them are marked.
  stock: List<Sql> = [
    shop.identical_stock(10_003),
    "update tire set for_partners = true where id > 3",
  ]
  shop.with_server_after(stock, () => {
    dealer = logged_in("dealer")
    partner = partner_of(dealer)
    (axles, cars) = ("/proposals/axles?limit=1", "/proposals/cars?limit=1")
    expect axle_ids(partner.get(axles)) == [(4, 5)]
    expect car_ids(partner.get(cars)) == [((6, 7), (4, 5))]
    for path in [axles, cars] { expect dealer.get(path).text_at("code") == "too_many_tires" }

    _ = mark(dealer, 1)
    for path in [axles, cars] {
      refusal = partner.get(path)
      expect refusal.status() == 422 and refusal.text_at("code") == "too_many_tires"
    }

    // The tires that fail the filter don't count either.
    expect axle_ids(propose(partner, "axles", "id <= 4")) == [(1, 4)]
  })
}

test "a key ends when it's revoked, or with its partner" {
  with_server(() => {
    dealer = logged_in("dealer")
    (north, south) = (new_partner(dealer, "North"), new_partner(dealer, "South"))
    issued = [north, north, south].map(partner => request_key(dealer, partner))
    expect issued.map(key => with_key(key).get("/tires").status()) == [200, 200, 200]

    expect dealer.delete("/partners/{north}/keys/{issued[0].text_at("id")}").status() == 204
    expect issued.map(key => with_key(key).get("/tires").status()) == [401, 200, 200]

    expect dealer.delete("/partners/{north}").status() == 204
    expect issued.map(key => with_key(key).get("/tires").status()) == [401, 401, 200]
    expect anonymous().with_header("authorization", "Bearer tire_guess").get("/tires").status()
      == 401
  })
}

test "a key outlasts a change of the dealer's password" {
  with_server(() => {
    dealer = logged_in("dealer")
    partner = partner_of(dealer)
    expect shop.set_password(dealer, "only the dealer knows").status() == 200
    expect dealer.get("/tires").status() == 401 and partner.get("/tires").status() == 200
  })
}

test "a key only searches and holds, and counter staff don't manage partners" {
  with_server(() => {
    dealer = logged_in("dealer")
    (partner, ann) = (partner_of(dealer), hire(dealer, "ann"))
    _ = mark(dealer, stock_tire(dealer))

    for_staff: List<Text> = [
      "POST /tires", "PATCH /tires/1", "DELETE /tires/1", "POST /password", "POST /logout",
      "POST /holds/1/sell",
    ]
    for_dealer: List<Text> = [
      "PUT /tires/1/for-partners",
      "GET /staff",
      "POST /staff",
      "DELETE /staff/x",
      "GET /partners",
      "POST /partners",
      "DELETE /partners/1",
      "GET /partners/1/keys",
      "POST /partners/1/keys",
      "DELETE /partners/1/keys/x",
    ]

    for route in for_staff + for_dealer {
      [method, path] = route.words().list() else panic("a route is a method and a path")
      expect partner.call(method, path, "").status() == 401
      expect anonymous().call(method, path, "").status() == 401
      if for_dealer.has(route) { expect ann.call(method, path, "").status() == 403 }
    }
  })
}

type Careless = mark_one | unmark_one | add_marked | renumber_marked | flip_all

// What a route for counter staff might send by mistake. Tire 1 is marked, and tire 2 isn't.
fn Careless.statement(self, tires: sql.Writable<Tires, sql.Everyone>) -> sql.Statement {
  match self {
    :mark_one => "update {tires} set for_partners = true where id = 2"
    :unmark_one => "update {tires} set for_partners = false where id = 1"
    :add_marked => """
      insert into {tires} (size, brand, tread_mm, load_index, date_code, rack, for_partners)
      values ('225/45R17', 'Nokian', 6.5, 94, '2324', 'A1', true)
      """
    :renumber_marked => "update {tires} set id = 9 where id = 1"
    :flip_all => "update {tires} set for_partners = not for_partners"
  }
}

test "no statement on the staff's rows can change a mark" {
  with_server(() => {
    dealer = logged_in("dealer")
    for _ in 0..2 { _ = stock_tire(dealer) }
    _ = mark(dealer, 1)
    before = dealer.get("/tires").body

    http.as_staff(Role.counter.rank, staff => {
      for careless in Careless.all {
        expect execute_directly(careless.statement(all_tires(staff))) fails error.Error {
          status: 403,
          ..,
        }
      }

      for careless in [Careless.mark_one, :add_marked, :flip_all] {
        expect execute_directly(careless.statement(unmarked_tires(staff))) fails error.Error {
          status: 403,
          ..,
        }
      }

      // These two find no row, since tire 1 isn't among the unmarked.
      for careless in [Careless.unmark_one, :renumber_marked] {
        execute_directly(careless.statement(unmarked_tires(staff)))
      }
    })

    expect dealer.get("/tires").body == before
  })
}
