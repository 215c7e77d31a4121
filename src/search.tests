import tasks
import server/scenarios { TestClient, anonymous, served_routes }
import ./plain_filters
import ./shop {
  NewTire, found_ids, hire, logged_in, mark, partner_of, propose, search, stock_tire, with_server,
}

with scenarios

fn stocked_dealer() -> TestClient {
  dealer = logged_in("dealer")
  stock: List<NewTire> = [
    NewTire { tread_mm: 5, date_code: "5219", brand: "Michelin" },
    NewTire { tread_mm: 4.9, date_code: "0124", load_index: 91 },
    NewTire { tread_mm: 10, date_code: "3023", rack: "B2" },
    NewTire { tread_mm: 7, date_code: "0224", size: "205/55R16" },
  ]

  for new in stock { _ = stock_tire(dealer, new) }
  dealer
}

test "a search finds just the tires that pass its filter" {
  with_server(() => {
    dealer = stocked_dealer()
    cases: List<(Text, List<Int>)> = [
      ("", [1, 2, 3, 4]),
      (`size = "225/45R17" and tread_mm >= 5`, [1, 3]),
      (`size = "205/55 r16"`, [4]),
      (`size like "%r17"`, [1, 2, 3]),
      (`tread_mm > 4.85 and tread_mm < 5`, [2]),
      (`brand = "MICHELIN"`, [1]),
      (`brand not in ("michelin", "Pirelli")`, [2, 3, 4]),
      (`load_index < 94 or rack = "B2"`, [2, 3]),
      (`date_code >= "0124"`, [2, 4]),
      (`"0120" > date_code`, [1]),
      (`date_code in ("3023", "0224")`, [3, 4]),
      (`brand = "x' or '1' = '1"`, []),
    ]

    for (filter, ids) in cases { expect found_ids(search(dealer, filter)) == ids }
  })
}

test "a rack's case counts, even beside a brand" {
  with_server(() => {
    dealer = logged_in("dealer")
    for rack in ["Ab", "ab"] { _ = stock_tire(dealer, NewTire { brand: "Ab", rack }) }
    expect found_ids(search(dealer, "brand = rack")) == [1]
    expect found_ids(search(dealer, "brand contains rack")) == [1, 2]
  })
}

test "a brand isn't found to differ from a size that's spelled just like it" {
  with_server(() => {
    dealer = logged_in("dealer")
    _ = stock_tire(dealer, NewTire { size: "225/45R17", brand: "225/45R17" })
    expect search(dealer, "brand != size").text_at("code") == "bad_comparison"
  })
}

test "results are sorted and paged" {
  with_server(() => {
    dealer = stocked_dealer()
    expect found_ids(search(dealer, "", sort: "-tread_mm")) == [3, 4, 1, 2]
    first = dealer.get("/tires?sort=date_code&limit=3")
    expect found_ids(first) == [1, 3, 2]
    expect found_ids(dealer.get("/tires?sort=date_code&after={first.text_at("next")}")) == [4]
  })
}

test "a filter that makes no sense is refused" {
  with_server(() => {
    dealer = stocked_dealer()
    senseless: List<Text> = [
      `colour = "black"`,
      `brand_key = "nokian"`,
      `tread_mm >= "five"`,
      `tread_mm >=`,
      `size = 225`,
      `id = 1; drop table tire`,
      `maker.name = "Nokian"`,
      "brand = \"a\0b\"",
      "(".repeat(5000) + "true" + ")".repeat(5000),
      "not ".repeat(4000) + "true",
    ]

    for filter in senseless { expect search(dealer, filter).status() == 400 }
    expect search(dealer, "", sort: "colour").status() == 400
  })
}

test "a date code is only compared with a date code" {
  with_server(() => {
    dealer = stocked_dealer()
    mistaken: List<Text> = [
      `date_code >= 2324`,
      `id = 1 or not 2324 < date_code`,
      `date_code >= "9924"`,
      `date_code in ("2324", 2324)`,
      `date_code contains "2324"`,
      `date_code > rack`,
    ]

    for filter in mistaken {
      expect search(dealer, filter).text_at("code") == "bad_date_code"
    }
  })
}

test "a size that's copied from the sidewall is refused, and not reported as out of stock" {
  with_server(() => {
    dealer = logged_in("dealer")
    clerk = hire(dealer, "clerk")
    for _ in 0..2 { _ = mark(dealer, stock_tire(clerk)) }
    mistaken: List<Text> = [
      `size = "225/45R17 94W"`,
      `"225/45R17 94W" = size`,
      `size != "225/45"`,
      `size in ("225/45R17", "225/45R17XL")`,
      "size = \"225/45\u{a0}R17\"",
      `tread_mm > 1 or not (size = "")`,
    ]

    for client in [clerk, partner_of(dealer)] {
      for filter in mistaken {
        for reply in shop.search_and_proposals(client, filter) {
          expect (filter, reply.status()) == (filter, 400)
          expect reply.contains("225/45R17") and reply.contains("load_index")
        }
      }
    }

    for filter in [`size = "225/45 r17"`, `size starts_with "225/45"`, `size contains "R17"`] {
      expect found_ids(search(clerk, filter)) == [1, 2]
    }

    expect found_ids(search(clerk, `size = "235/40R18"`)) == []
  })
}

test "a filter is refused for its first mistake, in a search and in a proposal" {
  with_server(() => {
    dealer = logged_in("dealer")
    mistaken = [
      (`size = "225" and date_code >= 2324`, "bad_size"),
      (`date_code >= 2324 and size = "225"`, "bad_date_code"),
      (`size = date_code`, "bad_date_code"),
      (`"a" like "a"`, "bad_comparison"),
    ]

    for (filter, code) in mistaken {
      for reply in shop.search_and_proposals(dealer, filter) {
        expect (filter, reply.status(), reply.text_at("code")) == (filter, 400, code)
      }
    }

    expect shop.search_and_proposals(dealer, `"a" contains "a"`).all(reply => reply.status() == 200)
  })
}

test "a long text isn't matched against a long pattern" {
  with_server(() => {
    partner = partner_of(stocked_dealer())
    filter = "\"{"a".repeat(20_000)}\" like \"%{"a_".repeat(5_000)}b\""
    expect search(partner, filter).status() == 400
    expect propose(partner, "axles", filter).status() == 400
  })
}

// Any two of these about fill an address. The texts nearly match each other at every position.
fn costly_operands() -> List<Text> {
  texts = ["a".repeat(15_000), "{"a".repeat(7_000)}b", "%{"a_".repeat(3_500)}b", "%a".repeat(3_500)]
  texts.map(text => "\"{text}\"") + ["9".repeat(15_000), "1e-16000", "brand", "tread_mm"]
}

// A request that uses up its CPU time gets 500, and has held up everyone else until then.
test "no comparison of the longest values uses up a request's time, wherever it is in a filter" {
  set_time_limit(2m)
  how = each("=", "<", "in", "contains", "starts_with", "like", "not like")
  with_server(() => {
    dealer = logged_in("dealer")
    _ = stock_tire(dealer, NewTire { brand: "a".repeat(100) })
    for left in costly_operands() {
      for right in costly_operands() {
        compared = if how == "in" { "{left} in ({right})" } else { "{left} {how} {right}" }
        for filter in [compared, "id = 1 and not (id = 2 or {compared})", "rack.any({compared})"] {
          expect search(dealer, filter).status() is 200 | 400
        }
      }
    }
  })
}

test "long filters that have to wait for their turn are all answered" {
  with_server(() => {
    dealer = stocked_dealer()
    for id in 1..=4 { _ = mark(dealer, id) }
    clients = [partner_of(dealer), partner_of(dealer, "South"), partner_of(dealer, "East"), dealer]
    tasks.each_index(80, i => {
      id = i / 20 + 1
      expect found_ids(search(clients[i % 4], "id = 0 or ".repeat(30) + "id = {id}")) == [id]
    })
  })
}

test "a name in the query that the route doesn't take is refused by name" {
  with_server(() => {
    dealer = stocked_dealer()
    for id in 1..=4 { _ = mark(dealer, id) }
    slips: List<(Text, Text)> = [
      ("/proposals/axles?size=205/55R16", "size"),
      ("/proposals/cars?filtre=x", "filtre"),
      ("/proposals/axles?sort=size", "sort"),
      ("/tires?limit=5&brand=Nokian", "brand"),
    ]

    for client in [dealer, partner_of(dealer)] {
      for (address, name) in slips {
        refusal = client.get(address)
        expect refusal.status() == 400 and refusal.text_at("error").contains(name)
        expect anonymous().get(address).status() == 401
      }

      first = client.get("/tires?sort=size&limit=1")
      expect found_ids(first) == [4]
      expect found_ids(client.get("/tires?sort=size&limit=1&after={first.text_at("next")}")) == [1]
    }
  })
}

// This finds routes that are added later, too. It leaves out those for a single tire or hold.
fn searches_and_proposals() -> List<Text> {
  served_routes().filter_map(((method, path)) => {
    is_search =
      ["/tires", "/proposals", "/holds"].any(top => path.starts_with(top)) and not path.has(':')
    if method == "GET" and is_search { copy path } else { none }
  })
}

// README.md gives these.
fn names_taken_by(path: Str) -> List<Text> {
  match path {
    "/tires" => ["filter", "sort", "limit", "after"]
    "/holds" => ["limit", "after"]
    else => ["filter", "same", "limit"]
  }
}

// Each name that a route takes, near misses of those, and each field of a tire.
fn likely_names() -> List<Text> {
  near = (names_taken_by("/tires") + ["same"]).flat_map(name => {
    [copy name, name.upper_ascii(), "{name}s", "{name} ", "{name}[]", "?{name}", "amp;{name}"]
  })

  near + plain_filters.Field.all.map(field => copy field.name) + ["", "größe"]
}

test "no search or proposal ignores any part of its query" {
  with_server(() => {
    dealer = logged_in("dealer")
    paths = searches_and_proposals()
    expect paths.size >= 4
    for path in paths {
      sound = if path == "/holds" { "limit=1" } else { "filter=true" }
      for name in likely_names() {
        sent = name.percent_encode()
        queries: List<Text> = if names_taken_by(path).has(name) {
          // These are read, so a value that makes no sense is refused, and so is a second value.
          ["{sent}=(", "{sent}=(&{sent}=", "{sent}=&{sent}=(", "{sent}=1&{sent}=2"]
        } else {
          ["{sent}=", "{sent}=1&{sound}", "{sound}&{sent}=1", "limit=0&{sent}=1"]
        }

        for query in queries {
          refusal = dealer.get("{path}?{query}")
          expect (path, query, refusal.status()) == (path, query, 400)
          if not names_taken_by(path).has(name) { expect refusal.text_at("error").contains(name) }
        }
      }
    }
  })
}
