import tasks
import server/scenarios { TestClient, anonymous, served_routes }
import ./plain_filters
import ./shop {
  NewTire, found_ids, hire, logged_in, mark, partner_of, propose, search, stock_tire,
  stocked_dealer, with_server,
}

with scenarios

test "a search finds just the tires that pass its filter" {
  with_server(() => {
    dealer = stocked_dealer()
    cases: List<(Text, List<Int>)> = [
      ("", [1, 2, 3, 4]),
      (`size = "225/45R17" and tread_mm >= 5`, [1, 3]),
      (`size = "205/55 r16"`, [4]),
      (`size like "%r17"`, [1, 2, 3]),
      (`tread_mm > 4.85 and tread_mm < 5`, [2]),
      (`brand = "MICHELIN"`, [1]),
      (`brand not in ("michelin", "Pirelli")`, [2, 3, 4]),
      (`load_index < 94 or rack = "B2"`, [2, 3]),
      (`date_code >= "0124"`, [2, 4]),
      (`"0120" > date_code`, [1]),
      (`date_code in ("3023", "0224")`, [3, 4]),
      (`brand = "x' or '1' = '1"`, []),
    ]

    for (filter, ids) in cases { expect found_ids(search(dealer, filter)) == ids }
  })
}

test "results are sorted and paged" {
  with_server(() => {
    dealer = stocked_dealer()
    expect found_ids(search(dealer, "", sort: "-tread_mm")) == [3, 4, 1, 2]
    first = dealer.get("/tires?sort=date_code&limit=3")
    expect found_ids(first) == [1, 3, 2]
    expect found_ids(dealer.get("/tires?sort=date_code&after={first.text_at("next")}")) == [4]
  })
}

test "long filters that have to wait for their turn are all answered" {
  with_server(() => {
    dealer = stocked_dealer()
    for id in 1..=4 { _ = mark(dealer, id) }
    clients = [partner_of(dealer), partner_of(dealer, "South"), partner_of(dealer, "East"), dealer]
    tasks.each_index(80, i => {
      id = i / 20 + 1
      expect found_ids(search(clients[i % 4], "id = 0 or ".repeat(30) + "id = {id}")) == [id]
    })
  })
}

test "a name in the query that the route doesn't take is refused by name" {
  with_server(() => {
    dealer = stocked_dealer()
    for id in 1..=4 { _ = mark(dealer, id) }
    slips: List<(Text, Text)> = [
      ("/proposals/axles?size=205/55R16", "size"),
      ("/proposals/cars?filtre=x", "filtre"),
      ("/proposals/axles?sort=size", "sort"),
      ("/tires?limit=5&brand=Nokian", "brand"),
    ]

    for client in [dealer, partner_of(dealer)] {
      for (address, name) in slips {
        refusal = client.get(address)
        expect refusal.status() == 400 and refusal.text_at("error").contains(name)
        expect anonymous().get(address).status() == 401
      }

      first = client.get("/tires?sort=size&limit=1")
      expect found_ids(first) == [4]
      expect found_ids(client.get("/tires?sort=size&limit=1&after={first.text_at("next")}")) == [1]
    }
  })
}

// This finds routes that are added later, too. It leaves out those for a single tire or hold.
fn searches_and_proposals() -> List<Text> {
  served_routes().filter_map(((method, path)) => {
    is_search =
      ["/tires", "/proposals", "/holds"].any(top => path.starts_with(top)) and not path.has(':')
    if method == "GET" and is_search { copy path } else { none }
  })
}

// README.md gives these.
fn names_taken_by(path: Str) -> List<Text> {
  match path {
    "/tires" => ["filter", "sort", "limit", "after"]
    "/holds" => ["limit", "after"]
    else => ["filter", "same", "limit"]
  }
}

// Each name that a route takes, near misses of those, and each field of a tire.
fn likely_names() -> List<Text> {
  near = (names_taken_by("/tires") + ["same"]).flat_map(name => {
    [copy name, name.upper_ascii(), "{name}s", "{name} ", "{name}[]", "?{name}", "amp;{name}"]
  })

  near + plain_filters.Field.all.map(field => copy field.name) + ["", "größe"]
}

test "no search or proposal ignores any part of its query" {
  with_server(() => {
    dealer = logged_in("dealer")
    paths = searches_and_proposals()
    expect paths.size >= 4
    for path in paths {
      sound = if path == "/holds" { "limit=1" } else { "filter=true" }
      for name in likely_names() {
        sent = name.percent_encode()
        queries: List<Text> = if names_taken_by(path).has(name) {
          // These are read, so a value that makes no sense is refused, and so is a second value.
          ["{sent}=(", "{sent}=(&{sent}=", "{sent}=&{sent}=(", "{sent}=1&{sent}=2"]
        } else {
          ["{sent}=", "{sent}=1&{sound}", "{sound}&{sent}=1", "limit=0&{sent}=1"]
        }

        for query in queries {
          refusal = dealer.get("{path}?{query}")
          expect (path, query, refusal.status()) == (path, query, 400)
          if not names_taken_by(path).has(name) { expect refusal.text_at("error").contains(name) }
        }
      }
    }
  })
}
