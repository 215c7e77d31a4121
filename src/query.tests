import server/scenarios { anonymous, served_routes }
import ./plain_filters
import ./shop { found_ids, logged_in, mark, partner_of, stocked_dealer, with_server }

with scenarios

test "a name in the query that the route doesn't take is refused by name" {
  with_server(() => {
    dealer = stocked_dealer()
    for id in 1..=4 { _ = mark(dealer, id) }
    slips: List<(Text, Text)> = [
      ("/proposals/axles?size=205/55R16", "size"),
      ("/proposals/cars?filtre=x", "filtre"),
      ("/proposals/axles?sort=size", "sort"),
      ("/tires?limit=5&brand=Nokian", "brand"),
    ]

    for client in [dealer, partner_of(dealer)] {
      for (address, name) in slips {
        refusal = client.get(address)
        expect refusal.status() == 400 and refusal.text_at("error").contains(name)
        expect anonymous().get(address).status() == 401
      }

      first = client.get("/tires?sort=size&limit=1")
      expect found_ids(first) == [4]
      expect found_ids(client.get("/tires?sort=size&limit=1&after={first.text_at("next")}")) == [1]
    }
  })
}

// This finds routes that are added later, too. It leaves out those for a single tire or hold.
fn searches_and_proposals() -> List<Text> {
  served_routes().filter_map(((method, path)) => {
    is_search =
      ["/tires", "/proposals", "/holds"].any(top => path.starts_with(top)) and not path.has(':')
    if method == "GET" and is_search { copy path } else { none }
  })
}

// README.md gives these.
fn names_taken_by(path: Str) -> List<Text> {
  match path {
    "/tires" => ["filter", "sort", "limit", "after"]
    "/holds" => ["limit", "after"]
    else => ["filter", "same", "limit"]
  }
}

// Each name that a route takes, near misses of those, and each field of a tire.
fn likely_names() -> List<Text> {
  near = (names_taken_by("/tires") + ["same"]).flat_map(name => {
    [copy name, name.upper_ascii(), "{name}s", "{name} ", "{name}[]", "?{name}", "amp;{name}"]
  })

  near + plain_filters.Field.all.map(field => copy field.name) + ["", "größe"]
}

test "no search or proposal ignores any part of its query" {
  with_server(() => {
    dealer = logged_in("dealer")
    paths = searches_and_proposals()
    expect paths.size >= 4
    for path in paths {
      sound = if path == "/holds" { "limit=1" } else { "filter=true" }
      for name in likely_names() {
        sent = name.percent_encode()
        queries: List<Text> = if names_taken_by(path).has(name) {
          // These are read, so a value that makes no sense is refused, and so is a second value.
          ["{sent}=(", "{sent}=(&{sent}=", "{sent}=&{sent}=(", "{sent}=1&{sent}=2"]
        } else {
          ["{sent}=", "{sent}=1&{sound}", "{sound}&{sent}=1", "limit=0&{sent}=1"]
        }

        for query in queries {
          refusal = dealer.get("{path}?{query}")
          expect (path, query, refusal.status()) == (path, query, 400)
          if not names_taken_by(path).has(name) { expect refusal.text_at("error").contains(name) }
        }
      }
    }
  })
}
