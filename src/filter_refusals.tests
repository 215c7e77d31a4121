import server/scenarios
import ./plain_filters
import ./shop {
  NewTire, found_ids, hire, logged_in, mark, partner_of, post_tire, propose, search, stock_tire,
  stocked_dealer, with_server,
}
import ./sizes { sizes_made_with }

with scenarios

test "a filter that makes no sense is refused" {
  with_server(() => {
    dealer = stocked_dealer()
    senseless: List<Text> = [
      `colour = "black"`,
      `brand_key = "nokian"`,
      `tread_mm >= "five"`,
      `tread_mm >=`,
      `size = 225`,
      `id = 1; drop table tire`,
      `maker.name = "Nokian"`,
      "brand = \"a\0b\"",
      "(".repeat(5000) + "true" + ")".repeat(5000),
      "not ".repeat(4000) + "true",
    ]

    for filter in senseless { expect search(dealer, filter).status() == 400 }
    expect search(dealer, "", sort: "colour").status() == 400
  })
}

test "a filter is refused for its first mistake, in a search and in a proposal" {
  with_server(() => {
    dealer = logged_in("dealer")
    mistaken = [
      (`size = "225" and date_code >= 2324`, "bad_size"),
      (`date_code >= 2324 and size = "225"`, "bad_date_code"),
      (`size = date_code`, "bad_date_code"),
      (`"a" like "a"`, "bad_comparison"),
    ]

    for (filter, code) in mistaken {
      for reply in shop.search_and_proposals(dealer, filter) {
        expect (filter, reply.status(), reply.text_at("code")) == (filter, 400, code)
      }
    }

    expect shop.search_and_proposals(dealer, `"a" contains "a"`).all(reply => reply.status() == 200)
  })
}

test "a date code is only compared with a date code" {
  with_server(() => {
    dealer = stocked_dealer()
    mistaken: List<Text> = [
      `date_code >= 2324`,
      `id = 1 or not 2324 < date_code`,
      `date_code >= "9924"`,
      `date_code in ("2324", 2324)`,
      `date_code contains "2324"`,
      `date_code > rack`,
    ]

    for filter in mistaken {
      expect search(dealer, filter).text_at("code") == "bad_date_code"
    }
  })
}

test "a brand isn't found to differ from a size that's spelled just like it" {
  with_server(() => {
    dealer = logged_in("dealer")
    _ = stock_tire(dealer, NewTire { size: "225/45R17", brand: "225/45R17" })
    expect search(dealer, "brand != size").text_at("code") == "bad_comparison"
  })
}

// ## Sizes

test "a size that's copied from the sidewall is refused, and not reported as out of stock" {
  with_server(() => {
    dealer = logged_in("dealer")
    clerk = hire(dealer, "clerk")
    for _ in 0..2 { _ = mark(dealer, stock_tire(clerk)) }
    mistaken: List<Text> = [
      `size = "225/45R17 94W"`,
      `"225/45R17 94W" = size`,
      `size != "225/45"`,
      `size in ("225/45R17", "225/45R17XL")`,
      "size = \"225/45\u{a0}R17\"",
      `tread_mm > 1 or not (size = "")`,
    ]

    for client in [clerk, partner_of(dealer)] {
      for filter in mistaken {
        for reply in shop.search_and_proposals(client, filter) {
          expect (filter, reply.status()) == (filter, 400)
          expect reply.contains("225/45R17") and reply.contains("load_index")
        }
      }
    }

    for filter in [`size = "225/45 r17"`, `size starts_with "225/45"`, `size contains "R17"`] {
      expect found_ids(search(clerk, filter)) == [1, 2]
    }

    expect found_ids(search(clerk, `size = "235/40R18"`)) == []
  })
}

// Each has SIZE where a size goes. Some would have the same answer whatever that is.
const filters_by_size: [Str; 9] = [
  "size = SIZE",
  "SIZE = size",
  "size != SIZE",
  "SIZE != size",
  "size in (SIZE)",
  `size not in ("225/45R17", SIZE, "205/55R16")`,
  "true or size = SIZE",
  "false and `size` = SIZE",
  `not (id = 1 and (held or not size in ("225/45R17", SIZE)))`,
]

fn filter_by_size(form: Size, size: Str) -> Text {
  filters_by_size[form % filters_by_size.size].replace("SIZE", plain_filters.quoted(size))
}

test "a filter takes any size that ends with a rim, and none with a slip in any piece" {
  set_time_limit(5m)
  slip_at = each([none, some(0), some(1), some(2), some(3)])
  status = if slip_at is none { 200 } else { 400 }
  with_server(() => {
    dealer = logged_in("dealer")
    for i, size in sizes_made_with(slip_at) {
      filter = filter_by_size(i, size)
      expect (filter, search(dealer, filter).status()) == (filter, status)
    }
  })
}

test "a filter takes a text as a size just if a new tire could have it" (stray: Text) {
  set_time_limit(5m)
  with_server(() => {
    dealer = logged_in("dealer")
    for size in [copy stray, "{stray}225/45R17", "225/45{stray}R17", "225/45R17{stray}"] {
      status = if post_tire(dealer, NewTire { size }).status() == 201 { 200 } else { 400 }
      for form in 0..filters_by_size.size {
        for reply in shop.search_and_proposals(dealer, filter_by_size(form, size)) {
          expect (form, size, reply.status()) == (form, size, status)
        }
      }
    }
  })
}

// ## Long values

test "a long text isn't matched against a long pattern" {
  with_server(() => {
    partner = partner_of(stocked_dealer())
    filter = "\"{"a".repeat(20_000)}\" like \"%{"a_".repeat(5_000)}b\""
    expect search(partner, filter).status() == 400
    expect propose(partner, "axles", filter).status() == 400
  })
}

// Any two of these about fill an address. The texts nearly match each other at every position.
fn costly_operands() -> List<Text> {
  texts = ["a".repeat(15_000), "{"a".repeat(7_000)}b", "%{"a_".repeat(3_500)}b", "%a".repeat(3_500)]
  texts.map(text => "\"{text}\"") + ["9".repeat(15_000), "1e-16000", "brand", "tread_mm"]
}

// A request that uses up its CPU time gets 500, and has held up everyone else until then.
test "no comparison of the longest values uses up a request's time, wherever it is in a filter" {
  set_time_limit(2m)
  how = each("=", "<", "in", "contains", "starts_with", "like", "not like")
  with_server(() => {
    dealer = logged_in("dealer")
    _ = stock_tire(dealer, NewTire { brand: "a".repeat(100) })
    for left in costly_operands() {
      for right in costly_operands() {
        compared = if how == "in" { "{left} in ({right})" } else { "{left} {how} {right}" }
        for filter in [compared, "id = 1 and not (id = 2 or {compared})", "rack.any({compared})"] {
          expect search(dealer, filter).status() is 200 | 400
        }
      }
    }
  })
}
