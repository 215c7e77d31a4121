import server/scenarios
import ./shop { found_ids, search, stocked_dealer, with_server }

with scenarios

test "a search finds just the tires that pass its filter" {
  with_server(() => {
    dealer = stocked_dealer()
    cases: List<(Text, List<Int>)> = [
      ("", [1, 2, 3, 4]),
      (`size = "225/45R17" and tread_mm >= 5`, [1, 3]),
      (`size = "205/55 r16"`, [4]),
      (`size like "%r17"`, [1, 2, 3]),
      (`tread_mm > 4.85 and tread_mm < 5`, [2]),
      (`brand = "MICHELIN"`, [1]),
      (`brand not in ("michelin", "Pirelli")`, [2, 3, 4]),
      (`load_index < 94 or rack = "B2"`, [2, 3]),
      (`date_code >= "0124"`, [2, 4]),
      (`"0120" > date_code`, [1]),
      (`date_code in ("3023", "0224")`, [3, 4]),
      (`brand = "x' or '1' = '1"`, []),
    ]

    for (filter, ids) in cases { expect found_ids(search(dealer, filter)) == ids }
  })
}

test "results are sorted and paged" {
  with_server(() => {
    dealer = stocked_dealer()
    expect found_ids(search(dealer, "", sort: "-tread_mm")) == [3, 4, 1, 2]
    first = dealer.get("/tires?sort=date_code&limit=3")
    expect found_ids(first) == [1, 3, 2]
    expect found_ids(dealer.get("/tires?sort=date_code&after={first.text_at("next")}")) == [4]
  })
}
