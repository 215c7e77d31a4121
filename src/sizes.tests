// A size that's entered has to end with its rim, though one that was saved earlier may not.
import json
import sql
import server/scenarios { Reply, TestClient }
import ./shop {
  NewTire, axle_ids, found_ids, logged_in, mark, post_tire, propose, search, stock_tire,
  with_server,
}

with scenarios

fn set_size(staff: TestClient, id: Int, size: Str) -> Reply {
  staff.patch("/tires/{id}", json.object().put("size", size).finish())
}

fn explains_sizes(reply: Reply) -> Bool {
  reply.status() == 400 and reply.contains("225/45R17") and reply.contains("load index")
}

// ## New or corrected

test "a size has to end with its rim" {
  with_server(() => {
    dealer = logged_in("dealer")
    id = stock_tire(dealer)
    before = dealer.get("/tires").body
    slips: List<Text> = [
      "225/45R17 94W",
      "225/45R17 94",
      "225/65R16C 112/110R",
      "225/45R17XL",
      "225-45-17",
      "225/45",
      "R17",
      "1",
    ]

    for size in slips {
      expect explains_sizes(post_tire(dealer, NewTire { size }))
      expect explains_sizes(set_size(dealer, id, size))
    }

    expect dealer.get("/tires").body == before

    sizes: List<Text> = [
      "225/45 zr17", "LT265/75R16", "31x10.50R15 LT", "195R14C", "11R22.5", "7.50-16", "220/55R390",
      "ST205/75D15",
    ]

    added = sizes.map(size => post_tire(dealer, NewTire { size }))
    expect added.all(reply => reply.status() == 201)
    expect added[0].text_at("size") == "225/45ZR17" and added[2].text_at("size") == "31X10.50R15LT"
  })
}

// A size is one piece from each of these, in order. The first list of each pair has the pieces that
// README.md allows there, and the second has slips.
const size_pieces: List<(List<Text>, List<Text>)> = [
  (
    ["225/45", "p 215/65 z", "31x10.50", "7", "1".repeat(24)],
    ["", "LT", "225-45", "-7", "1".repeat(31)],
  ),
  (["R", " r ", "D", "B", "-"], ["", "X", "/", "--"]),
  (
    ["8", "17", "390", "8.5", "2 2.5", "390.5"],
    ["", "1794", "17.", ".5", "22.55", "1.2.3", "1794.5"],
  ),
  (["", "C", " lt"], ["L", "T", "CC", "CLT", "LTC", "XL", " 94W", " 91B", " 112/110R", " (94Y)"]),
]

// Each size that has only allowed pieces, apart from a slip at this position if there is one.
pub fn sizes_made_with(slip_at: Int?) -> List<Text> {
  var sizes: List<Text> = [""]
  for at, (allowed, slips) in size_pieces {
    pieces = if slip_at == at { slips } else { allowed }
    sizes = sizes.flat_map(before => pieces.map(piece => before + piece))
  }

  sizes
}

test "any size that ends with a rim is taken, new or corrected" {
  set_time_limit(5m)
  with_server(() => {
    dealer = logged_in("dealer")
    id = stock_tire(dealer)
    for size in sizes_made_with(none) {
      spelling = size.replace(" ", "").upper_ascii()
      expect post_tire(dealer, NewTire { size }).text_at("size") == spelling
      expect set_size(dealer, id, size).text_at("size") == spelling
    }
  })
}

test "a size with a slip in any piece is refused, new or corrected" {
  set_time_limit(5m)
  sizes = sizes_made_with(each(0..size_pieces.size))
  with_server(() => {
    dealer = logged_in("dealer")
    id = stock_tire(dealer)
    before = dealer.get("/tires").body
    expect sizes.filter(size => not explains_sizes(post_tire(dealer, NewTire { size }))) == []
    expect sizes.filter(size => not explains_sizes(set_size(dealer, id, size))) == []
    expect dealer.get("/tires").body == before
  })
}

// ## Saved earlier

const rimless_stock: Sql = """
  insert into tire (size, brand, tread_mm, load_index, date_code, rack)
  select size, 'Nokian', 6.5, 94, '2324', 'A1' from unnest(array['225/45R1794W', '1', '225-45-17']) size
  """

test "a tire that was saved with no rim is still found, corrected and removed" {
  shop.with_old_data([rimless_stock], () => {
    dealer = logged_in("dealer")
    for i, size in ["225/45R17 94W", "1", "225-45-17"] {
      id = i + 1
      for how in ["starts_with", "like"] {
        expect found_ids(search(dealer, "size {how} \"{size}\"")) == [id]
      }

      expect found_ids(search(dealer, "size contains \"{size}\"")).has(id)
      expect search(dealer, "size = \"{size}\"").text_at("code") == "bad_size"
      expect dealer.get("/tires/{id}").text_at("size") == size.replace(" ", "")
      expect dealer.patch("/tires/{id}", `{"rack":"B2"}`).text_at("rack") == "B2"
      expect mark(dealer, id).status() == 200

      // A client may send back every field, including those that it hasn't changed.
      expect dealer.patch("/tires/{id}", json.encode(NewTire { size })).text_at("rack") == "A1"
      expect explains_sizes(set_size(dealer, id, "225/45"))
    }

    expect axle_ids(propose(dealer, "axles")) == []
    expect set_size(dealer, 1, "225/45R17").status() == 200
    expect dealer.delete("/tires/2").status() == 204
    expect found_ids(search(dealer, "")) == [1, 3]
    added = stock_tire(dealer)
    expect axle_ids(propose(dealer, "axles")) == [(1, added)]
  })
}

const copied_from_sidewall: Sql = """
  insert into tire (size, brand, tread_mm, load_index, date_code, rack)
  values ('225/45R1794W', ' Nokian ', 6.5, 94, '2324', 'A1')
  """

test "a tire that was saved with no rim and with stray spaces is found, and pairs once corrected" {
  shop.with_old_data([copied_from_sidewall], () => {
    dealer = logged_in("dealer")
    found = search(dealer, `size like "225/45R17 94W" and brand = "nokian"`)
    expect found_ids(found) == [1]
    expect found.text_at("items.0.size") == "225/45R1794W"
    expect found.text_at("items.0.brand") == "Nokian"

    expect dealer.patch("/tires/1", `{"rack":"B2"}`).status() == 200
    expect set_size(dealer, 1, "225/45R17").status() == 200
    added = stock_tire(dealer)
    expect axle_ids(propose(dealer, "axles")) == [(1, added)]
  })
}
