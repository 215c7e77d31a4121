import server/scenarios
import ./shop { NewTire, axle_ids, found_ids, logged_in, propose, search, stock_tire, with_server }

with scenarios

test "a rack's case counts, even beside a brand" {
  with_server(() => {
    dealer = logged_in("dealer")
    for rack in ["Ab", "ab"] { _ = stock_tire(dealer, NewTire { brand: "Ab", rack }) }
    expect found_ids(search(dealer, "brand = rack")) == [1]
    expect found_ids(search(dealer, "brand contains rack")) == [1, 2]
  })
}

test "a filter's text is taken as it's typed, and an accented letter's case counts" {
  with_server(() => {
    dealer = logged_in("dealer")
    for brand in ["Kl\u{e9}ber", "KL\u{c9}BER"] { _ = stock_tire(dealer, NewTire { brand }) }
    expect found_ids(search(dealer, "brand = \"kl\u{e9}ber\"")) == [1]
    expect found_ids(search(dealer, "brand in (\"Kle\u{301}ber\", \"Kl\u{e9}ber\u{200b}\")")) == []
    expect axle_ids(propose(dealer, "axles", same: "brand")) == []
  })
}
