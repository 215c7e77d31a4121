import ./samples { Drawn, is_match, sample, stock_of, wear_apart }

fn paired_ids(stock: [Tire]) -> List<(Int, Int)> {
  pair_up(stock).axles.map(axle => (axle.left.id.value, axle.right.id.value))
}

fn dates_match(a: Str, b: Str) -> Bool { can_share_axle(sample(1, 5, a), sample(2, 5, b)) }

test "treads may differ by 2 mm and no more" {
  expect can_share_axle(sample(1, 5.1), sample(2, 7.1))
  expect not can_share_axle(sample(1, 5.1), sample(2, 7.2))
  expect not can_share_axle(sample(1, 7.2), sample(2, 5.1))
}

test "date codes may differ by a year and no more" {
  expect dates_match("2323", "2324") and dates_match("2324", "2323")
  expect not dates_match("2323", "2424") and not dates_match("2424", "2323")
  expect dates_match("5223", "0124")
  expect dates_match("5320", "5221") and not dates_match("5320", "0122")
  expect not dates_match("0100", "5399")
}

test "sizes have to be the same" {
  expect paired_ids([sample(1, 5), sample(2, 5, size: "225/45R18")]).is_empty()
  expect paired_ids([sample(1, 5), sample(2, 5, size: "225/45 r17")]) == [(1, 2)]
}

test "no tire is paired with itself" {
  expect paired_ids([]).is_empty() and paired_ids([sample(1, 5)]).is_empty()
  expect paired_ids([sample(1, 5), sample(2, 5), sample(3, 5)]) == [(1, 2)]
}

test "the closest pair comes first, even if it leaves others unpaired" {
  expect paired_ids([sample(1, 8), sample(2, 3), sample(3, 7), sample(4, 3.1)]) == [(2, 4), (1, 3)]
  expect paired_ids([sample(1, 7), sample(2, 5), sample(3, 5), sample(4, 3)]) == [(2, 3)]
}

test "each axle is the closest pair of the tires that are left" (drawn: List<Drawn>) {
  var left = stock_of(drawn)
  for axle in pair_up(stock_of(drawn)).axles {
    expect left.has(axle.left) and left.has(axle.right) and is_match(axle.left, axle.right)
    apart = wear_apart(axle.left, axle.right)
    expect not left.any(a => left.any(b => is_match(a, b) and wear_apart(a, b) < apart))
    left.retain(other => other.id != axle.left.id and other.id != axle.right.id)
  }

  expect not left.any(a => left.any(b => is_match(a, b)))
}
