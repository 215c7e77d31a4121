import ./samples { Drawn, Varied, is_match, kind_of, varied_stock, sample, stock_of, wear_apart }

fn paired_ids(stock: [Tire], same: Same = Same {}) -> List<(Int, Int)> {
  pair_up(stock, same).axles.map(axle => (axle.left.id.value, axle.right.id.value))
}

fn dates_match(a: Str, b: Str) -> Bool { can_share_axle(sample(1, 5, a), sample(2, 5, b)) }

test "treads may differ by 2 mm and no more" {
  expect can_share_axle(sample(1, 5.1), sample(2, 7.1))
  expect not can_share_axle(sample(1, 5.1), sample(2, 7.2))
  expect not can_share_axle(sample(1, 7.2), sample(2, 5.1))
}

test "date codes may differ by a year and no more" {
  expect dates_match("2323", "2324") and dates_match("2324", "2323")
  expect not dates_match("2323", "2424") and not dates_match("2424", "2323")
  expect dates_match("5223", "0124")
  expect dates_match("5320", "5221") and not dates_match("5320", "0122")
  expect not dates_match("0100", "5399")
}

test "sizes have to be the same" {
  expect paired_ids([sample(1, 5), sample(2, 5, size: "225/45R18")]).is_empty()
  expect paired_ids([sample(1, 5), sample(2, 5, size: "225/45 r17")]) == [(1, 2)]
}

test "no tire is paired with itself" {
  expect paired_ids([]).is_empty() and paired_ids([sample(1, 5)]).is_empty()
  expect paired_ids([sample(1, 5), sample(2, 5), sample(3, 5)]) == [(1, 2)]
}

test "the closest pair comes first, even if it leaves others unpaired" {
  expect paired_ids([sample(1, 8), sample(2, 3), sample(3, 7), sample(4, 3.1)]) == [(2, 4), (1, 3)]
  expect paired_ids([sample(1, 7), sample(2, 5), sample(3, 5), sample(4, 3)]) == [(2, 3)]
}

test "each axle is the closest pair of the tires that are left" (drawn: List<Drawn>) {
  var left = stock_of(drawn)
  for axle in pair_up(stock_of(drawn), Same {}).axles {
    expect left.has(axle.left) and left.has(axle.right) and is_match(axle.left, axle.right)
    apart = wear_apart(axle.left, axle.right)
    expect not left.any(a => left.any(b => is_match(a, b) and wear_apart(a, b) < apart))
    left.retain(other => other.id != axle.left.id and other.id != axle.right.id)
  }

  expect not left.any(a => left.any(b => is_match(a, b)))
}

// ## One brand or one load index

test "tires whose closest matches are of another kind are paired with each other" {
  stock = [
    sample(1, 8),
    Tire { ..sample(2, 8), brand: "Falken" },
    Tire { ..sample(3, 7), load_index: 91 },
    Tire { ..sample(4, 7), brand: "Falken", load_index: 91 },
    sample(5, 6),
  ]

  expect paired_ids(stock) == [(1, 2), (3, 4)]
  expect paired_ids(stock, Same { brand: true }) == [(1, 3), (2, 4)]
  expect paired_ids(stock, Same { load_index: true }) == [(1, 2), (3, 4)]
  expect paired_ids(stock, Same { brand: true, load_index: true }) == [(1, 5)]
}

test "each kind is paired as if it were the whole stock" (varied: List<Varied>, same: Same) {
  stock = varied_stock(varied)
  axles = pair_up(stock, same).axles
  expect axles.map(axle => axle.gap()).is_sorted()
  for one in stock {
    kind = kind_of(one, same)
    expect axles.filter(axle => kind_of(axle.left, same) == kind)
      == pair_up(stock.filter(other => kind_of(other, same) == kind), Same {}).axles
  }
}

test "brands and load indexes play no part in pairing unless they're asked for" (
  varied: List<Varied>,
) {
  expect paired_ids(varied_stock(varied)) == paired_ids(stock_of(varied.map(one => one.drawn)))
}
