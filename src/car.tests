import ./samples {
  Drawn, Varied, closest_gap_on_a_car, is_match, varied_stock, sample, stock_of, wear_apart,
}

fn Car.tires(self) -> List<Tire> { [@front.left, @front.right, @rear.left, @rear.right] }

// Each car's ids, with the front axle's first.
fn car_ids(stock: [Tire], same: Same = Same {}) -> List<List<Int>> {
  match_cars(stock, same).map(car => car.tires().map(one => one.id.value))
}

fn with_treads(treads: [Tread]) -> List<Tire> {
  List.filled_by(treads.size, i => sample(i + 1, treads[i]))
}

test "a car takes four tires, with the deeper pair at the rear" {
  expect car_ids([]).is_empty() and car_ids(with_treads([5, 5, 5])).is_empty()
  expect car_ids(with_treads([8, 8, 4, 4.5])) == [[3, 4, 1, 2]]
  expect car_ids(with_treads([8, 8.5, 4, 4])) == [[3, 4, 1, 2]]
}

test "axles of different sizes don't make a car" {
  narrow = [sample(3, 5, size: "205/55R16"), sample(4, 5, size: "205/55R16")]
  expect car_ids(with_treads([5, 5]) + narrow).is_empty()
}

test "the car with the closest pair comes first" {
  narrow = [(5, 8), (6, 8), (7, 5), (8, 3)].map(((id, mm)) => {
    sample(id, tire.Millimetres.units(mm * 10), size: "205/55R16")
  })

  cars = match_cars(with_treads([8, 7.9, 5, 4.9]) + narrow, Same {})
  expect cars.map(car => car.gaps()) == [(0, 20), (1, 1)]
}

test "the closest pair is split if that's the only way to a car" {
  expect car_ids(with_treads([7, 5, 5, 3])) == [[3, 4, 2, 1]]
  expect car_ids(with_treads([7, 5, 5, 2.9])).is_empty()
}

test "a split takes the closest spares" {
  stock = [
    sample(1, 5, "0123"),
    sample(2, 5, "0123"),
    sample(3, 7, "0122"),
    sample(4, 6.5, "0124"),
    sample(5, 4, "0124"),
  ]

  expect car_ids(stock) == [[2, 5, 1, 4]]
}

// The smallest tread gap of any axle that could join this one on a car.
fn closest_gap_beside(taken: Axle, tires: [Tire]) -> tire.Millimetres? {
  others =
    tires.filter(one => one.size == taken.left.size and one != taken.left and one != taken.right)
  others.flat_map(a => others.filter(b => is_match(a, b)).map(b => wear_apart(a, b))).min()
}

fn expect_best_cars(stock: [Tire]) {
  var left = copy stock
  for car in match_cars(stock, Same {}) {
    (front, rear) = (car.front, car.rear)
    expect is_match(front.left, front.right) and is_match(rear.left, rear.right)
    expect closest_gap_on_a_car(left)
      == min(wear_apart(front.left, front.right), wear_apart(rear.left, rear.right))
    (closer, wider) = if front.gap() <= rear.gap() { (front, rear) } else { (rear, front) }
    expect closest_gap_beside(closer, left) == wear_apart(wider.left, wider.right)
    for one in car.tires() {
      expect one.size == front.left.size
      _ = left.remove(left.find(one) else panic("that tire isn't in stock, or was used already"))
    }
  }

  expect closest_gap_on_a_car(left) is none
}

test "each car has the closest pairs that are left, and no car is missed" (drawn: List<Drawn>) {
  expect_best_cars(stock_of(drawn))
}

test "no car is missed in any small stock" {
  treads: [Tread; 5] = [3, 4.5, 5, 6.5, 7]
  kinds = treads.flat_map(tread => ["0122", "0123", "0124"].map(date => sample(0, tread, date)))
  for choice in 0..kinds.size.pow(4) {
    expect_best_cars(List.filled_by(4, i => {
      kind = kinds[choice / kinds.size.pow(i) % kinds.size]
      sample(i + 1, kind.tread_mm, "{kind.date_code}")
    }))
  }
}

// ## One brand or one load index

// The tires with these ids get another brand and another load index.
fn with_others(treads: [Tread], ids: [Int]) -> List<Tire> {
  with_treads(treads).map(one => {
    if ids.has(one.id.value) { Tire { ..one, brand: "Falken", load_index: 91 } } else { one }
  })
}

const each_demand: [Same; 3] = [
  Same { brand: true },
  Same { load_index: true },
  Same { brand: true, load_index: true },
]

test "an axle waits for another of its own kind" {
  same = each(each_demand)
  stock = with_others([8, 8, 6, 5.9, 4, 3.8], [3, 4])
  expect car_ids(stock) == [[3, 4, 1, 2]]
  expect car_ids(stock, same) == [[5, 6, 1, 2]]
  expect car_ids(stock[..4], same).is_empty()
}

test "a split takes only spares of its own kind" {
  same = each(each_demand)
  expect car_ids(with_others([7, 5, 5, 3], [each(1, 4)]), same).is_empty()
  expect car_ids(with_others([7, 5, 5, 3, 6, 4], [5, 6]), same) == [[3, 4, 2, 1]]
}

test "each kind's last pair in a size can be split" {
  stock = with_others([7, 5, 5, 3, 7, 5, 5, 3], [5, 6, 7, 8])
  expect car_ids(stock, each(each_demand)) == [[3, 4, 2, 1], [7, 8, 6, 5]]
}

test "each kind makes the cars that it would as the whole stock" (
  varied: [Varied; 40],
  same: Same,
) {
  stock = varied_stock(varied)
  cars = match_cars(stock, same)
  expect cars.map(car => car.gaps()).is_sorted()
  for one in stock {
    kind = samples.kind_of(one, same)
    expect cars.filter(car => samples.kind_of(car.front.left, same) == kind)
      == match_cars(stock.filter(other => samples.kind_of(other, same) == kind), Same {})
  }
}

test "brands and load indexes play no part in a car unless they're asked for" (
  varied: List<Varied>,
) {
  expect car_ids(varied_stock(varied)) == car_ids(stock_of(varied.map(one => one.drawn)))
}
