// Sets for a whole car, which are two axles of one size.
part proofs/car

import ./axle { Axle, Pairing, can_pair, can_share_axle }
import ./same { Same }
import ./tire { Tire, TireSize, Tread }

pub type Car { pub readonly front: Axle, pub readonly rear: Axle }
  claim @front.left.size == @rear.left.size
  // Worn tires at the rear make a car spin in the wet.
  claim min(@rear.left.tread_mm, @rear.right.tread_mm)
    >= min(@front.left.tread_mm, @front.right.tread_mm)

fn least_tread(pair: Axle) -> Tread { min(pair.left.tread_mm, pair.right.tread_mm) }

fn car_of(take a: Axle, take b: Axle) -> Car {
  proved require a.left.size == b.left.size

  if least_tread(a) >= least_tread(b) {
    Car { front: b, rear: a }
  } else {
    Car { front: a, rear: b }
  }
}

// The tread gaps of its two axles, with the smaller first. Cars are ranked by this.
pub fn Car.gaps(self) -> (Int, Int) {
  claim result.0 <= result.1
  claim result == (@front.gap(), @rear.gap()) or result == (@rear.gap(), @front.gap())

  (min(@front.gap(), @rear.gap()), max(@front.gap(), @rear.gap()))
}

// How many of the car's four places this tire fills.
pub spec fn Car.uses(self, one: Tire) -> Int { @front.uses(one) + @rear.uses(one) }

pub spec fn Car.most_worn(self) -> Tread {
  min(
    min(@front.left.tread_mm, @front.right.tread_mm),
    min(@rear.left.tread_mm, @rear.right.tread_mm),
  )
}

// A car's four tires are of one kind. That's their size, and whatever else `same` asks for.
spec fn kind_of(one: Tire, same: Same) -> (TireSize, Text?, Int?) {
  (
    one.size,
    if same.brand { some(one.brand.lower_ascii()) } else { none },
    if same.load_index { some(one.load_index) } else { none },
  )
}

fn are_one_kind(a: Tire, b: Tire, same: Same) -> Bool {
  claim result == (kind_of(a, same) == kind_of(b, same))

  a.size == b.size and same.allows(a, b)
}

pub spec fn Car.is_one_kind(self, same: Same) -> Bool {
  same.allows(@front.left, @front.right)
    and same.allows(@rear.left, @rear.right)
    and same.allows(@front.left, @rear.left)
}

// Joins each kind's two closest pairs, then its next two, and so on.
pub fn match_cars(stock: [Tire], same: Same) -> List<Car> {
  // No tire is made up or used twice.
  claim every one: Tire { result.sum(car => car.uses(one)) <= stock.count_of(one) }
  claim every i in 1..result.size { result[i - 1].gaps() <= result[i].gaps() }
  claim every car in result { car.is_one_kind(same) }

  // Of equally close cars, the one whose most worn tire is deeper comes first.
  claim every j in 0..result.size {
    every i in 0..j {
      if result[i].gaps() == result[j].gaps() { result[i].most_worn() >= result[j].most_worn() }
    }
  }

  // If any four tires could make a car, then a car is found.
  claim if result.is_empty() { has_no_car(stock, same) }
  claim takes_closest_first(result, stock, same)

  pairing = axle.pair_up(stock, same)
  joined = join_by_kind(pairing.axles, same)
  split = split_each(joined.lone_axles, pairing.unpaired, same)
  proof no_car_is_missed(stock, same, pairing, joined, split)

  var cars = joined.cars + split
  spec unsorted = cars

  // The front axle is enough, since `Car` claims that the most worn tire is there.
  cars.sort_by(car => (car.gaps(), -least_tread(car.front).units))
  proof closest_come_first(unsorted, cars, stock, same)
  cars
}

// If four tires could make a car, and none of them is on the first `taken` cars, then there's a
// next car, and it has a pair that's at least as close in wear as theirs.
spec fn takes_closest_first(cars: [Car], stock: [Tire], same: Same) -> Bool {
  every taken in 0..=cars.size {
    every a in stock {
      every b in stock {
        every c in stock {
          every d in stock {
            if could_propose(a, b, c, d, same)
                and every i in 0..taken { not cars[i].uses_any(a, b, c, d) } {
              taken < cars.size and cars[taken].gaps().0 <= axle.tread_gap(a, b)
            }
          }
        }
      }
    }
  }
}

spec fn Car.uses_any(self, a: Tire, b: Tire, c: Tire, d: Tire) -> Bool {
  @uses(a) + @uses(b) + @uses(c) + @uses(d) > 0
}

spec fn has_no_car(stock: [Tire], same: Same) -> Bool {
  every a in stock {
    every b in stock {
      every c in stock {
        every d in stock { not could_propose(a, b, c, d, same) }
      }
    }
  }
}

spec fn could_propose(a: Tire, b: Tire, c: Tire, d: Tire, same: Same) -> Bool {
  could_be_car(a, b, c, d) and same.allows(a, b) and same.allows(c, d) and same.allows(a, c)
}

pub spec fn could_be_car(a: Tire, b: Tire, c: Tire, d: Tire) -> Bool {
  a != b
    and a != c
    and a != d
    and b != c
    and b != d
    and c != d
    and a.size == c.size
    and can_share_axle(a, b)
    and can_share_axle(c, d)
}

data Joined { cars: List<Car>, lone_axles: List<Axle> }

fn join_by_kind(axles: [Axle], same: Same) -> Joined {
  proved require are_unmixed(axles, same)
  claim every one: Tire {
    result.cars.sum(car => car.uses(one)) + result.lone_axles.sum(pair => pair.uses(one))
      == axles.sum(pair => pair.uses(one))
  }

  claim result.lone_axles.all_distinct(pair => kind_of(pair.left, same))
  claim result.has_each(axles)
  claim are_unmixed(result.lone_axles, same)
  claim every car in result.cars { car.is_one_kind(same) }
  claim if is_closest_first(axles) { are_wider(result.lone_axles, result.cars, same) }

  var cars = List<Car>(), lone_axles = List<Axle>()
  for done, next in axles {
    invariant every one: Tire {
      cars.sum(car => car.uses(one)) + lone_axles.sum(pair => pair.uses(one))
        == axles[..done].sum(pair => pair.uses(one))
    }

    invariant every i in 0..done { lone_axles.has(axles[i]) or is_on_a_car(axles[i], cars) }
    invariant if is_closest_first(axles) {
      every car in cars {
        every i in done..axles.size { car.gaps().0 <= axles[i].gap() }
      }
    }

    if lone_axles.find_where(other => are_one_kind(other.left, next.left, same)) is some(at) {
      cars.push(car_of(lone_axles.remove(at), next))
    } else {
      lone_axles.push(next)
    }
  }

  Joined { cars, lone_axles }
}

// A kind's last axle may still make a car, if each of its tires can pair with a spare one. With
// treads of 7, 5, 5 and 3 mm the closest pair is the two 5s, but the only car is 7 and 5, 5 and 3.
fn split_each(lone_axles: [Axle], unpaired: [Tire], same: Same) -> List<Car> {
  proved require are_unmixed(lone_axles, same)
  claim every one: Tire {
    result.sum(car => car.uses(one))
      <= lone_axles.sum(pair => pair.uses(one)) + unpaired.count_of(one)
  }

  claim if lone_axles.all_distinct(pair => kind_of(pair.left, same)) {
    every lone in lone_axles { is_split_closest(lone, unpaired, result, same) }
  }

  claim every car in result { car.is_one_kind(same) }

  var cars = List<Car>(), spares = copy unpaired
  for done, lone in lone_axles {
    // Only an axle of its own kind takes a spare.
    invariant every one in unpaired {
      spares.has(one)
        or any i in 0..done { kind_of(lone_axles[i].left, same) == kind_of(one, same) }
    }

    invariant if lone_axles.all_distinct(pair => kind_of(pair.left, same)) {
      every i in 0..done { is_split_closest(lone_axles[i], unpaired, cars, same) }
    }

    invariant every one: Tire {
      cars.sum(car => car.uses(one)) + spares.count_of(one)
        <= lone_axles[..done].sum(pair => pair.uses(one)) + unpaired.count_of(one)
    }

    (for_left, for_right) = closest_spares(lone, spares, same) else continue
    cars.push(car_of(Axle(lone.left, spares[for_left]), Axle(lone.right, spares[for_right])))
    _ = spares.remove(max(for_left, for_right))
    _ = spares.remove(min(for_left, for_right))
  }

  cars
}

// Returns the positions of a spare for the axle's left tire, and of another for its right one.
fn closest_spares(lone: Axle, spares: [Tire], same: Same) -> (Size, Size)? {
  claim if result is some((i, j)) { fits(lone, spares, i, j, same) }
  claim every x in spares {
    every y in spares {
      if can_split(lone, x, y, same) {
        result is some((i, j)) and split_gap(lone, spares[i], spares[j]) <= split_gap(lone, x, y)
      }
    }
  }

  var choices = List<(Size, Size)>()
  for i, for_left in spares {
    invariant every (x, y) in choices { fits(lone, spares, x, y, same) }

    if not can_pair(lone.left, for_left, same) { continue }
    for j, for_right in spares {
      invariant every x in 0..i {
        every y in 0..spares.size {
          if fits(lone, spares, x, y, same) { choices.has((x, y)) }
        }
      }

      invariant every y in 0..j {
        if fits(lone, spares, i, y, same) { choices.has((i, y)) }
      }

      if i != j and can_pair(lone.right, for_right, same) { choices.push((i, j)) }
    }
  }

  choices.min_by(((i, j)) => {
    (left, right) = (axle.tread_gap(lone.left, spares[i]), axle.tread_gap(lone.right, spares[j]))
    (min(left, right), max(left, right))
  })
}
