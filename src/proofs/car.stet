// Why each car that `match_cars` proposes has the closest pair that's left.
part of car

// ## Joining

spec fn is_closest_first(axles: [Axle]) -> Bool {
  every j in 0..axles.size {
    every i in 0..j { axles[i].gap() <= axles[j].gap() }
  }
}

spec fn are_unmixed(axles: [Axle], same: Same) -> Bool {
  every pair in axles { same.allows(pair.left, pair.right) }
}

spec fn is_on_a_car(pair: Axle, cars: [Car]) -> Bool {
  any car in cars { car.front == pair or car.rear == pair }
}

spec fn Joined.has_each(self, axles: [Axle]) -> Bool {
  every pair in axles { @lone_axles.has(pair) or is_on_a_car(pair, @cars) }
}

// No axle is left over while a car of its kind has only wider gaps.
spec fn are_wider(lone_axles: [Axle], cars: [Car], same: Same) -> Bool {
  every lone in lone_axles {
    every car in cars {
      if kind_of(car.front.left, same) == kind_of(lone.left, same) { car.gaps().0 <= lone.gap() }
    }
  }
}

// ## Splitting

spec fn fits(lone: Axle, spares: [Tire], i: Int, j: Int, same: Same) -> Bool {
  i != j
    and 0 <= i < spares.size
    and 0 <= j < spares.size
    and can_pair(lone.left, spares[i], same)
    and can_pair(lone.right, spares[j], same)
}

spec fn can_split(lone: Axle, for_left: Tire, for_right: Tire, same: Same) -> Bool {
  for_left != for_right
    and can_pair(lone.left, for_left, same)
    and can_pair(lone.right, for_right, same)
}

// The gap of the closer axle that a split would make.
spec fn split_gap(lone: Axle, for_left: Tire, for_right: Tire) -> Int {
  min(axle.tread_gap(lone.left, for_left), axle.tread_gap(lone.right, for_right))
}

// However the axle could be split, one of the cars splits it at least as closely.
spec fn is_split_closest(lone: Axle, spares: [Tire], cars: [Car], same: Same) -> Bool {
  every x in spares {
    every y in spares {
      if can_split(lone, x, y, same) {
        any car in cars {
          car.uses(lone.left) > 0 and car.gaps().0 <= split_gap(lone, x, y)
        }
      }
    }
  }
}

// ## All of the cars

// A car takes one of the four tires, and has a pair that's at least as close as the first two.
spec fn has_rival(cars: [Car], a: Tire, b: Tire, c: Tire, d: Tire) -> Bool {
  any car in cars {
    car.uses_any(a, b, c, d) and car.gaps().0 <= axle.tread_gap(a, b)
  }
}

spec fn misses_no_car(cars: [Car], stock: [Tire], same: Same) -> Bool {
  every a in stock {
    every b in stock {
      every c in stock {
        every d in stock {
          if could_propose(a, b, c, d, same) { has_rival(cars, a, b, c, d) }
        }
      }
    }
  }
}

// What pairing, joining and splitting each claim.
spec fn are_matched(
  stock: [Tire],
  same: Same,
  pairing: Pairing,
  joined: Joined,
  split: [Car],
) -> Bool {
  axle.misses_no_pair(pairing.axles, stock, same, axle.max_tread_gap + 1)
    and (every one in stock {
      pairing.unpaired.has(one) or any pair in pairing.axles { pair.uses(one) > 0 }
    })
    and are_unmixed(pairing.axles, same)
    and (every car in joined.cars { car.is_one_kind(same) })
    and joined.has_each(pairing.axles)
    and joined.lone_axles.all_distinct(pair => kind_of(pair.left, same))
    and are_wider(joined.lone_axles, joined.cars, same)
    and every lone in joined.lone_axles { is_split_closest(lone, pairing.unpaired, split, same) }
}

proof fn no_car_is_missed(
  stock: [Tire],
  same: Same,
  pairing: Pairing,
  joined: Joined,
  split: [Car],
) {
  require are_matched(stock, same, pairing, joined, split)
  claim misses_no_car(joined.cars + split, stock, same)

  prove every a in stock {
    every b in stock {
      every c in stock {
        every d in stock {
          if could_propose(a, b, c, d, same) { has_rival(joined.cars + split, a, b, c, d) }
        }
      }
    }
  } by {
    find_rival(stock, same, pairing, joined, split, a, b, c, d)
  }
}

proof fn find_rival(
  stock: [Tire],
  same: Same,
  pairing: Pairing,
  joined: Joined,
  split: [Car],
  a: Tire,
  b: Tire,
  c: Tire,
  d: Tire,
) {
  require are_matched(stock, same, pairing, joined, split)
  require stock.has(a), stock.has(b), stock.has(c), stock.has(d), could_propose(a, b, c, d, same)
  claim has_rival(joined.cars, a, b, c, d) or has_rival(split, a, b, c, d)

  // Some axle with `a` or `b` on it is at least as close as they are.
  spec gap = axle.tread_gap(a, b)
  prove any pair in pairing.axles { pair.uses(a) + pair.uses(b) > 0 and pair.gap() <= gap }
  if pairing.axles.first_where(pair => pair.uses(a) + pair.uses(b) > 0 and pair.gap() <= gap)
      is some(lone) {
    if is_on_a_car(lone, joined.cars) {
      // That axle's car is the rival.
      prove has_rival(joined.cars, a, b, c, d)
    } else if joined.cars.first_where(car => car.uses_any(a, b, c, d)) is some(car) {
      // That axle was left over, so the cars of its kind are closer still.
      prove joined.lone_axles.has(lone)
        and kind_of(car.front.left, same) == kind_of(lone.left, same)
    } else {
      // Otherwise it's the only axle with any of the four, so it has one tire from each of their
      // pairs, and the other two are spares.
      prove joined.lone_axles.has(lone)
      prove every pair in pairing.axles {
        if pair.uses(a) + pair.uses(b) + pair.uses(c) + pair.uses(d) > 0 { pair == lone }
      } by {
        prove not is_on_a_car(pair, joined.cars)
      }

      prove any pair in pairing.axles { pair.uses(c) + pair.uses(d) > 0 }
      spec first = if lone.uses(a) > 0 { b } else { a }
      spec second = if lone.uses(c) > 0 { d } else { c }
      prove lone.uses(first) == 0 and lone.uses(second) == 0
      prove pairing.unpaired.has(first) and pairing.unpaired.has(second)

      // Those spares are one way to split it, and the split that was chosen is no wider.
      prove is_split_closest(lone, pairing.unpaired, split, same)
      if lone.left == a or lone.left == b {
        prove can_split(lone, first, second, same) and split_gap(lone, first, second) <= gap
      } else {
        prove can_split(lone, second, first, same) and split_gap(lone, second, first) <= gap
      }
    }
  }
}

// Four tires' rival can't be among the cars that are taken, so it's the next car or a later one.
proof fn closest_come_first(unsorted: [Car], cars: [Car], stock: [Tire], same: Same) {
  require misses_no_car(unsorted, stock, same), is_permutation(cars, unsorted)
  require every j in 0..cars.size {
    every i in 0..j { cars[i].gaps().0 <= cars[j].gaps().0 }
  }

  claim takes_closest_first(cars, stock, same)
  claim if cars.size == 0 { has_no_car(stock, same) }
}
