// Why `match_cars` finds a car whenever there is one.
part of car

spec fn has_one_per_size(axles: [Axle]) -> Bool {
  every p in axles {
    every q in axles { p == q or p.left.size != q.left.size }
  }
}

spec fn fits(lone: Axle, spares: [Tire], i: Int, j: Int) -> Bool {
  i != j
    and 0 <= i < spares.size
    and 0 <= j < spares.size
    and can_share_axle(lone.left, spares[i])
    and can_share_axle(lone.right, spares[j])
}

spec fn can_split(lone: Axle, spares: [Tire]) -> Bool {
  any i in 0..spares.size {
    any j in 0..spares.size { fits(lone, spares, i, j) }
  }
}

spec fn is_stuck(stock: [Tire], pairing: Pairing) -> Bool {
  axle.misses_no_pair(pairing.axles, stock, axle.max_tread_gap + 1)
    and has_one_per_size(pairing.axles)
    and (every lone in pairing.axles { not can_split(lone, pairing.unpaired) })
    and every one in stock {
      pairing.unpaired.has(one) or any pair in pairing.axles { pair.uses(one) > 0 }
    }
}

proof fn no_car_is_missed(stock: [Tire], pairing: Pairing) {
  require is_stuck(stock, pairing)
  claim has_no_car(stock)

  prove every a in stock {
    every b in stock {
      every c in stock {
        every d in stock { not could_be_car(a, b, c, d) }
      }
    }
  } by {
    not_a_car(stock, pairing, a, b, c, d)
  }
}

// Each of a car's two pairs has a tire on its size's only axle, and the other two are spares. So
// that axle could be split.
proof fn not_a_car(stock: [Tire], pairing: Pairing, a: Tire, b: Tire, c: Tire, d: Tire) {
  require is_stuck(stock, pairing)
  require stock.has(a), stock.has(b), stock.has(c), stock.has(d)
  claim not could_be_car(a, b, c, d)

  if could_be_car(a, b, c, d) {
    prove any pair in pairing.axles { pair.uses(a) + pair.uses(b) > 0 }
    prove any pair in pairing.axles { pair.uses(c) + pair.uses(d) > 0 }
    if pairing.axles.first_where(pair => pair.uses(a) + pair.uses(b) > 0) is some(lone) {
      prove lone.uses(c) + lone.uses(d) > 0
      spec first = if lone.uses(a) > 0 { b } else { a }
      spec second = if lone.uses(c) > 0 { d } else { c }
      prove pairing.unpaired.has(first) and pairing.unpaired.has(second)
      if pairing.unpaired.find(first) is some(i) and pairing.unpaired.find(second) is some(j) {
        // These two spares are the split that `is_stuck` rules out.
        prove fits(lone, pairing.unpaired, i, j) or fits(lone, pairing.unpaired, j, i)
      }
    }
  }
}
