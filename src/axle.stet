// Which two tires may share an axle, and pairing a stock of them.
import ./same { Same }
import ./tire { DateCode, Tire }

// ## The rule

// Only this module can make one, so every axle that's proposed keeps these rules.
pub type Axle { pub readonly left: Tire, pub readonly right: Tire }
  claim @left.size == @right.size
  claim -2.0 <= @left.tread_mm - @right.tread_mm <= 2.0
  claim not is_over_a_year_after(@left.date_code, @right.date_code)
  claim not is_over_a_year_after(@right.date_code, @left.date_code)

// A year ends with the same week of the next one, so 2323 and 2324 are within a year.
spec fn is_over_a_year_after(later: DateCode, earlier: DateCode) -> Bool {
  later.year > earlier.year + 1 or (later.year == earlier.year + 1 and later.week > earlier.week)
}

// In tenths of a millimetre, as every tread gap is.
pub const max_tread_gap = 20

const week_numbers_per_year = 53

pub fn tread_gap(a: Tire, b: Tire) -> Int {
  claim result == max(a.tread_mm.units, b.tread_mm.units) - min(a.tread_mm.units, b.tread_mm.units)

  (a.tread_mm.units - b.tread_mm.units).abs()
}

fn week_number(code: DateCode) -> Int { code.year * week_numbers_per_year + code.week }

pub fn can_share_axle(a: Tire, b: Tire) -> Bool {
  // It refuses no pair that the rules allow.
  claim result
    == (a.size == b.size
      and -2.0 <= a.tread_mm - b.tread_mm <= 2.0
      and not is_over_a_year_after(a.date_code, b.date_code)
      and not is_over_a_year_after(b.date_code, a.date_code))

  tread_gap(a, b) <= max_tread_gap
    and (week_number(a.date_code) - week_number(b.date_code)).abs() <= week_numbers_per_year
    and a.size == b.size
}

pub fn Axle.new(take left: Tire, take right: Tire) -> Axle {
  proved require can_share_axle(left, right)

  Axle { left, right }
}

pub fn Axle.gap(self) -> Int {
  claim result == (@left.tread_mm.units - @right.tread_mm.units).abs()

  tread_gap(@left, @right)
}

// How many of the axle's two places this tire fills.
pub spec fn Axle.uses(self, one: Tire) -> Int {
  (if @left == one { 1 } else { 0 }) + (if @right == one { 1 } else { 0 })
}

// ## Pairing

pub fn can_pair(a: Tire, b: Tire, same: Same) -> Bool {
  // The claims that no set is missed rest on this, so it mustn't refuse too much.
  claim result == (can_share_axle(a, b) and same.holds_for([a, b]))

  can_share_axle(a, b) and same.allows(a, b)
}

pub data Pairing { axles: List<Axle>, unpaired: List<Tire> }

// Pairs the two tires that are closest in wear, then the closest of the rest, and so on. Among
// equals, it favors tires that come earlier in `stock`. It never pairs tires that `same` keeps
// apart, so each of them is still free for one of its own kind.
pub fn pair_up(stock: [Tire], same: Same) -> Pairing {
  // No tire is made up, lost or used twice.
  claim every one: Tire {
    result.axles.sum(axle => axle.uses(one)) + result.unpaired.count_of(one) == stock.count_of(one)
  }

  claim every i in 1..result.axles.size { result.axles[i - 1].gap() <= result.axles[i].gap() }
  claim every axle in result.axles { same.allows(axle.left, axle.right) }
  claim misses_no_pair(result.axles, stock, same, max_tread_gap + 1)

  var axles = List<Axle>(), unpaired = copy stock
  for gap in 0..max_tread_gap + 1 {
    invariant every one: Tire {
      axles.sum(axle => axle.uses(one)) + unpaired.count_of(one) == stock.count_of(one)
    }

    invariant every axle in axles { axle.gap() < gap }
    invariant misses_no_pair(axles, stock, same, gap)

    round = pair_at_gap(unpaired, same, gap)
    axles.append(round.axles)
    unpaired = round.unpaired
  }

  Pairing { axles, unpaired }
}

// If two tires could be proposed as an axle, then one of them is on an axle that's at least as
// close in wear. This covers the pairs whose gap is under `gap_limit`.
pub spec fn misses_no_pair(axles: [Axle], stock: [Tire], same: Same, gap_limit: Int) -> Bool {
  every a in stock {
    every b in stock {
      if a != b and can_pair(a, b, same) and tread_gap(a, b) < gap_limit {
        any axle in axles {
          axle.uses(a) + axle.uses(b) > 0 and axle.gap() <= tread_gap(a, b)
        }
      }
    }
  }
}

// Pairs tires whose treads differ by exactly `gap`, until no such pair is left.
fn pair_at_gap(take tires: List<Tire>, same: Same, gap: Int) -> Pairing {
  claim every one: Tire {
    result.axles.sum(axle => axle.uses(one)) + result.unpaired.count_of(one)
      == (old tires).count_of(one)
  }

  claim every axle in result.axles { axle.gap() == gap and same.allows(axle.left, axle.right) }
  claim has_no_pair_at(result.unpaired, same, gap)

  var axles = List<Axle>(), unpaired = List<Tire>()
  for done, next in take tires {
    invariant every one: Tire {
      axles.sum(axle => axle.uses(one)) + unpaired.count_of(one)
        == (old tires)[..done].count_of(one)
    }

    found =
      unpaired.find_where(other => tread_gap(other, next) == gap and can_pair(other, next, same))
    if found is some(at) {
      axles.push(Axle(unpaired.remove(at), next))
    } else {
      unpaired.push(next)
    }
  }

  Pairing { axles, unpaired }
}

spec fn has_no_pair_at(tires: [Tire], same: Same, gap: Int) -> Bool {
  every a in tires {
    every b in tires { a == b or not can_pair(a, b, same) or tread_gap(a, b) != gap }
  }
}
