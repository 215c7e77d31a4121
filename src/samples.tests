// Tires for the tests of pairing, and the spec's rule written out plainly.
import server/row_ids { Id }
import ./access { Tires }
import ./same { Same }
import ./tire { DateCode, Tire, TireSize, Tread }

pub fn sample(id: Int, tread_mm: Tread, date_code: Str = "2324", size: Str = "225/45R17") -> Tire {
  Tire {
    id: Id<Tires>(id),
    size: TireSize.read(size) else panic("that isn't a size"),
    brand: "Nokian",
    tread_mm,
    load_index: 94,
    date_code: DateCode.read(date_code) else panic("that isn't a date code"),
    rack: "A1",
    for_partners: false,
    held: false,
  }
}

// These are few and close together, so that generated tires often match, tie or only just miss.
pub type SampleTenths = Int where 0 <= it <= 60
pub type SampleDate = Int where 0 <= it < 6
pub data Drawn { tenths: SampleTenths, date: SampleDate, is_narrow: Bool }

pub const dates: [Str; 6] = ["0121", "5320", "5221", "0122", "0222", "5220"]

pub fn stock_of(drawn: [Drawn]) -> List<Tire> {
  List.filled_by(drawn.size, i => {
    size: Str = if drawn[i].is_narrow { "205/55R16" } else { "225/45R17" }
    sample(i + 1, tire.Millimetres.units(drawn[i].tenths), dates[drawn[i].date], size)
  })
}

pub type SampleBrand = Int where 0 <= it < 3
pub data Varied { drawn: Drawn, brand: SampleBrand, is_light: Bool }

// The first two are one brand.
const brands: [Str; 3] = ["Nokian", "NOKIAN", "Falken"]

// A stock with more than one brand and load index.
pub fn varied_stock(varied: [Varied]) -> List<Tire> {
  var stock = stock_of(varied.map(one => one.drawn))
  for i, one in varied {
    stock[i].brand = brands[one.brand]
    stock[i].load_index = if one.is_light { 91 } else { 94 }
  }

  stock
}

// Tires may be in one set only if this is equal for all of them.
pub fn kind_of(one: Tire, same: Same) -> (Text, Int) {
  (
    if same.brand { one.brand.upper_ascii() } else { "any" },
    if same.load_index { one.load_index } else { -1 },
  )
}

pub fn wear_apart(a: Tire, b: Tire) -> tire.Millimetres {
  max(a.tread_mm - b.tread_mm, b.tread_mm - a.tread_mm)
}

pub fn is_match(a: Tire, b: Tire) -> Bool {
  (first, second) = (a.date_code, b.date_code)
  a.id != b.id
    and a.size.spelling == b.size.spelling
    and wear_apart(a, b) <= 2.0
    and (first.year, first.week) <= (second.year + 1, second.week)
    and (second.year, second.week) <= (first.year + 1, first.week)
}

// The smallest tread gap on any car that these tires can make, found by trying every four.
pub fn closest_gap_on_a_car(tires: [Tire]) -> tire.Millimetres? {
  pairs = tires.flat_map(
    a => tires.filter(b => a.id.value < b.id.value and is_match(a, b)).map(b => (a, b))
  )
  on_a_car = pairs.filter(((a, b)) => {
    pairs.any(
      ((c, d)) => c.size == a.size and Set.of([a, b, c, d].map(one => one.id.value)).size == 4
    )
  })

  on_a_car.map(((a, b)) => wear_apart(a, b)).min()
}
