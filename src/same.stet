// What a caller may ask all the tires of a proposed set to have in common.
import ./tire { Tire }

// With neither, a set's tires only have to share a size.
pub data Same { brand: Bool = false, load_index: Bool = false }

pub Same is Shown {
  fn text(self) -> Text {
    match (@brand, @load_index) {
      (false, false) => ""
      (true, false) => "brand"
      (false, true) => "load_index"
      (true, true) => "brand,load_index"
    }
  }
}

pub Same is FromText {
  misfit = "must be brand, load_index or brand,load_index"

  fn read(text: Str) -> Same? {
    match text {
      "" => Same {}
      "brand" => Same { brand: true }
      "load_index" => Same { load_index: true }
      "brand,load_index" | "load_index,brand" => Same { brand: true, load_index: true }
      else => none
    }
  }
}

// Whether nothing that the caller asked for keeps these two out of one set.
pub fn Same.allows(self, a: Tire, b: Tire) -> Bool {
  claim result
    == ((not @brand or a.brand.lower_ascii() == b.brand.lower_ascii())
      and (not @load_index or a.load_index == b.load_index))

  (not @load_index or a.load_index == b.load_index)
    and (not @brand or a.brand.equals_no_case_ascii(b.brand))
}

// No two of the set's tires differ in anything that the caller asked to be the same.
pub spec fn Same.holds_for(self, set: [Tire]) -> Bool {
  every a in set {
    every b in set {
      (if @brand { a.brand.lower_ascii() == b.brand.lower_ascii() })
        and if @load_index { a.load_index == b.load_index }
    }
  }
}
