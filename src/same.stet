// What a caller may ask all the tires of a proposed set to have in common.
import ./tire { Tire }

// With neither, a set's tires only have to share a size.
pub data Same { brand: Bool = false, load_index: Bool = false }

// Whether nothing that the caller asked for keeps these two out of one set.
pub fn Same.allows(self, a: Tire, b: Tire) -> Bool {
  claim result
    == ((not @brand or a.brand.lower_ascii() == b.brand.lower_ascii())
      and (not @load_index or a.load_index == b.load_index))

  (not @load_index or a.load_index == b.load_index)
    and (not @brand or a.brand.equals_no_case_ascii(b.brand))
}
