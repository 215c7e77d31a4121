import ./samples { sample }

fn is_one_brand(a: tire.Label, b: tire.Label) -> Bool {
  Same { brand: true }.allows(Tire { ..sample(1, 5), brand: a }, Tire { ..sample(2, 5), brand: b })
}

test "a brand ignores the case of A to Z, and nothing else" {
  expect is_one_brand("Michelin", "MICHELIN") and is_one_brand("Kléber", "KLéBER")
  expect not is_one_brand("Kléber", "KLÉBER") and not is_one_brand("Kléber", "Kleber")
  expect not is_one_brand("BF Goodrich", "BFGoodrich") and not is_one_brand("Nokian", "Nokia")

  // These differ by the same bit as a capital and its small letter.
  expect not is_one_brand("A[", "A\{") and not is_one_brand("A@", "A`")
}
