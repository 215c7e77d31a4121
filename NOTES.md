# Notes

## Open questions
- **What does a whole car need, beyond two good axles?** The spec only has rules for an axle. Here
  all four tires share a size, and the two axles may differ in tread and age. For a car with wider
  rear tires, ask for axles once in each size.
- **Must an axle's tires share a brand or a load index?** The spec doesn't say so, and they needn't.
  A client who cares puts it in the filter.
- **Is "the dealer" one person or the whole shop?** Here it's one account. Counter staff keep the
  stock, but only the dealer marks tires for partners and hands out keys.

## Rules that must always hold
1. Two tires on one axle share a size, have tread depths within 2 mm of each other, and have date
   codes within a year of each other.
2. Every tire in a proposed set passes my filter.
3. No tire appears twice in one proposal.
4. The pairs closest in wear come first, and I'm never told that there's no set when there is one.
5. A partner's key only ever sees tires that the dealer has marked for partners, and changes nothing.
