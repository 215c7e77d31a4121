# Notes

## Open questions
None.

## Rules that must always hold
1. Two tires on one axle share a size, have tread depths within 2 mm of each other, and have date
   codes within a year of each other.
2. Every tire in a proposed set passes my filter.
3. No tire appears twice in one proposal.
4. The pairs closest in wear come first. Of equally close cars, the one whose most worn tire is deeper
   comes first.
5. I'm never told that there's no set when there is one among the tires that aren't held. With `same`,
   that goes for the sets that it allows.
6. When I ask for the same brand or load index, no proposed set mixes them. Otherwise they play no part
   in pairing.
7. A partner's key only ever sees tires that the dealer has marked for partners. It places, sees and
   releases only its own shop's holds, changes nothing else, and can't sell.
8. Only the dealer puts that mark on a tire or takes it off.
9. Only one account at a time can act as the dealer, and a start with the right name always lets me
   back in.
10. No tire is ever in two live holds or sold twice, and a hold is placed, ended or sold whole, however
    many callers act at once on however many copies.
11. No proposal offers a held tire, and the tires of a live hold are always still the set that was
    promised.
12. An ended hold never comes back.
13. A search or a proposal never silently ignores part of its query.
14. A size that no new tire could have is never answered as just out of stock, when a filter asks for
    it by `=`, `!=` or `in`.
15. On a stock of hundreds, no filter that's accepted keeps the counter waiting for more than a few
    seconds.
16. Every tire that an earlier build saved is still there, and can be found.

## Other rules

### Tires
- A size has up to 32 letters, digits, slashes, points and hyphens. It ignores case and spaces, even
  inside a rim's number, so "4.00-8 55" is saved as 4.00-855. It's otherwise taken as written, so
  225/45ZR17 isn't 225/45R17.
- A tread has at most one decimal place, from 0 to 200 mm. A finer one is refused, and not rounded.
- A load index is one number from 0 to 279.
- A date code is from 2000 or later, and one in the future is refused. Makers number weeks
  differently, so a week is taken from six days before it begins, counting from January 1.
- A new tire needs all six fields. A correction may leave any out, but can't set one to null.
- A correction may send a tire's size back unchanged, even if that has no rim. A brand or a rack that it
  sends back is saved in the one form, except that a held tire keeps its brand.
- A new tire isn't for partners until it's marked.

### Filters
- A rack's case counts, and two fields are compared just as a reply shows them, so `brand = rack` goes
  by case too. But `contains`, `starts_with` and `like` ignore the case of A to Z in any field.
- A brand can only be compared with a size by those three words, and a date code with no other field.
- One side of a `like` has to be a field.

### Proposals
- An axle's limits include their ends: treads exactly 2.0 mm apart match, and so do 2323 and 2324.
- No tread is too worn and no tire too old to be proposed. That's for the filter to say.
- The closest pairs are taken first, even if other pairs would have made more sets. But a size's last
  pair is split between two axles if that makes one more car. With `same`, so is the last pair of
  each brand or load index in that size.
- Of equally close pairs, the deeper come first, and then the one whose more worn tire is newer. If a
  pair's treads are equal, its older tire counts. Of cars that still tie after rule 4, the one whose
  second axle was paired first comes first, and one that took a split comes last.
- A proposal reserves nothing, so two callers may be offered the same tire until one holds it.
- A proposal gets 422 if over 10,000 tires that aren't held pass its filter.

### Holds
- A car's pairs are taken as they're given, so four tires get 422 even if another order would make a car.
- A hold's note may be empty or null. `seconds` may be left out, but not null.
- A hold expires by the database's clock.
- A held tire can be marked and unmarked.
- A correction of a held tire gets 400 for a bad value before it gets 409. A value that's only spelled
  differently, as with 225/45 r17, is no change, but tidying a brand that was saved earlier gets 409.
- A sale's reply is the hold as it was just before, so its tires have `held` true.

### Partners
- A shop's name and a key's label have up to 100 characters. They and a hold's note are kept just as
  they're sent, and two shops may have one name.
- All partners see the same marked tires, with all their fields, including the rack. An unmarked
  tire gets 404. A partner may be able to tell that unmarked tires or other holds exist, as by gaps in
  the ids.
- A partner's key gets 401 for a sale, as on any route for staff.
- There's no limit on how much a partner asks.
- A key belongs to its shop, and works until it's revoked or the shop is removed, even if the dealer
  changes their password.

### The dealer
- `DEALER_NAME` ignores case, and `DEALER_PASSWORD` is only used when the name is new.
- If an earlier build left two dealers, both can act until a start names one of them.
- A former dealer's login gets 403 `shut_out`. Their account is still listed by `GET /staff` as a
  dealer's, and can't be removed.
