# Reviews

## 2027-01-07, at 7f4678b

One small bug, in the order of equally close cars. I saw no unsafe set, lost data, leak or 5xx.

### What I tried
All of it was on the built server and Postgres.
- About 130 odd filters and queries, and odd values for each field of a tire and a hold.
- 1,500 small stocks, as a clerk or a shop and with each `same`, against a brute-force model of both
  proposals. Paging by each field, in both directions.
- Strangers, clerks and shops on routes that aren't theirs, and on each other's holds.
- Retries of a hold, a sale and a new key, also after an expiry and an unmarking.
- 16 callers who held, sold, released, corrected, removed and unmarked at once, on one copy and on
  two. No tire was held or sold twice, and no shop had over 12.
- A restart, and a killed copy that started again with a new dealer. A revoked key and a removed clerk
  or shop were refused at once by the other copy.
- Proposals from 10,000 tires took under 1 s, or 2 s with 11 at once. 10,001 got 422.

### Bugs
**1. Of two equally close cars, the more worn can come first.** Add these, with any one brand, load
index and rack, and ask for `GET /proposals/cars?limit=1`:

| Size | Date code | Treads |
|-|-|-|
| 225/45R17 | 2324 | 9.0, 7.0, 7.0, 5.0 |
| 205/55R16 | 2324 | 4.0, 2.0 |
| 205/55R16 | 2320 | 4.0, 2.0 |

- **The right answer** is the 225/45R17 car, of 7/5 and 9/7. All four axles have a gap of 2.0 mm, and
  NOTES.md says "Of equally close pairs, the deeper come first". Each of this car's tires is deeper
  than any of the other's.
- **The program** gave the 205/55R16 car, of 4/2 and 4/2. With no `limit` the deeper car came second.

Both cars are good sets, so only their order is wrong. With 8, 8, 7, 7 in one size and 4, 4, 3, 3 in
the other, the deeper car does come first. If that line is only meant for axles, it should say so.

### For the owner to decide
I tried each of these. README.md or NOTES.md allows all but the last, but they could hurt a user.
1. **Bald, old tires can lead a proposal.** With no filter on tread or age, two at 0.0 mm from 2001
   came before 9.0 and 8.9 mm from 2026. The four were also proposed as a car.
2. **A held car may have its worn axle at the rear.** A hold of 9, 9, 2 and 2 mm, front pair first,
   got 201. Proposals never give that order, since it makes a car spin in the wet.
3. **If a sale's reply is lost, so are its racks.** The retry gets 409 `already_done`, and the tires
   get 404, so the service can no longer say where to pick them from.
4. **A clerk can show partners a tire that the dealer never marked,** by correcting all six fields of
   a marked one. A marked Nokian 225/45R17 became an 11R22.5 in another rack, and a shop saw it.
5. **A shop can keep tires off sale for good,** 12 at a time, by releasing a week's hold and placing
   it again. Nor is its load limited: a filter of 490 `like`s took 3 s on 10,000 tires.
6. **A load index after a one-digit rim is saved as part of the size.** "4.00-8 55" got 201 as
   4.00-855, and didn't pair with a 4.00-8.
7. **`same=brand` keeps Kléber and KLÉBER apart,** so those two alone gave no axle.
8. **The closest pair can cost a set.** Treads of 7, 5, 5 and 3 mm gave one axle, and could make two.
9. **An `Idempotency-Key` only lasts a day,** which README.md doesn't say. After I aged the saved keys
   by 25 hours in the database, a retry of `POST /tires` added the tire again.
