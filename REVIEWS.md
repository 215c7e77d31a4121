# Reviews

## 2027-01-07, at 7f4678b

One small bug, in the order of equally close cars. I saw no unsafe set, lost data, leak or 5xx.

### What I tried
All of it was on the built server and Postgres.
- About 130 odd filters and queries, and odd values for each field of a tire and a hold.
- 1,500 small stocks, as a clerk or a shop and with each `same`, against a brute-force model of both
  proposals. Paging by each field, in both directions.
- Strangers, clerks and shops on routes that aren't theirs, and on each other's holds.
- Retries of a hold, a sale and a new key, also after an expiry and an unmarking.
- 16 callers who held, sold, released, corrected, removed and unmarked at once, on one copy and on
  two. No tire was held or sold twice, and no shop had over 12.
- A restart, and a killed copy that started again with a new dealer. A revoked key and a removed clerk
  or shop were refused at once by the other copy.
- Proposals from 10,000 tires took under 1 s, or 2 s with 11 at once. 10,001 got 422.

### Bugs
**1. Of two equally close cars, the more worn can come first.** Add these, with any one brand, load
index and rack, and ask for `GET /proposals/cars?limit=1`:

| Size | Date code | Treads |
|-|-|-|
| 225/45R17 | 2324 | 9.0, 7.0, 7.0, 5.0 |
| 205/55R16 | 2324 | 4.0, 2.0 |
| 205/55R16 | 2320 | 4.0, 2.0 |

- **The right answer** is the 225/45R17 car, of 7/5 and 9/7. All four axles have a gap of 2.0 mm, and
  NOTES.md says "Of equally close pairs, the deeper come first". Each of this car's tires is deeper
  than any of the other's.
- **The program** gave the 205/55R16 car, of 4/2 and 4/2. With no `limit` the deeper car came second.

Both cars are good sets, so only their order is wrong. With 8, 8, 7, 7 in one size and 4, 4, 3, 3 in
the other, the deeper car does come first. If that line is only meant for axles, it should say so.

### For the owner to decide
I tried each of these. README.md or NOTES.md allows all but the last, but they could hurt a user.
1. **Bald, old tires can lead a proposal.** With no filter on tread or age, two at 0.0 mm from 2001
   came before 9.0 and 8.9 mm from 2026. The four were also proposed as a car.
2. **A held car may have its worn axle at the rear.** A hold of 9, 9, 2 and 2 mm, front pair first,
   got 201. Proposals never give that order, since it makes a car spin in the wet.
3. **If a sale's reply is lost, so are its racks.** The retry gets 409 `already_done`, and the tires
   get 404, so the service can no longer say where to pick them from.
4. **A clerk can show partners a tire that the dealer never marked,** by correcting all six fields of
   a marked one. A marked Nokian 225/45R17 became an 11R22.5 in another rack, and a shop saw it.
5. **A shop can keep tires off sale for good,** 12 at a time, by releasing a week's hold and placing
   it again. Nor is its load limited: a filter of 490 `like`s took 3 s on 10,000 tires.
6. **A load index after a one-digit rim is saved as part of the size.** "4.00-8 55" got 201 as
   4.00-855, and didn't pair with a 4.00-8.
7. **`same=brand` keeps Kléber and KLÉBER apart,** so those two alone gave no axle.
8. **The closest pair can cost a set.** Treads of 7, 5, 5 and 3 mm gave one axle, and could make two.
9. **An `Idempotency-Key` only lasts a day,** which README.md doesn't say. After I aged the saved keys
   by 25 hours in the database, a retry of `POST /tires` added the tire again.

## 2027-01-07, a second look, at 1b883ec

One new bug: a filter that names `held` many times takes minutes, and can hold up every caller. I saw
no unsafe set, lost data or leak. The code hasn't changed since the review above.

### What I tried
All of it was on the built server and Postgres 15, and where the review above didn't look.
- An upgrade of 600 tires from the first build (6b32036), through the last one without `same` (31a06a7),
  to this one. Tires, marks, keys and holds were kept, proposals were as before, and the first build
  then wouldn't start.
- A database that's down, and one whose connections are cut at random. 200 tires were added, marked,
  held, and sold or released with retries, through some 1,900 503s. Nothing was lost or done twice.
- A hold that expires, and a key that's revoked, while a write waits for a lock.
- Up to 32 callers at once on unrelated tires. None was refused.
- About 1,300 altered cursors, a clerk's cursor in a shop's hands, and a language's collation in place of C.
- Odd names and passwords for staff and `DEALER_NAME`, 1,000 keys for one shop, and reused retry keys.
- Filters with huge numbers, nulls or deep nesting, and the cost of long filters and sorts.

### Bugs
**1. A filter that names `held` many times takes minutes, and a shop can stall the counter with it.**
Add 600 marked tires, on a Postgres with its default `jit = on`. With a shop's key, ask for
`GET /tires` with a filter of 300 copies of `held = held`, joined by `and`.

- **The right answer** is the first page of tires within a second or so, or a 400 if the filter is too
  much. It's within the limits, and the same filter with `for_partners` in place of `held` took 0.01 s.
- **The program** gave 504 after 31 s. When the shop sent 16 of those at once, a clerk's `GET /tires/2`,
  a sale, and the dealer's revoking of that key each waited 29 s. All 16 got 504, but Postgres went on
  running them until 195 s after they were sent, though the key had been revoked. A proposal with 450
  copies got 504 too, and its Postgres process grew to 595 MB.

That filter is contrived, but a shop's list of wants is slowed in the same way. Join 150 clauses like
`(size = "225/45R17" and tread_mm >= 5 and not held)` by `or`, and end with `or id = 1`.
`GET /proposals/axles` took 1 to 9 s on 600 tires, 9 s on 2,000 and 11 s on 10,000. With `not held` said
just once, in front of the list, it took 0.06 s at most.

NOTES.md says that there's no limit on how much a partner asks, and gap 5 above is about that. This is
one request, on a stock of the size that SPEC.md gives. With `jit` off, the first filter took 0.14 s.

### For the owner to decide
I tried each of these, and the review above doesn't list them. They could hurt a user.
1. **`GET /healthz` says 200 while the database is down,** though searches, holds and logins get 503.
2. **Brands that look just alike can count as two.** `same=brand` gave no axle for Nokian beside a Nokian
   that ends in a zero-width space, and `brand = "Nokian"` missed that tire. Nor did it for BF Goodrich
   beside one with a no-break space, or for the two ways to encode Kléber. Pasted text can have any of these.
3. **A size that can't be entered is searched for with no warning.** `size = "225/45R17 94W"` gets 200
   and no tires, though that size is in stock. So does a size with a no-break space in it.
4. **225/45R17, 225/45ZR17 and P225/45R17 never pair,** as NOTES.md says, so those three gave no axle.
5. **Without `same`, an axle's load indexes may be far apart.** 50 was proposed beside 121.
6. **Two shops may have one name, and a hold only shows the name.** With two called North, staff couldn't
   tell from `GET /holds` which had which hold.
7. **A new dealer doesn't shut out the clerks or keys that a thief made,** as README.md warns. After the
   change, the old dealer's clerk still removed a tire, and their key still searched.
