# Tire Stock Pairing

This is an HTTP service for a used-tire dealer, and it keeps its data in Postgres. Counter staff and
partner shops search the stock with a filter, and the service proposes matched sets for one axle or a
whole car, closest in wear first. A set can be held for a customer, and then sold in one step.

Two tires make a good axle if they share a size, their treads are within 2 mm, and their date codes are
within a year. A car is two good axles of one size, which may differ from each other in tread and age.
A partner shop only sees the tires that the dealer has marked for partners.

## Trying it

You need Stet and Postgres 14 or later, and the example uses Python 3 and curl 7.82 or later. These
commands build the server and run it on http://127.0.0.1:8080, with a development database and an
account for the dealer:

    stet build
    DEALER_NAME=dealer DEALER_PASSWORD='choose a long one' kit/bin/with-database tmp/main

In a second terminal, log in, add two tires, and ask for an axle. The ids below assume a new database.

    URL=http://127.0.0.1:8080
    field() { python3 -c "import json, sys; print(json.load(sys.stdin)['$1'])"; }
    TOKEN=$(curl -s $URL/login --json '{"name": "dealer", "password": "choose a long one"}' | field token)
    as_dealer() { curl -s -H "Authorization: Bearer $TOKEN" "$@"; echo; }

    as_dealer $URL/tires --json '{"size": "225/45R17", "brand": "Nokian", "tread_mm": 6.5,
      "load_index": 94, "date_code": "2324", "rack": "A1"}'
    as_dealer $URL/tires --json '{"size": "225/45R17", "brand": "Nokian", "tread_mm": 5.8,
      "load_index": 94, "date_code": "4823", "rack": "B4"}'
    as_dealer -G $URL/proposals/axles --data-urlencode 'filter=size = "225/45R17" and tread_mm >= 5'

The last reply proposes the two as an axle. It's shown here with line breaks added.

```json
{"sets":[{"tread_gap_mm":0.7,"tires":[
  {"id":1,"size":"225/45R17","brand":"Nokian","tread_mm":6.5,"load_index":94,"date_code":"2324",
   "rack":"A1","for_partners":false,"held":false},
  {"id":2,"size":"225/45R17","brand":"Nokian","tread_mm":5.8,"load_index":94,"date_code":"4823",
   "rack":"B4","for_partners":false,"held":false}]}]}
```

Offer one of the tires to partners, and give a shop a key, which is only shown once. The shop's search
finds just that tire.

    as_dealer -X PUT $URL/tires/1/for-partners --json '{"for_partners": true}'
    as_dealer $URL/partners --json '{"name": "North Garage"}'
    KEY=$(as_dealer $URL/partners/1/keys --json '{"label": "till", "password": "choose a long one"}' | field key)
    curl -s -H "Authorization: Bearer $KEY" $URL/tires; echo

Hold the axle for a customer for an hour, and sell it. The sale's reply has the racks to pick from.

    HOLD=$(as_dealer $URL/holds --json '{"tires": [1, 2], "note": "Order 17", "seconds": 3600}' | field id)
    as_dealer -X POST $URL/holds/$HOLD/sell

## Routes

The dealer may do all that staff may, and staff all that partners may.

| Who | Route | What it takes |
|-|-|-|
| Anyone | `POST /login` | `name`, `password` |
| | `GET /healthz` | |
| Partners | `GET /tires` | `?filter=`, `sort=` (as in `size,-tread_mm`), `limit=` (up to 500), and `after=` (the last page's `next`) |
| | `GET /tires/:id` | |
| | `GET /proposals/axles`, `GET /proposals/cars` | `?filter=`, `same=`, and `limit=` for only the first sets |
| | `POST /holds` | `tires`, and optionally `note` and `seconds` |
| | `GET /holds` | `?limit=` (up to 500) and `after=` |
| | `GET /holds/:id`, and `DELETE /holds/:id` to release it | |
| Staff | `POST /tires`, `PATCH /tires/:id` | `size`, `brand`, `tread_mm`, `load_index`, `date_code`, `rack` |
| | `DELETE /tires/:id`, when it's sold or scrapped | |
| | `POST /holds/:id/sell` | |
| | `POST /password` | `password`, `new_password` |
| | `POST /logout` | |
| The dealer | `PUT /tires/:id/for-partners` | `for_partners` |
| | `POST /staff`, `GET /staff`, `DELETE /staff/:id` | `name`, `password` |
| | `POST /partners`, `GET /partners`, `DELETE /partners/:id` | `name` |
| | `POST /partners/:id/keys`, `GET /partners/:id/keys`, `DELETE /partners/:id/keys/:key_id` | `label`, and the dealer's `password` |

On `GET /tires`, `GET /holds` and both proposals, a name in the query that the route doesn't take gets
400, and the error gives that name.

### Retries

Send an `Idempotency-Key` header with a new tire or hold, so that a retry can't add it twice. A retry
gets the first reply, or 409 `already_done` once that tire is gone or that hold has ended. A sale's
retry gets that 409 too, so the racks aren't shown again. An `Idempotency-Key` lasts a day, and a retry
after that counts as a new request.

## Entering a tire

### Sizes

A size has to end with its rim, once its spaces are dropped, as 225/45R17, 31x10.50R15 LT, 11R22.5 and
7.50-16 do. A rim is R, D, B or a hyphen, then one to three digits with one decimal place or none,
and then C, LT or nothing. What comes before it must have a digit, and no hyphen. Any other size gets
400, so leave out the 94W of 225/45R17 94W, and put the 94 in `load_index`.

A tire that an earlier build saved with no rim still shows, and can be corrected or removed.

### Brands and racks

A brand or a rack is saved in one form when it's entered or corrected, and may then have 1 to 100
characters:
- Invisible characters, which Unicode calls default ignorable, are dropped. That also drops the joiners
  in Persian text and in emoji.
- Each run of spaces becomes one plain space, and none is left at either end. Tabs, line breaks and
  no-break spaces count as spaces.
- Accents are composed, as in Unicode's NFC.

A brand or a rack that an earlier build saved stays as it is until that field is corrected.

## Filters

A filter can name a tire's six fields, `id`, `for_partners` and `held`, and gets 400 for any other. It
has `=`, `!=`, `<`, `<=`, `>`, `>=`, `in`, `contains`, `starts_with`, `like`, `and`, `or`, `not` and
parentheses. A date code is the sidewall's week and year, in quotes, and compares by age:

    brand in ("Michelin", "Nokian") and load_index >= 91 and date_code >= "0123"

A filter gets 400 `bad_size` if it compares `size` by `=`, `!=` or `in` with a text that no new tire
could have as its size. To find a tire that was saved with such a size, use `starts_with`, `contains`
or `like`.

A filter's brand or rack is taken as it's typed, so `rack = "A1 "` finds nothing, and a pasted brand may
miss. In a filter, a sort or `same`, a brand ignores the case of A to Z, but Kléber and KLÉBER are two
brands.

A filter of over 200 bytes may have to wait for its turn. Each copy of the server runs three of them at
once for a caller, six for all shops and six for all staff. Those turns assume the default 16
connections to the database, so with `SQL_POOL` set much lower, long filters can hold up other requests.

## Proposals

A proposal is `{"sets": […]}`. An axle is `{"tread_gap_mm": 0.7, "tires": [tire, tire]}`, and a car is
`{"front": axle, "rear": axle}`.

With `same=brand`, `same=load_index` or `same=brand,load_index`, in either order, no proposed set mixes
those. For a car that means all four tires, though different sets may differ. Each tire is then paired
with its own kind, so the reply may have sets that the plain proposal doesn't. An empty `same` changes
nothing, and any other value gets 400. A mixed set can still be held.

## Holds

A hold keeps a set for a customer. Its `tires` is one id, two that make an axle, or four that make a car,
front pair first. `note` has up to 100 characters, and `seconds` is from 1 to 604800, or else a day.
The reply is `{"id", "tires", "note", "partner", "expires_at"}`, with whole tires in the order given.
`partner` is the shop's name, or null for staff. A refusal holds nothing, and is the first of these:

| Status | Code | When |
|-|-|-|
| 400 | | The body is bad |
| 404 | | A tire doesn't exist, or the caller may not see it |
| 422 | `not_a_set` | The tires aren't a good axle or car |
| 409 | `tire_held` | A tire is already held, and the error gives its id |
| 409 | `too_many_held` | The shop would have over 12 tires held. Staff have no limit |

Staff see every live hold, oldest first, and a shop only its own, by any of its keys. A search still
finds a held tire, with `held` true, but no proposal has it. Removing it gets 409 `tire_held`, and so
does a correction of anything but its rack.

A hold ends when it expires, is released or is sold. A shop's hold also ends when the shop is removed or
one of its tires is unmarked, but not when a key is revoked. It then gets 404, and its unsold tires
are free.

## Running it in production

Build it with `stet release`, and set `DATABASE_URL`. `HOST` and `PORT` say where it listens, and `HOSTS`
lists the names that it answers to. Behind a proxy that handles HTTPS, also set
`STET_BEHIND_PROXY=https`, or one stranger's wrong passwords hold up everyone's login.

Several copies of the server can share one database. But a build from before holds would propose held
tires, so stop every such copy before anyone places a hold. It won't start again on a database that
this build has used.

### The health check

Point a monitor at `GET /healthz`, which needs no login. It makes a new connection to the database, and
gets 503 if that's refused or takes over two seconds to answer. It gets 200 again once the database is
back, with no restart. After a failover, it can say 200 some seconds before searches work, since they
may still be waiting on dead connections.

### If the dealer's password is lost or stolen

The dealer is one account: the one that `DEALER_NAME` named at the latest start. So start again with
a new `DEALER_NAME` and `DEALER_PASSWORD`. From then on no other dealer's account can log in, and
their sessions have ended for good, on every copy of the server.

- **Change the name for every copy.** A start with an earlier name makes that account the dealer
  again, with its own password. That undoes a mistyped name, but would also let a thief back in.
- **Check that you can log in with the new name.** A start with no name, a clerk's name, or a new
  name without a usable password shuts nobody out, and says so in the log.
- **After a theft, go through the clerks, partners, keys, marks and holds,** which all stay as they
  were. Read `GET /staff`, `GET /partners`, `GET /partners/:id/keys` for each partner, `GET /holds` and
  `GET /tires?filter=for_partners`, and remove, revoke, release or unmark whatever you don't know.

## What's proved, and what's tested

`stet prove --thorough` runs the proofs, and `stet test --thorough --scripts` runs all the tests.

No proof can see what SQL does. So the proofs start at the tires that a search returns, and end at
the value that a route replies with. Reading a request, finding the tires that pass its filter, and
saving a change are only tested. So is the rule that every proposed tire passes the filter.

### Proved
These rules of pairing are proved for any list of tires and any `same`:
- Two tires on an axle share a size, have treads within 2 mm, and have date codes within a year.
- A car's four tires share a size, and its most worn tire is at the front.
- Sets have only tires from that list, and use none of them twice.
- The axle with the smallest tread gap comes first, and so on. A car ranks by the closer of its axles,
  and then by the other.
- Of cars whose axles have the same two gaps, the one whose most worn tire is deeper comes first.
- If two tires could share an axle that `same` allows, one of them is on a proposed axle that's at
  least as close in wear.
- Each car's closer axle is as close as that of any car that the tires not yet used could make, and the
  tires left at the end make no car. Only the cars that `same` allows count.

So if those tires could make a set, pairing finds one. It may not find as many as they could make.

These are proved of a proposal's reply:
- Its tires come from one search, which is given the caller and their filter.
- It has just the sets that pairing makes of those tires, in order, or the first `limit` of them.
- If `same` asks for one brand or one load index, no axle or car in it mixes them.
- Each `tread_gap_mm` is the true difference between its two tires' treads.

These are proved of holds, callers and date codes:
- A hold is only placed on a single tire, a good axle or a good car, and the check for that accepts
  every good set. Unlike a proposed car, a held one may have its most worn tire at the rear.
- Only staff may call a route that writes, apart from logging in and out, changing a password, and
  placing or releasing a hold. This assumes that the server library works as it says.
- The check for the dealer refuses counter staff. That the routes for accounts, partners and keys make
  that check is only tested.
- A date code is read as its week and year, and reads back as it was written.

### Checked on every call
These checks don't cover a retry, which gets a saved copy of the first reply. It's only tested that a
retry gets 409 once its hold has ended, as when one of a shop's held tires is unmarked.
- **A partner is only sent marked tires.** The SQL asks for just those, and then each tire that it
  returns is checked, so a slip there gets 500 and shows nothing. It's proved that no tire skips that
  check in a search, a lookup by id, a proposal or the function that builds a hold's reply. The compiler
  keeps a partner's routes from reading tires in another way, as long as src/access.stet is right.
- **No proposal has a tire twice, or a held one.** The search's tires are checked for both, and it's
  proved that a proposal has no others. Working out whether a tire is held is only tested.
- **A shop is only sent its own holds.** The SQL asks for just those, and each is checked again. That a
  shop can't release another's is only tested.
- **A tire is in one hold at most, and stays as it was promised.** The database refuses to put it in a
  second, to remove it, to change its size, brand, tread, load index or date code, or to unmark it
  while a shop has it.
- **Counter staff can't change a mark.** A write of theirs gets 403 if it would, or if it adds a marked
  tire. Only a route that checks for the dealer can lift that. They can still correct all six fields of
  a marked tire, and it stays marked.

### Only tested
The tests of the server run on a real Postgres.
- **A search returns just the tires that pass its filter.** Each field is tried with each comparison and
  with each other field, in searches and in proposals, against a plain model. An unsound filter, an
  unknown name in the query and a second value for a name are all refused.
- **A tire is read from JSON, saved and shown by the rules above** for sizes, brands and racks. Tires
  from before those rules are still found, and can be corrected. A date code for today is taken, however
  its maker numbers weeks, and one for 13 days on is refused.
- **Pairing keeps its finer rules.** A car's second pair is the closest one left that could go with its
  first, and the remaining ties are broken as NOTES.md says. Without `same`, brands and load indexes play
  no part. With it, each of them gets the sets that it would if it were the whole stock.
- **Each caller may do just what the table of routes says.** A partner's key is never staff, and stops
  working when it's revoked. No route lets a partner change the stock, or counter staff write a mark, and
  that test finds new routes by itself.
- **An unmarked tire doesn't show to a partner** through a refusal, a page's cursor or the 422 for
  too many tires. One that has lost its mark looks like one that's been sold, and a partner can't tell
  whose a held tire is. Whether a reply's timing gives anything away isn't tested.
- **Holds are refused, limited and ended as described above.** A hold is placed, ended or sold whole, and
  only once, when callers race on one copy or on two. So is a sale that's cut short by a crash.
- **No change is lost or made twice** when a request is retried, or when staff act at the same time.
- **Any start leaves one dealer,** even if two copies start at once, or one is killed as it starts.
- **The server keeps answering under load.** It proposes sets from 10,000 tires, and no comparison of the
  longest values uses up a request's CPU time. On 600 tires, a filter that names any field hundreds of
  times is answered within three seconds. So are a clerk and another shop, while one caller sends 100
  slow filters at once.
- **The health check follows the database.** It gets 503 within five seconds of the database going down
  or silent, and 200 within five seconds of its return.
