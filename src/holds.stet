// Holding a set of tires for a customer.
import error
import json { Json }
import sql { Row }
import server/db { Page, Tx }
import server/http { Created, Staff }
import server/owned
import server/row
import server/row_ids { Id }
import server/verbs { Verbs }
import ./access { Dealer, HoldRow, Holder, Holds, Searcher }
import ./axle { can_share_axle }
import ./car
import ./query
import ./tire { Tire }
import ./visible

pub fn add_routes(edit router: http.Router<Text>) {
  router.with(access.open_to_partners, group => {
    group.change("POST /holds", place_hold)
    group.read("GET /holds", list_holds)
    group.read("GET /holds/:id", show_hold)
    group.change("DELETE /holds/:id", release_hold)
  })

  router.change("POST /holds/:id/sell", sell_hold)
}

data Hold { id: Id<Holds>, tires: List<Tire>, note: Text?, partner: Text?, expires_at: Moment }
Hold is Json { writes_null = true }

// The first of a hold's tires has place 0.
data HeldTire is Row { tire_id: Int, hold_id: Id<Holds>, place: Int }

// ## Placing one

const max_held_by_shop = 12

type TireIds = List<Int>
  where (it.size is 1 | 2 | 4) and Set.of(it).size == it.size, "must be 1, 2 or 4 different ids"

// The database would refuse a NUL too, but only after the other refusals.
type Note = Text
  where it.char_count() <= 100 and not it.has('\0'), "must have up to 100 characters, and no NUL"

type Seconds = Int where 1 <= it <= 604_800

data NewHold is Json { tires: TireIds, note: Note? = none, seconds: Seconds = 86_400 }

fn place_hold(searcher: Searcher, edit tx: Tx, new: NewHold) -> Created<Hold> {
  // It only holds a good set, of tires that this caller was allowed to find.
  claim if succeeds {
    any visible.find_each(staff, _, ids) returned found {
      (staff is none) == (searcher.staff is none) and ids == new.tires and is_good_set(found)
    }
  }

  holder = Holder.writing(searcher, edit tx)
  tires = visible.find_each(holder.staff(), edit tx, new.tires)
  if not is_good_set(tires) {
    fail error.new(422, "Those tires aren't a good axle or car.", code: "not_a_set")
  }

  clear_expired_and_refuse_held(edit tx, new.tires)
  if holder.party is :shop(_) and count_held(holder, edit tx) + tires.size > max_held_by_shop {
    fail error.conflict(
      "A shop can't have over {max_held_by_shop} tires held.",
      code: "too_many_held",
    )
  }

  id = row.required(tx.execute_one<Id<Holds>>("""
    insert into {access.holds(holder)} (partner_id, note, expires_at)
    values ({holder.partner_id()}, {new.note}, now() + {Duration.from_seconds(new.seconds)}) returning id
    """))

  // Two callers who want the same tires take them in the same order, and so can't deadlock.
  places = List.filled_by(new.tires.size, place => {
    HeldTire { tire_id: new.tires[place], hold_id: id, place }
  })

  _ = tx.insert_all(access.held_tires(), places.sorted_by(one => one.tire_id))
  Created(find_hold(holder, edit tx, id.value))
}

// Whether these can be held together: a single tire, an axle, or a car with its front pair first.
fn is_good_set(tires: [Tire]) -> Bool {
  claim if tires.size == 1 { result }
  claim if tires.size == 2 { result == can_share_axle(tires[0], tires[1]) }
  claim if tires.size == 4 and tires.all_distinct(one => one.id) {
    result == car.could_be_car(tires[0], tires[1], tires[2], tires[3])
  }

  claim if result {
    (tires.size is 1 | 2 | 4) and every one in tires { one.size == tires[0].size }
  }

  match tires {
    [_] => true
    [a, b] => can_share_axle(a, b)
    [a, b, c, d] => can_share_axle(a, b) and can_share_axle(c, d) and a.size == c.size
    else => false
  }
}

fn count_held(holder: Holder, edit tx: Tx) -> Int {
  row.required(tx.one<Int>("""
    select count(*) from {access.held_tires()} held join {access.holds(holder)} on hold.id = held.hold_id
    """))
}

// Deletes these tires' expired holds, and then fails with 409 if one of them is still held. Call it
// before a tire is held, changed or removed, since the database refuses those for any hold's rows,
// even an expired one's.
pub fn clear_expired_and_refuse_held(edit tx: Tx, tire_ids: [Int]) {
  clear_expired(edit tx, tire_ids)
  held = tx.one<Int>("""
    select tire_id from {access.held_tires()} where tire_id in ({tire_ids}) order by tire_id limit 1
    """)

  if held is some(id) {
    fail error.conflict("Tire {id} is already held.", code: "tire_held")
  }
}

// Once these tires change, their expired holds mustn't pass for live, even to a request that began
// a moment earlier.
fn clear_expired(edit tx: Tx, tire_ids: [Int]) {
  tx.execute("""
    delete from {access.expired_holds()}
    where id in (select held.hold_id from {access.held_tires()} held where held.tire_id in ({tire_ids}))
    """)
}

// ## Seeing them

type Listing {}
Listing is query.Names { names = ["limit", "after"] }

fn list_holds(searcher: Searcher, _: query.Only<Listing>, paging: owned.Wanted<500>) -> Page<Hold> {
  holder = Holder.reading(searcher)
  db.snapshot(tx => {
    page = tx.page<HoldRow>(access.named_holds(holder), "id", paging.page())
    Page { items: with_tires(holder, edit tx, page.items), next: page.next }
  })
}

fn show_hold(searcher: Searcher, id: Int) -> Hold {
  holder = Holder.reading(searcher)
  db.snapshot(tx => find_hold(holder, edit tx, id))
}

fn find_hold(holder: Holder, edit tx: Tx, id: Int) -> Hold {
  found = error.found(tx.find<HoldRow>(access.named_holds(holder), id))
  with_tires(holder, edit tx, [found])[0]
}

fn with_tires(holder: Holder, edit tx: Tx, found: [HoldRow]) -> List<Hold> {
  claim if succeeds and holder.party is :shop(shop) {
    every one in found { one.partner_id == shop }
  }

  claim if succeeds and holder.party is :shop(_) {
    every shown in result {
      every one in shown.tires { one.for_partners }
    }
  }

  // The SQL already leaves out other shops' holds, but no proof can see that.
  if holder.party is :shop(shop) and found.any(one => one.partner_id != shop) {
    fail error.other("a shop's search found someone else's hold")
  }

  places = tx.all<HeldTire>("""
    select * from {access.held_tires()} where hold_id = any({found.map(one => one.id)}) order by place
    """)

  tires = visible.find_each(holder.staff(), edit tx, places.map(one => one.tire_id))
  found.map(one => Hold {
    id: one.id,
    tires: tires_in(one.id, places, tires),
    note: one.note,
    partner: one.partner,
    expires_at: one.expires_at,
  })
}

// `tires` has the tire for each of `places`.
fn tires_in(hold: Id<Holds>, places: [HeldTire], tires: [Tire]) -> List<Tire> {
  require places.size == tires.size
  claim every one in result { tires.has(one) }

  var its_tires = List<Tire>()
  for i, held in places {
    if held.hold_id == hold { its_tires.push(tires[i]) }
  }

  its_tires
}

// ## Ending one

fn release_hold(searcher: Searcher, edit tx: Tx, id: Int) {
  holder = Holder.writing(searcher, edit tx)
  tx.must_change("delete from {access.holds(holder)} where id = {id}")
}

// The reply is the hold as it was just before the sale.
fn sell_hold(staff: Staff<Text>, edit tx: Tx, id: Int) -> Hold {
  holder = Holder.of_staff(staff)
  sold = find_hold(holder, edit tx, id)
  tx.must_change("delete from {access.holds(holder)} where id = {id}")
  tx.execute(
    "delete from {access.all_tires(staff)} where id = any({sold.tires.map(one => one.id)})"
  )
  sold
}

// For a tire that loses its mark. A hold of the staff's stays.
pub fn end_shops_hold(dealer: Dealer, edit tx: Tx, tire_id: Int) {
  clear_expired(edit tx, [tire_id])
  tx.execute("""
    delete from {access.holds(Holder.of_staff(dealer.staff))} where partner_id is not null
      and id in (select held.hold_id from {access.held_tires()} held where held.tire_id = {tire_id})
    """)
}
