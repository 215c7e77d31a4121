// Holding a set of tires for a customer.
import error
import json { Json }
import sql { Row }
import server/db { Page, Tx }
import server/http { Created, Staff }
import server/owned
import server/row
import server/row_ids { Id }
import server/verbs { Verbs }
import ./access { Holds }
import ./car
import ./query
import ./tire { Tire }

pub fn add_routes(edit router: http.Router<Text>) {
  router.change("POST /holds", place_hold)
  router.query("GET /holds", list_holds)
  router.query("GET /holds/:id", show_hold)
  router.change("DELETE /holds/:id", release_hold)
  router.change("POST /holds/:id/sell", sell_hold)
}

data Hold { id: Id<Holds>, tires: List<Tire>, note: Text?, partner: Text?, expires_at: Moment }
Hold is Json { writes_null = true }

data HoldRow is Row { id: Id<Holds>, note: Text?, expires_at: Moment }

// The first of a hold's tires has place 0.
data HeldTire is Row { tire_id: Int, hold_id: Id<Holds>, place: Int }

// ## Placing one

type TireIds = List<Int>
  where (it.size is 1 | 2 | 4) and Set.of(it).size == it.size, "must be 1, 2 or 4 different ids"

// The database would refuse a NUL too, but only after the other refusals.
type Note = Text
  where it.char_count() <= 100 and not it.has('\0'), "must have up to 100 characters, and no NUL"

type Seconds = Int where 1 <= it <= 604_800

data NewHold is Json { tires: TireIds, note: Note? = none, seconds: Seconds = 86_400 }

fn place_hold(staff: Staff<Text>, edit tx: Tx, new: NewHold) -> Created<Hold> {
  tires = find_tires(staff, edit tx, new.tires)
  if not car.is_good_set(tires) {
    fail error.new(422, "Those tires aren't a good axle or car.", code: "not_a_set")
  }

  make_sure_free(edit tx, new.tires)

  placed = row.required(tx.execute_one<HoldRow>("""
    insert into {access.holds(staff)} (note, expires_at)
    values ({new.note}, now() + {Duration.from_seconds(new.seconds)}) returning *
    """))

  // Two callers who want the same tires take them in the same order, and so can't deadlock.
  places = List.filled_by(new.tires.size, place => {
    HeldTire { tire_id: new.tires[place], hold_id: placed.id, place }
  })

  _ = tx.insert_all(access.held_tires(), places.sorted_by(one => one.tire_id))
  Created(with_tires(staff, edit tx, [placed])[0])
}

// Fails with 409 if one of the tires is held. It deletes their expired holds, so that even a
// request that began a moment earlier can't take one for live once its tires have changed.
pub fn make_sure_free(edit tx: Tx, tire_ids: [Int]) {
  tx.execute("""
    delete from {access.expired_holds()}
    where id in (select held.hold_id from {access.held_tires()} held where held.tire_id = any({tire_ids}))
    """)

  held = tx.one<Int>("""
    select tire_id from {access.held_tires()} where tire_id = any({tire_ids}) order by tire_id limit 1
    """)

  if held is some(id) {
    fail error.conflict("Tire {id} is already held.", code: "tire_held")
  }
}

// ## Seeing them

type Listing {}
Listing is query.Names { names = ["limit", "after"] }

fn list_holds(
  staff: Staff<Text>,
  edit tx: Tx,
  _: query.Only<Listing>,
  paging: owned.Wanted<500>,
) -> Page<Hold> {
  page = tx.page<HoldRow>(access.holds(staff), "id", paging.page())
  Page { items: with_tires(staff, edit tx, page.items), next: page.next }
}

fn show_hold(staff: Staff<Text>, edit tx: Tx, id: Int) -> Hold {
  found = error.found(tx.find<HoldRow>(access.holds(staff), id))
  with_tires(staff, edit tx, [found])[0]
}

fn with_tires(staff: Staff<Text>, edit tx: Tx, found: [HoldRow]) -> List<Hold> {
  places = tx.all<HeldTire>("""
    select * from {access.held_tires()} where hold_id = any({found.map(one => one.id)}) order by place
    """)

  tires = find_tires(staff, edit tx, places.map(one => one.tire_id))
  found.map(one => {
    var its_tires = List<Tire>()
    for i, held in places {
      if held.hold_id == one.id { its_tires.push(tires[i]) }
    }

    Hold { id: one.id, tires: its_tires, note: one.note, partner: none, expires_at: one.expires_at }
  })
}

// The tires with these ids, in the same order. It fails with 404 if one is missing.
fn find_tires(staff: Staff<Text>, edit tx: Tx, ids: [Int]) -> List<Tire> {
  found =
    tx.all<Tire>("select * from {access.with_held(access.all_tires(staff))} where id = any({ids})")
  by_id = Map.of(found, one => (one.id.value, one))
  ids.map(id => copy (by_id.get(id) else fail error.not_found()))
}

// ## Ending one

fn release_hold(staff: Staff<Text>, edit tx: Tx, id: Int) {
  tx.must_change("delete from {access.holds(staff)} where id = {id}")
}

// The reply is the hold as it was just before the sale.
fn sell_hold(staff: Staff<Text>, edit tx: Tx, id: Int) -> Hold {
  sold = show_hold(staff, edit tx, id)
  release_hold(staff, edit tx, id)
  tx.execute(
    "delete from {access.all_tires(staff)} where id = any({sold.tires.map(one => one.id)})"
  )
  sold
}
