// Staff add tires to the stock, correct them, and remove those that are sold or scrapped.
// The dealer marks the ones that partners may buy.
import error
import json { Json }
import time
import server/db { Tx }
import server/http { Created, Staff }
import server/row
import server/verbs { Verbs }
import ./access { Dealer }
import ./entered { EnteredLabel, EnteredSize }
import ./holds
import ./tire { DateCode, LoadIndex, Tire, Tread }

pub fn add_routes(edit router: http.Router<Text>) {
  router.change("POST /tires", add_tire)
  router.change("PATCH /tires/:id", correct_tire)
  router.change("DELETE /tires/:id", remove_tire)
  router.change("PUT /tires/:id/for-partners", mark_tire)
}

// ## Adding a tire

// What any of the staff may set. It mustn't have `for_partners`, which is the dealer's to decide.
data TireToAdd is Json {
  size: EnteredSize,
  brand: EnteredLabel,
  tread_mm: Tread,
  load_index: LoadIndex,
  date_code: DateCode,
  rack: EnteredLabel,
}

fn add_tire(staff: Staff<Text>, edit tx: Tx, new: TireToAdd) -> Created<Tire> {
  (size, brand, rack) = (new.size.to_save(), new.brand.to_save(), new.rack.to_save())
  refuse_future(edit tx, new.date_code)
  Created(row.required(tx.execute_one<Tire>("""
    insert into {access.unmarked_tires(staff)} (size, brand, tread_mm, load_index, date_code, rack)
    values ({size}, {brand}, {new.tread_mm}, {new.load_index}, {new.date_code}, {rack})
    returning *, false as held
    """)))
}

// A slip such as 0342 for 0324 would otherwise pass for the newest tire in stock.
fn refuse_future(edit tx: Tx, code: DateCode) {
  now = row.required(tx.one<Moment>("select now()"))
  if code.is_after(time.date(now)) {
    fail error.bad_request("That date code is in the future.", code: "future_date_code")
  }
}

// ## Correcting one

// A new tire's fields. One that's left out stays just as it was saved.
data Correction {
  size: EnteredSize? = none,
  brand: EnteredLabel? = none,
  tread_mm: Tread? = none,
  load_index: LoadIndex? = none,
  date_code: DateCode? = none,
  rack: EnteredLabel? = none,
}

Correction is Json { null_is_none = false }

fn correct_tire(staff: Staff<Text>, edit tx: Tx, id: Int, patch: http.Patch<Correction>) -> Tire {
  tires = access.all_tires(staff)
  before = error.found(tx.find<Tire>(access.with_held(tires), id))
  sent = patch.applied_to(Correction {})
  wanted = corrected(before, sent)
  refuse_future(edit tx, wanted.date_code)
  after = as_holds_allow(edit tx, before, sent, wanted)
  tx.must_change("""
    update {tires} set size = {after.size}, brand = {after.brand}, tread_mm = {after.tread_mm},
      load_index = {after.load_index}, date_code = {after.date_code}, rack = {after.rack}
    where id = {id}
    """)
  row.required(tx.find<Tire>(access.with_held(tires), id))
}

fn corrected(before: Tire, sent: Correction) -> Tire {
  Tire {
    ..before,
    // A client may send back every field, including a size that was saved with no rim.
    size: if sent.size is some(new) and not new.repeats(before.size) {
      new.to_save()
    } else {
      before.size
    },
    brand: sent.brand?.to_save() else before.brand,
    tread_mm: sent.tread_mm else before.tread_mm,
    load_index: sent.load_index else before.load_index,
    date_code: sent.date_code else before.date_code,
    rack: sent.rack?.to_save() else before.rack,
  }
}

// Returns the tire to save. A held tire may move to another rack, and any other change gets 409.
fn as_holds_allow(edit tx: Tx, before: Tire, sent: Correction, take wanted: Tire) -> Tire {
  // Tidying its brand would be such a change, so a brand that's only sent back stays as it is.
  if before.held and sent.brand is some(brand) and brand.repeats(before.brand) {
    wanted.brand = before.brand
  }

  is_only_moved = wanted == Tire { ..before, rack: wanted.rack }
  if not is_only_moved {
    holds.clear_expired_and_refuse_held(edit tx, [before.id.value])
  }

  wanted
}

// ## Removing or marking one

// If two people sell one tire, the second gets 404.
fn remove_tire(staff: Staff<Text>, edit tx: Tx, id: Int) {
  holds.clear_expired_and_refuse_held(edit tx, [id])
  tx.must_change("delete from {access.all_tires(staff)} where id = {id}")
}

data Mark is Json { for_partners: Bool }

fn mark_tire(dealer: Dealer, edit tx: Tx, id: Int, mark: Mark) -> Tire {
  if not mark.for_partners { holds.end_shops_hold(dealer, edit tx, id) }
  tires = access.markable_tires(dealer)
  tx.execute("update {tires} set for_partners = {mark.for_partners} where id = {id}")
  error.found(tx.find<Tire>(access.with_held(tires), id))
}
