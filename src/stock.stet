// Staff add tires to the stock, correct them, and remove those that are sold or scrapped.
// The dealer marks the ones that partners may buy.
import error
import json { Json }
import time
import server/db { Tx }
import server/http { Created, Staff }
import server/row
import server/verbs { Verbs }
import ./access { Dealer }
import ./holds
import ./tire { DateCode, EnteredLabel, LoadIndex, Tire, TireSize, Tread }

pub fn add_routes(edit router: http.Router<Text>) {
  router.change("POST /tires", add_tire)
  router.change("PATCH /tires/:id", correct_tire)
  router.change("DELETE /tires/:id", remove_tire)
  router.change("PUT /tires/:id/for-partners", mark_tire)
}

// What any of the staff may set. It mustn't have `for_partners`, which is the dealer's to decide.
data Details is Json {
  size: TireSize,
  brand: EnteredLabel,
  tread_mm: Tread,
  load_index: LoadIndex,
  date_code: DateCode,
  rack: EnteredLabel,
}

// The same fields. One that's left out stays just as it was saved.
data Correction {
  size: TireSize? = none,
  brand: EnteredLabel? = none,
  tread_mm: Tread? = none,
  load_index: LoadIndex? = none,
  date_code: DateCode? = none,
  rack: EnteredLabel? = none,
}

Correction is Json { null_is_none = false }

fn corrected(before: Tire, sent: Correction) -> Tire {
  // A client may send back every field to move a held tire, even if its brand isn't tidy.
  keeps_brand = before.held and sent.brand?.typed == before.brand
  Tire {
    ..before,
    size: sent.size else before.size,
    brand: if keeps_brand { before.brand } else { sent.brand?.tidy else before.brand },
    tread_mm: sent.tread_mm else before.tread_mm,
    load_index: sent.load_index else before.load_index,
    date_code: sent.date_code else before.date_code,
    rack: sent.rack?.tidy else before.rack,
  }
}

// A slip such as 0342 for 0324 would otherwise pass for the newest tire in stock.
fn refuse_future(edit tx: Tx, code: DateCode) {
  now = row.required(tx.one<Moment>("select now()"))
  if code.is_after(time.date(now)) {
    fail error.bad_request("That date code is in the future.", code: "future_date_code")
  }
}

// A size such as 225/45R17 94W would otherwise be saved as one that no other tire has.
fn refuse_rimless(size: TireSize) {
  if not size.ends_with_rim() {
    fail error.with_field(error.bad_request("{tire.size_advice}"), "size")
  }
}

fn add_tire(staff: Staff<Text>, edit tx: Tx, new: Details) -> Created<Tire> {
  refuse_rimless(new.size)
  refuse_future(edit tx, new.date_code)
  Created(row.required(tx.execute_one<Tire>("""
    insert into {access.unmarked_tires(staff)} (size, brand, tread_mm, load_index, date_code, rack)
    values ({new.size}, {new.brand.tidy}, {new.tread_mm}, {new.load_index}, {new.date_code}, {new.rack.tidy})
    returning *, false as held
    """)))
}

fn correct_tire(staff: Staff<Text>, edit tx: Tx, id: Int, patch: http.Patch<Correction>) -> Tire {
  tires = access.all_tires(staff)
  before = error.found(tx.find<Tire>(access.with_held(tires), id))
  after = corrected(before, patch.applied_to(Correction {}))
  if after.size != before.size { refuse_rimless(after.size) }
  refuse_future(edit tx, after.date_code)
  is_only_moved = after == Tire { ..before, rack: after.rack }
  if not is_only_moved { holds.make_sure_free(edit tx, [id]) }
  tx.must_change("""
    update {tires} set size = {after.size}, brand = {after.brand}, tread_mm = {after.tread_mm},
      load_index = {after.load_index}, date_code = {after.date_code}, rack = {after.rack}
    where id = {id}
    """)
  row.required(tx.find<Tire>(access.with_held(tires), id))
}

// If two people sell one tire, the second gets 404.
fn remove_tire(staff: Staff<Text>, edit tx: Tx, id: Int) {
  holds.make_sure_free(edit tx, [id])
  tx.must_change("delete from {access.all_tires(staff)} where id = {id}")
}

data Mark is Json { for_partners: Bool }

fn mark_tire(dealer: Dealer, edit tx: Tx, id: Int, mark: Mark) -> Tire {
  if not mark.for_partners { holds.end_shops_hold(dealer, edit tx, id) }
  tires = access.markable_tires(dealer)
  tx.execute("update {tires} set for_partners = {mark.for_partners} where id = {id}")
  error.found(tx.find<Tire>(access.with_held(tires), id))
}
