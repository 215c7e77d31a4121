// Searching the stock with a client's filter.
import error
import filters { Comparison, Filter, Operand, Value }
import server/db { Page, PageRequest, Tx }
import server/db_query
import server/http { Staff }
import server/owned
import server/slots
import server/verbs { Verbs }
import ./access { Searcher, TireRow }
import ./query
import ./tire { DateCode, Tire, TireSize }

pub fn add_routes(edit router: http.Router<Text>) {
  router.with(access.open_to_partners, group => {
    group.read("GET /tires", list_tires)
    group.query("GET /tires/:id", show_tire)
  })
}

data Search is http.Query { filter: Text = "", sort: Text = "" }

// The last two are paging's.
Search is query.Names { names = ["filter", "sort", "limit", "after"] }

fn list_tires(
  searcher: Searcher,
  _: query.Only<Search>,
  search: Search,
  paging: owned.Wanted<500>,
) -> Page<Tire> {
  claim if succeeds and searcher.staff is none {
    every one in result.items { one.for_partners }
  }

  find_page(searcher, search.filter, search.sort, paging.page(), :held_or_not)
}

fn show_tire(searcher: Searcher, edit tx: Tx, id: Int) -> Tire {
  claim if succeeds and searcher.staff is none { result.for_partners }

  found = error.found(tx.find<Tire>(access.visible_tires(searcher.staff), id))
  confirm_visible(searcher.staff, found)
  found
}

pub type Among = held_or_not | free

// A page of the tires that the caller may see and that pass the filter.
pub fn find_page(
  searcher: Searcher,
  filter: Str,
  sort: Str,
  wanted: PageRequest,
  among: Among,
) -> Page<Tire> {
  claim if succeeds and searcher.staff is none {
    every one in result.items { one.for_partners }
  }

  claim if succeeds and among == :free {
    every one in result.items { not one.held }
  }

  found = matching(searcher, filter, sort, among)
  page = in_turn(searcher, filter, () => found.page<Tire>(wanted))
  for one in page.items { confirm_visible(searcher.staff, one) }
  if among == :free and page.items.any(one => one.held) {
    fail error.other("a search for free tires found a held one")
  }

  page
}

// In bytes. A filter of this size is always quick, and taking turns would only slow it.
const max_short_filter = 200

// A long filter can keep one of the 16 connections busy for seconds. So those leave some for other
// work, and neither one caller nor all the shops can take every turn.
fn in_turn(
  searcher: Searcher,
  filter: Str,
  run: fn() -> Page<Tire> fails error.Error,
) -> Page<Tire> {
  if filter.size <= max_short_filter { return run() }
  queue = if searcher.staff is none { "shops' long filters" } else { "staff's long filters" }
  slots.run_when_free(queue, () => 6, forever, max_per_tenant: 3, run)
    else fail error.new(503, "A search ended while it waited for its turn.")
}

// The tires with these ids, in the same order. One that the caller may not see gets the same 404 as
// one that doesn't exist.
pub fn find_each(staff: Staff<Text>?, edit tx: Tx, ids: [Int]) -> List<Tire> {
  claim if succeeds {
    result.size == ids.size and every i, one in result { one.id.value == ids[i] }
  }

  claim if succeeds and staff is none {
    every one in result { one.for_partners }
  }

  found = tx.all<Tire>("select * from {access.visible_tires(staff)} where id = any({ids})")
  var tires = List<Tire>()
  for id in ids {
    one = found.first_where(one => one.id.value == id) else fail error.not_found()
    confirm_visible(staff, one)
    tires.push(one)
  }

  tires
}

// The SQL already leaves out unmarked tires, but no proof can see that. This fails the request
// instead of dropping the tire, since a short page would give it away and hide the bug.
fn confirm_visible(staff: Staff<Text>?, one: Tire) {
  claim fails == (staff is none and not one.for_partners)

  if staff is none and not one.for_partners {
    fail error.other("a partner's search found an unmarked tire")
  }
}

// A blank filter passes every tire.
fn matching(searcher: Searcher, filter: Str, sort: Str, among: Among) -> db_query.Query {
  wanted = if filter.is_blank() { filters.everything() } else { filters.parse(filter) }
  refuse_unsound(wanted)
  rule = match among {
    :held_or_not => filters.everything()
    :free => filters.compare("held", :equal, :bool(false))
  }

  db_query.build("tires", wanted, filters.parse_sort(sort), _ => {
    db_query.table(access.visible_tires(searcher.staff), fields(), rule: rule)
  })
}

fn fields() -> List<db_query.FieldOf<TireRow>> {
  [
    db_query.column("id", :int),
    db_query.column<TireRow>("size", :text).compared_by(db_query.column("size", :text), size_key),
    db_query.column<TireRow>("brand", :text)
      .compared_by(db_query.column("brand_key", :text), brand_key),
    db_query.column("tread_mm", :decimal),
    db_query.column("load_index", :int),
    db_query.column<TireRow>("date_code", :text)
      .compared_by(db_query.column("date_key", :int), date_key),
    db_query.column("rack", :text),
    db_query.column("for_partners", :bool),
    db_query.column("held", :bool),
  ]
}

// ## Keys
// These put a filter's values in the form of the column that they're compared with.

fn size_key(value: Value) -> Value {
  if value is :text(size) { :text(tire.standard_spelling(size)) } else { value }
}

fn brand_key(value: Value) -> Value {
  if value is :text(brand) { :text(brand.lower_ascii()) } else { value }
}

// A date code has its week first, so as text 5219 would come after 0124.
fn date_key(value: Value) -> Value {
  if date_code_in(value) is some(code) { :int(code.year * 100 + code.week) } else { value }
}

fn date_code_in(value: Value) -> DateCode? {
  if value is :text(text) { DateCode.read(text) } else { none }
}

// ## Filters that are refused

// The library would take these, and then answer wrongly or slowly. The parser has limited the
// filter's depth.
fn refuse_unsound(filter: Filter) fails error.Error {
  match filter {
    :all_of(parts) | :any_of(parts) | :none_of(parts) => for part in parts { refuse_unsound(part) }
    :compare(left, comparison, right) => refuse_unsound_comparison(left, comparison, right)
    :one_of(operand, values) => {
      if is_field(operand, "date_code") and values.any(value => date_code_in(value) is none) {
        fail bad_date_code()
      }

      for value in values { refuse_impossible_size(operand, value) }
    }
    :is_null(_) => {}
    :exists(_, _) => {}  // A tire has no relations, so the library refuses this.
  }
}

fn refuse_unsound_comparison(left: Operand, comparison: Comparison, right: Operand) {
  is_for_text = comparison is :contains | :starts_with | :like

  // Anything but a date code would be compared with the key as it is, so that `date_code >= 2324`
  // would pass every tire.
  if is_field(left, "date_code") or is_field(right, "date_code") {
    other = if is_field(left, "date_code") { right } else { left }
    is_date_code = other is :value(value) and date_code_in(value) is not none
    if is_for_text or not is_date_code { fail bad_date_code() }
  }

  if comparison is :equal {
    if right is :value(value) { refuse_impossible_size(left, value) }
    if left is :value(value) { refuse_impossible_size(right, value) }
  }

  // These would be compared by their keys, of which one is in upper case and the other in lower.
  has_size = is_field(left, "size") or is_field(right, "size")
  has_brand = is_field(left, "brand") or is_field(right, "brand")
  if has_size and has_brand and not is_for_text {
    fail error.bad_request(
      "Compare a brand with a size by contains, starts_with or like.",
      code: "bad_comparison",
    )
  }

  // The work is the product of the two lengths, and only a field's length is limited.
  if comparison is :like and left is :value(_) and right is :value(_) {
    fail error.bad_request("One side of like has to be a field.", code: "bad_comparison")
  }
}

// A size such as 225/45R17 94W would otherwise pass for one that's out of stock.
fn refuse_impossible_size(operand: Operand, value: Value) {
  :text(text) = value else return
  if not is_field(operand, "size") { return }
  if TireSize.read(text) is some(size) and size.ends_with_rim() { return }
  fail error.bad_request(
    "Give a size that ends with its rim, such as 225/45R17. To search by load index, use load_index.",
    code: "bad_size",
  )
}

fn bad_date_code() -> error.Error {
  error.bad_request(
    "Compare date_code by =, <, > or in with a week and a year in quotes, such as \"2324\".",
    code: "bad_date_code",
  )
}

fn is_field(operand: Operand, name: Str) -> Bool { operand is :field(field) and field.text == name }
