// Finding the tires that a caller may see. Staff see them all, and a partner only those that the
// dealer has marked.
import error
import filters
import sql
import server/db { Page, PageRequest, Tx }
import server/db_query
import server/http { Staff }
import ./access { Searcher }
import ./filter_fields
import ./filter_refusals
import ./tire { Tire }
import ./turns

// The SQL already leaves out unmarked tires, but no proof can see that. This fails the request
// instead of dropping the tire, since a short page would give it away and hide the bug.
fn confirm_visible(staff: Staff<Text>?, one: Tire) {
  claim fails == (staff is none and not one.for_partners)

  if staff is none and not one.for_partners {
    fail error.other("a partner's search found an unmarked tire")
  }
}

// The tires with these ids, in the same order. One that the caller may not see gets the same 404 as
// one that doesn't exist.
pub fn find_each(staff: Staff<Text>?, edit tx: Tx, ids: [Int]) -> List<Tire> {
  claim if succeeds {
    result.size == ids.size and every i, one in result { one.id.value == ids[i] }
  }

  claim if succeeds and staff is none {
    every one in result { one.for_partners }
  }

  // Postgres may plan `any` again for each call, which would slow the lookup of a single tire.
  is_wanted: sql.Fragment<Tire> = if ids is [id] { "id = {id}" } else { "id = any({ids})" }
  found = tx.all<Tire>("select * from {access.visible_tires(staff)} where {is_wanted}")
  var tires = List<Tire>()
  for id in ids {
    one = found.first_where(one => one.id.value == id) else fail error.not_found()
    confirm_visible(staff, one)
    tires.push(one)
  }

  tires
}

pub type Among = held_or_not | free

// A page of the tires that the caller may see and that pass the filter.
pub fn find_page(
  searcher: Searcher,
  filter: Str,
  sort: Str,
  wanted: PageRequest,
  among: Among,
) -> Page<Tire> {
  claim if succeeds and searcher.staff is none {
    every one in result.items { one.for_partners }
  }

  claim if succeeds and among == :free {
    every one in result.items { not one.held }
  }

  found = matching(searcher, filter, sort, among)
  page = turns.run_in_turn(searcher, filter, () => found.page<Tire>(wanted))
  for one in page.items { confirm_visible(searcher.staff, one) }
  if among == :free and page.items.any(one => one.held) {
    fail error.other("a search for free tires found a held one")
  }

  page
}

// A blank filter passes every tire.
fn matching(searcher: Searcher, filter: Str, sort: Str, among: Among) -> db_query.Query {
  wanted = if filter.is_blank() { filters.everything() } else { filters.parse(filter) }
  filter_refusals.refuse_unsound(wanted)
  rule = match among {
    :held_or_not => filters.everything()
    :free => filters.compare("held", :equal, :bool(false))
  }

  db_query.build("tires", wanted, filters.parse_sort(sort), _ => {
    db_query.table(access.visible_tires(searcher.staff), filter_fields.all(), rule: rule)
  })
}
