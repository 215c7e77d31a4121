// A long filter can keep a connection to the database busy for seconds, so long filters take turns.
import error
import server/slots
import ./access { Searcher }

// In bytes. A filter of this size is always quick, and taking turns would only slow it.
const max_short_filter = 200

// The shops have one queue and the staff another, so all the shops together can't take every turn.
// The two leave four of the default 16 connections for other work.
const turns_per_queue = 6

// So one caller can't take all of their queue's turns.
const turns_per_caller = 3

// Runs the search at once if its filter is short, and otherwise waits for a turn.
pub fn run_in_turn<R>(searcher: Searcher, filter: Str, search: fn() -> R fails error.Error) -> R {
  if filter.size <= max_short_filter { return search() }
  queue = if searcher.staff is none { "shops' long filters" } else { "staff's long filters" }
  slots.run_when_free(
    queue,
    () => turns_per_queue,
    forever,
    max_per_tenant: turns_per_caller,
    search,
  ) else fail error.new(503, "A search ended while it waited for its turn.")
}
