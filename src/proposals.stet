// The routes that propose sets. A proposal reserves nothing, and leaves out the tires that are
// held.
import error
import server/db
import server/http { Request }
import server/verbs { Verbs }
import ./access { Searcher }
import ./query
import ./replies { AxleProposal, CarProposal, SetCount }
import ./same { Same }
import ./tire { Tire }
import ./visible

pub fn add_routes(edit router: http.Router<Text>) {
  // Pairing a very large stock takes a few seconds, and gives way to other requests.
  router.with(http.Options { ..access.open_to_partners, slow: :cut }, group => {
    group.read("GET /proposals/axles", propose_axles)
    group.read("GET /proposals/cars", propose_cars)
  })
}

// The work grows with the square of this. A dealer has some hundreds.
const max_candidates = 10_000

data Wanted is http.Query { filter: Text = "", same: Same = Same {}, limit: SetCount? = none }
Wanted is query.Names { names = ["filter", "same", "limit"] }

fn propose_axles(
  searcher: Searcher,
  request: Request,
  _: query.Only<Wanted>,
  wanted: Wanted,
) -> AxleProposal {
  claim if succeeds {
    any candidates(by, filter) returned stock {
      identical(by, searcher)
        and filter == wanted.filter
        and result == replies.axle_proposal(stock, wanted.same, wanted.limit)
    }
  }

  claim if succeeds { may_offer(searcher, result.tires()) }

  stock = candidates(searcher, wanted.filter)
  proposal = request.compute(() => replies.axle_proposal(stock, wanted.same, wanted.limit))
  prove replies.is_drawn_from(proposal.tires(), stock)  // This saves the proof a long search.
  proposal
}

fn propose_cars(
  searcher: Searcher,
  request: Request,
  _: query.Only<Wanted>,
  wanted: Wanted,
) -> CarProposal {
  claim if succeeds {
    any candidates(by, filter) returned stock {
      identical(by, searcher)
        and filter == wanted.filter
        and result == replies.car_proposal(stock, wanted.same, wanted.limit)
    }
  }

  claim if succeeds { may_offer(searcher, result.tires()) }

  stock = candidates(searcher, wanted.filter)
  proposal = request.compute(() => replies.car_proposal(stock, wanted.same, wanted.limit))
  prove replies.is_drawn_from(proposal.tires(), stock)  // This saves the proof a long search.
  proposal
}

// No id is there twice, no tire is held, and a partner is only offered marked tires.
spec fn may_offer(searcher: Searcher, tires: [Tire]) -> Bool {
  tires.all_distinct(one => one.id)
    and (every one in tires { not one.held })
    and if searcher.staff is none {
      every one in tires { one.for_partners }
    }
}

// Pairing favors the earlier of tires that are equally close, so the best tires go first.
fn candidates(searcher: Searcher, filter: Str) -> List<Tire> {
  // The caller's own search is all that it reads, so nothing else can count toward the 422.
  claim never uses db.Db except [visible.find_page]
  claim visible.find_page.calls.size == 1
  claim before visible.find_page(by, asked, _, wanted, among) {
    identical(by, searcher)
      and asked == filter
      and wanted.after is none
      and wanted.limit == 10_000
      and among == :free
  }

  claim every visible.find_page(_, _, _, _, _) returned page {
    if page.next is none and page.items.all_distinct(one => one.id) {
      succeeds and result == page.items
    } else {
      fails
    }
  }

  claim if succeeds { may_offer(searcher, result) }

  best_first = "-tread_mm,-date_code,id"
  page =
    visible.find_page(searcher, filter, best_first, db.PageRequest { limit: max_candidates }, :free)
  if page.next is not none {
    fail error.new(
      422,
      "Over {max_candidates} tires pass that filter. Narrow it, as by size.",
      code: "too_many_tires",
    )
  }

  // A join could repeat a row, and that tire would then be paired with itself.
  if not has_distinct_ids(page.items) { fail error.other("a search found a tire twice") }

  page.items
}

fn has_distinct_ids(tires: [Tire]) -> Bool {
  claim result == tires.all_distinct(one => one.id)

  var seen = Set<Int>()
  for done, one in tires {
    invariant every id in seen {
      any i in 0..done { tires[i].id.value == id }
    }

    if seen.has(one.id.value) { return false }
    seen.add(one.id.value)
  }

  true
}
