// The routes that propose sets. A proposal reserves nothing.
import error
import server/db
import server/http { Request }
import server/verbs { Verbs }
import ./access { Searcher }
import ./replies { AxleProposal, CarProposal, SetCount }
import ./search
import ./tire { Tire }

pub fn add_routes(edit router: http.Router<Text>) {
  // Pairing a very large stock takes a second or two, and gives way to other requests.
  router.with(http.Options { ..access.open_to_partners, slow: :cut }, group => {
    group.read("GET /proposals/axles", propose_axles)
    group.read("GET /proposals/cars", propose_cars)
  })
}

// The work grows with the square of this. A dealer has some hundreds.
const max_candidates = 10_000

data Wanted is http.Query { filter: Text = "", limit: SetCount? = none }

// Pairing favors the earlier of tires that are equally close, so the best tires go first.
fn candidates(searcher: Searcher, filter: Str) -> List<Tire> {
  best_first = "-tread_mm,-date_code,id"
  page = search.find_page(searcher, filter, best_first, db.PageRequest { limit: max_candidates })
  if page.next is not none {
    fail error.new(
      422,
      "Over {max_candidates} tires pass that filter. Narrow it, as by size.",
      code: "too_many_tires",
    )
  }

  page.items
}

fn propose_axles(searcher: Searcher, request: Request, wanted: Wanted) -> AxleProposal {
  stock = candidates(searcher, wanted.filter)
  request.compute(() => replies.axle_proposal(stock, wanted.limit))
}

fn propose_cars(searcher: Searcher, request: Request, wanted: Wanted) -> CarProposal {
  stock = candidates(searcher, wanted.filter)
  request.compute(() => replies.car_proposal(stock, wanted.limit))
}
