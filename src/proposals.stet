// The routes that propose sets. A proposal reserves nothing.
import error
import json { Json }
import server/db
import server/http { Request }
import server/verbs { Verbs }
import ./access { Searcher }
import ./axle { Axle }
import ./car { Car }
import ./search
import ./tire { Millimetres, Tire }

pub fn add_routes(edit router: http.Router<Text>) {
  // Pairing a very large stock takes a second or two, and gives way to other requests.
  router.with(http.Options { ..access.open_to_partners, slow: :cut }, group => {
    group.read("GET /proposals/axles", propose_axles)
    group.read("GET /proposals/cars", propose_cars)
  })
}

// The work grows with the square of this. A dealer has some hundreds.
const max_candidates = 10_000

type SetCount = Int where it >= 1

// With no limit, a proposal has every set that was found.
data Wanted is http.Query { filter: Text = "", limit: SetCount? = none }

data AxleView is Json { tread_gap_mm: Millimetres, tires: List<Tire> }
data AxleProposal is Json { sets: List<AxleView> }
data CarView is Json { front: AxleView, rear: AxleView }
data CarProposal is Json { sets: List<CarView> }

fn axle_view(axle: Axle) -> AxleView {
  claim result.tires == [axle.left, axle.right]

  AxleView { tread_gap_mm: Millimetres.units(axle.gap()), tires: [axle.left, axle.right] }
}

fn car_view(car: Car) -> CarView {
  claim result.front.tires == [car.front.left, car.front.right]
  claim result.rear.tires == [car.rear.left, car.rear.right]

  CarView { front: axle_view(car.front), rear: axle_view(car.rear) }
}

// Pairing favors the earlier of tires that are equally close, so the best tires go first.
fn candidates(searcher: Searcher, filter: Str) -> List<Tire> {
  best_first = "-tread_mm,-date_code,id"
  page = search.find_page(searcher, filter, best_first, db.PageRequest { limit: max_candidates })
  if page.next is not none {
    fail error.new(
      422,
      "Over {max_candidates} tires pass that filter. Narrow it, as by size.",
      code: "too_many_tires",
    )
  }

  page.items
}

fn propose_axles(searcher: Searcher, request: Request, wanted: Wanted) -> AxleProposal {
  stock = candidates(searcher, wanted.filter)
  request.compute(() => {
    axles = axle.pair_up(stock).axles
    AxleProposal { sets: axles.first_items(wanted.limit else axles.size).map(axle_view) }
  })
}

fn propose_cars(searcher: Searcher, request: Request, wanted: Wanted) -> CarProposal {
  stock = candidates(searcher, wanted.filter)
  request.compute(() => {
    cars = car.match_cars(stock)
    CarProposal { sets: cars.first_items(wanted.limit else cars.size).map(car_view) }
  })
}
