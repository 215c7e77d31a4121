// The reply to a proposal, made from the tires that pass its filter.
part proofs/replies

import json { Json }
import ./axle { Axle }
import ./car { Car }
import ./same { Same }
import ./tire { Millimetres, Tire }

pub type SetCount = Int where it >= 1

// ## Axles

pub data AxleView is Json { tread_gap_mm: Millimetres, tires: List<Tire> }
pub data AxleProposal is Json { sets: List<AxleView> }

// With no limit, a proposal has every set that was found.
pub fn axle_proposal(stock: [Tire], same: Same, limit: SetCount?) -> AxleProposal {
  // It has just the axles that pairing gives, in their order, up to the limit.
  spec paired = axle.pair_up(stock, same).axles
  claim result.sets.size == if limit is some(most) { min(most, paired.size) } else { paired.size }
  claim every i, set in result.sets { set.shows(paired[i]) }

  claim every set in result.sets { set.is_sound() }
  claim every set in result.sets { same.holds_for(set.tires) }
  claim every i in 1..result.sets.size {
    result.sets[i - 1].tread_gap_mm <= result.sets[i].tread_gap_mm
  }

  claim is_drawn_from(result.tires(), stock)

  axles = axle.pair_up(stock, same).axles
  proposal = AxleProposal { sets: axles.first_items(limit else axles.size).map(axle_view) }
  prove every one: Tire { proposal.tires().count_of(one) <= stock.count_of(one) } by {
    axle_tires_add_up(proposal.sets, axles, one)
  }

  proof fewer_are_drawn_from(proposal.tires(), stock)
  proposal
}

fn axle_view(axle: Axle) -> AxleView {
  claim result.shows(axle) and result.is_sound()

  AxleView { tread_gap_mm: Millimetres.units(axle.gap()), tires: [axle.left, axle.right] }
}

pub spec fn AxleView.shows(self, axle: Axle) -> Bool { @tires == [axle.left, axle.right] }

// Its two tires may share an axle, and its gap is how far apart their treads really are.
pub spec fn AxleView.is_sound(self) -> Bool {
  @tires.size == 2
    and axle.can_share_axle(@tires[0], @tires[1])
    and @tread_gap_mm
      == max(@tires[0].tread_mm, @tires[1].tread_mm) - min(@tires[0].tread_mm, @tires[1].tread_mm)
}

pub spec fn AxleProposal.tires(self) -> [Tire] { @sets.flat_map(set => set.tires) }

// ## Cars

pub data CarView is Json { front: AxleView, rear: AxleView }
pub data CarProposal is Json { sets: List<CarView> }

pub fn car_proposal(stock: [Tire], same: Same, limit: SetCount?) -> CarProposal {
  // It has just the cars that were matched, in their order, up to the limit.
  spec matched = car.match_cars(stock, same)
  claim result.sets.size == if limit is some(most) { min(most, matched.size) } else { matched.size }
  claim every i, set in result.sets {
    set.front.shows(matched[i].front) and set.rear.shows(matched[i].rear)
  }

  claim every set in result.sets { set.front.is_sound() and set.rear.is_sound() }
  claim every set in result.sets { same.holds_for(set.front.tires + set.rear.tires) }
  claim is_drawn_from(result.tires(), stock)

  cars = car.match_cars(stock, same)
  proposal = CarProposal { sets: cars.first_items(limit else cars.size).map(car_view) }
  prove every one: Tire { proposal.tires().count_of(one) <= stock.count_of(one) } by {
    car_tires_add_up(proposal.sets, cars, one)
  }

  proof fewer_are_drawn_from(proposal.tires(), stock)
  proposal
}

fn car_view(car: Car) -> CarView {
  claim result.front.shows(car.front) and result.rear.shows(car.rear)

  CarView { front: axle_view(car.front), rear: axle_view(car.rear) }
}

pub spec fn CarProposal.tires(self) -> [Tire] {
  @sets.flat_map(set => set.front.tires + set.rear.tires)
}

// ## Both

// Each tire is from the stock, and no id is offered twice unless the stock has it twice.
pub spec fn is_drawn_from(offered: [Tire], stock: [Tire]) -> Bool {
  (every one in offered { stock.has(one) })
    and if stock.all_distinct(one => one.id) { offered.all_distinct(one => one.id) }
}
