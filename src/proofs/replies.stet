// Why a reply has no id twice.
part of replies

proof fn fewer_are_drawn_from(offered: [Tire], stock: [Tire]) {
  require every one: Tire { offered.count_of(one) <= stock.count_of(one) }
  claim is_drawn_from(offered, stock)
}

proof fn axle_tires_add_up(sets: [AxleView], axles: [Axle], one: Tire) {
  require sets.size <= axles.size, every i, set in sets { set.shows(axles[i]) }
  claim sets.flat_map(set => set.tires).count_of(one) <= axles.sum(pair => pair.uses(one))
}

proof fn car_tires_add_up(sets: [CarView], cars: [Car], one: Tire) {
  require sets.size <= cars.size
  require every i, set in sets {
    set.front.shows(cars[i].front) and set.rear.shows(cars[i].rear)
  }

  claim sets.flat_map(set => set.front.tires + set.rear.tires).count_of(one)
    <= cars.sum(each => each.uses(one))
}
