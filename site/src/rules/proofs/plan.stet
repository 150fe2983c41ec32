part of plan

proof fn repeats_show_in_the_counts(load: [Space], wheels: [Weight]) {
  require every weight: Weight { wheels.count_of(weight) == load.count_of(:wheel(weight)) }
  claim every weight: Weight { load.has(:wheel(weight)) == wheels.has(weight) }
  claim has_no_wheel_twice(load)
    == every weight in wheels { wheels.count(other => other == weight) == 1 }

  prove every weight: Weight {
    wheels.count(other => other == weight) == wheels.count_of(weight)
  }

  prove every spot, space in load {
    (load.count_of(space) == 1)
      == every other in 0..load.size { other == spot or load[other] != space }
  } by {
    is_counted_once(load, spot)
  }
}

proof fn is_counted_once(load: [Space], spot: Int) {
  require 0 <= spot < load.size
  claim (load.count_of(load[spot]) == 1)
    == every other in 0..load.size { other == spot or load[other] != load[spot] }

  prove load.count_of(load[spot])
    == load[..spot].count_of(load[spot]) + 1 + load[spot + 1..].count_of(load[spot])
}
