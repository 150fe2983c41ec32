part of plan

proof fn repeats_show_in_the_counts(load: [Space], wheels: [Weight]) {
  require every weight: Weight { wheels.count_of(weight) == load.count_of(:wheel(weight)) }
  claim every weight: Weight { load.has(:wheel(weight)) == wheels.has(weight) }
  claim has_no_wheel_twice(load)
    == every weight in wheels { wheels.count(other => other == weight) == 1 }

  prove every weight: Weight {
    wheels.count(other => other == weight) == wheels.count_of(weight)
  }

  prove every spot, space in load {
    (load.count_of(space) == 1)
      == every other in 0..load.size { other == spot or load[other] != space }
  }
}

proof fn is_counted_once(load: [Space], spot: Int) {
  require 0 <= spot < load.size
  claim (load.count_of(load[spot]) == 1)
    == every other in 0..load.size { other == spot or load[other] != load[spot] }
}

proof fn a_load_weighs_what_its_wheels_do(load: [Space], wheels: [Weight]) {
  require has_no_wheel_twice(load)
  require every weight in wheels { wheels.count(other => other == weight) == 1 }
  require every weight: Weight { load.has(:wheel(weight)) == wheels.has(weight) }
  claim load.sum(space => space.weight()) == wheels.sum(weight => Int(weight))

  // In a table of spaces against wheels, each row and each column has at most one match.
  prove every space in load {
    space.weight() == wheels.sum(weight => matched(space, weight))
  } by {
    matches_of_a_space(space, wheels)
  }

  prove every weight in wheels { weight == load.sum(space => matched(space, weight)) } by {
    matches_of_a_wheel(weight, load)
    if load.find(:wheel(weight)) is some(spot) { is_counted_once(load, spot) }
  }

  sum_by_rows_or_columns(
    load,
    wheels,
    (space, weight) => matched(space, weight),
    space => space.weight(),
    weight => Int(weight),
  )
}

spec fn matched(space: Space, weight: Weight) -> Int {
  if space == :wheel(weight) { weight } else { 0 }
}

proof fn matches_of_a_space(space: Space, wheels: [Weight]) {
  claim wheels.sum(weight => matched(space, weight))
    == if space is :wheel(own) { own * wheels.count(other => other == own) } else { 0 }

  if wheels.size > 0 { matches_of_a_space(space, wheels[..wheels.size - 1]) }
}

proof fn matches_of_a_wheel(weight: Weight, load: [Space]) {
  claim load.sum(space => matched(space, weight)) == weight * load.count_of(:wheel(weight))

  if load.size > 0 { matches_of_a_wheel(weight, load[..load.size - 1]) }
}

proof fn the_rows_add_up(plan: Plan, load: [Space], count: Size) {
  require count <= plan.side and load.size == plan.side * plan.side
  claim plan.weight_of_first(load, :row, count)
    == load[..count * plan.side].sum(space => space.weight())
  claim plan.weight_of_first(load, :row, count) == corner_weight(load, plan.side, count, plan.side)

  if count > 0 { the_rows_add_up(plan, load, count - 1) }
}

// What the spaces weigh that are in both the first `rows` rows and the first `columns` columns.
spec fn corner_weight(load: [Space], side: Side, rows: Size, columns: Size) -> Int {
  require rows <= side and columns <= side and load.size == side * side

  if rows == 0 { return 0 }
  corner_weight(load, side, rows - 1, columns)
    + row_of(load, side, rows - 1)[..columns].sum(space => space.weight())
}

proof fn a_corner_grows_by_a_column(load: [Space], side: Side, rows: Size, columns: Size) {
  require rows <= side and columns < side and load.size == side * side
  claim corner_weight(load, side, rows, columns + 1)
    == corner_weight(load, side, rows, columns)
      + column_of(load, side, columns)[..rows].sum(space => space.weight())

  if rows > 0 { a_corner_grows_by_a_column(load, side, rows - 1, columns) }
}

proof fn the_columns_add_up(plan: Plan, load: [Space], count: Size) {
  require count <= plan.side and load.size == plan.side * plan.side
  claim plan.weight_of_first(load, :column, count)
    == corner_weight(load, plan.side, plan.side, count)

  if count > 0 {
    the_columns_add_up(plan, load, count - 1)
    a_corner_grows_by_a_column(load, plan.side, plan.side, count - 1)
  }
}
