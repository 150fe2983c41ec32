// The loading plan: the size of the rack, its wheels, and a mark for each row and column.
import ./balance { Space, Weight, balance_point, balances, has_same_wheels, heaviest }
import ./fraction { Fraction }

part proofs/plan

pub type Side = Int where 3 <= it <= 6

pub table Axis | label: Str | near_end: Str | far_end: Str | before: Str | beyond: Str {
  row          | "Row"      | "left"        | "right"      | "left of"   | "right of"
  column       | "Column"   | "top"         | "bottom"     | "above"     | "below"
}

pub fn Axis.other(self) -> Axis {
  if self == :row { :column } else { :row }
}

pub data Line { axis: Axis, index: Size }

pub fn Line.name(self) -> Text { "{@axis.name} {@index + 1}" }
pub fn Line.title(self) -> Text { "{@axis.label} {@index + 1}" }

// A *spot* is the index of a space in the rack, counting along each row in turn.
pub type Plan {
  pub readonly side: Side,
  pub readonly wheels: List<Weight>,
  pub readonly row_marks: List<Fraction>,
  pub readonly column_marks: List<Fraction>,
}
  where row_marks.size == side
    and column_marks.size == side
    and every weight in wheels { wheels.count(other => other == weight) == 1 }
  // The marks are in lowest terms, so a denominator says something about its line's weight.
  claim every mark in @row_marks { mark.is_reduced() }
  claim every mark in @column_marks { mark.is_reduced() }

pub spec fn has_no_wheel_twice(load: [Space]) -> Bool {
  every spot, space in load {
    if space is :wheel(_) {
      every other in 0..load.size { other == spot or load[other] != space }
    }
  }
}

// What a solution is. This shares none of the code that finds a line's spaces or its mark.
pub spec fn Plan.is_met_by(self, load: [Space]) -> Bool {
  load.size == @side * @side
    and has_no_wheel_twice(load)
    and (every weight: Weight { load.has(:wheel(weight)) == @wheels.has(weight) })
    and every index in 0..@side {
      balances(row_of(load, @side, index), @row_marks[index])
        and balances(column_of(load, @side, index), @column_marks[index])
    }
}

pub spec fn Plan.is_met_only_by(self, answer: [Space]) -> Bool {
  @is_met_by(answer) and every other: List<Space> {
    if @is_met_by(other) { has_same_wheels(other, answer) }
  }
}

pub spec fn is_fit_to_plan(load: [Space], side: Side) -> Bool {
  load.size == side * side and has_no_wheel_twice(load) and every index in 0..side {
    (any space in row_of(load, side, index) { space is :wheel(_) })
      and any space in column_of(load, side, index) { space is :wheel(_) }
  }
}

// The plan that this load meets. There's none unless the load is square, has no weight twice, and
// has a wheel in every line.
pub fn Plan.for_load(load: [Space]) -> Plan? {
  claim if result is some(plan) { plan.is_met_by(load) }
  claim if result is none {
    every side: Side { not is_fit_to_plan(load, side) }
  }

  side = try Side.of(load.size.isqrt())
  if side * side != load.size { return none }
  wheels = weights_in(load).sorted()
  proof repeats_show_in_the_counts(load, wheels)
  if wheels.any(weight => wheels.count(other => other == weight) != 1) { return none }

  var row_marks = List<Fraction>(), column_marks = List<Fraction>()
  for index in 0..side {
    invariant row_marks.size == index and column_marks.size == index
    invariant every done, mark in row_marks {
      balances(row_of(load, side, done), mark) and mark.is_reduced()
    }

    invariant every done, mark in column_marks {
      balances(column_of(load, side, done), mark) and mark.is_reduced()
    }

    row_marks.push(try balance_point(Line { axis: :row, index }.spaces_in(load, side)))
    column_marks.push(try balance_point(Line { axis: :column, index }.spaces_in(load, side)))
  }

  Plan { side, wheels, row_marks, column_marks }
}

fn weights_in(load: [Space]) -> List<Weight> {
  claim every weight: Weight { result.count_of(weight) == load.count_of(:wheel(weight)) }

  load.filter_map(space => Weight.of(space.weight()))
}

// The spot that's `step` spaces along this line.
pub fn Line.spot(self, step: Int, side: Side) -> Int {
  require @index < side and 0 <= step < side
  claim 0 <= result < side * side

  // A spot's quotient is its row, and its remainder is its column.
  claim if @axis == :row { result / side == @index and result % side == step }
  claim if @axis == :column { result / side == step and result % side == @index }

  match @axis {
    :row => @index * side + step
    :column => step * side + @index
  }
}

// A row is `side` spaces running, from left to right.
pub spec fn row_of(load: [Space], side: Side, index: Int) -> [Space] {
  require 0 <= index < side and load.size == side * side

  load[index * side..(index + 1) * side]
}

// A column has the same space of each row, from top to bottom.
pub spec fn column_of(load: [Space], side: Side, index: Int) -> [Space] {
  require 0 <= index < side and load.size == side * side

  range_list(0, side).map(row => row_of(load, side, row)[index])
}

// The spaces of a row or a column, for claims about any solution.
pub spec fn Plan.line_of(self, load: [Space], line: Line) -> [Space] {
  require line.index < @side and load.size == @side * @side
  claim result.size == @side
  claim every step in 0..@side { result[step] == load[line.spot(step, @side)] }
  claim if @is_met_by(load) { balances(result, @mark(line)) }

  match line.axis {
    :row => row_of(load, @side, line.index)
    :column => column_of(load, @side, line.index)
  }
}

pub spec fn Plan.weight_of(self, load: [Space], line: Line) -> Int {
  require line.index < @side and load.size == @side * @side
  claim 0 <= result <= 6 * heaviest

  @line_of(load, line).sum(space => space.weight())
}

// What the first `count` rows weigh, or the first `count` columns.
pub spec fn Plan.weight_of_first(self, load: [Space], axis: Axis, count: Size) -> Int {
  require count <= @side and load.size == @side * @side
  claim 0 <= result <= count * 6 * heaviest

  if count == 0 { return 0 }
  @weight_of_first(load, axis, count - 1) + @weight_of(load, Line { axis, index: count - 1 })
}

pub fn Line.spaces_in(self, load: [Space], side: Side) -> List<Space> {
  require @index < side and load.size == side * side
  claim result.size == side and every step in 0..side { result[step] == load[@spot(step, side)] }
  claim if @axis == :row { result == row_of(load, side, @index) }
  claim if @axis == :column { result == column_of(load, side, @index) }

  List.filled_by(side, step => load[@spot(step, side)])
}

pub fn Plan.mark(self, line: Line) -> Fraction {
  require line.index < @side
  claim if line.axis == :row { result == @row_marks[line.index] }
  claim if line.axis == :column { result == @column_marks[line.index] }

  match line.axis {
    :row => @row_marks[line.index]
    :column => @column_marks[line.index]
  }
}

pub fn Plan.lines_of(self, axis: Axis) -> List<Line> {
  claim result.size == @side
  claim every index, line in result { line.axis == axis and line.index == index }

  List.filled_by(@side, index => Line { axis, index })
}

pub fn Plan.lines(self) -> List<Line> {
  claim every line: Line { result.has(line) == (line.index < @side) }

  @lines_of(:row) + @lines_of(:column)
}

pub fn Plan.line_through(self, spot: Size, axis: Axis) -> Line {
  require spot < @side * @side
  claim result.axis == axis and result.index < @side
  claim any step in 0..@side { result.spot(step, @side) == spot }

  prove Line { axis: :row, index: spot / @side }.spot(spot % @side, @side) == spot
  prove Line { axis: :column, index: spot % @side }.spot(spot / @side, @side) == spot
  Line { axis, index: if axis == :row { spot / @side } else { spot % @side } }
}

// Such as "row 2, column 3".
pub fn Plan.spot_name(self, spot: Size) -> Text {
  "{@line_through(spot, :row).name()}, {@line_through(spot, :column).name()}"
}

pub fn Plan.whole_load(self) -> Int { @wheels.sum(weight => Int(weight)) }

// In a solution, the rows weigh the whole load between them, and so do the columns.
pub proof fn the_lines_share_the_load(plan: Plan, solution: [Space], axis: Axis) {
  require plan.is_met_by(solution)
  claim plan.weight_of_first(solution, axis, plan.side) == plan.wheels.sum(weight => Int(weight))

  a_load_weighs_what_its_wheels_do(solution, plan.wheels)
  the_rows_add_up(plan, solution, plan.side)
  the_columns_add_up(plan, solution, plan.side)
}
