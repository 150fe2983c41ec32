// The run that's being loaded, and what the player can do to it.
import ./rules/balance { Space, Weight }
import ./rules/plan { Line }
import ./rules/rack { Rack }
import ./rules/timetable { runs }

pub var run = runs[0]
pub var rack = Rack(runs[0].plan)

// The wheel that has been picked, and that goes into the next space to be pressed.
pub var held: Weight? = none

// The line that's on the seesaw. It follows the player's moves, keeping to rows or to columns.
pub var selected = Line { axis: :row, index: 0 }

pub live plan = @run.plan
pub live verdicts = Map.of(@plan.lines(), line => (line, @rack.verdict(line)))

pub fn select(line: Line) { @selected = line }

pub fn put(spot: Size, space: Space) {
  @rack.put(spot, space)
  @held = none
  @selected = @plan.line_through(spot, @selected.axis)
}

pub fn press_space(spot: Size) {
  if @held is some(weight) { return put(spot, :wheel(weight)) }
  match @rack.spaces[spot] {
    :open => put(spot, :crossed)
    :crossed => put(spot, :open)
    :wheel(weight) => @held = weight
  }
}

pub fn pick(weight: Weight) {
  @held = if @held == weight { none } else { weight }
}

pub fn take_back(weight: Weight) {
  if @rack.spaces.find(:wheel(weight)) is some(spot) { put(spot, :open) }
}
