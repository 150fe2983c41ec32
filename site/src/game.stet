// The run that's being loaded, and what the player can do to it.
import ./rules/balance { Space, Weight }
import ./rules/rack { Rack }
import ./rules/timetable { runs }

pub var run = runs[0]
pub var rack = Rack(runs[0].plan)

// The wheel that has been picked, and that goes into the next space to be pressed.
pub var held: Weight? = none

pub live plan = @run.plan

pub fn put(spot: Size, space: Space) {
  @rack.put(spot, space)
  @held = none
}

pub fn press_space(spot: Size) {
  if @held is some(weight) { return put(spot, :wheel(weight)) }
  match @rack.spaces[spot] {
    :open => put(spot, :crossed)
    :crossed => put(spot, :open)
    :wheel(weight) => @held = weight
  }
}

pub fn pick(weight: Weight) {
  @held = if @held == weight { none } else { weight }
}

pub fn take_back(weight: Weight) {
  if @rack.spaces.find(:wheel(weight)) is some(spot) { put(spot, :open) }
}
