// Dragging a wheel, from the dock or from the rack. Nothing changes until it's dropped.
import browser
import page
import extra/sortable/dragging { Point }
import ./game
import ./journey
import ./rules/balance { Weight }

pub var wheel: Weight? = none

// The spot under the pointer.
pub var target: Size? = none

// The browser takes a finger's short drag for a tap as well, which would press the space that the
// wheel came from. So once a press on the rack has carried a wheel out of its space, its tap is a
// stray one.
var is_tap_stray = false

live drag = dragging.drag<Weight>(
  on.lift: lift(value),
  on.follow: aim(),
  on.drop: drop(),
  on.cancel: finish(),
)

pub live pointer: Point = @drag.pointer

pub fn allow_next_tap() { @is_tap_stray = false }

pub fn stop_stray_tap(event: BasicEvent) {
  if @is_tap_stray { event.prevent_default() }
}

// A wheel counts as a handle, so a finger doesn't have to rest on it first.
pub fn grip(weight: Weight, event: PointerEvent) {
  @drag.begin(weight, event.handle, on_handle: true)
}

fn lift(weight: Weight) {
  @wheel = weight
  @target = game.spot_of(weight)
  aim()
}

fn aim() {
  spot = spot_at(@pointer)
  if spot == @target { return }
  @target = spot
  @is_tap_stray = true

  // An unsteady press is a click and nothing more. Once the wheel has left its place, the rack
  // takes the pointer, so that bringing it back isn't one.
  if not game.is_pencil_on { game.let_go() }
  @drag.capture_in(document.element("div#rack"))
}

pub fn call_off() {
  @drag.stop()
  finish()
}

// The tram doesn't wait for a wheel that's lifted just before it leaves.
task call_off_at_departure {
  run while journey.progress is not none

  call_off()
}

fn drop() {
  if @wheel is some(weight) {
    (from, to) = (game.spot_of(weight), spot_at(@pointer))
    if to != from {
      if to is some(spot) { game.put(spot, :wheel(weight)) } else { game.take_back(weight) }
    }

    // The keys go on from the last space that the wheel was in.
    if (to else from) is some(spot) {
      document.element("button#space-{spot}").focus(prevent_scroll: true)
    }
  }

  finish()
}

fn finish() { (@wheel, @target) = (none, none) }

fn spot_at(point: Point) -> Size? {
  rack = try page.rect("#rack")
  column = try step_at((point.x - rack.x) / rack.width)
  row = try step_at((point.y - rack.y) / rack.height)
  row * game.plan.side + column
}

// The space that's this part of the way along a line.
fn step_at(part: F64) -> Int? {
  if 0.0 <= part < 1.0 { (part * F64(game.plan.side)).to_int() } else { none }
}
