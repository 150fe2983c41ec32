// The run that's being loaded, and what the player can do to it.
import storage
import extra/undo
import ./journey
import ./rules/balance { Space, Weight }
import ./rules/logbook { Logbook }
import ./rules/plan { Line }
import ./rules/rack { Rack }
import ./rules/timetable { Run }

live saved = storage.slot("logbook", Logbook {}, on.outside_change: catch_up())
pub live logbook = @saved.value

pub var run = @logbook.current_run()
pub var rack = @logbook.rack_for(@run)

// The wheel that has been picked, and that goes into the next space to be pressed.
pub var held: Weight? = none

// The line that's on the seesaw. It follows the player's moves, keeping to rows or to columns.
pub var selected = Line { axis: :row, index: 0 }

// The space that last had the focus or a move, which is where the Tab key enters the rack.
pub var cursor: Size = 0

var history = undo.History<Rack>.new()

pub live can_undo = @history.can_undo()
pub live can_redo = @history.can_redo()
pub live plan = @run.plan
pub live verdicts = Map.of(@plan.lines(), line => (line, @rack.verdict(line)))

pub fn select(line: Line) { @selected = line }

pub fn move_cursor(spot: Size) { @cursor = spot }
pub fn let_go() { @held = none }

pub fn put(spot: Size, space: Space) {
  var next = copy @rack
  next.put(spot, space)
  change_to(next)
  @cursor = spot
  @selected = @plan.line_through(spot, @selected.axis)
}

pub fn press_space(spot: Size) {
  if @held is some(weight) { return put(spot, :wheel(weight)) }
  match @rack.spaces[spot] {
    :open => put(spot, :crossed)
    :crossed => put(spot, :open)
    :wheel(weight) => @held = weight
  }
}

pub fn pick(weight: Weight) {
  @held = if @held == weight { none } else { weight }
}

pub fn take_back(weight: Weight) {
  if @rack.spaces.find(:wheel(weight)) is some(spot) { put(spot, :open) }
}

pub fn cross_out_rest() {
  var next = copy @rack
  for step, space in @rack.along(@selected) {
    if space == :open { next.put(@selected.spot(step, @plan.side), :crossed) }
  }

  change_to(next)
}

pub fn empty_rack() { change_to(Rack(@plan)) }

pub fn step_back() {
  if @history.undo(edit @rack) { after_change() }
}

pub fn step_forward() {
  if @history.redo(edit @rack) { after_change() }
}

// Makes one step that can be undone.
pub fn change_to(take next: Rack) {
  if next == @rack { return let_go() }
  @history.record(replace(edit @rack, next))
  after_change()
}

fn after_change() {
  let_go()
  save()
  if @rack.is_solved() { journey.depart() } else { journey.return_to_dairy() }
}

pub fn open(next: Run) {
  @run = next
  @selected = Line { axis: :row, index: 0 }
  @cursor = 0
  restore_rack()
  save()
}

fn restore_rack() {
  @rack = @logbook.rack_for(@run)
  @history.clear()
  journey.return_to_dairy()
  let_go()
}

// Follows another tab that has worked on the same run.
fn catch_up() {
  if @logbook.racks.has(@run.id()) and @logbook.rack_for(@run) != @rack { restore_rack() }
}

fn save() {
  (current, loaded) = (@run, @rack)
  @saved.change(book => book.record(current, loaded))
}
