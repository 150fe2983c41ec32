// The run that's being loaded, and what the player can do to it.
import storage
import extra/undo
import ./conductor
import ./journey
import ./rules/attempt { Attempt }
import ./rules/balance { Space, Weight }
import ./rules/logbook { Logbook }
import ./rules/plan { Line }
import ./rules/timetable { Run }

live saved = storage.slot("logbook", Logbook {}, on.outside_change: catch_up())
pub live logbook = @saved.value

pub var attempt = @logbook.attempt_at(@logbook.current_run())
pub live run = @attempt.run
pub live rack = @attempt.rack

// The wheel that has been picked, and that goes into the next space to be pressed.
pub var held: Weight? = none

// The line that's on the seesaw. It follows the player's moves, keeping to rows or to columns.
pub var selected = Line { axis: :row, index: 0 }

// The space that last had the focus or a move, which is where the Tab key enters the rack.
pub var cursor: Size = 0

var history = undo.History<Attempt>.new()

// Nothing is left pointing into a larger rack, or at another load's wheel.
tested claim @selected.index < @plan.side and @cursor < @rack.spaces.size
tested claim if @held is some(weight) { @plan.wheels.has(weight) }

// The tram only ever carries a finished load.
tested claim if journey.progress is not none { @rack.is_solved() }

pub live can_undo = @history.can_undo()
pub live can_redo = @history.can_redo()
pub live plan = @rack.plan
pub live verdicts = Map.of(@plan.lines(), line => (line, @rack.verdict(line)))

pub fn select(line: Line) { @selected = line }

pub fn move_cursor(spot: Size) { @cursor = spot }
pub fn let_go() { @held = none }

pub fn put(spot: Size, space: Space) {
  var next = copy @attempt
  next.put(spot, space)
  change_to(next)
  @cursor = spot
  @selected = @plan.line_through(spot, @selected.axis)
}

pub fn press_space(spot: Size) {
  if @held is some(weight) { return put(spot, :wheel(weight)) }
  match @rack.spaces[spot] {
    :open => put(spot, :crossed)
    :crossed => put(spot, :open)
    :wheel(weight) => @held = weight
  }
}

pub fn pick(weight: Weight) {
  @held = if @held == weight { none } else { weight }
}

// It's none while the wheel is on the dock.
pub fn spot_of(weight: Weight) -> Size? { @rack.spaces.find(:wheel(weight)) }

pub fn take_back(weight: Weight) {
  if spot_of(weight) is some(spot) { put(spot, :open) }
}

pub fn cross_out_rest() {
  var next = copy @attempt
  next.cross_out_rest(@selected)
  change_to(next)
}

pub fn empty_rack() { change_to(Attempt(@run)) }

pub fn step_back() {
  if @history.undo(edit @attempt) { after_change() }
}

pub fn step_forward() {
  if @history.redo(edit @attempt) { after_change() }
}

// Makes one step that can be undone.
pub fn change_to(take next: Attempt) {
  if next == @attempt { return let_go() }
  @history.record(replace(edit @attempt, next))
  after_change()
}

fn after_change() {
  let_go()
  conductor.dismiss_if_spent()
  save()
  if @rack.is_solved() { journey.depart() } else { journey.return_to_dairy() }
}

pub fn open(next: Run) {
  @selected = Line { axis: :row, index: 0 }
  @cursor = 0
  resume(@logbook.attempt_at(next))
  save()
}

pub fn open_new_extra(next: Run) {
  @saved.change(book => book.replace_extra(next))
  open(next)
}

fn resume(kept: Attempt) {
  if kept != @attempt { @history.clear() }
  @attempt = kept
  journey.return_to_dairy()
  let_go()
  conductor.dismiss_if_spent()
}

// Follows another tab that has worked on the same run.
fn catch_up() {
  kept = @logbook.attempt_at(@run)
  if @logbook.racks.has(@run.id()) and kept != @attempt { resume(kept) }
}

fn save() {
  current = @attempt
  @saved.change(book => book.record(current))
}
