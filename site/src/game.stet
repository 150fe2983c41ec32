// The run that's being loaded, and what the player can do to it.
import storage
import extra/undo
import ./conductor
import ./journey
import ./rules/attempt { Attempt }
import ./rules/balance { Space, Weight }
import ./rules/logbook { Logbook }
import ./rules/notes { Note }
import ./rules/plan { Line }
import ./rules/rack { Rack }
import ./rules/timetable { Run }

live saved = storage.slot("logbook", Logbook {}, on.outside_change: catch_up())
pub live logbook = @saved.value

pub var attempt = @logbook.attempt_at(@logbook.current_run())
pub live run = @attempt.run
pub live rack = @attempt.rack

// The wheel that has been picked, and that goes into the next space to be pressed.
pub var held: Weight? = none

// While the pencil is on, a wheel that's put in a space is only noted there.
pub var is_pencil_on = false

// The line that's on the seesaw. It follows the player's moves, keeping to rows or to columns.
pub var selected = Line { axis: :row, index: 0 }

// The space that last had the focus or a move, which is where the Tab key enters the rack.
pub var cursor: Size = 0

var history = undo.History<Attempt>.new()

// Nothing is left pointing into a larger rack, or at another load's wheel.
tested claim @selected.index < @plan.side and @cursor < @rack.spaces.size
tested claim if @held is some(weight) { @plan.wheels.has(weight) }

// The tram only ever carries a finished load.
tested claim if journey.progress is not none { @rack.is_solved() }

pub live can_undo = @history.can_undo()
pub live can_redo = @history.can_redo()
pub live plan = @rack.plan
pub live tentative_spots = @attempt.tentative_spots()
pub live verdicts = Map.of(@plan.lines(), line => (line, @rack.verdict(line)))

pub fn select(line: Line) { @selected = line }

pub fn move_cursor(spot: Size) { @cursor = spot }
pub fn let_go() { @held = none }

pub fn switch_pencil() { @is_pencil_on = not @is_pencil_on }

// Opening a space that's already open rubs out its notes.
pub fn put(spot: Size, space: Space) {
  var next = copy @attempt
  if @is_pencil_on and space is :wheel(weight) {
    next.toggle_note(Note { spot, weight })
  } else if space == :open and @rack.spaces[spot] == :open {
    next.rub_out(spot)
    if not @is_pencil_on { let_go() }
  } else {
    next.put(spot, space)
    let_go()
  }

  step_to(next)
  @cursor = spot
  @selected = @plan.line_through(spot, @selected.axis)
}

pub fn press_space(spot: Size) {
  if @held is some(weight) {
    // Pressing the picked wheel itself puts it down, even with the pencil on.
    if spot_of(weight) == spot { let_go() }
    return put(spot, :wheel(weight))
  }

  match @rack.spaces[spot] {
    :open => put(spot, :crossed)
    :crossed => put(spot, :open)
    :wheel(weight) => @held = weight
  }
}

pub fn pick(weight: Weight) {
  @held = if @held == weight { none } else { weight }
}

// It's none while the wheel is on the dock.
pub fn spot_of(weight: Weight) -> Size? { @rack.spaces.find(:wheel(weight)) }

pub fn take_back(weight: Weight) {
  if spot_of(weight) is some(spot) { put(spot, :open) }
}

pub fn cross_out_rest() {
  var next = copy @attempt
  next.cross_out_rest(@selected)
  change_to(next)
}

pub fn try_guess() {
  var next = copy @attempt
  next.try_guess()
  change_to(next)
}

pub fn go_back() {
  var next = copy @attempt
  next.go_back()
  change_to(next)
}

pub fn keep_guess() {
  var next = copy @attempt
  next.keep_guess()
  change_to(next)
}

pub fn empty_rack() { change_to(Attempt(@run)) }

pub fn step_back() {
  before = copy @rack
  if not @history.undo(edit @attempt) { return }
  let_go()
  after_change(before)
}

pub fn step_forward() {
  before = copy @rack
  if not @history.redo(edit @attempt) { return }
  let_go()
  after_change(before)
}

pub fn change_to(take next: Attempt) {
  let_go()
  step_to(next)
}

// Makes one step that can be undone.
fn step_to(take next: Attempt) {
  if next == @attempt { return }
  before = copy @rack
  @history.record(replace(edit @attempt, next))
  after_change(before)
}

fn after_change(before: Rack) {
  save()

  // Notes and guesses neither put a hint away nor send a finished load off again.
  if @rack == before { return }
  conductor.dismiss_if_spent()
  if @rack.is_solved() { journey.depart() } else { journey.return_to_dairy() }
}

pub fn open(next: Run) {
  if next != @run { @is_pencil_on = false }
  @selected = Line { axis: :row, index: 0 }
  @cursor = 0
  resume(@logbook.attempt_at(next))
  save()
}

// Returns false, and opens nothing, if that would lose any run under way but the one with the id
// `given_up`. It looks as it saves, since this tab may not have heard of another's latest move.
pub fn open_new_extra(next: Run, given_up: Text?) -> Bool {
  is_replaced = @saved.change(book => {
    if book.is_extra_under_way() and given_up != book.extra { return false }
    book.replace_extra(next)
    true
  })

  if is_replaced { open(next) }
  is_replaced
}

fn resume(kept: Attempt) {
  if kept != @attempt { @history.clear() }
  @attempt = kept
  journey.return_to_dairy()
  let_go()
  conductor.dismiss_if_spent()
}

// Follows another tab that has worked on the same run.
fn catch_up() {
  kept = @logbook.attempt_at(@run)
  if @logbook.racks.has(@run.id()) and kept != @attempt { resume(kept) }
}

fn save() {
  current = @attempt
  @saved.change(book => book.record(current))
}
