// The run that's being loaded, and what the player can do to it.
import storage
import extra/undo
import ./conductor
import ./journey
import ./rules/attempt { Attempt }
import ./rules/balance { Space, Weight }
import ./rules/logbook { Logbook }
import ./rules/notes { Note }
import ./rules/plan { Line }
import ./rules/rack { Rack }
import ./rules/timetable { Run }

// Other files read `logbook`. Only extra_run.stet needs this, to look at it and change it at once.
pub live saved = storage.slot("logbook", Logbook {}, on.outside_change: catch_up())
pub live logbook = @saved.value

pub var attempt = @logbook.attempt_at(@logbook.current_run())
pub live run = @attempt.run
pub live rack = @attempt.rack

// The wheel that has been picked, and that goes into the next space to be pressed.
pub var held: Weight? = none

// While the pencil is on, a wheel that's put in a space is only noted there.
pub var is_pencil_on = false

// The line that's on the seesaw. It follows the player's moves, keeping to rows or to columns.
pub var selected = Line { axis: :row, index: 0 }

// The space that last had the focus or a move, which is where the Tab key enters the rack.
pub var cursor: Size = 0

var history = undo.History<Attempt>.new()

// Nothing is left pointing into a larger rack, or at another load's wheel.
tested claim @selected.index < @plan.side and @cursor < @rack.spaces.size
tested claim if @held is some(weight) { @plan.wheels.has(weight) }

// The tram only ever carries a finished load.
tested claim if journey.progress is not none { @rack.is_solved() }

pub live can_undo = @history.can_undo()
pub live can_redo = @history.can_redo()
pub live plan = @rack.plan
pub live tentative_spots = @attempt.tentative_spots()
pub live verdicts = Map.of(@plan.lines(), line => (line, @rack.verdict(line)))

pub fn select(line: Line) { @selected = line }
pub fn move_cursor(spot: Size) { @cursor = spot }
pub fn switch_pencil() { @is_pencil_on = not @is_pencil_on }

// It's none while the wheel is on the dock.
pub fn spot_of(weight: Weight) -> Size? { @rack.spaces.find(:wheel(weight)) }

pub fn pick(weight: Weight) {
  @held = if @held == weight { none } else { weight }
}

// The picked wheel is put down:
// - by any step but pencil work, even one that changes nothing
// - by Undo or Redo, if there's a step to retrace
// - by a press on that wheel, or by Escape
// - by a drag with the pencil off, in carrying.stet
// - when a run is opened, or another tab changes this one.
pub fn let_go() { @held = none }

pub fn press_space(spot: Size) {
  match (@held, @rack.spaces[spot]) {
    (some(picked), :wheel(weight)) if weight == picked => {
      let_go()
      turn_to(spot)
    }
    (some(picked), _) => put(spot, :wheel(picked))
    (none, :wheel(weight)) => pick(weight)
    (none, :open) => put(spot, :crossed)
    (none, :crossed) => put(spot, :open)
  }
}

pub fn take_back(weight: Weight) {
  if spot_of(weight) is some(spot) { put(spot, :open) }
}

// The pencil turns a wheel into a note, and opening a space that's already open rubs out its notes.
pub fn put(spot: Size, space: Space) {
  play(match space {
    :wheel(weight) if @is_pencil_on => :toggle_note(Note { spot, weight })
    :open if @rack.spaces[spot] == :open => :rub_out(spot)
    else => :move(spot, space)
  })

  turn_to(spot)
}

fn turn_to(spot: Size) {
  @cursor = spot
  @selected = @plan.line_through(spot, @selected.axis)
}

// What one press of Undo takes back.
pub type Step =
  | move(Size, Space)
  | toggle_note(Note)
  | rub_out(Size)
  | cross_out_rest
  | try_guess
  | go_back
  | keep_guess
  | empty_rack
  | follow_hint(outcome: Attempt)

pub fn play(step: Step) {
  is_pencil_work = @is_pencil_on and step is :toggle_note(_) | :rub_out(_)
  if not is_pencil_work { let_go() }

  next = attempt_after(step)
  if next == @attempt { return }
  before = copy @rack
  @history.record(replace(edit @attempt, next))
  after_change(before)
}

fn attempt_after(step: Step) -> Attempt {
  var next = copy @attempt
  match step {
    :move(spot, space) => next.put(spot, space)
    :toggle_note(note) => next.toggle_note(note)
    :rub_out(spot) => next.rub_out(spot)
    :cross_out_rest => next.cross_out_rest(@selected)
    :try_guess => next.try_guess()
    :go_back => next.go_back()
    :keep_guess => next.keep_guess()
    :empty_rack => next = Attempt(@run)
    :follow_hint(outcome) => next = outcome
  }

  next
}

pub type Direction = undo | redo

pub fn retrace(direction: Direction) {
  before = copy @rack
  has_step = match direction {
    :undo => @history.undo(edit @attempt)
    :redo => @history.redo(edit @attempt)
  }

  if not has_step { return }
  let_go()
  after_change(before)
}

fn after_change(before: Rack) {
  save()

  // Notes and guesses neither put a hint away nor send a finished load off again.
  if @rack == before { return }
  conductor.dismiss_if_spent()
  if @rack.is_solved() { journey.depart() } else { journey.return_to_dairy() }
}

pub fn open(next: Run) {
  if next != @run { @is_pencil_on = false }
  @selected = Line { axis: :row, index: 0 }
  @cursor = 0
  resume(@logbook.attempt_at(next))
  save()
}

fn resume(kept: Attempt) {
  if kept != @attempt { @history.clear() }
  @attempt = kept
  journey.return_to_dairy()
  let_go()
  conductor.dismiss_if_spent()
}

// Follows another tab that has worked on the same run.
fn catch_up() {
  kept = @logbook.attempt_at(@run)
  if @logbook.racks.has(@run.id()) and kept != @attempt { resume(kept) }
}

fn save() {
  current = @attempt
  @saved.change(book => book.record(current))
}
