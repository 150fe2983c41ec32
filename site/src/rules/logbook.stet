// What's kept between visits. Runs are named by their ids, and racks and notes are in the
// notation.
import json { Json }
import ./attempt { Attempt, Guess, is_begun }
import ./balance { Space }
import ./notation
import ./notes { Note }
import ./plan { Plan }
import ./rack { Rack, a_rack_reloads }
import ./timetable { Run, runs }

const scheduled_ids = runs.map(Run.id)

pub data Logbook {
  current: Text = "",
  racks: Map<Text, Text> = Map(),
  delivered: List<Text> = [],
  extra: Text = "",
  notes: Map<Text, Text> = Map(),
  guesses: Map<Text, List<SavedGuess>> = Map(),
}

pub Logbook is Json

pub data SavedGuess { rack: Text, notes: Text }
pub SavedGuess is Json

fn write_guess(guess: Guess) -> SavedGuess {
  claim result.rack == notation.write(guess.rack.spaces)
  claim result.notes == notation.write_notes(guess.notes)

  SavedGuess { rack: notation.write(guess.rack.spaces), notes: notation.write_notes(guess.notes) }
}

spec fn SavedGuess.reads_as(self, guess: Guess) -> Bool {
  notation.parse(@rack) == guess.rack.spaces and notation.parse_notes(@notes) == guess.notes
}

fn read_guess(saved: SavedGuess, run: Run) -> Guess {
  claim every guess: Guess {
    if guess.is_possible_in(run.plan) and saved.reads_as(guess) { result == guess }
  }

  prove every rack: Rack { Rack.loaded(rack.plan, rack.spaces) == rack } by { a_rack_reloads(rack) }
  Attempt(run, notation.parse(saved.rack) else [], notation.parse_notes(saved.notes)).as_guess()
}

// This may be an extra run that another tab has replaced, if the player has gone on with it.
pub fn Logbook.current_run(self) -> Run {
  claim runs.has(result) or result.plan.is_met_only_by(result.answer)

  runs.first_where(run => run.id() == @current) else read_extra(@current) else runs[0]
}

// Only the latest extra run is kept.
pub fn Logbook.extra_run(self) -> Run? {
  claim if result is some(run) { run.plan.is_met_only_by(run.answer) }

  read_extra(@extra)
}

fn read_extra(id: Str) -> Run? {
  claim if result is some(run) { run.plan.is_met_only_by(run.answer) }

  timetable.extra_run(try notation.parse(id))
}

// Whether a new extra run would cost the player any work. This doesn't reason the run out, so it's
// quick.
pub fn Logbook.is_extra_under_way(self) -> Bool {
  plan = Plan.for_load(notation.parse(@extra) else []) else return false
  rack = Rack.loaded(plan, @spaces_of(@extra))
  is_begun(rack, @notes_of(@extra), @guesses_of(@extra).size) and not rack.is_solved()
}

pub fn Logbook.replace_extra(edit self, run: Run) {
  claim @extra == run.id() and @delivered == old @delivered

  // It costs the player their work on the last extra run, and on no other.
  claim every id: Text { id == old @extra or @has_same_work(old self, id) }
  claim every id in scheduled_ids { @has_same_work(old self, id) }

  // An extra run may happen to have the load of a timetabled one, and then shares its rack.
  if not scheduled_ids.has(@extra) {
    _ = @racks.swap_remove(@extra)
    _ = @notes.swap_remove(@extra)
    _ = @guesses.swap_remove(@extra)
  }

  @extra = run.id()
}

spec fn Logbook.has_same_work(self, other: Logbook, id: Text) -> Bool {
  @racks.get(id) == other.racks.get(id)
    and @notes.get(id) == other.notes.get(id)
    and @guesses.get(id) == other.guesses.get(id)
}

// Saved text could be anything, so it's loaded a space at a time, by the rack's own rules.
pub fn Logbook.attempt_at(self, run: Run) -> Attempt {
  claim result.run == run

  // A rack that was saved comes back just as it was.
  claim every rack: Rack {
    if rack.plan == run.plan
        and @racks.get(run.id()) is some(text)
        and notation.parse(text) == rack.spaces {
      result.rack.spaces == rack.spaces
    }
  }

  // So do its notes, and all that its open guesses remember.
  claim every attempt: Attempt {
    if attempt.run == run and @reads_as(attempt) { result == attempt }
  }

  id = run.id()
  saved = @guesses_of(id)
  guesses = saved.map(one => read_guess(one, run))
  prove every attempt: Attempt {
    if attempt.run == run and @reads_as(attempt) {
      guesses == attempt.guesses and Rack.loaded(run.plan, attempt.rack.spaces) == attempt.rack
    }
  } by {
    a_rack_reloads(attempt.rack)
  }

  Attempt(run, @spaces_of(id), @notes_of(id), guesses)
}

spec fn Logbook.reads_as(self, attempt: Attempt) -> Bool {
  id = attempt.run.id()
  @racks.get(id) is some(rack)
    and notation.parse(rack) == attempt.rack.spaces
    and @notes.get(id) is some(notes)
    and notation.parse_notes(notes) == attempt.notes
    and @guesses.get(id) is some(saved)
    and saved.size == attempt.guesses.size
    and every depth, guess in attempt.guesses { saved[depth].reads_as(guess) }
}

fn Logbook.spaces_of(self, id: Str) -> List<Space> {
  notation.parse(@racks.get(id) else "") else []
}

fn Logbook.notes_of(self, id: Str) -> List<Note> { notation.parse_notes(@notes.get(id) else "") }
fn Logbook.guesses_of(self, id: Str) -> List<SavedGuess> { @guesses.get(id) else [] }

pub fn Logbook.is_delivered(self, run: Run) -> Bool { @delivered.has(run.id()) }
pub fn Logbook.delivered_runs(self) -> List<Run> { runs.filter(run => @is_delivered(run)) }

// The next run that's still to be delivered, going round to any that were passed over.
pub fn Logbook.run_after(self, run: Run) -> Run? {
  from = run.number() else 0
  (runs[from..] + runs[..from]).first_where(other => other != run and not @is_delivered(other))
}

// A run stays delivered if its rack is emptied for another try.
pub fn Logbook.record(edit self, attempt: Attempt) {
  claim @current == attempt.run.id() and @racks.get(@current) == notation.write(attempt.rack.spaces)
  claim @notes.get(@current) == notation.write_notes(attempt.notes)
  claim @guesses.get(@current) == attempt.guesses.map(write_guess)

  // Work on one run never costs the player their work on another, or their extra run.
  claim every id: Text { id == @current or @has_same_work(old self, id) }
  claim @extra == old @extra

  // A run is delivered by finishing it, and in no other way.
  claim every id: Text {
    @delivered.has(id)
      == ((old @delivered).has(id)
        or (id == @current and attempt.run.plan.is_met_by(attempt.rack.spaces)))
  }

  (run, rack) = (attempt.run, attempt.rack)
  @current = run.id()
  @racks[run.id()] = notation.write(rack.spaces)
  @notes[run.id()] = notation.write_notes(attempt.notes)
  @guesses[run.id()] = attempt.guesses.map(write_guess)
  if rack.is_solved() and not @is_delivered(run) { @delivered.push(run.id()) }
}
