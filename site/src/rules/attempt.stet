// A run, and the player's rack, notes and guesses for it.
import ./balance { Space, Weight }
import ./hints { Hint }
import ./notes { Note }
import ./plan { Line, Plan }
import ./rack { Rack }
import ./timetable { Run }

const most_guesses = 3

// What "Try a guess" remembers.
pub data Guess { rack: Rack, notes: List<Note> }

pub spec fn Guess.is_possible_in(self, plan: Plan) -> Bool {
  @rack.plan == plan
    and not @rack.plan.is_met_by(@rack.spaces)
    and every note in @notes { note.fits(plan) }
}

fn Guess.fits(self, plan: Plan) -> Bool {
  claim result == @is_possible_in(plan)

  @rack.plan == plan and not @rack.is_solved() and @notes.all(note => note.fits(plan))
}

fn guesses_that_fit(guesses: [Guess], rack: Rack) -> List<Guess> {
  claim result.size <= 3 and every guess in result { guess.is_possible_in(rack.plan) }
  claim result.is_empty() or not rack.plan.is_met_by(rack.spaces)
  claim if guesses.size <= 3 and every guess in guesses { guess.is_possible_in(rack.plan) } {
    rack.plan.is_met_by(rack.spaces) or result == guesses
  }

  if rack.is_solved() { return [] }
  var fitting = guesses.filter(guess => guess.fits(rack.plan))
  fitting.truncate(most_guesses)
  fitting
}

// The guesses are those that are open, and the earliest comes first.
pub type Attempt {
  pub readonly run: Run,
  pub readonly rack: Rack,
  pub readonly notes: List<Note>,
  pub readonly guesses: List<Guess>,
}
  // So a line's mark, its verdict and the answer behind a hint all belong to one plan.
  claim @rack.plan == @run.plan
  claim every method { @run == old @run }
  // Every note is of a listed weight, in one of the rack's spaces.
  claim every note in @notes {
    note.spot < @rack.spaces.size and @run.plan.wheels.has(note.weight)
  }
  // No move or hint changes a note, even one that it hides.
  claim every method except [toggle_note, rub_out, go_back] { @notes == old @notes }
  // Guesses go three deep at most, and a finished load has none.
  claim @guesses.size <= 3 and every guess in @guesses { guess.is_possible_in(@run.plan) }
  claim @guesses.is_empty() or not @rack.plan.is_met_by(@rack.spaces)
  // Until the load is finished, no play ends a guess or changes what it remembers.
  claim every method except [try_guess, go_back, keep_guess] {
    @rack.plan.is_met_by(@rack.spaces) or @guesses == old @guesses
  }

// Takes as much as the rules allow.
pub fn Attempt.new(
  run: Run,
  load: [Space] = [],
  notes: [Note] = [],
  guesses: [Guess] = [],
) -> Attempt {
  claim result.run == run and result.rack == Rack.loaded(run.plan, load)
  claim if every note in notes { note.fits(run.plan) } { result.notes == notes }
  claim if guesses.size <= 3 and every guess in guesses { guess.is_possible_in(run.plan) } {
    result.rack.plan.is_met_by(result.rack.spaces) or result.guesses == guesses
  }

  rack = Rack.loaded(run.plan, load)
  open = guesses_that_fit(guesses, rack)
  Attempt { run, rack, notes: notes.filter(note => note.fits(run.plan)), guesses: open }
}

// Whether the player has done any work on a run. It takes the parts, and not an Attempt, since the
// logbook has to ask without reasoning the run out.
pub fn is_begun(rack: Rack, notes: [Note], open_guesses: Size) -> Bool {
  not rack.is_untouched() or not notes.is_empty() or open_guesses > 0
}

pub fn Attempt.is_untouched(self) -> Bool { not is_begun(@rack, @notes, @guesses.size) }

// Every move and hint comes through here, since finishing the load ends every guess.
inline fn Attempt.change_rack(edit self, change: fn(edit Rack)) {
  change(edit @rack)
  if @rack.is_solved() { @guesses.clear() }
}

pub fn Attempt.put(edit self, spot: Size, space: Space) {
  @change_rack(rack => rack.put(spot, space))
}

pub fn Attempt.cross_out_rest(edit self, line: Line) {
  @change_rack(rack => rack.cross_out_rest(line))
}

// Writes the note, or rubs it out if it's there. Only an open space takes one, of a listed weight.
pub fn Attempt.toggle_note(edit self, note: Note) {
  claim @rack == old @rack
  spec is_taken =
    (old @rack).spaces.get(note.spot) == :open and (old @run).plan.wheels.has(note.weight)
  claim every other: Note {
    (@notes.has(other) != (old @notes).has(other)) == (other == note and is_taken)
  }

  if not note.fits(@run.plan) or @rack.spaces[note.spot] != :open { return }
  if @notes.has(note) { @notes.retain(other => other != note) } else { @notes.push(note) }
}

pub fn Attempt.rub_out(edit self, spot: Size) {
  claim @rack == old @rack
  claim every note: Note {
    @notes.has(note) == ((old @notes).has(note) and note.spot != spot)
  }

  @notes.retain(note => note.spot != spot)
}

// A wheel or a cross hides its space's notes.
pub fn Attempt.visible_notes(self, spot: Size) -> List<Weight> {
  require spot < @rack.spaces.size
  claim every weight: Weight {
    result.has(weight) == (@rack.spaces[spot] == :open and @notes.has(Note { spot, weight }))
  }

  if @rack.spaces[spot] != :open { return [] }
  @run.plan.wheels.filter(weight => @notes.has(Note { spot, weight }))
}

pub fn Attempt.can_guess(self) -> Bool { @guesses.size < most_guesses and not @rack.is_solved() }
pub fn Attempt.as_guess(self) -> Guess { Guess { rack: @rack, notes: @notes } }

pub fn Attempt.try_guess(edit self) {
  claim @rack == old @rack
  claim if (old @guesses).size < 3 and not @rack.plan.is_met_by(@rack.spaces) {
    @guesses == old @guesses + [Guess { rack: @rack, notes: @notes }]
  } else {
    @guesses == old @guesses
  }

  if @can_guess() { @guesses.push(@as_guess()) }
}

pub fn Attempt.go_back(edit self) {
  claim if (old @guesses).last() is some(latest) {
    @rack == latest.rack and @notes == latest.notes and old @guesses == @guesses + [latest]
  } else {
    self == old self
  }

  latest = @guesses.pop() else return
  @rack = latest.rack
  @notes = latest.notes
}

pub fn Attempt.keep_guess(edit self) {
  claim @rack == old @rack
  claim if (old @guesses).last() is some(latest) {
    old @guesses == @guesses + [latest]
  } else {
    self == old self
  }

  _ = @guesses.pop()
}

pub fn Attempt.tentative_spots(self) -> List<Size> {
  claim every spot, space in @rack.spaces {
    result.has(spot)
      == (space is :crossed | :wheel(_)
        and @guesses.size > 0
        and @guesses[0].rack.spaces[spot] != space)
  }

  earliest = @guesses.first() else return []
  var spots = List<Size>()
  for spot, space in @rack.spaces {
    if space != :open and space != earliest.rack.spaces[spot] { spots.push(spot) }
  }

  spots
}

// The player may have made any moves since the hint was given. Returns false, and fills in no
// deduction, if one of them is a mistake.
pub fn Attempt.follow(edit self, hint: Hint) -> Bool {
  claim result == (hint is :mistake(_) or (old @rack).leads_to(@run.answer))

  // A deduction is never built on a mistake.
  claim if hint is :deduction(_) and not (old @rack).leads_to(@run.answer) { @rack == old @rack }

  // Filling one in shifts nothing that the player has put down, and adds nothing that's wrong.
  claim if hint is :deduction(step) and step.fills_in_part_of(@run.answer) {
    every spot, was in old @rack.spaces {
      @rack.spaces[spot] == was
        or (was == :open and @rack.spaces[spot].weight() == @run.answer[spot].weight())
    }
  }

  // All of it is filled in.
  claim if result and hint is :deduction(step) and step.fills_in_part_of(@run.answer) {
    every move in step.moves { @rack.spaces[move.spot] == move.space }
  }

  // Taking a mistake out opens its space, and touches no other.
  claim if hint is :mistake(wrong) {
    every spot, was in old @rack.spaces {
      @rack.spaces[spot] == if spot == wrong { Space.open } else { was }
    }
  }

  if hint is :deduction(_) and hints.first_mistake(@rack, @run.answer) is not none { return false }
  prove if hint is :deduction(_) { @rack.leads_to(@run.answer) }
  @change_rack(rack => hint.apply(edit rack))
  true
}

pub fn Attempt.hint(self) -> Hint? {
  // A hint never fills in anything but the run's answer.
  claim if result is some(:deduction(step)) { step.fills_in_part_of(@run.answer) }

  hints.hint_for(@rack, @run.answer)
}

// Whatever is noted or guessed, the same rack gets the same hint.
pub proof fn hints_read_only_the_rack(one: Attempt, other: Attempt) {
  require one.run == other.run and one.rack == other.rack
  claim one.hint() == other.hint()
}
