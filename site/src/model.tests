// A plain model of the game on runs 1 and 2, which shares none of the page's rules.
// model_play.tests plays the page beside it.
import ./rules/balance { Space, Weight }
import ./rules/brute_force { level_fillings }
import ./rules/fraction { Fraction }

// Runs 1 and 2 are the same size, so one's rack would fit the other if they were mixed up.
const wheel_counts = [4, 5]

const marks = [
  [(4, 3), (2, 1), (3, 1), (1, 1), (7, 4), (3, 1)],
  [(7, 3), (2, 1), (23, 9), (1, 1), (18, 7), (17, 7)],
]

pub const answers: List<List<(Spot, Digit)>> = [
  [(0, 2), (1, 1), (4, 3), (8, 4)],
  [(0, 1), (2, 2), (4, 3), (7, 4), (8, 5)],
]

const lines = [[0, 1, 2], [3, 4, 5], [6, 7, 8], [0, 3, 6], [1, 4, 7], [2, 5, 8]]

const bare = List.filled(9, Space.open)

pub type Spot = Int where 0 <= it < 9
pub type Digit = Int where 1 <= it <= 5

pub type Step =
  | wheel(Spot, Digit)
  | cross(Spot)
  | clear(Spot)
  | pick(Digit)
  | press(Spot)
  | undo
  | redo
  | switch_run
  | same_run
  | reload
  | pencil
  | try_guess
  | go_back
  | keep_guess
  | empty

// All that Undo restores. Each guess is the rack and the notes that it began with.
pub data Work {
  rack: List<Space> = bare,
  notes: List<List<Int>> = List.filled(9, List<Int>()),
  guesses: List<(List<Space>, List<List<Int>>)> = [],
}

pub data Model {
  run: Int = 0,
  has_pencil: Bool = false,
  held: Int? = none,
  work: Work = Work {},
  other_work: Work = Work {},
  past: List<Work> = [],
  future: List<Work> = [],
}

pub fn Model.take_step(edit self, step: Step) {
  if not @keeps_hand(step) { @held = none }
  match step {
    :pick(weight) => match @work.rack.find(:wheel(weight)) {
      some(spot) => @take_step(:clear(spot))
      none => @held = if @held == weight { none } else { weight }
    }
    :press(spot) => @press(spot)
    :undo => if @past.pop() is some(earlier) { @future.push(replace(edit @work, earlier)) }
    :redo => if @future.pop() is some(later) { @past.push(replace(edit @work, later)) }
    :switch_run => self = Model { run: 1 - @run, work: @other_work, other_work: @work }
    :reload => self = Model { ..self, has_pencil: false, past: [], future: [] }
    :pencil => @has_pencil = not @has_pencil
    else => {
      before = copy @work
      @play(step)
      if @is_finished() { @work.guesses = [] }
      if @work == before { return }
      @past.push(before)
      @future = []
    }
  }
}

// Only noting and rubbing out with the pencil, and steps that change nothing, leave a wheel picked.
// What a pick or a press does depends on the step that it comes to.
fn Model.keeps_hand(self, step: Step) -> Bool {
  match step {
    :wheel(_, _) => @has_pencil
    :clear(spot) => @has_pencil and @work.rack[spot] == :open
    :pencil | :pick(_) | :press(_) => true
    :undo => @past.is_empty()
    :redo => @future.is_empty()
    :try_guess => not @can_guess()
    :go_back | :keep_guess => @work.guesses.is_empty()
    :empty => @work == Work {}
    :cross(_) | :switch_run | :same_run | :reload => false
  }
}

fn Model.press(edit self, spot: Spot) {
  match (@held, @work.rack[spot]) {
    (some(held), :wheel(weight)) if weight == held => @held = none
    (some(held), _) => @take_step(:wheel(spot, held))
    (none, :wheel(weight)) => @held = weight
    (none, :open) => @take_step(:cross(spot))
    (none, :crossed) => @take_step(:clear(spot))
  }
}

fn Model.play(edit self, step: Step) {
  match step {
    :wheel(_, weight) if weight > wheel_counts[@run] => {}
    :wheel(spot, weight) if @has_pencil => if @work.rack[spot] == :open { @work.note(spot, weight) }
    :wheel(spot, weight) => @work.set(spot, :wheel(weight))
    :cross(spot) => @work.set(spot, :crossed)
    :clear(spot) if @work.rack[spot] == :open => @work.notes[spot] = []
    :clear(spot) => @work.set(spot, :open)
    :try_guess if @can_guess() => @work.guesses.push((@work.rack, @work.notes))
    :go_back => if @work.guesses.pop() is some((rack, notes)) {
      @work = Work { ..@work, rack, notes }
    }
    :keep_guess => _ = @work.guesses.pop()
    :empty => @work = Work {}
    else => {}
  }
}

fn Work.set(edit self, spot: Spot, new: Space) {
  was = copy @rack[spot]
  left_behind = if was == :crossed { Space.open } else { was }
  @rack = @rack.map(other => if other == new and new is :wheel(_) { left_behind } else { other })
  @rack[spot] = new
}

fn Work.note(edit self, spot: Spot, weight: Int) {
  edit notes = @notes[spot]
  if notes.has(weight) { notes.retain(other => other != weight) } else { notes.push(weight) }
  notes.sort()
}

// What a space's name has after its wheel, its cross or the word "open".
pub fn Work.remarks(self, spot: Int) -> Text {
  if @rack[spot] != :open {
    is_new = @guesses.first() is some((earliest, _)) and earliest[spot] != @rack[spot]
    return if is_new { "tentative" } else { "" }
  }

  loaded = @rack.map(Space.weight)
  words = @notes[spot].map(weight => if loaded.has(weight) {
    "{weight} struck through"
  } else {
    "{weight}"
  })

  match words.size {
    0 => ""
    1 => "note {words[0]}"
    else => "notes {words.join(", ")}"
  }
}

fn Model.is_finished(self) -> Bool {
  answers[@run].all(((spot, weight)) => @work.rack[spot] == :wheel(weight))
}

pub fn Model.can_guess(self) -> Bool { @work.guesses.size < 3 and not @is_finished() }

pub fn Model.dock(self) -> List<Weight> {
  List
    .filled_by(wheel_counts[@run], index => Weight(index + 1))
    .filter(weight => not @work.rack.has(:wheel(weight)))
}

// The letter that `verdicts_of` has for this line.
pub fn Model.verdict(self, line: Int) -> Text {
  (numerator, denominator) = marks[@run][line]
  mark = Fraction { numerator, denominator }
  spaces = lines[line].map(spot => @work.rack[spot])
  uncrossed = spaces.map(one => if one == :crossed { Space.open } else { one })
  if level_fillings(spaces, mark, []).size > 0 { return "b" }
  if level_fillings(spaces, mark, @dock()).size > 0 { return "p" }
  if level_fillings(uncrossed, mark, @dock()).size > 0 { "!" } else { "i" }
}

// By long division, where the third place decides whether to round up.
fn two_places(top: Int, bottom: Int) -> Text {
  thousandths = top * 1000 / bottom
  hundredths = thousandths / 10 + if thousandths % 10 >= 5 { 1 } else { 0 }
  "{hundredths / 100}.{(hundredths % 100).zero_pad(2)}"
}

// The sentence that `center_of` has for this line.
pub fn Model.center(self, line: Int) -> Text {
  weights = lines[line].map(spot => @work.rack[spot].weight())
  weight = weights.sum()
  if weight == 0 { return "Nothing on it to balance yet." }

  (numerator, denominator) = marks[@run][line]
  moment = weights[0] + 2 * weights[1] + 3 * weights[2]
  opening = "Balances now at {two_places(moment, weight)}"
  short_by = numerator * weight - moment * denominator
  if short_by == 0 { return "{opening}, on its mark." }

  sides = if line < 3 { ("left of", "right of") } else { ("above", "below") }
  gap = two_places(short_by.abs(), weight * denominator).replace("0.00", "less than 0.01")
  "{opening}, which is {gap} {if short_by > 0 { sides.0 } else { sides.1 }} its mark."
}
