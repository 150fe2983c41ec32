// Plays the page beside a plain model of it, which shares none of the page's rules.
import random
import test_tabs { BrowserTab, css }
import ./player {
  center_of, choose_run, guesses_of, open_page, picked_of, rack_of, space, verdicts_of,
}
import ./rules/brute_force { level_fillings }
import ./rules/fraction { Fraction }
import ./rules/notation
import ./rules/balance { Space, Weight }

with test_tabs

// Runs 1 and 2 are the same size, so one's rack would fit the other if they were mixed up.
const wheel_counts = [4, 5]

const marks = [
  [(4, 3), (2, 1), (3, 1), (1, 1), (7, 4), (3, 1)],
  [(7, 3), (2, 1), (23, 9), (1, 1), (18, 7), (17, 7)],
]

const answers: List<List<(Spot, Digit)>> = [
  [(0, 2), (1, 1), (4, 3), (8, 4)],
  [(0, 1), (2, 2), (4, 3), (7, 4), (8, 5)],
]

const lines = [[0, 1, 2], [3, 4, 5], [6, 7, 8], [0, 3, 6], [1, 4, 7], [2, 5, 8]]

const tags: List<Text> = [
  "tag-row-1", "tag-row-2", "tag-row-3", "tag-column-1", "tag-column-2", "tag-column-3",
]

const bare = List.filled(9, Space.open)

type Spot = Int where 0 <= it < 9
type Digit = Int where 1 <= it <= 5

type Step =
  | wheel(Spot, Digit)
  | cross(Spot)
  | clear(Spot)
  | pick(Digit)
  | press(Spot)
  | undo
  | redo
  | switch_run
  | same_run
  | reload
  | pencil
  | try_guess
  | go_back
  | keep_guess
  | empty

fn draw_step(edit rng: random.Rng) -> Step {
  spot = Spot(rng.below(9))
  match rng.below(16) {
    0 | 1 => :cross(spot)
    2 => :clear(spot)
    3 | 4 => :undo
    5 | 6 => :redo
    7 => :switch_run
    8 => :reload
    9 => :same_run
    else => :wheel(spot, rng.below(5) + 1)
  }
}

// These keep to a few spaces, so that notes, wheels and guesses meet. One loads a whole answer.
fn draw_trial_steps(edit rng: random.Rng, run: Int) -> List<Step> {
  spot = Spot(rng.below(3))
  match rng.below(24) {
    0..=3 => [:pencil, :wheel(spot, rng.below(5) + 1), :pencil]
    4..=6 => [:wheel(spot, rng.below(5) + 1)]
    7 => [:cross(spot)]
    8 | 9 => [:clear(spot)]
    10..=13 => [:try_guess]
    14 | 15 => [:go_back]
    16 => [:keep_guess]
    17 => [:pencil]
    18 => [:empty]
    19 => answers[run].map(((place, weight)) => Step.wheel(place, weight))
    20 => [:undo]
    else => [draw_step(edit rng)]
  }
}

// These mostly have a wheel in hand, and keep to a few spaces.
fn draw_hand_step(edit rng: random.Rng, has_wheel: Bool) -> Step {
  (spot, weight) = (Spot(rng.below(3)), Digit(rng.below(4) + 1))
  if not has_wheel and rng.below(4) > 0 { return :pick(weight) }
  match rng.below(12) {
    0..=3 => :press(spot)
    4..=7 => :clear(spot)
    8 => :cross(spot)
    9 => :wheel(spot, weight)
    10 => :pick(weight)
    else => :undo
  }
}

// All that Undo restores. Each guess is the rack and the notes that it began with.
data Work {
  rack: List<Space> = bare,
  notes: List<List<Int>> = List.filled(9, List<Int>()),
  guesses: List<(List<Space>, List<List<Int>>)> = [],
}

data Model {
  run: Int = 0,
  has_pencil: Bool = false,
  held: Int? = none,
  work: Work = Work {},
  other_work: Work = Work {},
  past: List<Work> = [],
  future: List<Work> = [],
}

fn Model.take_step(edit self, step: Step) {
  if not @keeps_hand(step) { @held = none }
  match step {
    :pick(weight) => match @work.rack.find(:wheel(weight)) {
      some(spot) => @take_step(:clear(spot))
      none => @held = if @held == weight { none } else { weight }
    }
    :press(spot) => @press(spot)
    :undo => if @past.pop() is some(earlier) { @future.push(replace(edit @work, earlier)) }
    :redo => if @future.pop() is some(later) { @past.push(replace(edit @work, later)) }
    :switch_run => self = Model { run: 1 - @run, work: @other_work, other_work: @work }
    :reload => self = Model { ..self, has_pencil: false, past: [], future: [] }
    :pencil => @has_pencil = not @has_pencil
    else => {
      before = copy @work
      @play(step)
      if @is_finished() { @work.guesses = [] }
      if @work == before { return }
      @past.push(before)
      @future = []
    }
  }
}

// Only noting and rubbing out with the pencil, and steps that change nothing, leave a wheel picked.
// What a pick or a press does depends on the step that it comes to.
fn Model.keeps_hand(self, step: Step) -> Bool {
  match step {
    :wheel(_, _) => @has_pencil
    :clear(spot) => @has_pencil and @work.rack[spot] == :open
    :pencil | :pick(_) | :press(_) => true
    :undo => @past.is_empty()
    :redo => @future.is_empty()
    :try_guess => not @can_guess()
    :go_back | :keep_guess => @work.guesses.is_empty()
    :empty => @work == Work {}
    :cross(_) | :switch_run | :same_run | :reload => false
  }
}

fn Model.press(edit self, spot: Spot) {
  match (@held, @work.rack[spot]) {
    (some(held), :wheel(weight)) if weight == held => @held = none
    (some(held), _) => @take_step(:wheel(spot, held))
    (none, :wheel(weight)) => @held = weight
    (none, :open) => @take_step(:cross(spot))
    (none, :crossed) => @take_step(:clear(spot))
  }
}

fn Model.play(edit self, step: Step) {
  match step {
    :wheel(_, weight) if weight > wheel_counts[@run] => {}
    :wheel(spot, weight) if @has_pencil => if @work.rack[spot] == :open { @work.note(spot, weight) }
    :wheel(spot, weight) => @work.set(spot, :wheel(weight))
    :cross(spot) => @work.set(spot, :crossed)
    :clear(spot) if @work.rack[spot] == :open => @work.notes[spot] = []
    :clear(spot) => @work.set(spot, :open)
    :try_guess if @can_guess() => @work.guesses.push((@work.rack, @work.notes))
    :go_back => if @work.guesses.pop() is some((rack, notes)) {
      @work = Work { ..@work, rack, notes }
    }
    :keep_guess => _ = @work.guesses.pop()
    :empty => @work = Work {}
    else => {}
  }
}

fn Work.set(edit self, spot: Spot, new: Space) {
  was = copy @rack[spot]
  left_behind = if was == :crossed { Space.open } else { was }
  @rack = @rack.map(other => if other == new and new is :wheel(_) { left_behind } else { other })
  @rack[spot] = new
}

fn Work.note(edit self, spot: Spot, weight: Int) {
  edit notes = @notes[spot]
  if notes.has(weight) { notes.retain(other => other != weight) } else { notes.push(weight) }
  notes.sort()
}

// What a space's name has after its wheel, its cross or the word "open".
fn Work.remarks(self, spot: Int) -> Text {
  if @rack[spot] != :open {
    is_new = @guesses.first() is some((earliest, _)) and earliest[spot] != @rack[spot]
    return if is_new { "tentative" } else { "" }
  }

  loaded = @rack.map(Space.weight)
  words = @notes[spot].map(weight => if loaded.has(weight) {
    "{weight} struck through"
  } else {
    "{weight}"
  })

  match words.size {
    0 => ""
    1 => "note {words[0]}"
    else => "notes {words.join(", ")}"
  }
}

fn Model.is_finished(self) -> Bool {
  answers[@run].all(((spot, weight)) => @work.rack[spot] == :wheel(weight))
}

fn Model.can_guess(self) -> Bool { @work.guesses.size < 3 and not @is_finished() }

fn Model.dock(self) -> List<Weight> {
  List
    .filled_by(wheel_counts[@run], index => Weight(index + 1))
    .filter(weight => not @work.rack.has(:wheel(weight)))
}

// The letter that `verdicts_of` has for this line.
fn Model.verdict(self, line: Int) -> Text {
  (numerator, denominator) = marks[@run][line]
  mark = Fraction { numerator, denominator }
  spaces = lines[line].map(spot => @work.rack[spot])
  uncrossed = spaces.map(one => if one == :crossed { Space.open } else { one })
  if level_fillings(spaces, mark, []).size > 0 { return "b" }
  if level_fillings(spaces, mark, @dock()).size > 0 { return "p" }
  if level_fillings(uncrossed, mark, @dock()).size > 0 { "!" } else { "i" }
}

// By long division, where the third place decides whether to round up.
fn two_places(top: Int, bottom: Int) -> Text {
  thousandths = top * 1000 / bottom
  hundredths = thousandths / 10 + if thousandths % 10 >= 5 { 1 } else { 0 }
  "{hundredths / 100}.{(hundredths % 100).zero_pad(2)}"
}

// The sentence that `center_of` has for this line.
fn Model.center(self, line: Int) -> Text {
  weights = lines[line].map(spot => @work.rack[spot].weight())
  weight = weights.sum()
  if weight == 0 { return "Nothing on it to balance yet." }

  (numerator, denominator) = marks[@run][line]
  moment = weights[0] + 2 * weights[1] + 3 * weights[2]
  opening = "Balances now at {two_places(moment, weight)}"
  short_by = numerator * weight - moment * denominator
  if short_by == 0 { return "{opening}, on its mark." }

  sides = if line < 3 { ("left of", "right of") } else { ("above", "below") }
  gap = two_places(short_by.abs(), weight * denominator).replace("0.00", "less than 0.01")
  "{opening}, which is {gap} {if short_by > 0 { sides.0 } else { sides.1 }} its mark."
}

fn press_if_enabled(tab: BrowserTab, button: Str) {
  if tab.is_enabled(button) { tab.click(button) }
}

fn take_step(tab: BrowserTab, edit model: Model, step: Step) {
  match step {
    :wheel(spot, weight) => tab.press_in(space(spot), "{weight}")
    :cross(spot) => tab.press_in(space(spot), "x")
    :clear(spot) => tab.press_in(space(spot), "delete")
    :pick(weight) => tab.click(css(".place:nth-child({weight})"))
    :press(spot) => tab.click(space(spot))
    :undo => tab.press_in(space(0), "ctrl+z")
    :redo => tab.press_in(space(0), "ctrl+shift+z")
    :switch_run => choose_run(tab, 2 - model.run)
    :same_run => choose_run(tab, 1 + model.run)
    :reload => tab.reload()
    :pencil => tab.press_in(space(0), "p")
    :try_guess => press_if_enabled(tab, "Try a guess")
    :go_back => press_if_enabled(tab, "Go back")
    :keep_guess => press_if_enabled(tab, "Keep it")
    :empty => press_if_enabled(tab, "Empty the rack")
  }

  model.take_step(step)
}

fn expect_same_rack(tab: BrowserTab, model: Model) {
  expect notation.spaces(rack_of(tab)) == model.work.rack
  expect tab.is_disabled("Undo") == model.past.is_empty()
  expect tab.is_disabled("Redo") == model.future.is_empty()
  expect tab.texts(css(".place:not(.is-loaded)")) == model.dock().map(weight => "{weight}")
  expect picked_of(tab) == if model.held is some(weight) { "{weight}" } else { "" }
  expect verdicts_of(tab).replace(" ", "")
    == List.filled_by(6, line => model.verdict(line)).join("")
  pressed = tab.attribute(css(`.tag[aria-pressed="true"]`), "id") else ""
  expect center_of(tab) == model.center(tags.find(pressed) else panic("no line is selected"))
}

fn expect_same_remarks(tab: BrowserTab, model: Model) {
  for spot in 0..9 {
    name = tab.attribute(space(spot), "aria-label") else ""
    expect ((name.cut(':').1 else "").cut_text(", ").1 else "") == model.work.remarks(spot)
  }
}

test "the rack, its history, the dock and the tags agree with a plain model" {
  set_time_limit(120s)
  tab = open_page()
  var model = Model {}

  // A step takes a while in Chromium, so this plays a few long games and not hundreds of short
  // ones.
  var rng = random.new(each(0..4))
  for turn in 0..40 {
    // The selection keeps to rows until a column is picked.
    if turn % 7 == 0 { tab.click(css("#{tags[turn % 6]}")) }
    take_step(tab, edit model, draw_step(edit rng))
    expect_same_rack(tab, model)
  }
}

test "notes and guesses agree with the model too, and change no verdict" {
  set_time_limit(4m)
  tab = open_page()
  var model = Model {}, rng = random.new(each(0..4))
  for _ in 0..50 {
    for step in draw_trial_steps(edit rng, model.run) { take_step(tab, edit model, step) }
    expect_same_rack(tab, model)
    expect guesses_of(tab) == model.work.guesses.size
    expect tab.is_enabled("Try a guess") == model.can_guess()
    expect tab.is_disabled("Empty the rack") == (model.work == Work {})
    expect tab.attribute("Pencil", "aria-pressed") == "{model.has_pencil}"
    expect_same_remarks(tab, model)
  }
}

test "a picked wheel stays in hand for just as long as the model's does" {
  set_time_limit(4m)
  tab = open_page()
  var model = Model {}, rng = random.new(each(0..2))
  for turn in 0..48 {
    // The pencil is on for two turns in three.
    if turn % 12 is 0 | 8 { take_step(tab, edit model, :pencil) }
    take_step(tab, edit model, draw_hand_step(edit rng, model.held is not none))
    expect_same_rack(tab, model)
    expect_same_remarks(tab, model)
  }
}

// It goes by way of the title, so that it's a drag even if it ends where it began.
fn carry(tab: BrowserTab, from: Str, to: Str, is_finger: Bool) {
  if is_finger {
    tab.finger_down(from, 20.0, 20.0)
    for target in [css("h1")[..], to] { tab.finger_move(target, 20.0, 20.0) }
    tab.finger_up()
  } else {
    tab.point_at(from, 20.0, 20.0)
    tab.pointer_down()
    for target in [css("h1")[..], to] { tab.point_at(target, 20.0, 20.0) }
    tab.pointer_up()
  }
}

// Presses keys wherever the focus is, and expects them to work from this spot.
fn expect_keys_from(tab: BrowserTab, edit model: Model, spot: Spot, edit rng: random.Rng) {
  (row, column) = (spot / 3, spot % 3)
  for (key, line) in [("r", "Row {row + 1}"), ("c", "Column {column + 1}")] {
    tab.press(key)
    expect tab.has_text(css(".seesaw h2"), line)
  }

  (arrow, next) = match rng.below(8) {
    0 if column > 0 => ("left", spot - 1)
    1 if column < 2 => ("right", spot + 1)
    2 if row > 0 => ("up", spot - 3)
    3 if row < 2 => ("down", spot + 3)
    else => ("", spot)
  }

  (key, step) = match rng.below(6) {
    0 => ("x", Step.cross(next))
    1 => ("backspace", :clear(next))
    2 => ("delete", :clear(next))
    else => ("3", :wheel(next, 3))
  }

  if arrow != "" { tab.press(arrow) }
  tab.press(key)
  model.take_step(step)
}

test "after any drag, every key works from the last space that the wheel was in" {
  set_time_limit(4m)
  is_finger = each(false, true)
  tab = open_page()
  var model = Model {}, rng = random.new(if is_finger { 1 } else { 0 })
  for turn in 0..24 {
    if turn % 6 == 5 { take_step(tab, edit model, :pencil) }
    weight = Digit(rng.below(4) + 1)
    from = model.work.rack.find(:wheel(weight))
    source = if from is some(old_spot) { space(old_spot) } else { "{weight} kg wheel" }

    // Some wheels leave the rack, and some come back to their own space.
    is_taken_out = from is not none and turn % 4 == 0
    spot = Spot(if from is some(old_spot) and turn % 4 < 2 { old_spot } else { rng.below(9) })
    carry(tab, source, if is_taken_out { css(".prompt") } else { space(spot) }, is_finger)
    model.take_step(if is_taken_out { :clear(spot) } else { :wheel(spot, weight) })
    expect_keys_from(tab, edit model, spot, edit rng)
    expect_same_rack(tab, model)
    expect_same_remarks(tab, model)
  }
}
