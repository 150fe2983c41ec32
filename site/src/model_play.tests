// Plays the page beside the plain model, and compares them as it goes.
import random
import test_tabs { BrowserTab, css }
import ./model { Digit, Model, Spot, Step, Work }
import ./model_steps { draw_hand_step, draw_keys, draw_step, draw_trial_steps }
import ./player {
  carry, center_of, choose_run, guesses_of, open_page, picked_of, rack_of, space, verdicts_of,
}
import ./rules/notation

with test_tabs

const tags: List<Text> = [
  "tag-row-1", "tag-row-2", "tag-row-3", "tag-column-1", "tag-column-2", "tag-column-3",
]

fn press_if_enabled(tab: BrowserTab, button: Str) {
  if tab.is_enabled(button) { tab.click(button) }
}

// Takes the step on the page, and then in the model.
fn play_on_both(tab: BrowserTab, edit model: Model, step: Step) {
  match step {
    :wheel(spot, weight) => tab.press_in(space(spot), "{weight}")
    :cross(spot) => tab.press_in(space(spot), "x")
    :clear(spot) => tab.press_in(space(spot), "delete")
    :pick(weight) => tab.click(css(".place:nth-child({weight})"))
    :press(spot) => tab.click(space(spot))
    :undo => tab.press_in(space(0), "ctrl+z")
    :redo => tab.press_in(space(0), "ctrl+shift+z")
    :switch_run => choose_run(tab, 2 - model.run)
    :same_run => choose_run(tab, 1 + model.run)
    :reload => tab.reload()
    :pencil => tab.press_in(space(0), "p")
    :try_guess => press_if_enabled(tab, "Try a guess")
    :go_back => press_if_enabled(tab, "Go back")
    :keep_guess => press_if_enabled(tab, "Keep it")
    :empty => press_if_enabled(tab, "Empty the rack")
  }

  model.take_step(step)
}

fn expect_same_rack(tab: BrowserTab, model: Model) {
  expect notation.spaces(rack_of(tab)) == model.work.rack
  expect tab.is_disabled("Undo") == model.past.is_empty()
  expect tab.is_disabled("Redo") == model.future.is_empty()
  expect tab.texts(css(".place:not(.is-loaded)")) == model.dock().map(weight => "{weight}")
  expect picked_of(tab) == if model.held is some(weight) { "{weight}" } else { "" }
  expect verdicts_of(tab).replace(" ", "")
    == List.filled_by(6, line => model.verdict(line)).join("")
  pressed = tab.attribute(css(`.tag[aria-pressed="true"]`), "id") else ""
  expect center_of(tab) == model.center(tags.find(pressed) else panic("no line is selected"))
}

fn expect_same_remarks(tab: BrowserTab, model: Model) {
  for spot in 0..9 {
    name = tab.attribute(space(spot), "aria-label") else ""
    expect ((name.cut(':').1 else "").cut_text(", ").1 else "") == model.work.remarks(spot)
  }
}

test "the rack, its history, the dock and the tags agree with a plain model" {
  set_time_limit(120s)
  tab = open_page()
  var model = Model {}

  // A step takes a while in Chromium, so this plays a few long games and not hundreds of short
  // ones.
  var rng = random.new(each(0..4))
  for turn in 0..40 {
    // The selection keeps to rows until a column is picked.
    if turn % 7 == 0 { tab.click(css("#{tags[turn % 6]}")) }
    play_on_both(tab, edit model, draw_step(edit rng))
    expect_same_rack(tab, model)
  }
}

test "notes and guesses agree with the model too, and change no verdict" {
  set_time_limit(4m)
  tab = open_page()
  var model = Model {}, rng = random.new(each(0..4))
  for _ in 0..50 {
    for step in draw_trial_steps(edit rng, model.run) { play_on_both(tab, edit model, step) }
    expect_same_rack(tab, model)
    expect guesses_of(tab) == model.work.guesses.size
    expect tab.is_enabled("Try a guess") == model.can_guess()
    expect tab.is_disabled("Empty the rack") == (model.work == Work {})
    expect tab.attribute("Pencil", "aria-pressed") == "{model.has_pencil}"
    expect_same_remarks(tab, model)
  }
}

test "a picked wheel stays in hand for just as long as the model's does" {
  set_time_limit(4m)
  tab = open_page()
  var model = Model {}, rng = random.new(each(0..2))
  for turn in 0..48 {
    // The pencil is on for two turns in three.
    if turn % 12 is 0 | 8 { play_on_both(tab, edit model, :pencil) }
    play_on_both(tab, edit model, draw_hand_step(edit rng, model.held is not none))
    expect_same_rack(tab, model)
    expect_same_remarks(tab, model)
  }
}

// Presses keys wherever the focus is, and expects them to work from this spot.
fn expect_keys_from(tab: BrowserTab, edit model: Model, spot: Spot, edit rng: random.Rng) {
  (row, column) = (spot / 3, spot % 3)
  for (key, line) in [("r", "Row {row + 1}"), ("c", "Column {column + 1}")] {
    tab.press(key)
    expect tab.has_text(css(".seesaw h2"), line)
  }

  (arrow, key, step) = draw_keys(edit rng, spot)
  if arrow != "" { tab.press(arrow) }
  tab.press(key)
  model.take_step(step)
}

test "after any drag, every key works from the last space that the wheel was in" {
  set_time_limit(4m)
  is_finger = each(false, true)
  tab = open_page()
  var model = Model {}, rng = random.new(if is_finger { 1 } else { 0 })
  for turn in 0..24 {
    if turn % 6 == 5 { play_on_both(tab, edit model, :pencil) }
    weight = Digit(rng.below(4) + 1)
    from = model.work.rack.find(:wheel(weight))
    source = if from is some(old_spot) { space(old_spot) } else { "{weight} kg wheel" }

    // Some wheels leave the rack, and some come back to their own space.
    is_taken_out = from is not none and turn % 4 == 0
    spot = Spot(if from is some(old_spot) and turn % 4 < 2 { old_spot } else { rng.below(9) })
    carry(tab, source, if is_taken_out { css(".prompt") } else { space(spot) }, is_finger)
    model.take_step(if is_taken_out { :clear(spot) } else { :wheel(spot, weight) })
    expect_keys_from(tab, edit model, spot, edit rng)
    expect_same_rack(tab, model)
    expect_same_remarks(tab, model)
  }
}
