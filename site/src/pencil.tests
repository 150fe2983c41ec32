// Pencil notes.
import test_tabs { css, wait }
import ./player {
  choose_run, is_pencil_on, load, note, notes_of, open_page, picked_of, place, rack_of, space,
  verdicts_of,
}

with test_tabs

const bare = ". . . / . . . / . . ."

test "the pencil notes a weight by press, drag or key, and each change is one step" {
  set_time_limit(120s)
  tab = open_page(run: 3)
  for target in ["Pencil", "5 kg wheel"] { tab.click(target) }
  for spot in [0, 5] { tab.click(space(spot)) }
  tab.drag("4 kg wheel", space(0))
  for key in ["2", "1", "2", "9"] { tab.press_in(space(0), key) }
  expect notes_of(tab) == "0: 1 4 5 / 5: 5" and rack_of(tab) == bare
  expect tab.count(css(".place:not(.is-loaded)")) == 6
  expect picked_of(tab) == "5"
  tab.click("Undo")
  expect notes_of(tab) == "0: 1 2 4 5 / 5: 5"

  if each(true, false) { tab.click("Pencil") }
  tab.press_in(space(0), each("backspace", "delete"))
  expect notes_of(tab) == "5: 5"
  tab.click("Undo")
  expect notes_of(tab) == "0: 1 2 4 5 / 5: 5"
  tab.click("Redo")
  expect notes_of(tab) == "5: 5"
}

test "notes change no verdict or hint, and are hidden or struck through by what's in the rack" {
  tab = open_page(run: 3)
  note(tab, 0, [5])
  note(tab, 5, [3, 5])
  expect verdicts_of(tab) == "ppp ppp"
  tab.click("Hint")
  nudge: List<Text> = [
    "Look at column 3",
    "The other columns leave it 1, 3, 5, 7, 9 or 11 kg of the 21. That gives 3 ways to finish it.",
  ]

  expect tab.texts(css(".advice :is(h2, p)")) == nudge
  note(tab, 8, [6])
  expect tab.texts(css(".advice :is(h2, p)")) == nudge

  place(tab, 5, 5)
  expect notes_of(tab) == "0: 5 / 8: 6" and tab.texts(css(".is-struck")) == ["5"]
  expect tab.name_of(space(0)) == "row 1, column 1: open, note 5 struck through"
  expect tab.name_of(space(5)) == "row 2, column 3: 5 kg"
  tab.click("Take back the 5 kg wheel")
  expect notes_of(tab) == "0: 5 / 5: 3 5 / 8: 6" and tab.count(css(".is-struck")) == 0
  expect tab.name_of(space(5)) == "row 2, column 3: open, notes 3, 5"

  tab.click(space(0))
  tab.click("Pencil")
  tab.press_in(space(0), "4")
  expect notes_of(tab) == "5: 3 5 / 8: 6" and rack_of(tab) == "x . . / . . . / . . ."
  if each(true, false) { tab.click(space(0)) } else { tab.press("backspace") }
  expect notes_of(tab) == "0: 5 / 5: 3 5 / 8: 6" and rack_of(tab) == bare
}

test "with the pencil on, a wheel in the rack is noted elsewhere, put down or taken back" {
  tab = open_page(run: 3)
  load(tab, "1 2 3")
  tab.click("Pencil")
  tab.drag(space(0), space(4))
  tab.drag(space(0), space(1))
  for spot in [1, 0, 8] { tab.click(space(spot)) }
  expect notes_of(tab) == "4: 1 / 8: 2" and rack_of(tab) == "1 2 3 / . . . / . . ."

  // Once the 2 is put down, a press crosses out again.
  for spot in [1, 3] { tab.click(space(spot)) }
  tab.drag(space(0), css(".prompt"))
  tab.click("Take back the 3 kg wheel")
  expect rack_of(tab) == ". 2 . / x . . / . . ." and tab.texts(css(".is-struck")) == ["2"]
}

test "switching the pencil isn't a step, and it's off after a reload or a change of run" {
  tab = open_page(run: 3)
  expect not is_pencil_on(tab)
  tab.press("p")
  choose_run(tab, 3)
  expect is_pencil_on(tab) and tab.is_disabled("Undo")
  tab.press_in(space(0), "5")
  match each("key", "reload", "run") {
    "key" => tab.press("p")
    "reload" => tab.reload()
    else => {
      choose_run(tab, 2)
      expect notes_of(tab) == ""
      choose_run(tab, 3)
    }
  }

  expect not is_pencil_on(tab) and notes_of(tab) == "0: 5"
}

test "a note begins a run, and its space is open to be crossed, until the rack is emptied" {
  tab = open_page(run: 3)
  note(tab, 0, [5])
  tab.click(css("#timetable"))
  expect tab.texts(css("#run-3 small")) == ["3 × 3 · begun"]
  for button in ["Close", "Cross the rest"] { tab.click(button) }
  expect rack_of(tab) == "x x x / . . . / . . ."
  for button in ["Undo", "Empty the rack"] { tab.click(button) }
  expect notes_of(tab) == "" and tab.is_disabled("Empty the rack")
}

test "changing a note on a finished load doesn't send the tram off again" {
  tab = open_page(run: 1, is_still: true)
  load(tab, "2 1 . / . 3 . / . . 4")
  wait(2s)
  tab.click("See the rack")
  note(tab, 2, [1, 2])
  tab.click("Undo")
  wait(2s)
  expect notes_of(tab) == "2: 1" and tab.is_visible("All aboard")
}

test "rubbing out with the pencil on leaves the wheel picked" {
  set_time_limit(120s)
  tab = open_page(run: 3)
  for target in ["Pencil", "5 kg wheel", space(0)] { tab.click(target) }
  for key in each("backspace", "delete", "backspace backspace").words() { tab.press(key) }
  tab.click(space(1))
  expect notes_of(tab) == "1: 5" and rack_of(tab) == bare
  expect picked_of(tab) == "5"
}
