// When the picked wheel is put down.
import test_tabs { css }
import ./player { is_pencil_on, load, note, notes_of, open_page, picked_of, place, rack_of, space }

with test_tabs

const bare = ". . . / . . . / . . ."

test "each button that makes or retraces a step puts the wheel down, and Hint doesn't" {
  set_time_limit(120s)
  button = each(
    "Cross the rest",
    "Try a guess",
    "Go back",
    "Keep it",
    "Empty the rack",
    "Undo",
    "Redo",
    "Hint",
  )
  tab = open_page(run: 3)
  place(tab, 1, 0)
  tab.click("Try a guess")
  load(tab, ". 6 . / 3")
  for target in ["Undo", "Pencil", "5 kg wheel"] { tab.click(target) }
  expect picked_of(tab) == "5"
  tab.click(button)
  expect picked_of(tab) == if button == "Hint" { "5" } else { "" }
  expect is_pencil_on(tab)
}

test "a hint leaves the wheel picked until it's filled in, and makes crosses with the pencil on" {
  tab = open_page(run: 2)
  for target in ["Pencil", "5 kg wheel", "Hint", "Show me"] { tab.click(target) }
  expect picked_of(tab) == "5"
  tab.click("Fill it in")
  expect rack_of(tab) == ". . . / x . . / x . ." and notes_of(tab) == ""
  expect picked_of(tab) == "" and is_pencil_on(tab)
}

test "of the keys that change nothing, only a weight that's typed with the pencil off lets go" {
  tab = open_page(run: 3)
  tab.click("5 kg wheel")
  for key in ["ctrl+z", "ctrl+shift+z"] { tab.press(key) }
  expect picked_of(tab) == "5"

  // This load has no 9.
  tab.press_in(space(7), "9")
  expect picked_of(tab) == "" and tab.has_text(css(".seesaw h2"), "Row 3")
  for target in ["Pencil", "5 kg wheel"] { tab.click(target) }
  tab.press_in(space(4), "9")
  expect picked_of(tab) == "5" and tab.has_text(css(".seesaw h2"), "Row 2")
  expect rack_of(tab) == bare and notes_of(tab) == "" and tab.is_disabled("Undo")
}

test "Backspace lets go as it rubs out with the pencil off, or clears a cross with it on" {
  tab = open_page(run: 3)
  note(tab, 0, [5])
  tab.click("5 kg wheel")
  expect notes_of(tab) == "0: 5" and picked_of(tab) == "5"
  tab.press_in(space(0), "backspace")
  expect notes_of(tab) == "" and picked_of(tab) == ""

  for target in [space(1), "Pencil", "5 kg wheel"] { tab.click(target) }
  expect rack_of(tab) == ". x . / . . . / . . ." and picked_of(tab) == "5"
  tab.press_in(space(1), "backspace")
  expect rack_of(tab) == bare and picked_of(tab) == ""
}

test "pressing the picked wheel in the rack puts it down and selects its line, but is no step" {
  tab = open_page(run: 3)
  place(tab, 5, 5)
  if each(false, true) { tab.click("Pencil") }
  for target in [space(5), css("#tag-row-1")] { tab.click(target) }
  expect picked_of(tab) == "5"
  tab.click(space(5))
  expect picked_of(tab) == "" and tab.has_text(css(".seesaw h2"), "Row 2")
  tab.click("Undo")
  expect rack_of(tab) == bare and tab.is_disabled("Undo")
}
