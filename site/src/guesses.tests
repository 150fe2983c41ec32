// Trying a guess, and going back on it or keeping it.
import test_tabs { BrowserTab, css, wait }
import ./player {
  choose_run, guesses_of, has_only_third_tip, has_opened, load, note, notes_of, open_page, place,
  press_new, rack_of, space, tentative_of, verdicts_of,
}

with test_tabs

// The rack, its notes and how many guesses are open.
fn state_of(tab: BrowserTab) -> Text { "{rack_of(tab)} | {notes_of(tab)} | {guesses_of(tab)}" }

test "going back restores the rack and its notes, through a reload and a change of run" {
  set_time_limit(120s)
  tab = open_page(run: 3)
  place(tab, 3, 3)
  note(tab, 0, [1, 5])
  tab.click("Try a guess")
  load(tab, "5 . x")
  tab.drag(space(3), space(1))
  expect tentative_of(tab) == [0, 1, 2] and verdicts_of(tab).cut(' ').1?.first_bytes(1) == "i"
  expect tab.name_of(space(0)) == "row 1, column 1: 5 kg, tentative"
  expect tab.name_of(space(2)) == "row 1, column 3: crossed out, tentative"
  note(tab, 8, [6])
  tab.reload()
  choose_run(tab, 4)
  expect guesses_of(tab) == 0
  choose_run(tab, 3)
  for _ in 0..2 {
    expect state_of(tab) == "5 3 x / . . . / . . . | 8: 6 | 1" and tentative_of(tab) == [0, 1, 2]
    tab.click("Go back")
    expect state_of(tab) == ". . . / 3 . . / . . . | 0: 1 5 | 0" and tentative_of(tab) == []
    tab.click("Undo")
  }
}

test "guesses go three deep, and ending one leaves the earlier ones open" {
  tab = open_page(run: 3)
  for (weight, spot) in [(1, 0), (6, 1), (3, 3)] {
    tab.click("Try a guess")
    place(tab, weight, spot)
  }

  expect guesses_of(tab) == 3 and tab.is_disabled("Try a guess")
  tab.click("Keep it")
  expect guesses_of(tab) == 2 and tentative_of(tab) == [0, 1, 3]
  tab.click("Go back")
  expect state_of(tab) == "1 . . / . . . / . . . |  | 1" and tentative_of(tab) == [0]
  tab.click("Keep it")
  expect state_of(tab) == "1 . . / . . . / . . . |  | 0" and tentative_of(tab) == []
}

test "going back puts away a hint about a guessed wheel, and Undo doesn't bring the hint back" {
  tab = open_page(run: 3)
  tab.click("Try a guess")
  place(tab, 5, 0)
  tab.click("Hint")
  expect tab.is_visible("The 5 kg wheel in row 1, column 1 doesn't belong there.")
  tab.click("Go back")
  expect has_only_third_tip(tab)
  tab.click("Undo")
  expect state_of(tab) == "5 . . / . . . / . . . |  | 1" and has_only_third_tip(tab)
}

test "a hint stays up through a guess that leaves its rack alone" {
  tab = open_page(run: 3)
  for button in ["Hint", "Try a guess", "Try a guess"] { tab.click(button) }
  place(tab, 5, 0)
  for button in ["Keep it", "Go back"] { tab.click(button) }
  expect tab.is_visible("Look at column 3") and state_of(tab) == ". . . / . . . / . . . |  | 0"
}

test "what a hint fills in is part of the guess" {
  tab = open_page(run: 12)
  for button in ["Try a guess", "Hint", "Show me", "Fill it in"] { tab.click(button) }
  expect tentative_of(tab) == [25, 26, 27, 28, 29] and tab.count(css("#rack .cross")) == 5
  tab.click("Go back")
  expect tab.count(css("#rack .cross")) == 0 and tab.is_disabled("Empty the rack")
}

test "finishing the load ends every guess, and so does emptying the rack, until that's undone" {
  set_time_limit(120s)
  tab = open_page(run: 3, is_still: true)
  note(tab, 4, [2])
  tab.click("Try a guess")
  load(tab, "1 6 . / 3 . 5 / 4 2 .")
  wait(2s)
  expect tab.is_visible("Delivered!") and tab.count(css(".note, .tentative")) == 0
  expect tab.texts(css(".ride .shelved text")) == ["1", "6", "3", "5", "4", "2"]
  tab.click("See the rack")
  expect state_of(tab) == "1 6 . / 3 . 5 / 4 2 . | 4: 2 | 0" and tab.is_disabled("Try a guess")
  for _ in 0..2 {
    tab.click("Undo")
    expect state_of(tab) == "1 6 . / 3 . 5 / 4 . . | 4: 2 | 1"
    expect tentative_of(tab) == [0, 1, 3, 5, 6]
    tab.click("Empty the rack")
    expect state_of(tab) == ". . . / . . . / . . . |  | 0"
  }
}

test "a drag that finishes the load ends both guesses, and Undo and Redo retrace that" {
  set_time_limit(120s)
  tab = open_page(run: 3, is_still: true)
  load(tab, "1 6 . / 3 . 5 / 4")
  for _ in 0..2 { tab.click("Try a guess") }
  place(tab, 2, 8)
  tab.drag(space(8), space(7))
  wait(2s)
  expect tab.is_visible("Delivered!")
  tab.click("See the rack")
  expect guesses_of(tab) == 0
  tab.click("Undo")
  expect state_of(tab) == "1 6 . / 3 . 5 / 4 . 2 |  | 2" and tentative_of(tab) == [8]
  tab.click("Redo")
  wait(2s)
  expect tab.is_visible("Delivered!")
}

test "an extra run with a note is begun, and its notes and guesses reach another tab" {
  set_time_limit(120s)
  first = open_page()
  press_new(first, 4)
  expect has_opened(first, 4)
  note(first, 0, [1])
  expect first.is_enabled("Empty the rack")
  press_new(first, 5)
  expect first.is_visible("Replace your extra run?")
  first.click("Keep my run")
  first.click("Close")

  second = open_page()
  expect notes_of(second) == "0: 1"
  first.click("Try a guess")
  place(first, 2, 5)
  wait(1s)
  expect state_of(second) == ". . . . / . 2 . . / . . . . / . . . . | 0: 1 | 1"
  expect tentative_of(second) == [5]
  second.click("Go back")
  wait(1s)
  for tab in [first, second] {
    expect state_of(tab) == ". . . . / . . . . / . . . . / . . . . | 0: 1 | 0"
  }
}
