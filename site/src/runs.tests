// Choosing the timetable's runs, and what's kept between visits.
import test_tabs { css, wait }
import ./player {
  choose_run, figures, guesses_of, load, notes_of, open_page, place, rack_of, space, tentative_of,
}

with test_tabs

test "each run keeps its own rack, through a reload" {
  tab = open_page()
  load(tab, "2 x")
  choose_run(tab, 4)
  place(tab, 6, 3)
  tab.reload()
  expect figures(tab, ".row-tags .tag") == ["4", "1 2/5", "2", "1 5/7"]
  expect rack_of(tab) == ". . . 6 / . . . . / . . . . / . . . ."
  choose_run(tab, 1)
  expect rack_of(tab) == "2 x . / . . . / . . ."
}

test "the hand, the selection and the history don't follow to a smaller rack" {
  tab = open_page(run: 12)
  tab.press_in(space(35), "0")
  expect tab.texts(css("#rack .cheese")) == ["10"]
  tab.click("2 kg wheel")
  choose_run(tab, 1)
  expect tab.is_disabled("Undo") and tab.has_text(css(".seesaw h2"), "Row 1")
  tab.press("c")
  tab.click(space(0))
  expect rack_of(tab) == "x . . / . . . / . . ."
}

test "an emptied rack can be brought back after choosing the run that's already open" {
  tab = open_page()
  load(tab, "2 1")
  tab.click("Empty the rack")
  choose_run(tab, 1)
  expect tab.is_enabled("Undo")
  tab.click("Undo")
  expect rack_of(tab) == "2 1 . / . . . / . . ."
}

test "the timetable shows what's begun and delivered, even after the rack is emptied" {
  tab = open_page()
  load(tab, "2 1 . / . 3 . / . . 4")
  tab.click("Empty the rack")
  choose_run(tab, 2)
  load(tab, "x")
  tab.click(css("#timetable"))
  expect tab.is_visible("1 of 12 runs delivered")
  expect tab.texts(css(".ticket small"))[..3]
    == ["3 × 3 · delivered", "3 × 3 · begun", "3 × 3 · 6 wheels"]
}

test "a logbook that's already in a player's browser opens as it was" {
  tab = open_page()
  tab.store(
    :local,
    "logbook",
    `{"current":"1 6 . 3 . 5 4 2 .","racks":{"1 6 . 3 . 5 4 2 .":"1 6 x . . . . . ."},`
      + `"delivered":["2 1 . . 3 . . . 4"],"extra":"","notes":{"1 6 . 3 . 5 4 2 .":"3:3 3:4"},`
      + `"guesses":{"1 6 . 3 . 5 4 2 .":[{"rack":"1 . . . . . . . .","notes":"1:6"}]}}`,
  )
  tab.reload()
  expect tab.has_text(css("#timetable"), "Run 3") and rack_of(tab) == "1 6 x / . . . / . . ."
  expect notes_of(tab) == "3: 3 4" and guesses_of(tab) == 1 and tentative_of(tab) == [1, 2]
  tab.click("Go back")
  expect rack_of(tab) == "1 . . / . . . / . . ." and notes_of(tab) == "1: 6"
  tab.click(css("#timetable"))
  expect tab.texts(css(".ticket small"))[..3]
    == ["3 × 3 · delivered", "3 × 3 · 5 wheels", "3 × 3 · begun"]
}

test "two tabs share a rack, and neither undoes or erases the other's work" {
  first = open_page()
  second = open_page()
  place(first, 2, 0)
  wait(1s)
  place(second, 1, 1)
  wait(1s)
  expect rack_of(first) == "2 1 . / . . . / . . ." and first.is_disabled("Undo")
  choose_run(second, 2)
  place(second, 5, 8)
  place(first, 3, 4)
  wait(1s)
  expect rack_of(first) == "2 1 . / . 3 . / . . ." and second.is_enabled("Undo")
  choose_run(first, 2)
  expect rack_of(first) == ". . . / . . . / . . 5"
}

test "the game goes on when nothing can be saved" {
  tab = open_page()
  tab.set_storage_full(true)
  load(tab, "2 1")
  expect rack_of(tab) == "2 1 . / . . . / . . ."
  choose_run(tab, 2)
  expect tab.is_visible("5 wheels · 15 kg")
}
