// Choosing runs, and what's kept between visits.
import test_tabs { becomes_true, css, wait }
import ./player {
  choose_run, figures, load, logbook_with_extra, open_page, place, rack_of, space, store_logbook,
}
import ./rules/logbook { Logbook }
import ./rules/timetable { Run, runs }

with test_tabs

test "each run keeps its own rack, through a reload" {
  tab = open_page()
  load(tab, "2 x")
  choose_run(tab, 4)
  place(tab, 6, 3)
  tab.reload()
  expect figures(tab, ".row-tags .tag") == ["4", "1 2/5", "2", "1 5/7"]
  expect rack_of(tab) == ". . . 6 / . . . . / . . . . / . . . ."
  choose_run(tab, 1)
  expect rack_of(tab) == "2 x . / . . . / . . ."
}

test "the hand, the selection and the history don't follow to a smaller rack" {
  tab = open_page(run: 12)
  tab.press_in(space(35), "0")
  expect tab.texts(css("#rack .cheese")) == ["10"]
  tab.click("2 kg wheel")
  choose_run(tab, 1)
  expect tab.is_disabled("Undo") and tab.has_text(css(".seesaw h2"), "Row 1")
  tab.press("c")
  tab.click(space(0))
  expect rack_of(tab) == "x . . / . . . / . . ."
}

test "an emptied rack can be brought back after choosing the run that's already open" {
  tab = open_page()
  load(tab, "2 1")
  tab.click("Empty the rack")
  choose_run(tab, 1)
  expect tab.is_enabled("Undo")
  tab.click("Undo")
  expect rack_of(tab) == "2 1 . / . . . / . . ."
}

test "the timetable shows what's begun and delivered, even after the rack is emptied" {
  tab = open_page()
  load(tab, "2 1 . / . 3 . / . . 4")
  tab.click("Empty the rack")
  choose_run(tab, 2)
  load(tab, "x")
  tab.click(css("#timetable"))
  expect tab.is_visible("1 of 12 runs delivered")
  expect tab.texts(css(".ticket small"))[..3]
    == ["3 × 3 · delivered", "3 × 3 · begun", "3 × 3 · 6 wheels"]
}

test "two tabs share a rack, and neither undoes or erases the other's work" {
  first = open_page()
  second = open_page()
  place(first, 2, 0)
  wait(1s)
  place(second, 1, 1)
  wait(1s)
  expect rack_of(first) == "2 1 . / . . . / . . ." and first.is_disabled("Undo")
  choose_run(second, 2)
  place(second, 5, 8)
  place(first, 3, 4)
  wait(1s)
  expect rack_of(first) == "2 1 . / . 3 . / . . ." and second.is_enabled("Undo")
  choose_run(first, 2)
  expect rack_of(first) == ". . . / . . . / . . 5"
}

test "the game goes on when nothing can be saved" {
  tab = open_page()
  tab.set_storage_full(true)
  load(tab, "2 1")
  expect rack_of(tab) == "2 1 . / . . . / . . ."
  choose_run(tab, 2)
  expect tab.is_visible("5 wheels · 15 kg")
}

test "an extra run is made, kept, and followed by the offer of another" {
  set_time_limit(120s)
  tab = open_page(is_still: true)
  tab.click(css("#timetable"))
  tab.click("New 4 × 4")
  expect becomes_true(10s, () => tab.is_visible("7 wheels · 28 kg"))
  place(tab, 7, 0)
  marks = figures(tab, ".tag")
  tab.reload()
  expect figures(tab, ".tag") == marks
  choose_run(tab, 1)
  tab.click(css("#timetable"))
  tab.click("Back to my extra run")
  expect figures(tab, ".tag") == marks and rack_of(tab).starts_with("7 . . . /")

  tab.click("Empty the rack")
  while tab.is_enabled("Hint") {
    for button in ["Hint", "Show me", "Fill it in"] { tab.click(button) }
  }

  wait(2s)
  expect tab.texts(css(".arrival p")) == ["28 kg of cheese came down without a wobble."]
  tab.click(css("#timetable"))
  expect tab.is_visible("0 of 12 runs delivered")
  tab.click("Close")
  tab.click("New 5 × 5")
  expect becomes_true(10s, () => tab.is_visible("9 wheels · 45 kg"))
}

test "choosing a run stops the search for an extra one" {
  tab = open_page()
  tab.click(css("#timetable"))
  tab.click("New 6 × 6")
  tab.click(css("#run-2"))
  wait(5s)
  expect tab.is_visible("5 wheels · 15 kg")
}

test "a saved extra run that has several solutions isn't opened" {
  tab = open_page()
  tab.store(:local, "logbook", `{"current":"1 . . . 2 . . . 3","extra":"1 . . . 2 . . . 3"}`)
  tab.reload()
  tab.click(css("#timetable"))
  tab.click("Back to my extra run")
  expect tab.is_visible("Your saved extra run is damaged, so start a new one.")
  tab.click("Close")
  expect tab.is_visible("4 wheels · 10 kg")
}

test "a move in a tab that's still on an older extra run doesn't erase the newer one" {
  set_time_limit(120s)
  older = open_page()
  older.click(css("#timetable"))
  older.click("New 4 × 4")
  expect becomes_true(10s, () => older.is_visible("7 wheels · 28 kg"))
  newer = open_page()
  newer.click(css("#timetable"))
  newer.click("New 5 × 5")
  expect becomes_true(10s, () => newer.is_visible("9 wheels · 45 kg"))
  load(newer, "1 2 3")
  choose_run(newer, 1)
  wait(1s)

  load(older, "x")
  wait(1s)
  older.reload()
  expect rack_of(older).starts_with("x . . . /")
  newer.click(css("#timetable"))
  newer.click("Back to my extra run")
  expect rack_of(newer).starts_with("1 2 3 . . /")
}

test "a tab keeps its rack and its Undo when another tab replaces its extra run" {
  set_time_limit(120s)
  first = open_page()
  first.click(css("#timetable"))
  first.click("New 4 × 4")
  expect becomes_true(10s, () => first.is_visible("7 wheels · 28 kg"))
  load(first, "1 x")
  second = open_page()
  second.click(css("#timetable"))
  for button in ["New 5 × 5", "Replace it"] { second.click(button) }
  expect becomes_true(10s, () => second.is_visible("9 wheels · 45 kg"))
  wait(1s)

  expect rack_of(first) == "1 x . . / . . . . / . . . . / . . . ."
  first.click("Undo")
  expect rack_of(first) == "1 . . . / . . . . / . . . . / . . . ."
}

test "the last arrival's offer of an extra run asks before it erases one that's under way" {
  set_time_limit(120s)
  tab = open_page(is_still: true)
  book = logbook_with_extra(". 1 2 . 3 . 4 . .", "x 1 2 . . . . . .")
  store_logbook(tab, Logbook { ..book, delivered: runs[1..].map(Run.id) })
  load(tab, "2 1 . / . 3 . / . . 4")
  wait(2s)
  tab.click("New 4 × 4")
  wait(2s)
  expect tab.is_visible("Replace your extra run?")

  if each(true, false) {
    tab.click("Replace it")
    expect becomes_true(10s, () => tab.is_visible("7 wheels · 28 kg"))
  } else {
    // A player who has said no can still change their mind, and is asked again.
    for button in ["Keep my run", "New 4 × 4", "Keep my run"] { tab.click(button) }
    wait(2s)
    tab.click(css("#timetable"))
    tab.click("Back to my extra run")
    expect rack_of(tab) == "x 1 2 / . . . / . . ."
  }
}

test "the timetable asks too, and Escape keeps both the extra run and the timetable" {
  tab = open_page()
  store_logbook(tab, logbook_with_extra(". 1 2 . 3 . 4 . .", "x . . . . . . . ."))
  tab.click(css("#timetable"))
  tab.click("New 5 × 5")
  expect tab.is_visible("Replace your extra run?")
  tab.press("escape")
  wait(2s)
  tab.click("Back to my extra run")
  expect rack_of(tab) == "x . . / . . . / . . ."
}

test "the button that keeps an extra run doesn't share its name with the one that keeps a guess" {
  set_time_limit(120s)
  tab = open_page()
  tab.click(css("#timetable"))
  tab.click("New 4 × 4")
  expect becomes_true(10s, () => tab.is_visible("7 wheels · 28 kg"))
  load(tab, "x")
  tab.click(css("#timetable"))
  tab.click("New 5 × 5")
  expect tab.texts(css("dialog:not(.notice) button")) == ["Keep my run", "Replace it"]
  tab.click("Keep my run")
  wait(2s)
  tab.click("Close")
  expect rack_of(tab) == "x . . . / . . . . / . . . . / . . . ."
  expect tab.count(css("button", text: "Keep it")) == 1 and tab.is_visible("Keep it")
}
