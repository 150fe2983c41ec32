// Making, keeping and replacing the extra run, in one tab and in several.
import test_tabs { becomes_true, css, wait }
import ./player {
  choose_run, figures, guesses_of, has_opened, load, logbook_with_extra, open_page, place,
  press_new, rack_of, store_logbook,
}
import ./rules/logbook { Logbook }
import ./rules/timetable { Run, runs }

with test_tabs

const question = "Replace your extra run?"
const one_run = ". 1 2 . 3 . 4 . ."
const another_run = "2 . 1 . 3 . 5 4 ."
const crossed = "x . . . . . . . ."

test "an extra run is made, kept, and followed by the offer of another" {
  set_time_limit(120s)
  tab = open_page(is_still: true)
  press_new(tab, 4)
  expect has_opened(tab, 4)
  place(tab, 7, 0)
  marks = figures(tab, ".tag")
  tab.reload()
  expect figures(tab, ".tag") == marks
  choose_run(tab, 1)
  tab.click(css("#timetable"))
  tab.click("Back to my extra run")
  expect figures(tab, ".tag") == marks and rack_of(tab).starts_with("7 . . . /")

  tab.click("Empty the rack")
  while tab.is_enabled("Hint") {
    for button in ["Hint", "Show me", "Fill it in"] { tab.click(button) }
  }

  wait(2s)
  expect tab.texts(css(".arrival p")) == ["28 kg of cheese came down without a wobble."]
  tab.click(css("#timetable"))
  expect tab.is_visible("0 of 12 runs delivered")
  tab.click("Close")
  tab.click("New 5 × 5")
  expect has_opened(tab, 5)
}

test "choosing a run stops the search for an extra one" {
  tab = open_page()
  press_new(tab, 6)
  tab.click(css("#run-2"))
  wait(5s)
  expect tab.is_visible("5 wheels · 15 kg")
}

test "a saved extra run that has several solutions isn't opened" {
  tab = open_page()
  tab.store(:local, "logbook", `{"current":"1 . . . 2 . . . 3","extra":"1 . . . 2 . . . 3"}`)
  tab.reload()
  tab.click(css("#timetable"))
  tab.click("Back to my extra run")
  expect tab.is_visible("Your saved extra run is damaged, so start a new one.")
  tab.click("Close")
  expect tab.is_visible("4 wheels · 10 kg")
}

test "a move in a tab that's still on an older extra run doesn't erase the newer one" {
  set_time_limit(120s)
  older = open_page()
  press_new(older, 4)
  expect has_opened(older, 4)
  newer = open_page()
  press_new(newer, 5)
  expect has_opened(newer, 5)
  load(newer, "1 2 3")
  choose_run(newer, 1)
  wait(1s)

  load(older, "x")
  wait(1s)
  older.reload()
  expect rack_of(older).starts_with("x . . . /")
  newer.click(css("#timetable"))
  newer.click("Back to my extra run")
  expect rack_of(newer).starts_with("1 2 3 . . /")
}

test "a tab keeps its rack and its Undo when another tab replaces its extra run" {
  set_time_limit(120s)
  first = open_page()
  press_new(first, 4)
  expect has_opened(first, 4)
  load(first, "1 x")
  second = open_page()
  press_new(second, 5)
  second.click("Replace it")
  expect has_opened(second, 5)
  wait(1s)

  expect rack_of(first) == "1 x . . / . . . . / . . . . / . . . ."
  first.click("Undo")
  expect rack_of(first) == "1 . . . / . . . . / . . . . / . . . ."
}

test "the last arrival's offer of an extra run asks before it erases one that's under way" {
  set_time_limit(120s)
  tab = open_page(is_still: true)
  book = logbook_with_extra(one_run, "x 1 2 . . . . . .")
  store_logbook(tab, Logbook { ..book, delivered: runs[1..].map(Run.id) })
  load(tab, "2 1 . / . 3 . / . . 4")
  wait(2s)
  tab.click("New 4 × 4")
  wait(2s)
  expect tab.is_visible(question)

  if each(true, false) {
    tab.click("Replace it")
    expect has_opened(tab, 4)
  } else {
    // A player who has said no can still change their mind, and is asked again.
    for button in ["Keep my run", "New 4 × 4", "Keep my run"] { tab.click(button) }
    wait(2s)
    tab.click(css("#timetable"))
    tab.click("Back to my extra run")
    expect rack_of(tab) == "x 1 2 / . . . / . . ."
  }
}

test "the timetable asks too, and Escape keeps both the extra run and the timetable" {
  tab = open_page()
  store_logbook(tab, logbook_with_extra(one_run, crossed))
  press_new(tab, 5)
  expect tab.is_visible(question)
  tab.press("escape")
  wait(2s)
  tab.click("Back to my extra run")
  expect rack_of(tab) == "x . . / . . . / . . ."
}

test "the button that keeps an extra run doesn't share its name with the one that keeps a guess" {
  set_time_limit(120s)
  tab = open_page()
  press_new(tab, 4)
  expect has_opened(tab, 4)
  load(tab, "x")
  press_new(tab, 5)
  expect tab.texts(css("dialog:not(.notice) button")) == ["Keep my run", "Replace it"]
  tab.click("Keep my run")
  wait(2s)
  tab.click("Close")
  expect rack_of(tab) == "x . . . / . . . . / . . . . / . . . ."
  expect tab.count(css("button", text: "Keep it")) == 1 and tab.is_visible("Keep it")
}

test "a run that's begun in another tab during the search is asked about" {
  set_time_limit(120s)
  first = open_page()
  press_new(first, 4)
  expect has_opened(first, 4)
  second = open_page()
  press_new(second, 6)
  second.hide()
  expect second.count(css(".space")) == 16
  place(first, 1, 0)
  second.show()
  expect becomes_true(10s, () => second.is_visible(question))

  if each(true, false) {
    second.click("Replace it")
    expect has_opened(second, 6)
  } else {
    second.click("Keep my run")
    wait(5s)
    expect second.count(css(".space")) == 16 and second.count(css(`[aria-busy="true"]`)) == 0
    for tab in [first, second] {
      tab.reload()
      expect rack_of(tab) == "1 . . . / . . . . / . . . . / . . . ."
    }
  }
}

test "one tab is asked nothing about an untouched run, and just once about a begun one" {
  set_time_limit(120s)
  tab = open_page()
  for side in [4, 5] {
    press_new(tab, side)
    expect has_opened(tab, side)
  }

  load(tab, "x")
  press_new(tab, 6)
  tab.click("Replace it")
  expect has_opened(tab, 6)
}

test "a guess on an empty rack begins an extra run, and keeping it leaves the run untouched" {
  set_time_limit(120s)
  tab = open_page()
  press_new(tab, 4)
  expect has_opened(tab, 4)
  tab.click("Try a guess")
  press_new(tab, 5)
  expect tab.is_visible(question)
  for button in ["Keep my run", "Close"] { tab.click(button) }
  expect guesses_of(tab) == 1
  tab.click("Keep it")
  press_new(tab, 5)
  expect has_opened(tab, 5)
}

test "a yes covers more work on that run, but not another run that's under way" {
  set_time_limit(120s)
  (extra, rack, is_asked_again) = each(
    (one_run, "x x . . . . . . .", false),
    (another_run, crossed, true),
    (another_run, ". . . . . . . . .", false),
    (another_run, another_run, false),
  )
  tab = open_page()
  store_logbook(tab, logbook_with_extra(one_run, crossed))
  press_new(tab, 6)

  // The other tab acts while the question is up, or else during the search.
  is_early = each(true, false)
  if is_early { store_logbook(tab, logbook_with_extra(extra, rack)) }
  tab.click("Replace it")
  expect tab.count(css(".space")) == 9
  if not is_early { store_logbook(tab, logbook_with_extra(extra, rack)) }
  if is_asked_again {
    expect becomes_true(10s, () => tab.is_visible(question))
    wait(1s)
    tab.click("Replace it")
  }

  expect has_opened(tab, 6)
}

test "a move that this tab hasn't heard of is asked about too" {
  set_time_limit(120s)
  tab = open_page()
  store_logbook(tab, logbook_with_extra(one_run, crossed), is_heard: false)
  press_new(tab, 4)
  expect becomes_true(10s, () => tab.is_visible(question))
  for button in ["Keep my run", "Back to my extra run"] { tab.click(button) }
  expect rack_of(tab) == "x . . / . . . / . . ."
}

test "with storage full, the question goes by the rack that the player sees" {
  set_time_limit(120s)
  is_begun = each(true, false)
  tab = open_page()
  store_logbook(tab, logbook_with_extra(one_run, if is_begun { "" } else { crossed }))
  for target in [css("#timetable"), "Back to my extra run"] { tab.click(target) }
  tab.set_storage_full(true)
  load(tab, "x")
  press_new(tab, 4)
  if is_begun { tab.click("Replace it") }
  expect has_opened(tab, 4)
}
