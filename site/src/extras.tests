// Replacing the extra run while other tabs work on it.
import test_tabs { BrowserTab, becomes_true, css, wait }
import ./player { load, logbook_with_extra, open_page, place, rack_of, store_logbook }

with test_tabs

const question = "Replace your extra run?"

fn press_new(tab: BrowserTab, side: Int) {
  tab.click(css("#timetable"))
  tab.click("New {side} × {side}")
}

fn has_opened(tab: BrowserTab, side: Int) -> Bool {
  becomes_true(10s, () => tab.count(css(".space")) == side * side and tab.count(css("dialog")) == 0)
}

test "a run that's begun in another tab during the search is asked about" {
  set_time_limit(120s)
  first = open_page()
  press_new(first, 4)
  expect has_opened(first, 4)
  second = open_page()
  press_new(second, 6)
  second.hide()
  expect second.count(css(".space")) == 16
  place(first, 1, 0)
  second.show()
  expect becomes_true(10s, () => second.is_visible(question))

  if each(true, false) {
    second.click("Replace it")
    expect has_opened(second, 6)
  } else {
    second.click("Keep my run")
    wait(5s)
    expect second.count(css(".space")) == 16 and second.count(css(`[aria-busy="true"]`)) == 0
    for tab in [first, second] {
      tab.reload()
      expect rack_of(tab) == "1 . . . / . . . . / . . . . / . . . ."
    }
  }
}

test "one tab is asked nothing about an untouched run, and just once about a begun one" {
  set_time_limit(120s)
  tab = open_page()
  for side in [4, 5] {
    press_new(tab, side)
    expect has_opened(tab, side)
  }

  load(tab, "x")
  press_new(tab, 6)
  tab.click("Replace it")
  expect has_opened(tab, 6)
}

const one_run = ". 1 2 . 3 . 4 . ."
const another_run = "2 . 1 . 3 . 5 4 ."
const crossed = "x . . . . . . . ."

test "a yes covers more work on that run, but not another run that's under way" {
  set_time_limit(120s)
  (extra, rack, is_asked_again) = each(
    (one_run, "x x . . . . . . .", false),
    (another_run, crossed, true),
    (another_run, ". . . . . . . . .", false),
    (another_run, another_run, false),
  )
  tab = open_page()
  store_logbook(tab, logbook_with_extra(one_run, crossed))
  press_new(tab, 6)

  // The other tab acts while the question is up, or else during the search.
  is_early = each(true, false)
  if is_early { store_logbook(tab, logbook_with_extra(extra, rack)) }
  tab.click("Replace it")
  expect tab.count(css(".space")) == 9
  if not is_early { store_logbook(tab, logbook_with_extra(extra, rack)) }
  if is_asked_again {
    expect becomes_true(10s, () => tab.is_visible(question))
    wait(1s)
    tab.click("Replace it")
  }

  expect has_opened(tab, 6)
}

test "a move that this tab hasn't heard of is asked about too" {
  set_time_limit(120s)
  tab = open_page()
  store_logbook(tab, logbook_with_extra(one_run, crossed), is_heard: false)
  press_new(tab, 4)
  expect becomes_true(10s, () => tab.is_visible(question))
  for button in ["Keep my run", "Back to my extra run"] { tab.click(button) }
  expect rack_of(tab) == "x . . / . . . / . . ."
}

test "with storage full, the question goes by the rack that the player sees" {
  set_time_limit(120s)
  is_begun = each(true, false)
  tab = open_page()
  store_logbook(tab, logbook_with_extra(one_run, if is_begun { "" } else { crossed }))
  for target in [css("#timetable"), "Back to my extra run"] { tab.click(target) }
  tab.set_storage_full(true)
  load(tab, "x")
  press_new(tab, 4)
  if is_begun { tab.click("Replace it") }
  expect has_opened(tab, 4)
}
