// Replacing the extra run while other tabs work on it.
import test_tabs { BrowserTab, becomes_true, css, open_tab, wait }
import ./player { load, place, rack_of }

with test_tabs

const question = "Replace your extra run?"

fn press_new(tab: BrowserTab, side: Int) {
  tab.click(css("#timetable"))
  tab.click("New {side} × {side}")
}

fn has_opened(tab: BrowserTab, side: Int) -> Bool {
  becomes_true(10s, () => tab.count(css(".space")) == side * side and tab.count(css("dialog")) == 0)
}

test "a run that's begun in another tab during the search is asked about" {
  set_time_limit(120s)
  first = open_tab("/")
  press_new(first, 4)
  expect has_opened(first, 4)
  second = open_tab("/")
  press_new(second, 6)
  second.hide()
  expect second.count(css(".space")) == 16
  place(first, 1, 0)
  second.show()
  expect becomes_true(10s, () => second.is_visible(question))

  if each(true, false) {
    second.click("Replace it")
    expect has_opened(second, 6)
  } else {
    second.click("Keep my run")
    wait(5s)
    expect second.count(css(".space")) == 16 and second.count(css(`[aria-busy="true"]`)) == 0
    for tab in [first, second] {
      tab.reload()
      expect rack_of(tab) == "1 . . . / . . . . / . . . . / . . . ."
    }
  }
}

test "one tab is asked nothing about an untouched run, and just once about a begun one" {
  set_time_limit(120s)
  tab = open_tab("/")
  for side in [4, 5] {
    press_new(tab, side)
    expect has_opened(tab, side)
  }

  load(tab, "x")
  press_new(tab, 6)
  tab.click("Replace it")
  expect has_opened(tab, 6)
}
