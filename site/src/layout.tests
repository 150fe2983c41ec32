// Where things are on the screen, as Chromium lays them out.
import json
import test_tabs { BoundingBox, BrowserTab, css, open_tab }
import ./player { space }
import ./rules/attempt { Attempt }
import ./rules/logbook { Logbook }
import ./rules/timetable { runs }

with test_tabs

fn right(box: BoundingBox) -> F64 { box.x + box.width }
fn bottom(box: BoundingBox) -> F64 { box.y + box.height }

// Opens a run with its load finished, and with every line already at rest.
fn open_finished(number: Int) -> BrowserTab {
  tab = open_tab("/")
  tab.set_reduced_motion(true)
  var book = Logbook {}
  book.record(Attempt(runs[number - 1], runs[number - 1].answer))
  tab.store(:local, "logbook", json.encode(book))
  tab.reload()
  tab
}

fn expect_triangles_in_place(tab: BrowserTab, marks: [F64]) {
  triangles = tab.bounding_boxes(css("#rack .mark.axis-column"))
  numbers = tab.bounding_boxes(css("#rack .label"))
  tops = tab.bounding_boxes(css(".space"))
  expect triangles.size == marks.size
  for index, triangle in triangles {
    top = tops[index]
    expect top.x <= triangle.x and right(triangle) <= right(top)
    position = (triangle.y + triangle.height / 2.0 - top.y) / top.height + 0.5
    expect (position - marks[index]).abs() < 0.005
    expect not numbers.any(number => number.overlaps(triangle))
  }
}

test "a column's triangle is within it, at its mark and off the numbers, whichever line tips" {
  set_time_limit(120s)
  tab = open_finished(12)

  // A finished load is level. Trading the 6 for the 10 tips their rows and their columns.
  if each(false, true) { tab.press_in(space(3), "0") }
  for axis in ["row", "column"] {
    for number in 1..=6 {
      tab.click(css("#tag-{axis}-{number}"))
      expect_triangles_in_place(tab, [3.6, 4.0, 52.0 / 17.0, 16.0 / 11.0, 17.0 / 7.0, 6.0])
    }
  }
}

test "the triangles are in place on a rack of each smaller size" {
  number = each(3, 7, 10)
  marks = runs[number - 1].plan.column_marks.map(mark => mark.approximate())
  expect_triangles_in_place(open_finished(number), marks)
}
