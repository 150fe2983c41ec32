// Where things are on the screen, as Chromium lays them out. The phones get run 12, which has the
// largest rack and the most wheels.
import test_tabs { BrowserTab, css }
import ./boxes { bottom, is_in_window, is_within, right }
import ./player {
  center_of, figures, logbook_with_finished, note, open_page, place, rack_of, space,
}
import ./rules/timetable { runs }

with test_tabs

fn expect_triangles_in_place(tab: BrowserTab, marks: [F64]) {
  triangles = tab.bounding_boxes(css("#rack .mark.axis-column"))
  numbers = tab.bounding_boxes(css("#rack .label"))
  tops = tab.bounding_boxes(css(".space"))
  expect triangles.size == marks.size
  for index, triangle in triangles {
    top = tops[index]
    expect top.x <= triangle.x and right(triangle) <= right(top)
    position = (triangle.y + triangle.height / 2.0 - top.y) / top.height + 0.5
    expect (position - marks[index]).abs() < 0.005
    expect not numbers.any(number => number.overlaps(triangle))
  }
}

test "a column's triangle is within it, at its mark and off the numbers, whichever line tips" {
  set_time_limit(120s)
  tab = open_page(saved: logbook_with_finished(12), is_still: true)

  // A finished load is level. Trading the 6 for the 10 tips their rows and their columns.
  if each(false, true) { tab.press_in(space(3), "0") }
  for axis in ["row", "column"] {
    for number in 1..=6 {
      tab.click(css("#tag-{axis}-{number}"))
      expect_triangles_in_place(tab, [3.6, 4.0, 52.0 / 17.0, 16.0 / 11.0, 17.0 / 7.0, 6.0])
    }
  }
}

test "the triangles are in place on a rack of each smaller size" {
  number = each(3, 7, 10)
  marks = runs[number - 1].plan.column_marks.map(mark => mark.approximate())
  tab = open_page(saved: logbook_with_finished(number), is_still: true)
  expect_triangles_in_place(tab, marks)
}

// The page is at its top, and there are this many matches, all in the window and clear of each
// other.
fn expect_in_view(tab: BrowserTab, selector: Str, count: Int, width: Int, height: Int) {
  expect tab.bounding_box(css(".page")).y == 0.0 and not tab.overflows_horizontally(css("html"))
  boxes = tab.bounding_boxes(css(selector))
  expect boxes.size == count
  for index, box in boxes {
    expect is_in_window(box, width, height)
    expect not boxes[..index].any(other => other.overlaps(box))
  }
}

test "a phone has the selected line's answer in view, with the rack, the dock and the tools" {
  tab = open_page(run: 12, window: (390, 800), has_touch: each(false, true), is_still: true)
  place(tab, 6, 3)
  place(tab, 4, 4)
  tab.click(css("#tag-row-1"))
  expect figures(tab, ".readout :is(h2, .verdict, strong)") == ["Row 1", "Balanced", "12/5", "12/5"]
  expect_in_view(tab, "#rack, .tag, .dock, .readout, .tools", 16, 390, 800)

  // A hint doesn't come between them.
  readout = tab.bounding_box(css(".readout"))
  tab.click("Hint")
  tab.scroll_by(css(".tools"), 0.0, -2000.0)
  expect tab.is_visible("Look at row 5") and tab.bounding_box(css(".readout")) == readout
}

test "the readout gives each verdict, and each pull at its own end, and keeps its height" {
  tab = open_page(run: 12, window: (each(320, 390), 800), has_touch: true, is_still: true)
  height = tab.bounding_box(css(".readout")).height
  tab.click(css("#tag-column-4"))

  // The mark is at 16/11, so the first three spaces are 5, 6 and 17 elevenths from it.
  for (spot, key, verdict, top, foot) in [
    (3, "6", "Could still balance", "30/11", "0"),
    (9, "x", "Blocked by a cross", "30/11", "0"),
    (15, "2", "Impossible", "30/11", "34/11"),
  ] {
    tab.press_in(space(spot), key)
    expect tab.texts(css(".readout :is(h2, .verdict)")) == ["Column 4", verdict]
    expect figures(tab, ".pull").map(text => text.lower_ascii())
      == ["top pull {top}", "bottom pull {foot}"]
    expect tab.bounding_box(css(".readout")).height == height
  }

  expect figures(tab, ".pull.is-lower strong") == ["34/11"]
}

test "a wide window has the seesaw beside the rack, and no readout" {
  tab = open_page()
  expect tab.is_visible(css(".seesaw")) and not tab.is_visible(css(".readout"))
}

const layouts: Str = embed "../layouts.css"
const app_sheet: [u8] = embed "app.css"
const view_files = embed "views/"

test "each media query on the window's size is one that layouts.css lists, under that name" {
  listed = layouts.lines().map(line => line.words().list().join(" "))
  var sheets: List<Text> = [layouts, app_sheet.utf8_lossy()]
  for (name, bytes) in view_files {
    if name.ends_with(".css") { sheets.push(bytes.utf8_lossy()) }
  }

  for sheet in sheets {
    lines = sheet.lines()
    for index, line in lines {
      query = line.strip_prefix("@media ") else continue
      if not query.contains("width") and not query.contains("height") { continue }
      name = lines[index - 1].replace("/* ", "").cut(':').0
      expect listed.has("{name}: {query.replace(" and (pointer: coarse)", "").replace(" \{", "")}")
    }
  }
}

test "on each side of a change of layout, the rack has its size, and the right parts show" {
  set_time_limit(120s)
  tab = open_page(run: 12, is_still: true)
  for (width, height, rack, has_readout, has_hanger) in [
    (390, 800, 286.0, true, true),
    (844, 390, 278.0, true, false),
    (296, 600, 192.0, true, true),
    (543, 495, 272.0, true, true),
    (544, 495, 192.0, true, false),
    (544, 496, 272.0, true, true),
    (991, 800, 400.0, true, true),
    (992, 800, 352.0, false, true),
    (992, 495, 383.0, true, false),
    (992, 496, 272.0, false, true),
  ] {
    tab.resize(width, height)
    expect tab.bounding_box(css("#rack")).width == rack
    expect tab.is_visible(css(".readout")) == has_readout
    expect tab.is_visible(css(".hanger")) == has_hanger
  }
}

test "a phone on its side has every space, tag and place in view, and large enough for a finger" {
  set_time_limit(120s)
  is_touch = each(false, true)
  tab = open_page(run: 12, window: (844, 390), has_touch: is_touch, is_still: true)
  place(tab, 6, 3)
  place(tab, 4, 4)
  expect_in_view(tab, ".space, .tag, .place", 36 + 12 + 10, 844, 390)
  expect tab.bounding_boxes(css(".space, .tag, .place"))
    .all(box => box.width >= 44.0 and box.height >= 44.0)

  if is_touch {
    tab.finger_down("1 kg wheel", 20.0, 20.0)
    tab.finger_move(space(35), 20.0, 20.0)
    tab.finger_up()
  } else {
    tab.drag("1 kg wheel", space(35))
  }

  expect rack_of(tab) == ". . . 6 4 . / " + ". . . . . . / ".repeat(4) + ". . . . . 1"

  // A wheel that's picked rises from its place, but not over another.
  tab.click("7 kg wheel")
  expect_in_view(tab, ".space, .tag, .place", 36 + 12 + 10, 844, 390)
}

test "other phones on their sides have the rack and the dock in view too" {
  (width, height) = each((568, 320), (667, 375), (1000, 450))
  tab = open_page(run: 12, window: (width, height), has_touch: true, is_still: true)
  expect_in_view(tab, ".space, .tag, .place, #timetable", 36 + 12 + 10 + 1, width, height)
}

test "on a phone that's on its side, the rack stays put when a hint is scrolled to" {
  tab = open_page(run: 12, window: (844, 390), has_touch: true, is_still: true)
  rack = tab.bounding_box(css("#rack"))
  for button in ["Hint", "Show me"] { tab.click(button) }
  expect tab.bounding_box(css(".page")).y < 0.0 and tab.bounding_box(css("#rack")) == rack
  expect bottom(tab.bounding_box("Fill it in")) <= 390.0
}

test "a phone has the pencil and the guess buttons in view, and ten notes clear of the triangles" {
  set_time_limit(120s)
  (width, height) = each((390, 800), (844, 390))
  tab = open_page(run: 12, window: (width, height), has_touch: true, is_still: true)

  // Between them, these have a triangle above, one below, and one at each height on the left.
  spots = [9, 10, 14]
  for spot in spots { note(tab, spot, List.filled_by(10, index => index + 1)) }
  tab.click("Try a guess")
  expect_in_view(tab, ".note, .tag, .dock, .readout, .tools button, .guesses", 54, width, height)
  expect tab.bounding_boxes(css(".trials button"))
    .all(box => box.width >= 44.0 and box.height >= 44.0)
  expect_in_view(tab, "#rack, .tools", 2, width, height)
  triangles = tab.bounding_boxes(css("#rack .mark"))
  for spot in spots {
    frame = tab.bounding_box(space(spot))
    for box in tab.bounding_boxes(css("#space-{spot} .note")) {
      expect is_within(box, frame)
      expect box.height >= 11.0 and not triangles.any(triangle => triangle.overlaps(box))
    }
  }

  // Each number fits its box, so that 9 and 10 don't run together.
  for weight in 1..=10 {
    expect not tab.overflows_horizontally(css("#space-9 .note:nth-child({weight})"))
  }
}

test "a phone scrolls down to where the line balances now, and has the rest in view as before" {
  set_time_limit(120s)
  (width, height) = each((390, 800), (844, 390))
  tab = open_page(run: 12, window: (width, height), has_touch: each(false, true), is_still: true)
  place(tab, 6, 3)
  expect_in_view(tab, "#rack, .tag, .dock, .readout, .trials button", 19, width, height)

  tab.scroll_by(css(".tools"), 0.0, bottom(tab.bounding_box(css(".balances-now"))) - 300.0)
  box = tab.bounding_box(css(".balances-now"))
  expect center_of(tab) == "Balances now at 4.00, which is 0.40 left of its mark."
  expect is_in_window(box, width, height)
  expect not box.overlaps(tab.bounding_box(css(".tram")))
  for part in ["html", ".balances-now"] { expect not tab.overflows_horizontally(css(part)) }
}
