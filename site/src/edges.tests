// The numbers and tags along the rack's edges, in small windows.
import random
import test_tabs { BoundingBox, BrowserTab, css }
import ./boxes { bottom, is_level, is_plumb, is_within, right }
import ./player { figures, logbook_with_finished, open_page, place, space }

with test_tabs

// What a player reads to the left and the right of a space.
fn beside(tab: BrowserTab, spot: Int) -> List<Text> {
  selector = ".row-positions span, .row-tags .tag"
  (boxes, frame) = (tab.bounding_boxes(css(selector)), tab.bounding_box(space(spot)))
  var read = List<Text>()
  for index, figure in figures(tab, selector) {
    if is_level(boxes[index], frame) { read.push(figure) }
  }

  read
}

test "in a narrow window, a wheel has its own row's number and tag beside it" {
  set_time_limit(120s)
  (width, height) = each((260, 533), (280, 653), (195, 400))
  tab = open_page(run: 12, window: (width, height), is_still: true)
  place(tab, 3, 24)
  expect beside(tab, 24) == ["5", "1"]
  expect is_level(tab.bounding_box(css(".is-balanced .seal")), tab.bounding_box(space(24)))
  expect beside(tab, 18) == ["4", "2 9/11"] and beside(tab, 30) == ["6", "6"]

  expect figures(tab, "#tag-column-3, #tag-column-4") == ["3 1/17", "1 5/11"]
  (tag, marks) =
    (tab.bounding_box(css("#tag-column-3")), tab.bounding_boxes(css(".column-tags .mixed")))
  expect is_plumb(tag, tab.bounding_box(space(2)))
  expect is_within(marks[2], tag) and not marks[2].overlaps(marks[3])
}

test "in the narrowest window, the tag that's level with the last row selects that row" {
  tab = open_page(run: 7, window: (195, 400), is_still: true)
  expect [0, 4, 8, 12].map(spot => beside(tab, spot).join(": "))
    == ["1: 1 10/11", "2: 2 3/8", "3: 3 4/5", "4: 2"]
  tab.click(css(".row-tags .tag", text: "2"))
  expect tab.texts(css(".readout h2")) == ["Row 4"]
}

// A seal is round, so only its box grows when its tag tilts.
fn upright_seal(box: BoundingBox) -> BoundingBox {
  growth = (box.width - 20.0) / 2.0
  BoundingBox { x: box.x + growth, y: box.y + growth, width: 20.0, height: 20.0 }
}

fn expect_edges_in_line(tab: BrowserTab, side: Int) {
  spaces = tab.bounding_boxes(css(".space"))
  (numbers, tags) = (tab.bounding_boxes(css(".positions span")), tab.bounding_boxes(css(".tag")))
  for index in 0..side {
    // The rows come first, and a line meets the diagonal at this space.
    own = spaces[index * side + index]
    expect is_level(numbers[index], own) and is_level(tags[index], own)
    expect is_plumb(numbers[side + index], own) and is_plumb(tags[side + index], own)
  }

  covers = tab.bounding_boxes(css(".tag .mixed, .positions span, #rack"))
    + tab.bounding_boxes(css(".seal")).map(upright_seal)
  for index, mark in tab.bounding_boxes(css(".tag .mixed")) {
    expect is_within(mark, tags[index]) and mark.height >= 22.0
    expect covers.filter(other => other.overlaps(mark)) == [mark]
  }
}

// The page scrolls sideways only if the tram is wider than the window, and then to both its ends.
fn expect_tram_in_reach(tab: BrowserTab, width: Int) {
  is_too_wide = tab.bounding_box(css(".tram")).width.round() > F64(width)
  expect tab.overflows_horizontally(css("html")) == is_too_wide
  if is_too_wide { tab.scroll_by(css("#rack"), 1000.0, 0.0) }
  expect tab.bounding_boxes(css(".tag, .seal, header button")).all(box => right(box) <= F64(width))
  if is_too_wide { tab.scroll_by(css("#rack"), -1000.0, 0.0) }
  expect tab.bounding_boxes(css(".positions span")).all(box => box.x >= 0.0)
}

test "in any window from 195 px wide, each number and tag is at its own line, and can be read" {
  set_time_limit(4m)
  (run, side) = each((3, 3), (7, 4), (10, 5), (12, 6))

  // Every line of a finished load has a seal. Trading two wheels tilts some tags too.
  tab = open_page(saved: logbook_with_finished(run), is_still: true)
  tab.press_in(space(side), "5")
  expect tab.count(css(".tag.is-impossible")) > 0

  // These are on both sides of each change of layout. Most of the drawn ones are small.
  var windows = List<(Int, Int)>(), rng = random.new(run)
  for width in [195, 260, 543, 544, 991, 992] {
    for height in [195, 495, 496] { windows.push((width, height)) }
  }

  for reach in [50, 100, 150, 200, 400, 800, 1600] {
    for _ in 0..2 {
      windows.push((195 + rng.below(reach), 150 + rng.below(reach)))
    }
  }

  for (width, height) in windows {
    tab.resize(width, height)
    expect_edges_in_line(tab, side)
    expect_tram_in_reach(tab, width)
  }
}

test "a tram that's taller than a window on its side scrolls until the columns' tags show" {
  tab = open_page(run: 12, window: (563, 195), is_still: true)
  tab.scroll_by(css(".dock"), 0.0, 120.0)
  expect tab.bounding_boxes(css(".column-tags .tag"))
    .all(box => 0.0 <= box.y and bottom(box) <= 195.0)
}
