// The numbers and tags along the rack's edges, in small windows.
import test_tabs { BoundingBox, BrowserTab, css, open_blank_tab }
import ./layout { bottom, right }
import ./player { choose_run, figures, place, space }

with test_tabs

fn open_in_window(run: Int, width: Int, height: Int) -> BrowserTab {
  tab = open_blank_tab()
  tab.set_reduced_motion(true)
  tab.visit("/")
  choose_run(tab, run)
  tab.resize(width, height)
  tab
}

fn is_level(one: BoundingBox, other: BoundingBox) -> Bool {
  (one.y + bottom(one) - other.y - bottom(other)).abs() / 2.0 < 1.0
}

fn is_plumb(one: BoundingBox, other: BoundingBox) -> Bool {
  (one.x + right(one) - other.x - right(other)).abs() / 2.0 < 1.0
}

fn is_within(inner: BoundingBox, outer: BoundingBox) -> Bool {
  outer.x <= inner.x
    and right(inner) <= right(outer)
    and outer.y <= inner.y
    and bottom(inner) <= bottom(outer)
}

// What a player reads to the left and the right of a space.
fn beside(tab: BrowserTab, spot: Int) -> List<Text> {
  selector = ".row-positions span, .row-tags .tag"
  (boxes, frame) = (tab.bounding_boxes(css(selector)), tab.bounding_box(space(spot)))
  var read = List<Text>()
  for index, figure in figures(tab, selector) {
    if is_level(boxes[index], frame) { read.push(figure) }
  }

  read
}

test "in a narrow window, a wheel has its own row's number and tag beside it" {
  set_time_limit(120s)
  (width, height) = each((260, 533), (280, 653), (195, 400))
  tab = open_in_window(12, width, height)
  place(tab, 3, 24)
  expect beside(tab, 24) == ["5", "1"]
  expect is_level(tab.bounding_box(css(".is-balanced .seal")), tab.bounding_box(space(24)))
  expect beside(tab, 18) == ["4", "2 9/11"] and beside(tab, 30) == ["6", "6"]

  expect figures(tab, "#tag-column-3, #tag-column-4") == ["3 1/17", "1 5/11"]
  (tag, marks) =
    (tab.bounding_box(css("#tag-column-3")), tab.bounding_boxes(css(".column-tags .mixed")))
  expect is_plumb(tag, tab.bounding_box(space(2)))
  expect is_within(marks[2], tag) and not marks[2].overlaps(marks[3])
}

test "in the narrowest window, the tag that's level with the last row selects that row" {
  tab = open_in_window(7, 195, 400)
  expect [0, 4, 8, 12].map(spot => beside(tab, spot).join(": "))
    == ["1: 1 10/11", "2: 2 3/8", "3: 3 4/5", "4: 2"]
  tab.click(css(".row-tags .tag", text: "2"))
  expect tab.texts(css(".readout h2")) == ["Row 4"]
}
