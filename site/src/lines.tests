// What the page says of each row and column.
import test_tabs { css }
import ./player { choose_run, figures, load, open_page, place, space, turn_of, verdicts_of }

with test_tabs

test "the tags give the marks, and the plate gives the load" {
  tab = open_page()
  expect figures(tab, ".row-tags .tag") == ["1 1/3", "2", "3"]
  expect figures(tab, ".column-tags .tag") == ["1", "1 3/4", "3"]
  expect tab.is_visible("4 wheels · 10 kg")
}

test "a line turns impossible when the wheel that it needs goes elsewhere" {
  tab = open_page()
  expect verdicts_of(tab) == "ppp ppp"
  place(tab, 1, 1)
  expect verdicts_of(tab) == "ppp ppp"

  // Row 1 needed the 2 beside its 1.
  place(tab, 2, 8)
  expect verdicts_of(tab) == "ipb ppb"
  tab.click("Take back the 2 kg wheel")
  tab.click(space(0))
  expect verdicts_of(tab) == "!pp !pp"
}

test "the selected line tips toward its heavy end, and levels at its mark" {
  tab = open_page()
  place(tab, 1, 1)
  expect turn_of(tab, ".tipped") > 1.0
  place(tab, 2, 0)
  expect turn_of(tab, ".tipped") == 0.0
  tab.click(css("#tag-column-2"))
  expect tab.texts(css(".tipped .cheese")) == ["1"] and turn_of(tab, ".tipped") < -1.0
}

test "the selection follows the moves, and keeps to columns once one is picked" {
  tab = open_page()
  load(tab, ". . . / . . 4")
  expect tab.attribute(css(`.tag[aria-pressed="true"]`), "id") == "tag-row-2"
  tab.click(css("#tag-column-2"))
  place(tab, 2, 6)
  expect tab.attribute(css(`.tag[aria-pressed="true"]`), "id") == "tag-column-1"
}

test "the seesaw shows a row's distances, pulls and tilt" {
  tab = open_page()
  load(tab, "4 1 2")
  expect figures(tab, ".seesaw h2") == ["Row 1 must balance at 1 1/3"]
  expect figures(tab, ".distances li") == ["1/3", "2/3", "5/3"]
  expect figures(tab, ".sum") == ["4 × 1/3 = 4/3", "1 × 2/3 + 2 × 5/3 = 12/3"]
  expect tab.texts(css(".plank .cheese")) == ["4", "1", "2"] and tab.is_visible("7 kg on it")
  expect tab.attribute(css(".pivot"), "transform") == "translate(138.9)"
  expect tab.has_text(css(".is-lower"), "1 ×") and turn_of(tab, ".plank") > 2.0
}

test "a column lies on the seesaw with its top at the left" {
  tab = open_page()
  load(tab, ". 3 . / . 4 .")
  tab.click(css("#tag-column-2"))
  expect figures(tab, ".seesaw h2") == ["Column 2 must balance at 1 3/4"]
  expect figures(tab, ".sum") == ["3 × 3/4 = 9/4", "4 × 1/4 = 4/4"]
  expect turn_of(tab, ".plank") < -2.0

  // The 1 at the bottom adds the 5/4 that's missing.
  expect tab.is_visible("The wheels on the dock could still balance it.")
  tab.click(space(7))
  expect tab.is_visible("To balance, it needs a space that you've crossed out.")
  place(tab, 1, 7)
  expect tab.is_visible("Balanced, exactly on its mark.") and turn_of(tab, ".plank") == 0.0
  place(tab, 2, 7)
  expect tab.is_visible("Impossible: no placement of the remaining wheels brings it to its mark.")
}

test "the positions, the ends and the pivots are labeled and drawn where they belong" {
  tab = open_page()
  place(tab, 3, 4)
  expect tab.texts(css(".positions span")) == ["1", "2", "3", "1", "2", "3"]
  expect tab.texts(css(".pulls small")).map(text => text.lower_ascii())
    == ["left pull", "right pull"]
  tab.click(css("#tag-column-2"))
  expect tab.texts(css(".pulls small")).map(text => text.lower_ascii())
    == ["top pull", "bottom pull"]

  // The plank is 500 long, so its middle space is at 250, and a mark of 1 3/4 is at 208.3.
  expect (tab.attribute(css(".plank > g:has(.cheese)"), "transform") else "").starts_with(
    "translate(250"
  )
  expect (tab.attribute(css(".plank"), "style") else "").contains("transform-origin: 208.3")
  expect (tab.attribute(css(".tipped"), "style") else "").contains("transform-origin: 120px 125px")
}

test "the marks, the verdicts and the working all follow to the largest run" {
  tab = open_page()
  load(tab, "2 1")
  choose_run(tab, 12)
  expect figures(tab, ".row-tags .tag") == ["4 2/5", "3 5/13", "3 6/17", "2 9/11", "1", "6"]
  expect figures(tab, ".column-tags .tag") == ["3 3/5", "4", "3 1/17", "1 5/11", "2 3/7", "6"]
  expect verdicts_of(tab) == "pppppp pppppp"

  // Row 3's mark is 57/17.
  place(tab, 7, 12)
  place(tab, 10, 16)
  expect figures(tab, ".distances li") == ["40/17", "23/17", "6/17", "11/17", "28/17", "45/17"]
  expect figures(tab, ".sum") == ["7 × 40/17 = 280/17", "10 × 28/17 = 280/17"]
  expect verdicts_of(tab) == "ppbppp pppppp" and turn_of(tab, ".plank") == 0.0
  place(tab, 1, 14)
  expect figures(tab, ".sum") == ["7 × 40/17 + 1 × 6/17 = 286/17", "10 × 28/17 = 280/17"]
  expect turn_of(tab, ".plank") < -2.0 and turn_of(tab, ".tipped") < -0.8
}
