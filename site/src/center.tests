// The seesaw's sentence on where the selected line balances now.
import test_tabs { css, wait }
import ./player { center_of, load, note, open_page, place, space }

with test_tabs

const nothing = "Nothing on it to balance yet."

test "a line with only a cross and a note has nothing to balance" {
  tab = open_page(run: 12)
  expect center_of(tab) == nothing
  load(tab, "x")
  note(tab, 3, [6])
  expect center_of(tab) == nothing
}

test "a row goes from left of its mark to right of it, and then onto it" {
  tab = open_page(run: 12)
  place(tab, 6, 3)
  expect center_of(tab) == "Balances now at 4.00, which is 0.40 left of its mark."
  place(tab, 4, 5)
  expect center_of(tab) == "Balances now at 4.80, which is 0.40 right of its mark."
  tab.drag(space(5), space(4))
  expect center_of(tab) == "Balances now at 4.40, on its mark."
}

test "a column is below or above its mark, and the sentence follows the selection" {
  tab = open_page(run: 3)
  load(tab, "1 . . / . . . / 4")
  tab.click(css("#tag-column-1"))
  expect center_of(tab) == "Balances now at 2.60, which is 0.23 below its mark."
  tab.click("Take back the 4 kg wheel")
  expect center_of(tab) == "Balances now at 1.00, which is 1.38 above its mark."
  tab.click(css("#tag-column-2"))
  expect center_of(tab) == nothing
}

test "swapping two wheels changes the sentence, and a cross doesn't" {
  tab = open_page(run: 3)
  load(tab, "3 5")
  expect center_of(tab) == "Balances now at 1.63, which is 0.23 left of its mark."
  for spot in [0, 1] { tab.click(space(spot)) }
  expect center_of(tab) == "Balances now at 1.38, which is 0.48 left of its mark."
  load(tab, ". . x")
  expect center_of(tab) == "Balances now at 1.38, which is 0.48 left of its mark."
}

test "the sentence follows a guess, going back, Undo and a reload" {
  short = "Balances now at 1.00, which is 0.86 left of its mark."
  level = "Balances now at 1.86, on its mark."
  tab = open_page(run: 3)
  place(tab, 1, 0)
  expect center_of(tab) == short
  tab.click("Try a guess")
  place(tab, 6, 1)
  expect center_of(tab) == level
  tab.click("Go back")
  expect center_of(tab) == short
  tab.click("Undo")
  expect center_of(tab) == level
  tab.reload()
  expect center_of(tab) == level
}

test "a line that misses by a hair isn't said to be on its mark" {
  tab = open_page(run: 12)

  // Row 3 then balances at 47/14, which is 1/238 past its mark.
  for (weight, spot) in [(9, 14), (5, 15)] { place(tab, weight, spot) }
  expect center_of(tab) == "Balances now at 3.36, which is less than 0.01 right of its mark."
  expect not tab.is_visible("Balanced, exactly on its mark.")
}

test "a column that misses by a hair has its own side" {
  tab = open_page(run: 10)
  for (weight, spot) in [(10, 3), (9, 8), (7, 13)] { place(tab, weight, spot) }
  tab.click(css("#tag-column-4"))
  expect center_of(tab) == "Balances now at 1.88, which is less than 0.01 above its mark."
}

test "a near miss, a miss of 2/221 and no miss each read differently" {
  (row, ending) = each(
    ("8 7", "1.47, which is less than 0.01 left of its mark."),
    ("7 6", "1.46, which is 0.01 left of its mark."),
    ("9 8", "1.47, on its mark."),
  )
  tab = open_page(run: 9)
  load(tab, row)
  expect center_of(tab) == "Balances now at {ending}"
}

test "the sentence follows another tab's move, and a hint that takes a wheel out" {
  tab = open_page(run: 3)
  place(open_page(), 5, 2)
  wait(1s)
  expect center_of(tab) == "Balances now at 3.00, which is 1.14 right of its mark."
  tab.click("Hint")
  expect not tab.has_text(css(".advice"), "Balances now")
  tab.click("Take it out")
  expect center_of(tab) == nothing
}
