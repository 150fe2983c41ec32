import test_tabs { css }
import ./boxes { is_in_window }
import ./player { figures, load, open_page, place, rack_of, space }

with test_tabs

test "a wheel is picked from the dock and put in a space" {
  tab = open_page()
  tab.click("3 kg wheel")
  expect tab.is_visible("Now pick a space for the 3 kg wheel.")
  tab.click(space(5))
  expect rack_of(tab) == ". . . / . . 3 / . . ."
  expect tab.attribute(css("#rack .shelved", text: "3"), "transform") == "translate(250 184)"
  expect tab.texts(css(".place:not(.is-loaded)")) == ["1", "2", "4"]
}

test "picking a wheel twice puts it down, and a press then makes or clears a cross" {
  tab = open_page()
  tab.click("3 kg wheel")
  tab.click("3 kg wheel")
  tab.click(space(1))
  expect rack_of(tab) == ". x . / . . . / . . ." and tab.count(css("#rack .cross")) == 1
  tab.click(space(1))
  expect rack_of(tab) == ". . . / . . . / . . ."
}

test "a wheel in the rack can stay, move, trade places or go back" {
  tab = open_page()
  load(tab, "1 2 x")
  for spot in [0, 0, 0, 2] { tab.click(space(spot)) }
  expect rack_of(tab) == ". 2 1 / . . . / . . ."
  for spot in [1, 2] { tab.click(space(spot)) }
  expect rack_of(tab) == ". 1 2 / . . . / . . ."
  place(tab, 4, 1)
  tab.click("Take back the 2 kg wheel")
  expect rack_of(tab) == ". 4 . / . . . / . . ."
  expect tab.texts(css(".place:not(.is-loaded)")) == ["1", "2", "3"]
}

test "each mark is drawn at its position" {
  tab = open_page()

  // Row 1 balances at 1 1/3, and column 2 at 1 3/4.
  expect tab.count(css(`#rack .mark[transform="translate(83.3 86.0) rotate(0)"]`)) == 1
  expect tab.count(css(`#rack .mark[transform="translate(120.0 125.0) rotate(90)"]`)) == 1
}

test "a full rack that doesn't balance isn't finished" {
  tab = open_page()
  load(tab, "2 1 . / . 4 . / . . 3")
  expect tab.is_visible("Every wheel is in, but not every line balances.")
  for spot in [4, 8] { tab.click(space(spot)) }
  expect tab.is_visible("Loaded to plan. Every line balances.")
}

test "crossing the rest and emptying the rack are one step each, to undo and redo" {
  tab = open_page()
  expect tab.is_disabled("Undo") and tab.is_disabled("Empty the rack")
  place(tab, 3, 4)
  tab.click(css("#tag-column-2"))
  tab.click("Cross the rest")
  expect rack_of(tab) == ". x . / . 3 . / . x ." and tab.is_disabled("Cross the rest")
  tab.click("Empty the rack")
  expect rack_of(tab) == ". . . / . . . / . . ."
  tab.click("Undo")
  tab.click("Undo")
  expect rack_of(tab) == ". . . / . 3 . / . . ."
  tab.click("Redo")
  expect rack_of(tab) == ". x . / . 3 . / . x ."
}

test "a wheel that's put back where it was makes no step" {
  tab = open_page()
  place(tab, 3, 4)
  tab.double_click(space(4))
  tab.click("Undo")
  expect rack_of(tab) == ". . . / . . . / . . ."
}

test "the keys move, place, cross out, weigh and undo" {
  tab = open_page()
  tab.focus(space(0))

  // The arrows stop at the edges, and this load has no 9.
  for key in ["left", "up", "2", "right", "9", "right", "right", "x", "down", "4", "c"] {
    tab.press(key)
  }

  expect rack_of(tab) == "2 . x / . . 4 / . . ." and tab.has_text(css(".seesaw h2"), "Column 3")
  tab.press("r")
  expect tab.has_text(css(".seesaw h2"), "Row 2")
  tab.press("backspace")
  expect rack_of(tab) == "2 . x / . . . / . . ."
  tab.press("ctrl+z")
  expect rack_of(tab) == "2 . x / . . 4 / . . ."
}

test "Escape lets go of a wheel" {
  tab = open_page()
  tab.click("3 kg wheel")
  tab.press("escape")
  tab.click(space(0))
  expect rack_of(tab) == "x . . / . . . / . . ."
}

test "the help has an example that balances" {
  tab = open_page()
  tab.click("How to play")
  expect figures(tab, "dialog .sum") == ["1 × 4/3 = 4/3", "2 × 2/3 = 4/3"]
  tab.click("Close")
  expect tab.count(css("dialog")) == 0
}

test "the help explains notes and guesses, and lists the pencil's key" {
  tab = open_page()
  tab.click("How to play")
  tab.click(css("dialog summary"))
  for words in [
    "Pencil notes.",
    "Try a guess",
    "Go back",
    "Keep it",
    "Switch the pencil on or off",
  ] {
    expect tab.has_text(css("dialog"), words)
  }
}

test "the help explains where a line balances now, and how a near miss reads" {
  tab = open_page()
  tab.click("How to play")
  for words in ["Where it balances now.", "two decimal places", "0.005 reads “less than 0.01”"] {
    expect tab.has_text(css("dialog"), words)
  }
}

test "the largest rack and its dock fit a phone and a laptop" {
  (width, height) = each((360, 700), (1000, 700), (1280, 800))
  tab = open_page(run: 12, window: (width, height))
  for part in [".cabin", ".dock"] {
    box = tab.bounding_box(css(part))
    expect is_in_window(box, width, height)
    expect not box.overlaps(tab.bounding_box(css(".seesaw")))
  }
}

test "random play never breaks the page" {
  set_time_limit(120s)
  open_page().run_random_steps(80)
}
