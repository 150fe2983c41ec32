import test_tabs { css, wait }
import ./player {
  choose_run, figures, has_only_third_tip, load, logbook_with_extra, open_page, place, rack_of,
  space,
}
import ./rules/logbook { Logbook }

with test_tabs

test "a hint nudges, then shows its ways, and then fills in what they agree on" {
  tab = open_page(run: 2)
  load(tab, ". . . / x . . / x")
  tab.click("Hint")
  expect tab.is_visible("Look at row 2") and tab.has_text(css(".seesaw h2"), "Row 2")
  expect tab.texts(css(".advice p"))
    == ["The other rows leave it 3 kg of the 15. That gives 1 way to finish it."]
  expect tab.count(css(".strip")) == 0
  tab.click("Show me")
  expect tab.texts(css(".strip span")) == ["×", "3", "×"]
  expect tab.is_visible("So the 3 goes in space 2 and space 3 stays empty.")
  tab.click("Fill it in")
  expect rack_of(tab) == ". . . / x 3 x / x . ." and tab.is_visible("The conductor says")
  tab.click("Undo")
  expect rack_of(tab) == ". . . / x . . / x . ."
}

test "a hint stays while it's carried out by hand, and goes if what it rests on changes" {
  tab = open_page(run: 2)
  load(tab, ". . . / x . . / x")
  tab.click("Hint")
  place(tab, 3, 4)
  expect tab.is_visible("Look at row 2")
  match each("finish", "change", "leave") {
    "finish" => tab.click(space(5))
    "change" => tab.click(space(3))
    else => choose_run(tab, 1)
  }

  expect tab.is_visible("The conductor says")
}

test "a hint points out a mistake that no line shows yet" {
  tab = open_page()
  place(tab, 4, 0)
  tab.click("Hint")
  expect tab.is_visible("The 4 kg wheel in row 1, column 1 doesn't belong there.")
  tab.click("Take it out")
  expect rack_of(tab) == ". . . / . . . / . . ."
}

test "hints alone finish the hardest run" {
  set_time_limit(120s)
  tab = open_page(run: 12)
  while tab.is_enabled("Hint") {
    for button in ["Hint", "Show me", "Fill it in"] { tab.click(button) }
  }

  expect tab.count(css(".tag.is-balanced")) == 12
}

test "a hint lists every way, and says which line each of the others spoils" {
  tab = open_page(run: 12)
  for _ in 0..3 {
    for button in ["Hint", "Show me", "Fill it in"] { tab.click(button) }
  }

  tab.click("Hint")

  // The columns' denominators add up to 42, so one more 11 would fit into the 55 kg.
  expect tab.is_visible("Look at column 4")
  expect tab.has_text(
    css(".advice p"),
    "a multiple of 11 kg. The other columns leave it 11 or 22 kg of the 55.",
  )
  tab.click("Show me")

  // Each of these weighs 11 and has a moment of 16.
  expect tab.texts(css(".strip span")).chunks(6).map(way => way.join(" "))
    == ["6 5 × × × ×", "7 3 1 × × ×", "8 1 2 × × ×", "8 2 × 1 × ×"]
  expect tab.texts(css(".is-ruled-out small")) == List.filled(3, "spoils row 1")
  expect tab.has_text(
    css(".advice p"),
    "So the 6 goes in space 1, the 5 goes in space 2 and spaces 3 and 4 stay empty.",
  )
}

test "a hint with several ways left fills in only what they share" {
  tab = open_page(run: 3)
  for button in ["Hint", "Show me"] { tab.click(button) }
  expect tab.texts(css(".ways li")) == ["× 1 ×", "× 3 ×", "× 5 ×"]
  expect tab.is_visible("Whichever it is, spaces 1 and 3 stay empty.")
  tab.click("Fill it in")
  expect rack_of(tab) == ". . x / . . . / . . x"
}

test "a hint points out a wrong cross, and takes out nothing else" {
  tab = open_page()
  load(tab, "2 x x")
  tab.click("Hint")
  expect tab.is_visible("The cross in row 1, column 2 doesn't belong there.")
  tab.click("Take it out")
  expect rack_of(tab) == "2 . x / . . . / . . ."
}

test "a hint isn't filled in over a mistake that was made after it was given" {
  tab = open_page(run: 2)
  load(tab, ". . . / x . . / x")
  for button in ["Hint", "Show me"] { tab.click(button) }
  load(tab, "3 . . / . 5 .")

  // The hint stays, so that the player can try things out beside it.
  expect tab.is_visible("So the 3 goes in space 2 and space 3 stays empty.")
  tab.click("Fill it in")
  expect rack_of(tab) == "3 . . / x 5 . / x . ."
  expect tab.is_visible("The 3 kg wheel in row 1, column 1 doesn't belong there.")
}

test "a nudge gives the weights that its count of ways rests on" {
  tab = open_page(run: 3)
  tab.click("Hint")

  // The other two columns weigh multiples of 8 and of 2, so this one's weight is odd.
  expect tab.is_visible("Look at column 3")
  expect tab.texts(css(".advice p")) == [
    "The other columns leave it 1, 3, 5, 7, 9 or 11 kg of the 21. That gives 3 ways to finish it.",
  ]
}

test "a way isn't said to spoil a line that it finishes and balances" {
  book = logbook_with_extra("6 . . . 5 . 4 . . 7 2 . . 1 . 3", ". x x x . . . x . . . x x . . .")
  tab = open_page(saved: Logbook { ..book, current: book.extra })
  for button in ["Hint", "Show me"] { tab.click(button) }
  expect tab.is_visible("Look at column 1")

  // A lone 7 balances row 1. But with 9 kg each in rows 2 and 3, it leaves an odd 3 kg for row 4.
  expect figures(tab, ".row-tags .tag") == ["1", "1 8/9", "2 2/9", "3 1/2"]
  expect tab.texts(css(".ways li")) == ["6 5 × ×", "7 3 1 × spoils the rows' total"]
  expect tab.texts(css(".advice p"))[0].starts_with(
    "A way spoils the total if the rows could no longer weigh 28 kg between them. So the 6"
  )
}

test "a hint doesn't come back on a second try, and the next one begins with its nudge" {
  set_time_limit(120s)
  tab = open_page(run: 3, is_still: true)
  for button in ["Hint", "Show me"] { tab.click(button) }
  expect tab.is_visible("Look at column 3") and tab.count(css(".strip")) == 3
  load(tab, "1 6 x / 3 x 5 / 4 2 x")
  wait(2s)
  for button in ["See the rack", "Empty the rack"] { tab.click(button) }
  expect has_only_third_tip(tab)
  tab.click("Hint")
  expect tab.is_visible("Look at column 3") and tab.is_visible("Show me")
  expect tab.count(css(".strip")) == 0
}

test "a mistake that's made again isn't pointed out unasked" {
  tab = open_page(run: 3)
  place(tab, 5, 0)
  tab.click("Hint")
  expect tab.is_visible("The 5 kg wheel in row 1, column 1 doesn't belong there.")
  tab.click("Take back the 5 kg wheel")
  expect has_only_third_tip(tab)
  if each(true, false) { place(tab, 5, 0) } else { tab.click("Undo") }
  expect rack_of(tab) == "5 . . / . . . / . . ." and has_only_third_tip(tab)
}

test "a hint outlasts a wheel that's tried and taken back, but not a visit to another run" {
  tab = open_page(run: 3)
  tab.click("Hint")
  place(tab, 3, 0)
  expect tab.is_visible("Look at column 3")
  tab.click("Take back the 3 kg wheel")
  expect tab.is_visible("Look at column 3")
  for run in [4, 3] { choose_run(tab, run) }
  expect has_only_third_tip(tab)
}

test "another tab's move doesn't bring a hint back" {
  tab = open_page(run: 3)
  place(tab, 5, 0)
  tab.click("Hint")
  other = open_page()
  other.click("Take back the 5 kg wheel")
  wait(1s)
  expect has_only_third_tip(tab)
  place(other, 5, 0)
  wait(1s)
  expect rack_of(tab) == "5 . . / . . . / . . ." and has_only_third_tip(tab)
}

test "putting a hint away reveals nothing and changes nothing" {
  tab = open_page(run: 3)
  tab.click("Hint")
  if each(false, true) { tab.click("Show me") }
  tab.click("I'll take it from here")
  expect has_only_third_tip(tab) and tab.count(css(".strip")) == 0
  expect rack_of(tab) == ". . . / . . . / . . ." and tab.is_disabled("Undo")
  tab.click("Hint")
  expect tab.is_visible("Show me") and tab.count(css(".strip")) == 0
}

test "the hints begin with the marks on end spaces, and cross out the rest of those lines" {
  set_time_limit(120s)
  tab = open_page(run: 12)
  for (line, end, others) in [
    ("row 5", 1, "2, 3, 4, 5 and 6"),
    ("row 6", 6, "1, 2, 3, 4 and 5"),
    ("column 6", 6, "1, 2, 3 and 4"),
  ] {
    tab.click("Hint")
    expect tab.texts(css(".advice h2, .advice p"))
      == ["Look at {line}", "Its mark is on an end space."]
    expect tab.texts(css(".seesaw h2"))[0].lower_ascii() == "{line} must balance at {end}"
    tab.click("Show me")
    expect tab.texts(css(".advice p")) == [
      "The mark is on space {end}, and a wheel anywhere else would tip the line. So spaces {others} stay empty.",
    ]
    expect tab.count(css(".ways")) == 0
    tab.click("Fill it in")
  }

  expect rack_of(tab) == ". . . . . x / ".repeat(4) + ". x x x x x / x x x x x ."
  tab.click("Undo")
  expect rack_of(tab) == ". . . . . . / ".repeat(4) + ". x x x x x / x x x x x ."
}

test "a mistake comes before an end mark, whether it's made before the hint or after" {
  tab = open_page(run: 12)
  is_after = each(false, true)
  if is_after {
    for button in ["Hint", "Show me"] { tab.click(button) }
  }

  tab.click(space(24))
  tab.click(if is_after { "Fill it in" } else { "Hint" })
  expect tab.is_visible("The cross in row 5, column 1 doesn't belong there.")
  expect tab.count(css("#rack .cross")) == 1
}

test "an end mark's hint stays until its last cross is made by hand, and then stays gone" {
  tab = open_page(run: 2)
  tab.click("Hint")
  load(tab, "1 . . / x")
  expect tab.is_visible("Look at column 1")
  tab.click(space(6))
  expect tab.is_visible("The conductor says")
  tab.click("Undo")
  expect tab.is_visible("The conductor says")
}
