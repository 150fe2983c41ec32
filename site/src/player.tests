// What the page tests do, and how they read the page back.
import json
import test_tabs { BrowserTab, becomes_true, css, open_blank_tab }
import ./rules/attempt { Attempt }
import ./rules/logbook { Logbook }
import ./rules/timetable { runs }

// Every test opens its tabs with this. They share one browser's storage, so a tab that's given no
// `run` opens on the one that was saved last, or else on run 1. A still page has reduced motion, so
// its lines are at rest at once, and the tram arrives without gliding.
pub fn open_page(
  run: Int? = none,
  saved: Logbook? = none,
  window: (Int, Int)? = none,
  has_touch: Bool = false,
  is_still: Bool = false,
) -> BrowserTab {
  tab = open_blank_tab()
  if window is some((width, height)) { tab.resize(width, height) }
  if has_touch { tab.add_touch_screen() }
  if is_still { tab.set_reduced_motion(true) }
  if saved is some(book) { store_logbook(tab, book) }
  tab.visit("/")
  if run is some(number) { choose_run(tab, number) }
  tab
}

// Saves it as another tab would. A tab that's frozen doesn't hear of that.
pub fn store_logbook(tab: BrowserTab, book: Logbook, is_heard: Bool = true) {
  tab.store(:local, "logbook", json.encode(book), is_heard: is_heard)
}

pub fn logbook_with_finished(run: Int) -> Logbook {
  var book = Logbook {}
  book.record(Attempt(runs[run - 1], runs[run - 1].answer))
  book
}

pub fn logbook_with_extra(id: Str, rack: Str) -> Logbook {
  var book = Logbook { extra: id }
  book.racks[id] = rack
  book
}

pub fn choose_run(tab: BrowserTab, number: Int) {
  tab.click(css("#timetable"))
  tab.click(css("#run-{number}"))
}

// Asks the timetable for a new extra run, which may bring up the question.
pub fn press_new(tab: BrowserTab, side: Int) {
  tab.click(css("#timetable"))
  tab.click("New {side} × {side}")
}

// Waits for the search to open an extra run of this size, with no dialog left over it.
pub fn has_opened(tab: BrowserTab, side: Int) -> Bool {
  becomes_true(10s, () => {
    tab.count(css(".space")) == side * side
      and tab.is_visible(extra_plate(side))
      and tab.count(css("dialog")) == 0
  })
}

table extra_plate(side: Int) -> Str {
  4    => "7 wheels · 28 kg"
  5    => "9 wheels · 45 kg"
  else => "10 wheels · 55 kg"
}

pub fn space(spot: Int) -> Text { css("#space-{spot}") }

pub fn place(tab: BrowserTab, weight: Int, spot: Int) {
  tab.click("{weight} kg wheel")
  tab.click(space(spot))
}

// Drags by mouse or finger, by way of the title, so that it's a drag even if it ends where it
// began.
pub fn carry(tab: BrowserTab, from: Str, to: Str, is_finger: Bool) {
  if is_finger {
    tab.finger_down(from, 20.0, 20.0)
    for target in [css("h1")[..], to] { tab.finger_move(target, 20.0, 20.0) }
    tab.finger_up()
  } else {
    tab.point_at(from, 20.0, 20.0)
    tab.pointer_down()
    for target in [css("h1")[..], to] { tab.point_at(target, 20.0, 20.0) }
    tab.pointer_up()
  }
}

// Loads an empty rack, from text such as "2 x . / . 3 .".
pub fn load(tab: BrowserTab, text: Str) {
  for spot, word in text.words().list().filter(word => word != "/") {
    if word == "x" { tab.click(space(spot)) }
    if word.to_int() is some(weight) { place(tab, weight, spot) }
  }
}

// The rack as its buttons describe it, in the same form.
pub fn rack_of(tab: BrowserTab) -> Text {
  count = tab.count(css(".space"))
  symbols = List.filled_by(count, spot => {
    label = tab.attribute(space(spot), "aria-label") else ""
    (label.cut_text(": ").1 else "").cut(',').0
      .replace("open", ".")
      .replace("crossed out", "x")
      .replace(" kg", "")
  })

  symbols.chunks(count.isqrt()).map(row => row.join(" ")).join(" / ")
}

// Switches the pencil on, types each weight in its space, and switches it off again.
pub fn note(tab: BrowserTab, spot: Int, weights: [Int]) {
  tab.click("Pencil")
  for weight in weights { tab.press_in(space(spot), "{weight % 10}") }
  tab.click("Pencil")
}

// The weight of the wheel that's picked, or "" if there's none.
pub fn picked_of(tab: BrowserTab) -> Text {
  tab.texts(css(`.place[aria-pressed="true"]`)).join(" ")
}

// The button, the dock's prompt and the rack's outline have to agree.
pub fn is_pencil_on(tab: BrowserTab) -> Bool {
  is_on = tab.attribute("Pencil", "aria-pressed") == "true"
  expect tab.has_text(css(".prompt"), "The pencil is on.") == is_on
  expect (tab.count(css("#rack.has-pencil")) == 1) == is_on
  is_on
}

// The notes that show, such as "0: 1 5 / 8: 6" for the first space and the ninth.
pub fn notes_of(tab: BrowserTab) -> Text {
  List
    .filled_by(tab.count(css(".space")), spot => (spot, tab.texts(css("#space-{spot} .note"))))
    .filter(((_, notes)) => not notes.is_empty())
    .map(((spot, notes)) => "{spot}: {notes.join(" ")}")
    .join(" / ")
}

// The spots whose names say that they're tentative. Each has to be drawn so, and no other.
pub fn tentative_of(tab: BrowserTab) -> List<Int> {
  count = tab.count(css(".space"))
  spots = List
    .filled_by(count, spot => Int(spot))
    .filter(spot => (tab.attribute(space(spot), "aria-label") else "").ends_with(", tentative"))
  expect tab.count(css("#rack .tentative")) == spots.size
  for spot in spots {
    shift = "translate({spot % count.isqrt() * 100 + 50} {spot / count.isqrt() * 100 + 84})"
    expect tab.count(css(`#rack [transform="` + shift + `"] > .tentative`)) == 1
  }

  spots
}

// How many guesses the page says are open. The buttons that end one have to agree.
pub fn guesses_of(tab: BrowserTab) -> Int {
  words: List<Text> = ["No guess open", "1 guess open", "2 guesses open", "3 guesses open"]
  open = words.find(tab.texts(css(".guesses"))[0]) else panic("that isn't a count of guesses")
  expect tab.is_enabled("Go back") == (open > 0) and tab.is_enabled("Keep it") == (open > 0)
  open
}

// The first letter of each tag's verdict, except for "!" if it's blocked: the rows, a space, and
// then the columns.
pub fn verdicts_of(tab: BrowserTab) -> Text {
  side = tab.count(css(".row-tags .tag"))
  ["row", "column"]
    .map(
      axis => List
        .filled_by(side, index => {
          label = tab.attribute(css("#tag-{axis}-{index + 1}"), "aria-label") else ""
          verdict = label.cut_last(' ').1 else ""
          if verdict == "blocked" { "!" } else { "{verdict.first_bytes(1)}" }
        })
        .join("")
    )
    .join(" ")
}

// How many degrees clockwise an element is turned.
pub fn turn_of(tab: BrowserTab, selector: Str) -> F64 {
  style = tab.attribute(css(selector), "style") else ""
  degrees = (style.cut_text("rotate:").1 else "").cut_text("deg").0
  degrees.trim().to_float() else panic("it isn't turned")
}

// The texts of these elements, with each stacked fraction closed up.
pub fn figures(tab: BrowserTab, selector: Str) -> List<Text> {
  tab.texts(css(selector)).map(text => text.replace(" / ", "/"))
}

// The seesaw's sentence on where the selected line balances now.
pub fn center_of(tab: BrowserTab) -> Text { tab.texts(css(".seesaw .balances-now")).join(" ") }

// The conductor's card has run 3's tip, and nothing else.
pub fn has_only_third_tip(tab: BrowserTab) -> Bool {
  tip =
    "Look at the denominators. A line whose mark is in sevenths weighs 7 kg, or a multiple of that."
  tab.texts(css(".advice p")) == [tip] and tab.texts(css(".advice")) == ["The conductor says {tip}"]
}
