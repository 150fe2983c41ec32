// What the page tests do, and how they read the page back.
import test_tabs { BrowserTab, css }

pub fn space(spot: Int) -> Text { css("#space-{spot}") }

pub fn place(tab: BrowserTab, weight: Int, spot: Int) {
  tab.click("{weight} kg wheel")
  tab.click(space(spot))
}

// Loads an empty rack, from text such as "2 x . / . 3 .".
pub fn load(tab: BrowserTab, text: Str) {
  for spot, word in text.words().list().filter(word => word != "/") {
    if word == "x" { tab.click(space(spot)) }
    if word.to_int() is some(weight) { place(tab, weight, spot) }
  }
}

// The rack as its buttons describe it, in the same form.
pub fn rack_of(tab: BrowserTab) -> Text {
  count = tab.count(css(".space"))
  symbols = List.filled_by(count, spot => {
    label = tab.attribute(space(spot), "aria-label") else ""
    (label.cut_text(": ").1 else "")
      .replace("open", ".")
      .replace("crossed out", "x")
      .replace(" kg", "")
  })

  symbols.chunks(count.isqrt()).map(row => row.join(" ")).join(" / ")
}
