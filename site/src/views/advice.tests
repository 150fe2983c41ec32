// The weights that a player would take these words to allow.
fn weights_named(words: Str) -> List<Int> {
  var weights = List<Int>()
  for part in words.replace(" or ", ", ").split_text(", ") {
    (first, last) = part.cut_text(" to ")
    for weight in number(first)..=number(last else first) { weights.push(weight) }
  }

  weights
}

fn number(word: Str) -> Int { word.to_int() else panic("this isn't a number") }

test "a nudge's words name every total, and nothing else" (gaps: List<u8>, lightest: u8) {
  // Half of the totals come straight after the one before, so that there are stretches of them.
  var totals: List<Int> = [Int(lightest % 4) + 1]
  for gap in gaps { totals.push(totals[totals.size - 1] + max(Int(gap % 4), 1)) }
  expect weights_named(list_totals(totals)) == totals
}

expect list_totals([1, 2, 3, 4, 5, 6]) == "1 to 6"
