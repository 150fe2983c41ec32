import ./notation { spaces }

test "a line with no wheel has nothing to balance" {
  expect describe(spaces(". x ."), Fraction { numerator: 2, denominator: 1 }, each(:row, :column))
    == "Nothing on it to balance yet."
}

test "a row is left or right of its mark, and a column above or below it" {
  mark = Fraction { numerator: 7, denominator: 3 }
  for (line, axis, ending) in [
    (". 4 x", Axis.row, "2.00, which is 0.33 left of its mark."),
    (". 4 x", :column, "2.00, which is 0.33 above its mark."),
    (". . 4", :row, "3.00, which is 0.67 right of its mark."),
    (". . 4", :column, "3.00, which is 0.67 below its mark."),
    ("1 x 2", :row, "2.33, on its mark."),
    ("2 . 4", :column, "2.33, on its mark."),
  ] {
    expect describe(spaces(line), mark, axis) == "Balances now at {ending}"
  }
}

test "the gap is rounded from its own value, and not worked out from rounded figures" {
  // 1.86 less 1.33 would be 0.53, but the gap is 11/21.
  expect describe(spaces("2 1 ."), Fraction { numerator: 13, denominator: 7 }, :row)
    == "Balances now at 1.33, which is 0.52 left of its mark."
}

test "a miss that would round to nothing is less than 0.01, and keeps its side" {
  // These balance at 47/14 and 67/20.
  mark = Fraction { numerator: 57, denominator: 17 }
  expect describe(spaces(". . 9 5 . ."), mark, :row)
    == "Balances now at 3.36, which is less than 0.01 right of its mark."
  expect describe(spaces("3 7 . . 10 ."), mark, :row)
    == "Balances now at 3.35, which is less than 0.01 left of its mark."
}

test "a miss of just 0.005 is rounded up like any other" {
  for (denominator, gap) in [(199, "0.01"), (200, "0.01"), (201, "less than 0.01")] {
    expect describe(spaces("1 . ."), Fraction { numerator: denominator + 1, denominator }, :column)
      == "Balances now at 1.00, which is {gap} above its mark."
  }
}
