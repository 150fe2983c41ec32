import ./notation { spaces }

test "a damaged rack is read as far as the rules allow" {
  var book = Logbook { current: "no such run" }
  run = book.current_run()
  expect run.number() == 1
  book.racks[run.id()] = "2 2 9 x . . . . ."
  expect book.rack_for(run).spaces == spaces(". 2 . / x . . / . . .")
  book.racks[run.id()] = each("2 1", "brie")
  expect book.rack_for(run).is_untouched()
}
