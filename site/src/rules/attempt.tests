import ./notation { parse_notes, spaces }
import ./timetable { runs }

test "only an open space takes a note, and only of a listed weight" {
  var attempt = Attempt(runs[2], spaces(". x 3 / . . . / . . ."))
  for note in parse_notes("0:5 0:3 0:2 0:1 0:2 0:7 1:4 2:4 9:4") { attempt.toggle_note(note) }
  expect attempt.notes == parse_notes("0:5 0:3 0:1") and attempt.visible_notes(0) == [1, 3, 5]
}

test "a wheel or a cross hides its space's notes until the space is open again" {
  var attempt = Attempt(runs[2], [], parse_notes("0:5 0:1 1:5"))
  attempt.put(0, each(Space.crossed, Space.wheel(5)))
  expect attempt.visible_notes(0) == [] and attempt.visible_notes(1) == [5]
  attempt.put(0, :open)
  expect attempt.visible_notes(0) == [1, 5]
  attempt.rub_out(0)
  expect attempt.notes == parse_notes("1:5") and not attempt.is_untouched()
}
