import ./notation { parse_notes, spaces }
import ./timetable { runs }

test "only an open space takes a note, and only of a listed weight" {
  var attempt = Attempt(runs[2], spaces(". x 3 / . . . / . . ."))
  for note in parse_notes("0:5 0:3 0:2 0:1 0:2 0:7 1:4 2:4 9:4") { attempt.toggle_note(note) }
  expect attempt.notes == parse_notes("0:5 0:3 0:1") and attempt.visible_notes(0) == [1, 3, 5]
}

test "a wheel or a cross hides its space's notes until the space is open again" {
  var attempt = Attempt(runs[2], [], parse_notes("0:5 0:1 1:5"))
  attempt.put(0, each(Space.crossed, Space.wheel(5)))
  expect attempt.visible_notes(0) == [] and attempt.visible_notes(1) == [5]
  attempt.put(0, :open)
  expect attempt.visible_notes(0) == [1, 5]
  attempt.rub_out(0)
  expect attempt.notes == parse_notes("1:5") and not attempt.is_untouched()
}

test "what's tentative is whatever wasn't in its space when the earliest open guess began" {
  var attempt = Attempt(runs[2], spaces("1 2 x / x . . / . . 4"))
  attempt.try_guess()
  attempt.put(0, :wheel(2))
  attempt.put(2, :wheel(5))
  attempt.put(8, :open)
  attempt.try_guess()
  attempt.put(4, :crossed)
  expect attempt.tentative_spots() == [0, 1, 2, 4]

  // Wheels that return to their old spaces are sure again.
  attempt.put(0, :wheel(1))
  attempt.keep_guess()
  expect attempt.tentative_spots() == [2, 4]
  attempt.keep_guess()
  expect attempt.tentative_spots() == []
}

test "hints that finish the load end every guess, and read no note" {
  var plain = Attempt(runs[2]), noted = Attempt(runs[2], [], parse_notes("0:5 2:1 5:3"))
  while plain.hint() is some(hint) {
    noted.try_guess()
    expect noted.hint() == hint and not noted.guesses.is_empty()
    expect plain.follow(hint) and noted.follow(hint)
  }

  noted.try_guess()
  expect noted.rack.is_solved() and noted.guesses.is_empty() and noted.notes.size == 3
}
