import ./notation { spaces }

test "a damaged rack is read as far as the rules allow" {
  var book = Logbook { current: "no such run" }
  run = book.current_run()
  expect run.number() == 1
  book.racks[run.id()] = "2 2 9 x . . . . ."
  expect book.attempt_at(run).rack.spaces == spaces(". 2 . / x . . / . . .")
  book.racks[run.id()] = each("2 1", "brie")
  expect book.attempt_at(run).rack.is_untouched()
}

test "the next run passes over those that are delivered, and goes round" {
  book = Logbook { delivered: [0, 4, 11].map(index => runs[index].id()) }
  expect book.run_after(runs[3]) == runs[5]
  expect book.run_after(runs[10]) == runs[1]
  expect Logbook { delivered: runs.map(Run.id) }.run_after(runs[3]) is none
}

test "a new extra run replaces the last one" {
  var book = Logbook {}
  for load in [". 1 2 / . 3 . / 4 . .", "2 . 1 / . 3 . / 5 4 ."] {
    extra = timetable.extra_run(spaces(load)) else panic("it has a plan")
    book.replace_extra(extra)
    book.record(Attempt(extra))
    expect book.current_run() == extra and book.extra_run() == extra and book.racks.size == 1
  }
}

test "a saved extra run is dropped unless it has just one solution" {
  // These three wheels balance in any order along the diagonal.
  load = each("1 . . . 2 . . . 3", "1 . . . 1 . . . 3", "1 2", "brie")
  book = Logbook { current: load, extra: load }
  expect book.extra_run() is none and book.current_run() == runs[0]
}

test "an extra run that happens to have a timetabled load doesn't take that rack with it" {
  // The generator makes run 12's load from the seed 1, for instance.
  var book = Logbook {}
  book.record(Attempt(runs[4], runs[4].answer))
  for load in [runs[4].answer, spaces(". 1 2 / . 3 . / 4 . .")] {
    extra = timetable.extra_run(load) else panic("it's a fair puzzle")
    book.replace_extra(extra)
    book.record(book.attempt_at(extra))
  }

  expect book.attempt_at(runs[4]).rack.is_solved()
}

test "an extra run is under way from its first move until it's finished, on any try" {
  extra = timetable.extra_run(spaces(". 1 2 / . 3 . / 4 . .")) else panic("it's a fair puzzle")
  var book = Logbook {}
  expect not book.is_extra_under_way()
  book.replace_extra(extra)
  var answers = List<Bool>()
  for load in [". . . . . . . . .", "x . . . . . . . .", ". 1 2 . 3 . 4 . .", ". 2 1 . 3 . 4 . ."] {
    book.record(Attempt(extra, spaces(load)))
    book.record(Attempt(runs[0], spaces("2 . . . . . . . .")))
    answers.push(book.is_extra_under_way())
  }

  expect answers == [false, true, false, true]
}

// The logbook's claims are about ids, and would still hold if two runs shared one.
expect Set.of(scheduled_ids).size == runs.size

// A change to the notation could keep its round trip, and still lose every player's racks.
test "a logbook that's already in a player's browser reads back" {
  book = json.decode<Logbook>(
    `{"current":"1 . 2 . 3 . . 4 5","racks":{"1 . 2 . 3 . . 4 5":"1 x . . 3 . . . ."},`
      + `"delivered":["2 1 . . 3 . . . 4"],"extra":". 1 2 . 3 . 4 . ."}`
  )
  expect book.current_run() == runs[1] and book.delivered_runs() == [runs[0]]
  expect book.attempt_at(runs[1]).rack.spaces[..5] == [:wheel(1), :crossed, :open, :open, :wheel(3)]
  expect book.extra_run().map(Run.id) == book.extra
  expect book.attempt_at(runs[1]).notes.is_empty() and book.attempt_at(runs[1]).guesses.is_empty()
}

test "a logbook with notes reads back, without any that don't fit the run" {
  book = json.decode<Logbook>(`{"notes":{"1 . 2 . 3 . . 4 5":"8:5 9:1 0:6 brie 0:2"}}`)
  expect book.attempt_at(runs[1]).notes
    == [Note { spot: 8, weight: 5 }, Note { spot: 0, weight: 2 }]
  expect book.attempt_at(runs[0]).is_untouched()
}

test "a logbook with guesses reads back" {
  book = json.decode<Logbook>(
    `{"racks":{"1 . 2 . 3 . . 4 5":"1 x . . 3 . . . ."},"guesses":{"1 . 2 . 3 . . 4 5":[`
      + `{"rack":". . . . . . . . .","notes":""},{"rack":". x . . . . . . 3","notes":"0:1 0:9"}]}}`
  )
  var attempt = book.attempt_at(runs[1])
  attempt.go_back()
  expect attempt.rack.spaces == spaces(". x . / . . . / . . 3")
  expect attempt.notes == [Note { spot: 0, weight: 1 }]
  attempt.go_back()
  expect attempt.is_untouched()
}

test "a damaged logbook gives no fourth guess, and none on or of a finished load" {
  id = runs[0].id()
  var book = Logbook {}
  book.guesses[id] = [id[..], "brie", "x", "", ""].map(rack => SavedGuess { rack, notes: "" })
  attempt = book.attempt_at(runs[0])
  expect attempt.guesses.size == 3 and attempt.guesses.all(guess => guess.rack.is_untouched())
  book.racks[id] = id
  expect book.attempt_at(runs[0]).guesses.is_empty()
}

test "a note or a guess begins an extra run, and goes when the run is replaced" {
  extra = timetable.extra_run(spaces(". 1 2 / . 3 . / 4 . .")) else panic("it's a fair puzzle")
  notes = [Note { spot: 0, weight: 1 }]
  var book = Logbook {}
  book.replace_extra(extra)
  book.record(Attempt(extra, extra.answer, notes))
  expect not book.is_extra_under_way()
  var attempt = Attempt(extra)
  if each(true, false) { attempt.toggle_note(notes[0]) } else { attempt.try_guess() }
  book.record(attempt)
  expect book.is_extra_under_way()
  book.replace_extra(runs[0])
  expect book.attempt_at(extra).is_untouched()
}

test "a saved note or guess that doesn't fit the extra run still counts as work on it" {
  id = ". 1 2 . 3 . 4 . ."
  var book = Logbook { extra: id }
  if each(true, false) {
    book.notes[id] = "0:9"
  } else {
    book.guesses[id] = [SavedGuess { rack: id, notes: "" }]
  }

  expect book.is_extra_under_way()
  expect book.attempt_at(book.extra_run() else panic("it's a fair puzzle")).is_untouched()
}
