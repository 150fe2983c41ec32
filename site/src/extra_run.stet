// Replacing the extra run. Only the latest is kept, so a new one erases the work on the last.
//
// The rule is that a run under way is replaced only if the player has given up that very run. It's
// under way if it's begun and isn't finished, which `Logbook.is_extra_under_way` tells. app.stet
// claims the rule of the whole page.
import random
import widgets/dialog
import ./game
import ./rules/generator { Grade }
import ./rules/timetable { Run }

// The player's yes, which counts for just one run.
pub type GivenUp { pub readonly run_id: Text }

// Asks, searches, and then looks again. Returns false if the player keeps their run.
pub fn open_new(grade: Grade) -> Bool {
  // This goes round again if another tab has begun a run that the player wasn't asked about.
  loop {
    var given_up: GivenUp? = none
    if game.logbook.is_extra_under_way() {
      given_up = await ask_to_replace()
      if given_up is none { return false }
    }

    run = await find_run(grade)
    if replace_if_allowed(run, given_up) {
      game.open(run)
      return true
    }
  }
}

// Returns none if the player keeps their run. A yes is for the one that was kept when the question
// came up, whatever another tab has done since.
pub fn ask_to_replace() -> GivenUp? {
  claim if result is some(given_up) {
    given_up.run_id == old game.logbook.extra and dialog.confirm returned true
  }

  asked_about = copy game.logbook.extra
  is_given_up = await dialog.confirm(
    "Replace your extra run?",
    detail: "You haven't finished it, and only the latest extra run is kept.",
    accept: "Replace it",
    decline: "Keep my run",
    is_destructive: true,
  )

  if is_given_up { GivenUp { run_id: asked_about } } else { none }
}

fn find_run(grade: Grade) -> Run {
  var rng = random.new(Random.bytes(8).load_le64(0))
  loop {
    _ = await Window.next_frame()
    if generator.try_once(grade, edit rng) is some(run) { return run }
  }
}

// This looks as it saves, since this tab may not have heard of another's latest move.
fn replace_if_allowed(next: Run, given_up: GivenUp?) -> Bool {
  game.saved.change(book => {
    if book.is_extra_under_way() and given_up?.run_id != book.extra { return false }
    book.replace_extra(next)
    true
  })
}
