// The buttons that make a new puzzle. The search stops if they leave the screen.
import random
import widgets/dialog
import ../game
import ../rules/generator { Grade }
import ../rules/timetable { Run }

pub view Extras(on.open) {
  var wanted: Grade? = none

  task search {
    restart on @wanted

    grade = @wanted else return

    // This goes round again if another tab has begun a run that the player wasn't asked about.
    loop {
      var given_up: Text? = none
      if game.logbook.is_extra_under_way() {
        given_up = await ask_to_replace()
        if given_up is none { break }
      }

      run = await find_run(grade)
      if game.open_new_extra(run, given_up) { return on.open() }
    }

    @wanted = none
  }

  <div class="row extras">
    for grade in Grade.all {
      <button aria-busy={@wanted == grade} on.click={@wanted = grade}>
        "New {grade.side} × {grade.side}"
      </button>
    }
  </div>
}

fn find_run(grade: Grade) -> Run {
  var rng = random.new(Random.bytes(8).load_le64(0))
  loop {
    _ = await Window.next_frame()
    if generator.try_once(grade, edit rng) is some(run) { return run }
  }
}

// Returns the id of the run that the player gives up, or none if they keep it. That's the one that
// was kept when the question came up, whatever another tab has done since.
pub fn ask_to_replace() -> Text? {
  claim if result is some(id) {
    id == old game.logbook.extra and dialog.confirm returned true
  }

  asked_about = copy game.logbook.extra
  is_given_up = await dialog.confirm(
    "Replace your extra run?",
    detail: "You haven't finished it, and only the latest extra run is kept.",
    accept: "Replace it",
    decline: "Keep my run",
    is_destructive: true,
  )

  if is_given_up { asked_about } else { none }
}
