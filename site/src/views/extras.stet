// The buttons that make a new puzzle. The search stops if they leave the screen.
import ../extra_run
import ../rules/generator { Grade }

pub view Extras(on.open) {
  var wanted: Grade? = none

  task search {
    restart on @wanted

    grade = @wanted else return
    if await extra_run.open_new(grade) { on.open() } else { @wanted = none }
  }

  <div class="row extras">
    for grade in Grade.all {
      <button aria-busy={@wanted == grade} on.click={@wanted = grade}>
        "New {grade.side} × {grade.side}"
      </button>
    }
  </div>
}
