// The buttons that act on the rack.
import icons { Icon }
import ../conductor
import ../game

pub view Tools() {
  <div class="paper tools" role="group" aria-label="Tools">
    <button
      class="ghost icon"
      aria-label="Undo"
      data-tip="Undo"
      disabled={not game.can_undo}
      on.click={game.retrace(:undo)}
    >
      <Icon name={icons.undo_2}/>
    </button>
    <button
      class="ghost icon"
      aria-label="Redo"
      data-tip="Redo"
      disabled={not game.can_redo}
      on.click={game.retrace(:redo)}
    >
      <Icon name={icons.redo_2}/>
    </button>
    <button
      class="ghost icon"
      aria-label="Empty the rack"
      data-tip="Empty the rack"
      disabled={game.attempt.is_untouched()}
      on.click={game.play(:empty_rack)}
    >
      <Icon name={icons.trash_2}/>
    </button>
    <button
      class="ghost"
      data-tip="Cross out the open spaces of {game.selected.name()}"
      disabled={not game.rack.along(game.selected).has(:open)}
      on.click={game.play(:cross_out_rest)}
    >
      <Icon name={icons.x}/>
      "Cross the rest"
    </button>
    <button class="primary end" disabled={game.rack.is_solved()} on.click={conductor.ask()}>
      <Icon name={icons.lightbulb}/>
      "Hint"
    </button>
    <Trials/>
  </div>
}

view Trials() {
  open = game.attempt.guesses.size

  <div class="trials">
    <button class="ghost pencil" aria-pressed={game.is_pencil_on} on.click={game.switch_pencil()}>
      <Icon name={icons.pencil}/>
      "Pencil"
    </button>
    <button class="ghost" disabled={not game.attempt.can_guess()} on.click={game.play(:try_guess)}>
      "Try a guess"
    </button>
    <button class="ghost" disabled={open == 0} on.click={game.play(:go_back)}>"Go back"</button>
    <button class="ghost" disabled={open == 0} on.click={game.play(:keep_guess)}>"Keep it"</button>
    <p class="guesses" class.has-any={open > 0} role="status">
      if open == 0 { "No guess open" } else { "{open.with_noun("guess", "guesses")} open" }
    </p>
  </div>
}
