// The timetable, from which a run is chosen.
import icons { Icon }
import ../game
import ../rules/timetable { Run, runs }
import ./extras { Extras }
import ./notice { Notice }

pub view Departures(on.close) {
  var is_extra_damaged = false

  fn choose(run: Run) {
    game.open(run)
    on.close()
  }

  // Reading an extra run back means reasoning it out, which is too slow to do just for a button.
  fn return_to_extra() {
    if game.logbook.extra_run() is some(extra) { choose(extra) } else { @is_extra_damaged = true }
  }

  <Notice title="Timetable" on.close={on.close()}>
    <p class="muted">"{game.logbook.delivered_runs().size} of {runs.size} runs delivered"</p>
    <div class="tickets">
      for index, run in runs key index {
        <Ticket number={index + 1} run={run} on.choose={choose(run)}/>
      }
    </div>
    <h3>"Extra runs"</h3>
    <p class="muted">"The dairy never runs out. A new extra run replaces the last one."</p>
    <div class="row">
      <Extras on.open={on.close()}/>
      if @is_extra_damaged {
        <p role="alert">"Your saved extra run is damaged, so start a new one."</p>
      } else if not game.logbook.extra.is_empty() and game.logbook.extra != game.run.id() {
        <button class="ghost" on.click={return_to_extra()}>"Back to my extra run"</button>
      }
    </div>
  </Notice>
}

view Ticket(number: Int, run: Run, on.choose) {
  is_delivered = game.logbook.is_delivered(run)

  <button
    id="run-{number}"
    class="plain ticket"
    class.is-delivered={is_delivered}
    aria-current={if game.run == run { "true" } else { "false" }}
    on.click={on.choose()}
  >
    <span class="stub">
      if is_delivered { <Icon name={icons.check}/> } else { "{number}" }
    </span>
    <strong>{run.title}</strong>
    <small>"{run.plan.side} × {run.plan.side} · {status(run)}"</small>
  </button>
}

fn status(run: Run) -> Text {
  if game.logbook.is_delivered(run) { return "delivered" }
  if not game.logbook.attempt_at(run).is_untouched() { return "begun" }
  "{run.plan.wheels.size} wheels"
}
