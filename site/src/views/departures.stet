// The timetable, from which a run is chosen.
import icons { Icon }
import ../game
import ../rules/timetable { Run, runs }
import ./notice { Notice }

pub view Departures(on.close) {
  <Notice title="Timetable" on.close={on.close()}>
    <p class="muted">"{game.logbook.delivered_runs().size} of {runs.size} runs delivered"</p>
    <div class="tickets">
      for index, run in runs key index {
        <Ticket
          number={index + 1}
          run={run}
          on.choose={
            game.open(run)
            on.close()
          }
        />
      }
    </div>
  </Notice>
}

view Ticket(number: Int, run: Run, on.choose) {
  is_delivered = game.logbook.is_delivered(run)

  <button
    id="run-{number}"
    class="plain ticket"
    class.is-delivered={is_delivered}
    aria-current={if game.run == run { "true" } else { "false" }}
    on.click={on.choose()}
  >
    <span class="stub">
      if is_delivered { <Icon name={icons.check}/> } else { "{number}" }
    </span>
    <strong>{run.title}</strong>
    <small>"{run.plan.side} × {run.plan.side} · {status(run)}"</small>
  </button>
}

fn status(run: Run) -> Text {
  if game.logbook.is_delivered(run) { return "delivered" }
  if not game.logbook.rack_for(run).is_untouched() { return "begun" }
  "{run.plan.wheels.size} wheels"
}
