// What's kept between visits. Runs are named by their ids, and racks are in the notation.
import json { Json }
import ./notation
import ./rack { Rack }
import ./timetable { Run, runs }

pub data Logbook { current: Text = "", racks: Map<Text, Text> = Map(), delivered: List<Text> = [] }
pub Logbook is Json

pub fn Logbook.current_run(self) -> Run {
  runs.first_where(run => run.id() == @current) else runs[0]
}

// Saved text could be anything, so it's loaded a space at a time, by the rack's own rules.
pub fn Logbook.rack_for(self, run: Run) -> Rack {
  Rack.loaded(run.plan, notation.parse(@racks.get(run.id()) else "") else [])
}

pub fn Logbook.is_delivered(self, run: Run) -> Bool { @delivered.has(run.id()) }
pub fn Logbook.delivered_runs(self) -> List<Run> { runs.filter(run => @is_delivered(run)) }

// The next run that's still to be delivered, going round to any that were passed over.
pub fn Logbook.run_after(self, run: Run) -> Run? {
  from = run.number() else 0
  (runs[from..] + runs[..from]).first_where(other => other != run and not @is_delivered(other))
}

// A run stays delivered if its rack is emptied for another try.
pub fn Logbook.record(edit self, run: Run, rack: Rack) {
  @current = run.id()
  @racks[run.id()] = notation.write(rack.spaces)
  if rack.is_solved() and not @is_delivered(run) { @delivered.push(run.id()) }
}
