// A run, and the player's rack for it.
import ./balance { Space }
import ./hints { Hint }
import ./plan { Line }
import ./rack { Rack }
import ./timetable { Run }

pub type Attempt { pub readonly run: Run, pub readonly rack: Rack }
  // So a line's mark, its verdict and the answer behind a hint all belong to one plan.
  claim @rack.plan == @run.plan
  claim every method { @run == old @run }

pub fn Attempt.new(run: Run, load: [Space] = []) -> Attempt {
  claim result.run == run and result.rack == Rack.loaded(run.plan, load)

  Attempt { run, rack: Rack.loaded(run.plan, load) }
}

pub fn Attempt.put(edit self, spot: Size, space: Space) { @rack.put(spot, space) }
pub fn Attempt.cross_out_rest(edit self, line: Line) { @rack.cross_out_rest(line) }
pub fn Attempt.follow(edit self, hint: Hint) { hint.apply(edit @rack) }

pub fn Attempt.hint(self) -> Hint? {
  // A hint never fills in anything but the run's answer.
  claim if result is some(:deduction(step)) {
    every move in step.moves { move.is_in(@run.answer) }
  }

  hints.hint_for(@rack, @run.answer)
}
