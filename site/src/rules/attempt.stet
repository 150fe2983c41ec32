// A run, and the player's rack for it.
import ./balance { Space }
import ./hints { Hint }
import ./plan { Line }
import ./rack { Rack }
import ./timetable { Run }

pub type Attempt { pub readonly run: Run, pub readonly rack: Rack }
  // So a line's mark, its verdict and the answer behind a hint all belong to one plan.
  claim @rack.plan == @run.plan
  claim every method { @run == old @run }

pub fn Attempt.new(run: Run, load: [Space] = []) -> Attempt {
  claim result.run == run and result.rack == Rack.loaded(run.plan, load)

  Attempt { run, rack: Rack.loaded(run.plan, load) }
}

pub fn Attempt.put(edit self, spot: Size, space: Space) { @rack.put(spot, space) }
pub fn Attempt.cross_out_rest(edit self, line: Line) { @rack.cross_out_rest(line) }

// The player may have made any moves since the hint was given. Returns false, and fills in no
// deduction, if one of them is a mistake.
pub fn Attempt.follow(edit self, hint: Hint) -> Bool {
  claim result == (hint is :mistake(_) or (old @rack).leads_to(@run.answer))

  // A deduction is never built on a mistake.
  claim if hint is :deduction(_) and not (old @rack).leads_to(@run.answer) { @rack == old @rack }

  // Filling one in shifts nothing that the player has put down, and adds nothing that's wrong.
  claim if hint is :deduction(step) and step.fills_in_part_of(@run.answer) {
    every spot, was in old @rack.spaces {
      @rack.spaces[spot] == was
        or (was == :open and @rack.spaces[spot].weight() == @run.answer[spot].weight())
    }
  }

  // All of it is filled in.
  claim if result and hint is :deduction(step) and step.fills_in_part_of(@run.answer) {
    every move in step.moves { @rack.spaces[move.spot] == move.space }
  }

  // Taking a mistake out opens its space, and touches no other.
  claim if hint is :mistake(wrong) {
    every spot, was in old @rack.spaces {
      @rack.spaces[spot] == if spot == wrong { Space.open } else { was }
    }
  }

  if hint is :deduction(_) and hints.first_mistake(@rack, @run.answer) is not none { return false }
  hint.apply(edit @rack)
  true
}

pub fn Attempt.hint(self) -> Hint? {
  // A hint never fills in anything but the run's answer.
  claim if result is some(:deduction(step)) { step.fills_in_part_of(@run.answer) }

  hints.hint_for(@rack, @run.answer)
}
