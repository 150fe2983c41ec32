import random
import ./notation { spaces }
import ./plan { Plan }
import ./rack { Rack }
import ./timetable { Run }

// Its rows balance at 2 1/3, 2 and 2 5/9, and its columns at 1, 2 4/7 and 2 3/7.
pub const answer = "1 . 2 / . 3 . / . 4 5"

// A rack with the plan that `answer` meets.
pub fn sample(load: Str) -> Rack {
  Rack.loaded(Plan.for_load(spaces(answer)) else panic("the sample has a plan"), spaces(load))
}

// A rack with about a third of its spaces settled, all of them rightly.
pub fn part_way(run: Run, seed: Int) -> Rack {
  var rng = random.new(seed), rack = Rack(run.plan)
  for spot, space in run.answer {
    if rng.below(3) == 0 {
      rack.put(spot, if space == :open { :crossed } else { space })
    }
  }

  rack
}
