// A rack as the player has loaded it so far.
import ./balance { Space, Weight, agrees, balances, is_balanced, only_weights_matter }
import ./plan { Line, Plan }
import ./verdict { Verdict, is_placement, judge, keeps_crosses }

pub type Rack { pub readonly plan: Plan, pub readonly spaces: List<Space> }
  claim @spaces.size == @plan.side * @plan.side
  // The rack holds only listed wheels, and none of them twice.
  claim every spot, space in @spaces {
    if space is :wheel(weight) {
      @plan.wheels.has(weight)
        and every other in 0..@spaces.size { other == spot or @spaces[other] != space }
    }
  }

pub fn Rack.new(plan: Plan) -> Rack {
  claim result.plan == plan and every space in result.spaces { space == :open }

  Rack { plan, spaces: List.filled(plan.side * plan.side, Space.open) }
}

// Sets one space, and ignores a wheel that isn't listed. A wheel that's already in the rack moves,
// and trades places with any wheel that's in its way.
pub fn Rack.put(edit self, spot: Size, space: Space) {
  require spot < @spaces.size
  claim @plan == old @plan
  claim if @accepts(space) { @spaces[spot] == space } else { @spaces == old @spaces }
  claim every other, was in old @spaces {
    other == spot or @spaces[other] == was or (was == space and was is :wheel(_))
  }

  // Where a wheel came from is left open, unless it trades places with another.
  spec displaced = (old @spaces)[spot]
  claim every origin, was in old @spaces {
    if origin != spot and was == space and was is :wheel(_) {
      @spaces[origin] == if displaced is :wheel(_) { displaced } else { Space.open }
    }
  }

  // A move within the rack takes no wheel from the dock, and sends none back.
  claim if space is :wheel(_) and (old @spaces).has(space) {
    every weight: Weight {
      @spaces.has(:wheel(weight)) == (old @spaces).has(:wheel(weight))
    }
  }

  // A move that a solution agrees with keeps the way to it open.
  claim every solution: List<Space> {
    if (old self).leads_to(solution) and space.weight() == solution[spot].weight() {
      @leads_to(solution)
    }
  }

  if not @accepts(space) { return }
  if space is :wheel(_) and @spaces.find(space) is some(origin) {
    @spaces[origin] = if @spaces[spot] is :wheel(_) { @spaces[spot] } else { :open }
  }

  @spaces[spot] = space
}

fn Rack.accepts(self, space: Space) -> Bool {
  claim result
    == (space is :open | :crossed or any weight in @plan.wheels { space == :wheel(weight) })

  if space is :wheel(weight) { @plan.wheels.has(weight) } else { true }
}

pub fn Rack.cross_out_rest(edit self, line: Line) {
  claim @plan == old @plan
  claim every spot, was in old @spaces {
    @spaces[spot]
      == if was == :open and @plan.line_through(spot, line.axis) == line {
        Space.crossed
      } else {
        was
      }
  }

  for spot in 0..@spaces.size {
    if @spaces[spot] == :open and @plan.line_through(spot, line.axis) == line {
      @spaces[spot] = :crossed
    }
  }
}

// A rack with as much of `load` as the plan allows.
pub fn Rack.loaded(plan: Plan, load: [Space]) -> Rack {
  claim result.plan == plan
  claim if load.size != plan.side * plan.side {
    every space in result.spaces { space == :open }
  }

  // All that's left out is a wheel that isn't listed, or that comes again later.
  claim if load.size == plan.side * plan.side {
    every spot, space in load {
      result.spaces[spot] == if is_left_out(plan, load, spot) { Space.open } else { space }
    }
  }

  var rack = Rack(plan)
  if load.size != rack.spaces.size { return rack }
  for spot, space in load {
    invariant every done in 0..spot {
      rack.spaces[done]
        == if is_left_out(plan, load[..spot], done) { Space.open } else { load[done] }
    }

    invariant every later in spot..load.size { rack.spaces[later] == :open }

    rack.put(spot, space)
  }

  rack
}

pub spec fn is_left_out(plan: Plan, load: [Space], spot: Int) -> Bool {
  load.get(spot) is some(:wheel(weight))
    and (not plan.wheels.has(weight)
      or any later in spot + 1..load.size { load[later] == :wheel(weight) })
}

pub proof fn a_rack_reloads(rack: Rack) { claim Rack.loaded(rack.plan, rack.spaces) == rack }

// The wheels that are still on the dock.
pub fn Rack.spare(self) -> List<Weight> {
  claim every weight: Weight {
    result.has(weight) == (@plan.wheels.has(weight) and not @spaces.has(:wheel(weight)))
  }

  @plan.wheels.filter(weight => not @spaces.has(:wheel(weight)))
}

pub fn Rack.is_untouched(self) -> Bool { @spaces.all(space => space == :open) }

pub fn Rack.without_crosses(self) -> Rack {
  claim result.plan == @plan
  claim every spot, space in @spaces {
    result.spaces[spot] == if space is :wheel(_) { space } else { Space.open }
  }

  Rack.loaded(@plan, @spaces.map(space => if space == :crossed { Space.open } else { space }))
}

pub fn Rack.along(self, line: Line) -> List<Space> {
  require line.index < @plan.side
  claim result == @plan.line_of(@spaces, line)

  line.spaces_in(@spaces, @plan.side)
}

pub fn Rack.verdict(self, line: Line) -> Verdict {
  require line.index < @plan.side
  claim (result == :balanced) == balances(@along(line), @plan.mark(line))
  claim (result == :impossible) == every filled: List<Space> {
    not (is_placement(filled, @along(line), @spare()) and balances(filled, @plan.mark(line)))
  }

  claim (result is :blocked | :impossible) == every filled: List<Space> {
    not (is_placement(filled, @along(line), @spare())
      and keeps_crosses(filled, @along(line))
      and balances(filled, @plan.mark(line)))
  }

  judge(@along(line), @plan.mark(line), @spare())
}

// The empty spaces don't have to be crossed out.
pub fn Rack.is_solved(self) -> Bool {
  claim result == @plan.is_met_by(@spaces)
  claim result
    == ((every weight in @plan.wheels { @spaces.has(:wheel(weight)) }) and every line: Line {
      if line.index < @plan.side { balances(@along(line), @plan.mark(line)) }
    })

  @plan.wheels.all(weight => @spaces.has(:wheel(weight)))
    and @plan.lines().all(line => is_balanced(@along(line), @plan.mark(line)))
}

// This is a solution, and nothing in the rack would have to change on the way to it.
pub spec fn Rack.leads_to(self, solution: [Space]) -> Bool {
  @plan.is_met_by(solution) and agrees(@spaces, solution)
}

pub proof fn a_solved_rack_leads_only_to_itself(rack: Rack, solution: [Space]) {
  require rack.plan.is_met_by(rack.spaces) and rack.leads_to(solution)
  claim balance.has_same_wheels(solution, rack.spaces)
}

// A player whose wheels are all where a solution has them is never told that a line is impossible,
// whatever they've crossed out.
pub proof fn the_way_to_a_solution_is_never_impossible(rack: Rack, solution: Rack, line: Line) {
  require solution.plan == rack.plan and solution.is_solved() and line.index < rack.plan.side
  require every spot, space in rack.spaces {
    if space is :wheel(_) { solution.spaces[spot] == space }
  }

  claim rack.verdict(line) != :impossible

  // The solution's own line is a placement that balances.
  side = rack.plan.side
  filled = solution.along(line)
  spaces = rack.along(line)
  spare = rack.spare()
  placed = range_list(0, side)
    .map(step => if filled[step] is :wheel(_) { filled[step] } else { spaces[step] })
  only_weights_matter(placed, filled)
  prove is_placement(placed, spaces, spare)
}
