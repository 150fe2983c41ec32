// Plays the page beside a plain model of it, which shares none of the page's rules.
import random
import test_tabs { css, open_tab }
import ./player { choose_run, rack_of, space, verdicts_of }
import ./rules/brute_force { level_fillings }
import ./rules/fraction { Fraction }
import ./rules/notation
import ./rules/balance { Space, Weight }

with test_tabs

// Runs 1 and 2 are the same size, so one's rack would fit the other if they were mixed up.
const wheel_counts = [4, 5]

const marks = [
  [(4, 3), (2, 1), (3, 1), (1, 1), (7, 4), (3, 1)],
  [(7, 3), (2, 1), (23, 9), (1, 1), (18, 7), (17, 7)],
]

const lines = [[0, 1, 2], [3, 4, 5], [6, 7, 8], [0, 3, 6], [1, 4, 7], [2, 5, 8]]
const bare = List.filled(9, Space.open)

type Spot = Int where 0 <= it < 9
type Digit = Int where 1 <= it <= 5

type Step =
  | wheel(Spot, Digit)
  | cross(Spot)
  | clear(Spot)
  | undo
  | redo
  | switch_run
  | same_run
  | reload

fn draw_step(edit rng: random.Rng) -> Step {
  spot = Spot(rng.below(9))
  match rng.below(16) {
    0 | 1 => :cross(spot)
    2 => :clear(spot)
    3 | 4 => :undo
    5 | 6 => :redo
    7 => :switch_run
    8 => :reload
    9 => :same_run
    else => :wheel(spot, rng.below(5) + 1)
  }
}

data Model {
  run: Int = 0,
  rack: List<Space> = bare,
  other_rack: List<Space> = bare,
  past: List<List<Space>> = [],
  future: List<List<Space>> = [],
}

fn Model.take_step(edit self, step: Step) {
  match step {
    :wheel(spot, weight) => if weight <= wheel_counts[@run] { @set(spot, :wheel(weight)) }
    :cross(spot) => @set(spot, :crossed)
    :clear(spot) => @set(spot, :open)
    :undo => if @past.pop() is some(earlier) { @future.push(replace(edit @rack, earlier)) }
    :redo => if @future.pop() is some(later) { @past.push(replace(edit @rack, later)) }
    :switch_run => self = Model { run: 1 - @run, rack: @other_rack, other_rack: @rack }
    :same_run => {}
    :reload => self = Model { ..self, past: [], future: [] }
  }
}

fn Model.set(edit self, spot: Spot, new: Space) {
  was = copy @rack[spot]
  if was == new { return }
  @past.push(@rack)
  @future = []
  left_behind = if was == :crossed { Space.open } else { was }
  @rack = @rack.map(other => if other == new and new is :wheel(_) { left_behind } else { other })
  @rack[spot] = new
}

fn Model.dock(self) -> List<Weight> {
  List
    .filled_by(wheel_counts[@run], index => Weight(index + 1))
    .filter(weight => not @rack.has(:wheel(weight)))
}

// The letter that `verdicts_of` has for this line.
fn Model.verdict(self, line: Int) -> Text {
  (numerator, denominator) = marks[@run][line]
  mark = Fraction { numerator, denominator }
  spaces = lines[line].map(spot => @rack[spot])
  uncrossed = spaces.map(one => if one == :crossed { Space.open } else { one })
  if level_fillings(spaces, mark, []).size > 0 { return "b" }
  if level_fillings(spaces, mark, @dock()).size > 0 { return "p" }
  if level_fillings(uncrossed, mark, @dock()).size > 0 { "!" } else { "i" }
}

test "the rack, its history, the dock and the tags agree with a plain model" {
  set_time_limit(120s)
  tab = open_tab("/")
  var model = Model {}

  // A step takes a while in Chromium, so this plays a few long games and not hundreds of short
  // ones.
  var rng = random.new(each(0..4))
  for _ in 0..40 {
    step = draw_step(edit rng)
    match step {
      :wheel(spot, weight) => tab.press_in(space(spot), "{weight}")
      :cross(spot) => tab.press_in(space(spot), "x")
      :clear(spot) => tab.press_in(space(spot), "delete")
      :undo => tab.press_in(space(0), "ctrl+z")
      :redo => tab.press_in(space(0), "ctrl+shift+z")
      :switch_run => choose_run(tab, 2 - model.run)
      :same_run => choose_run(tab, 1 + model.run)
      :reload => tab.reload()
    }

    model.take_step(step)
    expect notation.spaces(rack_of(tab)) == model.rack
    expect tab.is_disabled("Undo") == model.past.is_empty()
    expect tab.is_disabled("Redo") == model.future.is_empty()
    expect tab.texts(css(".place:not(.is-loaded)")) == model.dock().map(weight => "{weight}")
    expect verdicts_of(tab).replace(" ", "")
      == List.filled_by(6, line => model.verdict(line)).join("")
  }
}
