// The ways of drawing random steps, for the games in model_play.tests.
import random
import ./model { Digit, Spot, Step, answers }

// These range over the whole rack, its history and both runs.
pub fn draw_step(edit rng: random.Rng) -> Step {
  spot = Spot(rng.below(9))
  match rng.below(16) {
    0 | 1 => :cross(spot)
    2 => :clear(spot)
    3 | 4 => :undo
    5 | 6 => :redo
    7 => :switch_run
    8 => :reload
    9 => :same_run
    else => :wheel(spot, rng.below(5) + 1)
  }
}

// These keep to a few spaces, so that notes, wheels and guesses meet. One loads a whole answer.
pub fn draw_trial_steps(edit rng: random.Rng, run: Int) -> List<Step> {
  spot = Spot(rng.below(3))
  match rng.below(24) {
    0..=3 => [:pencil, :wheel(spot, rng.below(5) + 1), :pencil]
    4..=6 => [:wheel(spot, rng.below(5) + 1)]
    7 => [:cross(spot)]
    8 | 9 => [:clear(spot)]
    10..=13 => [:try_guess]
    14 | 15 => [:go_back]
    16 => [:keep_guess]
    17 => [:pencil]
    18 => [:empty]
    19 => answers[run].map(((place, weight)) => Step.wheel(place, weight))
    20 => [:undo]
    else => [draw_step(edit rng)]
  }
}

// These mostly have a wheel in hand, and keep to a few spaces.
pub fn draw_hand_step(edit rng: random.Rng, has_wheel: Bool) -> Step {
  (spot, weight) = (Spot(rng.below(3)), Digit(rng.below(4) + 1))
  if not has_wheel and rng.below(4) > 0 { return :pick(weight) }
  match rng.below(12) {
    0..=3 => :press(spot)
    4..=7 => :clear(spot)
    8 => :cross(spot)
    9 => :wheel(spot, weight)
    10 => :pick(weight)
    else => :undo
  }
}

// An arrow to press from this spot, or "" for none, then another key, and the step that they make.
pub fn draw_keys(edit rng: random.Rng, spot: Spot) -> (Text, Text, Step) {
  (row, column) = (spot / 3, spot % 3)
  (arrow, next) = match rng.below(8) {
    0 if column > 0 => ("left", spot - 1)
    1 if column < 2 => ("right", spot + 1)
    2 if row > 0 => ("up", spot - 3)
    3 if row < 2 => ("down", spot + 3)
    else => ("", spot)
  }

  (key, step) = match rng.below(6) {
    0 => ("x", Step.cross(next))
    1 => ("backspace", :clear(next))
    2 => ("delete", :clear(next))
    else => ("3", :wheel(next, 3))
  }

  (arrow, key, step)
}
