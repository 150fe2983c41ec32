// A plain model of when a hint is up, which is `Given.outlasts`, and random play beside it.
import random
import test_tabs { BrowserTab, css, wait }
import ./player { choose_run, open_page, rack_of, space }
import ./rules/attempt { Attempt }
import ./rules/balance { Space }
import ./rules/hints { Hint }
import ./rules/notation
import ./rules/timetable { Run, runs }

with test_tabs

// `right` puts what the answer has, and `finish` does that for every space.
type Step =
  | right(spot: Int)
  | wrong(spot: Int)
  | clear(spot: Int)
  | clear_in_other_tab(spot: Int)
  | undo
  | redo
  | empty
  | finish
  | visit_other_run
  | same_run

// The moves are all on the spaces that the latest hint is about, where they matter to it.
fn draw_step(edit rng: random.Rng, spots: [Int]) -> Step {
  spot = spots[rng.below(spots.size)]
  match rng.below(20) {
    0..=5 => :right(spot)
    6 | 7 => :wrong(spot)
    8 | 9 => :clear(spot)
    10 | 11 => :clear_in_other_tab(spot)
    12..=14 => :undo
    15 => :redo
    16 => :empty
    17 => :finish
    18 => :visit_other_run
    else => :same_run
  }
}

fn key_for(wanted: Space) -> Text {
  if wanted is :wheel(weight) { "{weight}" } else { "x" }
}

fn play_on_page(tab: BrowserTab, other: BrowserTab, number: Int, step: Step) {
  answer = runs[number - 1].answer
  match step {
    :right(spot) => tab.press_in(space(spot), key_for(answer[spot]))
    :wrong(spot) => tab.press_in(space(spot), if answer[spot] == :open { "1" } else { "x" })
    :clear(spot) => tab.press_in(space(spot), "delete")
    :clear_in_other_tab(spot) => other.press_in(space(spot), "delete")
    :undo => tab.press_in(space(0), "ctrl+z")
    :redo => tab.press_in(space(0), "ctrl+shift+z")
    :empty => if tab.is_enabled("Empty the rack") { tab.click("Empty the rack") }
    :finish => for spot, wanted in answer { tab.press_in(space(spot), key_for(wanted)) }
    :visit_other_run => for next in [1, number] { choose_run(tab, next) }
    :same_run => choose_run(tab, number)
  }

  // The tabs hear of each other's moves, and a finished load hasn't left yet.
  wait(100ms)
}

data Given { hint: Hint, rack: List<Space>, words: List<Text> }

fn Given.spots(self) -> List<Int> {
  match @hint {
    :mistake(spot) => [spot]
    :deduction(deduction) => deduction.moves.map(move => Int(move.spot))
  }
}

fn Given.outlasts(self, step: Step, rack: [Space], answer: [Space]) -> Bool {
  if step is :visit_other_run or rack.map(Space.weight) == answer.map(Space.weight) { return false }
  for spot, was in @rack {
    if was != :open and rack[spot] != was { return false }
  }

  not (@hint is :deduction(deduction)
    and deduction.moves.all(move => rack[move.spot] == move.space))
}

fn ask(tab: BrowserTab, run: Run, shows_more: Bool) -> Given {
  if tab.is_disabled("Hint") { tab.click("Empty the rack") }
  rack = notation.spaces(rack_of(tab))
  hint = Attempt(run, rack).hint() else panic("the rack isn't finished")
  tab.click("Hint")
  expect tab.is_visible(if hint is :mistake(_) { "Take it out" } else { "Show me" })
  if shows_more and hint is :deduction(_) { tab.click("Show me") }
  Given { hint, rack, words: tab.texts(css(".advice")) }
}

test "the card has a hint from when it's asked for until it first goes, and at no other time" {
  set_time_limit(120s)
  seed = each(0..4)
  number = 2 + seed % 2
  run = runs[number - 1]
  tab = open_page(run: number)
  other = open_page()
  var rng = random.new(seed)
  for _ in 0..3 {
    given = ask(tab, run, rng.below(2) == 0)

    // The play goes on for a while after the hint has gone, to give it a chance to come back.
    var is_up = true, steps_since = 0
    while steps_since < 4 {
      step = draw_step(edit rng, given.spots())
      play_on_page(tab, other, number, step)
      is_up = is_up and given.outlasts(step, notation.spaces(rack_of(tab)), run.answer)
      if is_up {
        expect tab.texts(css(".advice")) == given.words
      } else {
        expect tab.texts(css(".advice h2"))[0] is "The conductor says" | "All aboard"
        steps_since += 1
      }
    }
  }
}
