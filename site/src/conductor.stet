// The hint that the player has asked for.
import ./game
import ./rules/hints { Hint }
import ./rules/rack { Rack }

data Advice { hint: Hint, given_for: Rack }

var advice: Advice? = none

// No hint is kept out of sight, from where it could come back.
tested claim if @advice is some(advice) { advice.hint.is_pending(advice.given_for, game.rack) }

// A deduction begins as a nudge, and shows its ways only when asked.
pub var shows_ways = false

pub live hint: Hint? = if @advice is some(advice)
    and advice.hint.is_pending(advice.given_for, game.rack) {
  advice.hint
} else {
  none
}

pub fn ask() {
  next = game.attempt.hint() else panic("an unfinished rack always has a hint")
  @shows_ways = @hint == next
  game.select(match next {
    :mistake(spot) => game.plan.line_through(spot, :row)
    :deduction(deduction) => deduction.line
  })

  @advice = Advice { hint: next, given_for: game.rack }
  bring_into_view()
}

pub fn show_ways() {
  @shows_ways = true
  bring_into_view()
}

pub fn dismiss() { @advice = none }

pub fn follow() {
  given = @hint else return
  var next = copy game.attempt

  // A mistake that has been made since is pointed out instead.
  if not next.follow(given) { return ask() }
  game.change_to(next)
  dismiss()
}

// On a small screen, the card may be below the fold.
action bring_into_view() {
  restart if running

  await next_draw()
  Window.scroll_into_view("advice")
}
