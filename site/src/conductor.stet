// The hint that the player has asked for.
import ./game
import ./rules/hints { Hint }
import ./rules/rack { Rack }

data Advice { hint: Hint, given_for: Rack }

var advice: Advice? = none

// A hint is forgotten as soon as it's spent, so there's nothing left that could come back.
tested claim if @advice is some(advice) { advice.hint.is_pending(advice.given_for, game.rack) }

// A deduction begins as a nudge, and shows its reasoning only when asked.
pub var shows_reasoning = false

pub live hint: Hint? = @advice?.hint

pub fn ask() {
  next = game.attempt.hint() else panic("an unfinished rack always has a hint")
  @shows_reasoning = @hint == next
  game.select(match next {
    :mistake(spot) => game.plan.line_through(spot, :row)
    :deduction(deduction) => deduction.line
  })

  @advice = Advice { hint: next, given_for: game.rack }
  bring_into_view()
}

pub fn show_reasoning() {
  @shows_reasoning = true
  bring_into_view()
}

pub fn dismiss() { @advice = none }

// The game calls this whenever its rack changes.
pub fn dismiss_if_spent() {
  if @advice is some(advice) and not advice.hint.is_pending(advice.given_for, game.rack) {
    dismiss()
  }
}

pub fn follow() {
  given = @hint else return
  var next = copy game.attempt

  // A mistake that has been made since is pointed out instead.
  if not next.follow(given) { return ask() }
  game.play(:follow_hint(next))
  dismiss()
}

// On a small screen, the card may be below the fold.
action bring_into_view() {
  restart if running

  await next_draw()
  Window.scroll_into_view("advice")
}
