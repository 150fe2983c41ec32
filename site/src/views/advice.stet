// The conductor's card, which has the run's tip until a hint is asked for.
import ../conductor
import ../game
import ../journey
import ../rules/hints { Deduction, Way }
import ../rules/notation
import ../rules/plan { Axis }
import ./cheese { CheeseIcon }

pub view Advice() {
  <section
    id="advice"
    class="paper advice"
    aria-label="The conductor"
    aria-live="polite"
    tabindex="-1"
  >
    match conductor.hint {
      none if game.rack.is_solved() => {
        <h2>"All aboard"</h2>
        <div><button on.click={journey.depart(delay: 0s)}>"Send it down the valley"</button></div>
      }
      none => {
        <h2>"The conductor says"</h2>
        <p>{game.run.tip}</p>
      }
      some(:mistake(spot)) => <Mistake spot={spot}/>
      some(:deduction(step)) => {
        <h2>"Look at {step.line.name()}"</h2>
        if conductor.shows_reasoning { <Reasoning step={step}/> } else { <Nudge step={step}/> }
      }
    }
  </section>
}

view Mistake(spot: Size) {
  thing = if game.rack.spaces[spot] is :wheel(weight) { "{weight} kg wheel" } else { "cross" }

  <h2>"Something is out of place"</h2>
  <p>"The {thing} in {game.plan.spot_name(spot)} doesn't belong there."</p>
  <Replies accept="Take it out" on.accept={conductor.follow()}/>
}

view Nudge(step: Deduction) {
  denominator = game.plan.mark(step.line).denominator

  <p>
    match step.reason {
      :end_mark => "Its mark is on an end space."
      :ways(totals, ways) => {
        if denominator > 1 {
          "By its denominator, it weighs a multiple of {denominator} kg. "
        }
        "The other {step.line.axis.name}s leave it {list_totals(totals)} kg of the {game.plan.whole_load()}. "
        "That gives {ways.size.with_noun("way", "ways")} to finish it."
      }
    }
  </p>
  <Replies accept="Show me" on.accept={conductor.show_reasoning()}/>
}

view Reasoning(step: Deduction) {
  match step.reason {
    :end_mark => <p>
      "The mark is on space {game.plan.mark(step.line).mixed()}, and a wheel anywhere else would tip the line. So {list_moves(step)}."
    </p>
    :ways(_, ways) => <Ways step={step} ways={ways}/>
  }
  <Replies accept="Fill it in" on.accept={conductor.follow()}/>
}

view Ways(step: Deduction, ways: [Way]) {
  opening = if ways.count(way => way.spoils is none) > 1 { "Whichever it is," } else { "So" }

  <ul class="ways">
    for index, way in ways key index { <WayStrip way={way}/> }
  </ul>
  <p>
    if ways.any(way => way.spoils is some(:line(_))) {
      "A way spoils a line if it leaves that line with no way of its own. "
    }
    for axis in Axis.all {
      if ways.any(way => way.spoils == :total(axis)) {
        "A way spoils the total if the {axis.name}s could no longer weigh {game.plan.whole_load()} kg between them. "
      }
    }
    "{opening} {list_moves(step)}."
  </p>
}

view WayStrip(way: Way) {
  <li class.is-ruled-out={way.spoils is not none}>
    <div class="strip" role="img" aria-label={notation.write(way.spaces)}>
      for index, space in way.spaces key index {
        <span>
          if space is :wheel(weight) { <CheeseIcon weight={weight}/> } else { "×" }
        </span>
      }
    </div>
    match way.spoils {
      none => {}
      some(:line(line)) => <small>"spoils {line.name()}"</small>
      some(:total(axis)) => <small>"spoils the {axis.name}s' total"</small>
    }
  </li>
}

view Replies(accept: Str, on.accept) {
  <div class="row">
    <button class="small" on.click={on.accept()}>{accept}</button>
    <button class="small ghost" on.click={conductor.dismiss()}>"I'll take it from here"</button>
  </div>
}

// Such as "2 to 10 or 12".
fn list_totals(totals: [Int]) -> Text {
  var parts = List<Text>(), start = 0
  for index, total in totals {
    if totals.get(index + 1) == total + 1 { continue }
    stretch = totals[start..index + 1]
    if stretch.size > 2 {
      parts.push("{stretch[0]} to {total}")
    } else {
      parts.append(stretch.map(weight => "{weight}"))
    }

    start = index + 1
  }

  join_words(parts, "or")
}

// Such as "the 3 goes in space 2 and space 1 stays empty".
fn list_moves(step: Deduction) -> Text {
  var facts = List<Text>(), empty = List<Text>()
  for move in step.moves {
    position = game.plan.line_through(move.spot, step.line.axis.other()).index + 1
    if move.space is :wheel(weight) {
      facts.push("the {weight} goes in space {position}")
    } else {
      empty.push("{position}")
    }
  }

  if empty.size == 1 { facts.push("space {empty[0]} stays empty") }
  if empty.size > 1 { facts.push("spaces {join_words(empty, "and")} stay empty") }
  join_words(facts, "and")
}

fn join_words(words: [Text], conjunction: Str) -> Text {
  if words.size < 2 { return words.join("") }
  "{words[..words.size - 1].join(", ")} {conjunction} {words[words.size - 1]}"
}
