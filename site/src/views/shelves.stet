// The rack: a drawing, with a clear button over each space. The notes are on the buttons, so they
// don't tip into the triangles, or go on the ride.
import ../carrying
import ../game
import ../keys
import ../rules/balance { Space, Weight }
import ./rack_picture { RackPicture }

// Each weight has its own place among a space's notes, in rows of this many.
const notes_across = 4

pub view Shelves() {
  <div
    id="rack"
    class="rack"
    role="group"
    aria-label="The rack"
    class.is-holding={game.held is not none}
    class.has-pencil={game.is_pencil_on}
    on.pointerdown={carrying.allow_next_tap()}
    on.touchend={carrying.stop_stray_tap(event)}
  >
    <svg viewBox="0 0 {game.plan.side * 100} {game.plan.side * 100}" aria-hidden="true">
      <RackPicture rack={game.rack} tipped={game.selected} tentative={game.tentative_spots}/>
    </svg>
    for spot, space in game.rack.spaces key spot { <SpaceButton spot={spot} space={space}/> }
  </div>
}

view SpaceButton(spot: Size, space: Space) {
  notes = game.attempt.visible_notes(spot)
  doubt = if game.tentative_spots.has(spot) { ", tentative" } else { "" }

  <button
    id="space-{spot}"
    class="plain space"
    class.has-wheel={space is :wheel(_)}
    class.is-target={carrying.target == spot}
    class.is-held={space is :wheel(weight) and game.held == weight}
    aria-label="{game.plan.spot_name(spot)}: {describe(space)}{doubt}{describe_notes(notes)}"
    tabindex={if game.cursor == spot { 0 } else { -1 }}
    on.click={game.press_space(spot)}
    on.pointerdown={if space is :wheel(weight) { carrying.grip(weight, event) }}
    on.focus={game.move_cursor(spot)}
    on.keydown={keys.press_on_space(event, spot)}
  >
    for weight in notes {
      <span
        class="note"
        class.two-digits={weight >= 10}
        class.is-struck={is_struck(weight)}
        style.--row={(weight - 1) / notes_across + 1}
        style.--column={(weight - 1) % notes_across + 1}
      >
        "{weight}"
      </span>
    }
  </button>
}

fn is_struck(weight: Weight) -> Bool { game.spot_of(weight) is not none }

fn describe(space: Space) -> Text {
  match space {
    :open => "open"
    :crossed => "crossed out"
    :wheel(weight) => "{weight} kg"
  }
}

fn describe_notes(notes: [Weight]) -> Text {
  if notes.is_empty() { return "" }
  words =
    notes.map(weight => if is_struck(weight) { "{weight} struck through" } else { "{weight}" })
  ", {if notes.size == 1 { "note" } else { "notes" }} {words.join(", ")}"
}
