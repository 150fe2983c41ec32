// The rack: a drawing, with a clear button over each space.
import ../carrying
import ../game
import ../keys
import ../rules/balance { Space }
import ./rack_picture { RackPicture }

pub view Shelves() {
  <div
    id="rack"
    class="rack"
    role="group"
    aria-label="The rack"
    class.is-holding={game.held is not none}
    style.--side={game.plan.side}
  >
    <svg viewBox="0 0 {game.plan.side * 100} {game.plan.side * 100}" aria-hidden="true">
      <RackPicture rack={game.rack} tipped={game.selected}/>
    </svg>
    for spot, space in game.rack.spaces key spot { <SpaceButton spot={spot} space={space}/> }
  </div>
}

view SpaceButton(spot: Size, space: Space) {
  <button
    id="space-{spot}"
    class="plain space"
    class.has-wheel={space is :wheel(_)}
    class.is-target={carrying.target == spot}
    class.is-held={space is :wheel(weight) and game.held == weight}
    aria-label="{game.plan.spot_name(spot)}: {describe(space)}"
    tabindex={if game.cursor == spot { 0 } else { -1 }}
    on.click={game.press_space(spot)}
    on.pointerdown={if space is :wheel(weight) { carrying.grip(weight, event) }}
    on.focus={game.move_cursor(spot)}
    on.keydown={keys.press_on_space(event, spot)}
  ></button>
}

fn describe(space: Space) -> Text {
  match space {
    :open => "open"
    :crossed => "crossed out"
    :wheel(weight) => "{weight} kg"
  }
}
