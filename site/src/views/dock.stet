// The platform where the wheels wait. Each keeps its own place, so none shifts under the pointer.
import ../carrying
import ../game
import ../rules/balance { Weight }
import ./cheese { CheeseIcon }

pub view Dock() {
  <section class="dock" aria-label="The dock">
    <div class="wheels">
      for weight in game.plan.wheels { <DockPlace weight={weight}/> }
    </div>
    <p class="prompt" role="status">{prompt()}</p>
    if carrying.wheel is some(weight) {
      <div class="carried" style.left="{carrying.pointer.x}px" style.top="{carrying.pointer.y}px">
        <CheeseIcon weight={weight}/>
      </div>
    }
  </section>
}

view DockPlace(weight: Weight) {
  live is_loaded = not game.rack.spare().has(weight)

  <button
    class="plain place"
    class.is-carried={carrying.wheel == weight}
    class.is-loaded={@is_loaded}
    aria-label={if @is_loaded { "Take back the {weight} kg wheel" } else { "{weight} kg wheel" }}
    aria-pressed={game.held == weight}
    on.pointerdown={if not @is_loaded { carrying.grip(weight, event) }}
    on.click={if @is_loaded { game.take_back(weight) } else { game.pick(weight) }}
  >
    <CheeseIcon weight={weight}/>
  </button>
}

fn prompt() -> Text {
  if game.is_pencil_on {
    weight = game.held else return "The pencil is on. Pick a wheel to note."
    return "The pencil is on. Press spaces to note {weight} in."
  }

  if game.held is some(weight) { return "Now pick a space for the {weight} kg wheel." }
  if game.rack.is_untouched() {
    return "Load every wheel, so that each line balances on its triangle."
  }

  if game.rack.is_solved() { return "Loaded to plan. Every line balances." }
  if game.rack.spare().is_empty() { return "Every wheel is in, but not every line balances." }
  "Pick a wheel, or press a space to cross it out."
}
