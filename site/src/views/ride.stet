// The finished load, gliding down to the village.
import icons { Icon }
import ../game
import ../journey
import ../rules/timetable { runs }
import ./extras { Extras }
import ./rack_picture { RackPicture }
import ./tram { Hanger }
import ./valley { Layer, Valley, drop, ease, ground, span }

// The view follows the tram, whose pulleys stay at this point of it.
const pulley_x = 800.0
const pulley_y = 165.0
const slope = drop / span
const pylons = [440.0, 1700.0, 2900.0]

pub view Ride(progress: F64) {
  distance = ease(progress)

  // The cabin swings most in the middle of the ride, and hangs still at both ends.
  sway = 14.0 * progress * (1.0 - progress) * (progress * 16.0).sin()

  <main class="ride">
    <svg
      class="scene"
      viewBox="0 0 1600 900"
      preserveAspectRatio="xMidYMid slice"
      role="img"
      aria-label="The tram carries your load down the valley"
    >
      <Valley progress={distance}/>
      <Layer shift={distance}><Ropeway/></Layer>
      <g transform="translate({pulley_x} {pulley_y}) rotate({sway}) translate(0 68)"><Cabin/></g>
    </svg>
    if progress < 1.0 {
      <button class="skip" autofocus on.click={journey.skip_ahead()}>"Skip the ride"</button>
    } else {
      <Arrival/>
    }
  </main>
}

fn cable_height(x: F64) -> F64 { pulley_y + (x - pulley_x) * slope }

view Ropeway() {
  stop = pulley_x + span
  anchor = stop + 205.0

  <path class="cable" d="M{pylons[0]} {cable_height(pylons[0])} {anchor} {cable_height(anchor)}"/>
  for index, x in pylons[..] + [anchor] key index { <Pylon x={x}/> }
  <g id="village-stop" transform="translate({stop} {pulley_y + drop + 412.0})">
    <path class="trestle" d="M-150 0v75M150 0v75M-150 10 0 66 150 10M-150 66 0 10 150 66"/>
    <rect class="platform" x="-185" width="370" height="16" rx="5"/>
  </g>
}

view Pylon(x: F64) {
  height = ground(x) + 30.0 - cable_height(x)

  <g class="pylon" transform="translate({x} {cable_height(x)})">
    <path d="M-32 {height} -8 0H8L32 {height}"/>
    <path class="bracing" d={bracing(height)}/>
    <circle r="13"/>
  </g>
}

// A zigzag between a pylon's two legs.
fn bracing(height: F64) -> Text {
  var path = "M-8 0"
  for rung in 1..=12 {
    reach = (8 + 2 * rung) * (if rung % 2 == 1 { 1 } else { -1 })
    path.add("L{reach} {height * F64(rung) / 12.0}")
  }

  path
}

view Cabin() {
  <Hanger slope={slope}/>
  <rect class="roof" x="-138" width="276" height="30" rx="14"/>
  <rect class="body" x="-152" y="14" width="304" height="326" rx="22"/>
  <rect class="glass" x="-140" y="26" width="280" height="280" rx="12"/>
  <g transform="translate(-132 34) scale({2.64 / F64(game.plan.side)})">
    <RackPicture rack={game.rack.without_crosses()}/>
  </g>
  <text y="329">"VALLEY TRAM"</text>
}

view Arrival() {
  is_scheduled = game.run.number() is not none

  <section class="paper arrival" aria-label="Arrival">
    <h2>"Delivered!"</h2>
    <p>"{game.plan.whole_load()} kg of cheese came down without a wobble."</p>
    if is_scheduled {
      <p class="muted">"{game.logbook.delivered_runs().size} of {runs.size} runs delivered"</p>
    }
    <div class="row">
      <button class="ghost" on.click={journey.return_to_dairy()}>"See the rack"</button>
      if is_scheduled and game.logbook.run_after(game.run) is some(next) {
        <button class="primary" autofocus on.click={game.open(next)}>
          "Next: {next.title}"
          <Icon name={icons.arrow_right}/>
        </button>
      } else {
        <Extras/>
      }
    </div>
  </section>
}
