// The scenery, from the dairy to the village. The window shows 1600 by 900 of it, and each layer
// slides past at its own speed as `progress` goes from 0 to 1.
import ./scenery { Chalet, Church, Cloud, Cow, Fir, Peak }

// How far the tram travels, across and down.
pub const span = 3200.0
pub const drop = 1000.0

const world_width = 4800

const peaks = [
  (330, 270), (790, 250), (1250, 290), (1760, 260), (70, 200), (560, 180), (1040, 260), (1490, 170),
]

const clouds = [(210, 170), (760, 130), (1330, 150), (1680, 230)]
const lone_firs = [20.0, 275.0, 3420.0, 4690.0, 4750.0]
const village = [3520.0, 3670.0, 4450.0, 4590.0]

// Each cow's place across, and how far below the skyline it stands.
const cows = [
  (110.0, 130.0), (60.0, 230.0), (1500.0, 95.0), (1370.0, 120.0), (3480.0, 130.0), (4520.0, 150.0),
]

pub view Valley(progress: F64) {
  <circle class="sun" cx="1400" cy="215" r="54"/>
  <Layer shift={progress * 0.06}><Summits/></Layer>
  <Layer shift={progress * 0.26}><Foothills/></Layer>
  <Layer shift={progress}><Meadow/></Layer>
}

pub view Layer(shift: F64, children: view()) {
  <g transform="translate({-span * shift} {-drop * shift})">children()</g>
}

view Summits() {
  for (x, y) in peaks key x {
    <Peak x={x} y={y}/>
  }
  for (x, y) in clouds key x { <Cloud x={x} y={y}/> }
}

view Foothills() {
  <path class="far-hills" d="M0 500Q200 420 440 500T900 540 1400 520 1900 560 2500 540V1200H0z"/>
  <path class="near-hills" d={outline(2500, ridge)}/>
  for index in 0..60 {
    x = F64(index) * 41.0 + 26.0 * jitter(index)
    <Fir x={x} y={ridge(x) + 34.0 + 28.0 * jitter(index * 7)} size={0.36}/>
  }
  <path class="lake" d="M1060 800q140-52 480-42t620 20q190 36-40 70t-660 14-400-62z"/>
}

view Meadow() {
  <path class="meadow" d={outline(world_width, ground)}/>
  <path class="pasture" transform="translate(0 150)" d={outline(world_width, ground)}/>
  for index in 0..46 {
    x = 930.0 + F64(index) * 52.0 + 40.0 * jitter(index)
    <Fir
      x={x}
      y={ground(x) + 30.0 + 20.0 * jitter(index * 3)}
      size={1.0 + 0.35 * jitter(index * 5)}
    />
  }
  for index, x in lone_firs key index { <Fir x={x} y={ground(x) + 12.0} size={1.2}/> }
  <Chalet x={140.0} y={ground(140.0) + 24.0} size={1.2}/>
  for index, x in village key index { <Chalet x={x} y={ground(x) + 14.0} size={0.85}/> }
  <Church x={4310.0} y={ground(4310.0) + 12.0}/>
  for index, (x, down) in cows key index {
    <Cow x={x} y={ground(x) + down}/>
  }
}

// The ground is level at the dairy and in the village, and falls smoothly between them.
pub fn ground(x: F64) -> F64 {
  560.0 + 1080.0 * ease((x - 200.0) / span) + 9.0 * (x / 130.0).sin()
}

fn ridge(x: F64) -> F64 { 640.0 + 34.0 * (x / 210.0).sin() + x / 60.0 }

// Rises from 0 to 1, gently at both ends.
pub fn ease(amount: F64) -> F64 {
  part = amount.clamp(0.0, 1.0)
  part * part * (3.0 - 2.0 * part)
}

// An SVG path for all that's below a skyline.
fn outline(width: Int, height_at: fn(F64) -> F64) -> Text {
  var path = "M0 2000"
  for x in 0..=width by 25 { path.add("L{x} {height_at(F64(x)).to_fixed(1)}") }
  path + "V2000z"
}

// An uneven number from -1 to 1, which is the same at every visit.
fn jitter(index: Int) -> F64 { (F64(index * index) * 1.7).sin() }
