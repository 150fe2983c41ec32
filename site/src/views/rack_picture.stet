// The rack in SVG, where each space is a square of 100.
import ../rules/fraction { Fraction }
import ../rules/leverage
import ../rules/plan { Line }
import ../rules/rack { Rack }
import ./cheese { Piece }
import ../rules/balance { Space }

// How far into its space a shelf and a column's upright are.
const shelf_inset = 82
const upright_inset = 1

// A column's triangle stands on its upright and points inward, stopping short of a wheel's number.
const column_tip_inset = 20

data Point { x: F64, y: F64 }

// The `tipped` line is drawn over the rest, turned about its mark.
pub view RackPicture(rack: Rack, tipped: Line? = none, tentative: [Size] = []) {
  side = rack.plan.side

  <rect class="back" width={side * 100} height={side * 100} rx="8"/>
  if tipped is some(line) { <Band line={line} side={side}/> }
  for line in rack.plan.lines().reversed() key line {
    if tipped != line { <Beam line={line} side={side}/> }
  }
  for spot, space in rack.spaces key spot {
    if tipped is some(line) and rack.plan.line_through(spot, line.axis) == line { continue }
    <Shelved spot={spot} side={side} space={space} is_tentative={tentative.has(Size(spot))}/>
  }
  if tipped is some(line) {
    <TippedLine key={line.name()} rack={rack} line={line} tentative={tentative}/>
  }
  for line in rack.plan.lines() key line {
    <Mark line={line} mark={rack.plan.mark(line)} side={side}/>
  }
}

view TippedLine(rack: Rack, line: Line, tentative: [Size]) {
  side = rack.plan.side
  mark = rack.plan.mark(line)
  center = pivot(line, mark)

  // A long line turns less, so that its ends stay within their own spaces.
  degrees = leverage.tilt(rack.along(line), mark) * 16.0 / F64(side)

  <g
    class="tipped axis-{line.axis.name}"
    style.transform-origin="{center.x}px {center.y}px"
    style.rotate="{degrees}deg"
  >
    <Beam line={line} side={side}/>
    for step, space in rack.along(line) key step {
      spot = line.spot(step, side)
      <Shelved spot={spot} side={side} space={space} is_tentative={tentative.has(spot)}/>
    }
  </g>
}

view Band(line: Line, side: Int) {
  match line.axis {
    :row => <rect class="band" y={line.index * 100} width={side * 100} height="100" rx="8"/>
    :column => <rect class="band" x={line.index * 100} width="100" height={side * 100} rx="8"/>
  }
}

view Beam(line: Line, side: Int) {
  across = line.index * 100

  match line.axis {
    :row => <rect
      class="shelf"
      x="2"
      y={across + shelf_inset}
      width={side * 100 - 4}
      height="7"
      rx="3"
    />
    :column => <rect
      class="upright"
      x={across + upright_inset}
      y="4"
      width="5"
      height={side * 100 - 8}
      rx="2"
    />
  }
}

view Shelved(spot: Int, side: Int, space: Space, is_tentative: Bool) {
  <g
    class="shelved"
    transform="translate({spot % side * 100 + 50} {spot / side * 100 + shelf_inset + 2})"
  >
    if is_tentative {
      <rect class="tentative" x="-44" y="-76" width="91" height="77" rx="12"/>
    }
    <Piece space={space}/>
  </g>
}

view Mark(line: Line, mark: Fraction, side: Int) {
  // A larger rack is drawn smaller, so its marks grow to stay easy to see.
  half_width = 4 + 3 * side / 2
  tip = pivot(line, mark)
  turn = if line.axis == :row { 0 } else { 90 }

  <path
    class="mark axis-{line.axis.name}"
    transform="translate({tip.x.to_fixed(1)} {tip.y.to_fixed(1)}) rotate({turn})"
    d="M0 0 {half_width} {half_width + 6}H{-half_width}z"
  />
}

// Position 1 is the middle of the first space.
fn pivot(line: Line, mark: Fraction) -> Point {
  along = mark.approximate() * 100.0 - 50.0
  match line.axis {
    :row => Point { x: along, y: F64(line.index * 100 + shelf_inset + 4) }
    :column => Point { x: F64(line.index * 100 + column_tip_inset), y: along }
  }
}
