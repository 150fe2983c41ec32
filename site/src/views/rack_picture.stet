// The rack in SVG, where each space is a square of 100.
import ../rules/fraction { Fraction }
import ../rules/plan { Line }
import ../rules/rack { Rack }
import ./cheese { Piece }
import ../rules/balance { Space }

// How far into its space a shelf and a column's upright are.
const shelf_inset = 82
const upright_inset = 6

data Point { x: F64, y: F64 }

pub view RackPicture(rack: Rack) {
  side = rack.plan.side

  <rect class="back" width={side * 100} height={side * 100} rx="8"/>
  for line in rack.plan.lines().reversed() key line { <Beam line={line} side={side}/> }
  for spot, space in rack.spaces key spot { <Shelved spot={spot} side={side} space={space}/> }
  for line in rack.plan.lines() key line { <Mark line={line} mark={rack.plan.mark(line)}/> }
}

view Beam(line: Line, side: Int) {
  across = line.index * 100

  match line.axis {
    :row => <rect
      class="shelf"
      x="2"
      y={across + shelf_inset}
      width={side * 100 - 4}
      height="7"
      rx="3"
    />
    :column => <rect
      class="upright"
      x={across + upright_inset - 3}
      y="4"
      width="5"
      height={side * 100 - 8}
      rx="2"
    />
  }
}

view Shelved(spot: Int, side: Int, space: Space) {
  <g
    class="shelved"
    transform="translate({spot % side * 100 + 50} {spot / side * 100 + shelf_inset + 2})"
  >
    <Piece space={space}/>
  </g>
}

view Mark(line: Line, mark: Fraction) {
  tip = pivot(line, mark)
  turn = if line.axis == :row { 0 } else { 90 }

  <path
    class="mark axis-{line.axis.name}"
    transform="translate({tip.x.to_fixed(1)} {tip.y.to_fixed(1)}) rotate({turn})"
    d="M0 0 9 14H-9z"
  />
}

// Position 1 is the middle of the first space.
fn pivot(line: Line, mark: Fraction) -> Point {
  along = mark.approximate() * 100.0 - 50.0
  match line.axis {
    :row => Point { x: along, y: F64(line.index * 100 + shelf_inset + 4) }
    :column => Point { x: F64(line.index * 100 + upright_inset + 4), y: along }
  }
}
