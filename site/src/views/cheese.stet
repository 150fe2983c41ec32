// What can stand in a space. Each is drawn in SVG, about 100 wide, with its base at the origin.
import ../rules/balance { Space, Weight, heaviest }

pub view Piece(space: Space) {
  match space {
    :open => {}
    :crossed => <path class="cross" d="M-13 -45 13 -19M13 -45 -13 -19"/>
    :wheel(weight) => <Cheese weight={weight}/>
  }
}

pub view Cheese(weight: Weight) {
  scale = 0.68 + 0.32 * F64(weight) / F64(heaviest)

  <g class="cheese rind-{weight}">
    <g transform="scale({scale})">
      <path class="paste" d="M0 -52 43.5 -50v38L0 -14z"/>
      <circle class="hole" cx="33" cy="-38" r="4"/>
      <circle class="hole" cx="28" cy="-23" r="3"/>
      <circle class="hole" cx="38" cy="-21" r="2"/>
      <path class="rind" d="M-44 -52v38A44 15 0 0 0 21 -1v-38z"/>
      <path class="top" d="M0 -52 21 -39A44 15 0 1 1 43.5 -50z"/>
    </g>
    <g transform="translate({-9.0 * scale} {-6.0 - 19.0 * scale})">
      <circle class="label" r="17"/>
      <text y="9" class.two-digits={weight >= 10}>"{weight}"</text>
    </g>
  </g>
}

// A wheel by itself, for use among HTML.
pub view CheeseIcon(weight: Weight) {
  <svg viewBox="-48 -72 96 76" aria-hidden="true"><Cheese weight={weight}/></svg>
}
