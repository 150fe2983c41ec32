// The things that stand in the valley, in SVG. A peak is placed by its top, and the rest by their
// feet.

pub view Peak(x: Int, y: Int) {
  <g transform="translate({x} {y})">
    <path class="rock" d="M0 0-90 96-130 118-480 520H480L170 170 120 138z"/>
    <path class="snow" d="M0 0-90 96-52 86-30 128 6 92 44 140 70 108 120 138z"/>
    <path class="shade" d="M0 0 6 92-20 190 50 320 10 520H480L170 170 120 138z"/>
  </g>
}

pub view Cloud(x: Int, y: Int) {
  <path
    class="cloud"
    d="M{x} {y}a20 20 0 0 1 6-39 36 36 0 0 1 66-14 28 28 0 0 1 46 16 19 19 0 0 1 4 37z"
  />
}

pub view Fir(x: F64, y: F64, size: F64) {
  <path
    class="fir"
    transform="translate({x} {y}) scale({size})"
    d="M0-112 20-76H11L29-44H17L37-12H4V2H-4V-12H-37L-17-44H-29L-11-76H-20z"
  />
}

pub view Chalet(x: F64, y: F64, size: F64) {
  <g transform="translate({x} {y}) scale({size})">
    <path class="plaster" d="M-58 0v-42H58V0z"/>
    <path class="timber" d="M-58-40v-32L0-108 58-72v32zM-10 0v-28h20V0z"/>
    <path class="eaves" d="M-74-64 0-110 74-64"/>
    <path class="window" d="M-42-30h18v16h-18zM24-30h18v16H24zM-28-72h18v18h-18zM10-72h18v18H10z"/>
    <path class="flowers" d="M-30-51h22M8-51h22"/>
  </g>
}

pub view Church(x: F64, y: F64) {
  <g transform="translate({x} {y})">
    <path class="plaster" d="M-24 0v-150h48v90h52V0z"/>
    <path class="tiles" d="M-30-148 0-250 30-148zM24-92h38l22 34H24z"/>
    <path class="timber" d="M-10 0v-24a10 10 0 0 1 20 0V0z"/>
    <circle class="window" cy="-120" r="12"/>
  </g>
}

pub view Cow(x: F64, y: F64) {
  <g class="cow" transform="translate({x} {y})">
    <path class="legs" d="M-22 0v-20M-12 0v-20M14 0v-20M23 0v-20M-29-38q-8 6-7 18"/>
    <rect class="plaster" x="-30" y="-46" width="60" height="32" rx="12"/>
    <path class="timber" d="M-18-46h22q2 18-12 17t-10-17zM8-14q-2-16 10-15t6 13z"/>
    <rect class="timber" x="24" y="-56" width="20" height="26" rx="8"/>
    <path class="plaster" d="M26-54l-5-9 10 7zM42-54l5-9-10 7zM24-37h20q0 9-10 9t-10-9z"/>
    <path class="bell" d="M27-18l3-10h5l3 10z"/>
  </g>
}
