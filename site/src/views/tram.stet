// The tram at the top station. The rack is inside, with the positions along two edges and a tag for
// each line's mark along the other two.
import icons { Icon }
import ../game
import ../rules/plan { Axis, Line }
import ../rules/verdict { Verdict }
import ./numbers { Mixed }
import ./shelves { Shelves }

pub view Tram() {
  <section class="tram" aria-label="The tram" style.--side={game.plan.side}>
    <svg class="hanger" viewBox="-100 -90 200 90" aria-hidden="true">
      <path class="cable" d="M-3000 -188 3000 52"/>
      <Hanger slope={0.04}/>
    </svg>
    <div class="roof"></div>
    <div class="cabin">
      <div class="hold">
        <Shelves/>
        for axis in Axis.all { <Edges axis={axis}/> }
      </div>
      <p class="plate">"{game.plan.wheels.size} wheels · {game.plan.whole_load()} kg"</p>
    </div>
  </section>
}

// The arm and its pulleys, in SVG. The roof is at the origin, and the cable is 68 above it.
pub view Hanger(slope: F64) {
  <path class="arm" d="M-34 2 0 -56 34 2M-20 -20h40"/>
  <g transform="translate(0 -68) rotate({slope.atan().to_degrees()})">
    for x in [-42, -15, 15, 42] { <circle class="pulley" cx={x} cy="-9" r="9"/> }
    <path class="carriage" d="M-44 -11h88v6L10 6 0 16-10 6-44-5z"/>
  </g>
}

view Edges(axis: Axis) {
  <div class="positions {axis.name}-positions" aria-hidden="true">
    for position in 1..=game.plan.side { <span>"{position}"</span> }
  </div>
  <div class="tags {axis.name}-tags axis-{axis.name}">
    for line in game.plan.lines_of(axis) key line { <Tag line={line}/> }
  </div>
}

view Tag(line: Line) {
  verdict = game.verdicts[line]
  mark = game.plan.mark(line)

  <button
    id="tag-{line.axis.name}-{line.index + 1}"
    class="plain tag is-{verdict.name}"
    aria-label="{line.title()}, mark {mark.mixed()}, {verdict.name}"
    aria-pressed={game.selected == line}
    on.click={game.select(line)}
  >
    <Mixed value={mark}/>
    if verdict != :possible { <span class="seal"><VerdictIcon verdict={verdict}/></span> }
  </button>
}

pub view VerdictIcon(verdict: Verdict) {
  match verdict {
    :balanced => <Icon name={icons.check}/>
    :possible => <Icon name={icons.scale}/>
    :blocked => <Icon name={icons.eraser}/>
    :impossible => <Icon name={icons.ban}/>
  }
}
