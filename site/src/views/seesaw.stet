// The selected line, laid on a seesaw, with its working and its verdict.
import ../game
import ../rules/balance { Space, total_weight }
import ../rules/center
import ../rules/fraction { Fraction }
import ../rules/leverage { End }
import ../rules/plan { Axis, Line }
import ../rules/verdict { Verdict }
import ./cheese { Piece }
import ./numbers { Mixed, Stacked }
import ./tram { VerdictIcon }

const plank_length = 500.0

fn selected_line() -> (Line, List<Space>, Fraction, Verdict) {
  line = game.selected
  (line, game.rack.along(line), game.plan.mark(line), game.verdicts[line])
}

pub view Seesaw() {
  (line, spaces, mark, verdict) = selected_line()

  <section class="paper seesaw axis-{line.axis.name}" aria-label="The seesaw">
    <header>
      <h2>"{line.title()} " <span class="aim">"must balance at " <Mixed value={mark}/></span></h2>
      <span class="muted so-far">"{total_weight(spaces)} kg on it"</span>
    </header>
    <Weighing key={line.name()} spaces={spaces} mark={mark} axis={line.axis}/>
    <p class="balances-now">{center.describe(spaces, mark, line.axis)}</p>
    <p class="verdict is-{verdict.name}" role="status">
      <VerdictIcon verdict={verdict}/>
      {explain(verdict)}
    </p>
  </section>
}

// The seesaw's answer in short, for a screen that can't show the seesaw together with the rack.
pub view Readout() {
  (line, spaces, mark, verdict) = selected_line()

  <section class="paper readout axis-{line.axis.name}" aria-label="The selected line">
    <div>
      <h2>{line.title()}</h2>
      <p class="verdict is-{verdict.name}"><VerdictIcon verdict={verdict}/>{in_short(verdict)}</p>
    </div>
    for end in End.all {
      <p class="pull" class.is-lower={leverage.lower_end(spaces, mark) == end}>
        <small>{pull_name(line.axis, end)}</small>
        <strong><Stacked value={leverage.total_pull(spaces, mark, end)}/></strong>
      </p>
    }
  </section>
}

pub view Weighing(spaces: [Space], mark: Fraction, axis: Axis) {
  <Plank spaces={spaces} mark={mark}/>
  <ol class="distances" aria-label="Each space's distance from the mark">
    for index in 0..spaces.size { <li><Stacked value={leverage.distance(index, mark)}/></li> }
  </ol>
  <p class="muted caption" aria-hidden="true">"distance from the mark"</p>
  <div class="working">
    for end in End.all {
      <Pulls spaces={spaces} mark={mark} axis={axis} end={end}/>
    }
  </div>
}

view Plank(spaces: [Space], mark: Fraction) {
  spacing = plank_length / F64(spaces.size)
  pivot = (mark.approximate() - 0.5) * spacing

  <svg class="scales" viewBox="0 -112 {plank_length} 170" aria-hidden="true">
    <rect class="ground" y="52" width={plank_length} height="5" rx="2.5"/>
    <g
      class="plank"
      style.transform-origin="{pivot}px 0"
      style.rotate="{leverage.tilt(spaces, mark) * 7.0}deg"
    >
      <rect y="-18" width={plank_length} height="18" rx="5"/>
      for index, space in spaces key index {
        <g transform="translate({(F64(index) + 0.5) * spacing} -16)">
          <text y="12">"{index + 1}"</text>
          <g transform="scale({min(spacing / 92.0, 1.15)})"><Piece space={space}/></g>
        </g>
      }
    </g>
    <path class="pivot" transform="translate({pivot.to_fixed(1)})" d="M0 2 24 51H-24z"/>
  </svg>
}

view Pulls(spaces: [Space], mark: Fraction, axis: Axis, end: End) {
  pulls = leverage.pulls(spaces, mark, end)

  <div class="pulls" class.is-lower={leverage.lower_end(spaces, mark) == end}>
    <small>{pull_name(axis, end)}</small>
    <p class="sum">
      for index, pull in pulls key index {
        if index > 0 { " + " }
        <span>"{pull.weight} × " <Stacked value={pull.distance}/></span>
      }
      if not pulls.is_empty() { " = " }
      <strong><Stacked value={leverage.total_pull(spaces, mark, end)}/></strong>
    </p>
  </div>
}

fn pull_name(axis: Axis, end: End) -> Text {
  "{if end == :near { axis.near_end } else { axis.far_end }} pull"
}

table in_short(verdict: Verdict) -> Str {
  :balanced   => "Balanced"
  :possible   => "Could still balance"
  :blocked    => "Blocked by a cross"
  :impossible => "Impossible"
}

table explain(verdict: Verdict) -> Str {
  :balanced   => "Balanced, exactly on its mark."
  :possible   => "The wheels on the dock could still balance it."
  :blocked    => "To balance, it needs a space that you've crossed out."
  :impossible => "Impossible: no placement of the remaining wheels brings it to its mark."
}
