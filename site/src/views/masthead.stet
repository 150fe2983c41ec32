// The page's title, and the buttons that open its dialogs.
import icons { Icon }
import ../game
import ./departures { Departures }
import ./help { Help }

pub view Masthead() {
  var shows_timetable = false
  var shows_help = false

  <header>
    <h1>"Cheese on the Valley Tram"</h1>
    <button
      id="timetable"
      data-tip="Timetable"
      aria-haspopup="dialog"
      on.click={@shows_timetable = true}
    >
      if game.run.number() is some(number) { <span>"Run {number}"</span> }
      <strong class.wide-only={game.run.number() is not none}>{game.run.title}</strong>
      <Icon name={icons.chevron_down}/>
    </button>
    <button
      class="icon"
      aria-label="How to play"
      data-tip="How to play"
      on.click={@shows_help = true}
    >
      <Icon name={icons.circle_question_mark}/>
    </button>
  </header>
  if @shows_help { <Help on.close={@shows_help = false}/> }
  if @shows_timetable { <Departures on.close={@shows_timetable = false}/> }
}
