// The page's title, and the buttons that open its dialogs.
import icons { Icon }
import ../game
import ./departures { Departures }

pub view Masthead() {
  var shows_timetable = false

  <header>
    <h1>"Cheese on the Valley Tram"</h1>
    <button
      id="timetable"
      data-tip="Timetable"
      aria-haspopup="dialog"
      on.click={@shows_timetable = true}
    >
      if game.run.number() is some(number) { <span>"Run {number}"</span> }
      <strong class.wide-only={game.run.number() is not none}>{game.run.title}</strong>
      <Icon name={icons.chevron_down}/>
    </button>
  </header>
  if @shows_timetable { <Departures on.close={@shows_timetable = false}/> }
}
