import widgets/dialog
import widgets/tooltips
import ./extra_run
import ./journey
import ./keys
import ./rules/logbook { Logbook }
import ./views/advice { Advice }
import ./views/dock { Dock }
import ./views/masthead { Masthead }
import ./views/ride { Ride }
import ./views/seesaw { Readout, Seesaw }
import ./views/tools { Tools }
import ./views/tram { Tram }
import ./views/valley { Valley }

// This is extra_run.stet's rule: a run that's under way at the moment when it's replaced is one
// that the player has given up. A claim covers every handler and task, including those that are
// added later, only if it's in the file that has `Page`.
claim before Logbook.replace_extra(book, _) {
  not book.is_extra_under_way()
    or any extra_run.ask_to_replace() returned given_up { given_up?.run_id == book.extra }
}

view Page() {
  <div class="page" on.keydown={keys.press_on_page(event)}>
    <svg
      class="scene"
      viewBox="0 0 1600 900"
      preserveAspectRatio="xMinYMid slice"
      aria-hidden="true"
    >
      <Valley progress={0.0}/>
    </svg>
    <Masthead/>
    if journey.progress is some(progress) { <Ride progress={progress}/> } else { <Dairy/> }
    <dialog.ConfirmDialog/>
    <tooltips.Tooltips/>
  </div>
}

view Dairy() {
  <main>
    <div class="station">
      <Tram/>
      <Dock/>
    </div>
    <aside>
      <Readout/>
      <Tools/>
      <Seesaw/>
      <Advice/>
    </aside>
  </main>
}
