import widgets/tooltips
import ./journey
import ./keys
import ./views/advice { Advice }
import ./views/dock { Dock }
import ./views/masthead { Masthead }
import ./views/ride { Ride }
import ./views/seesaw { Seesaw }
import ./views/tools { Tools }
import ./views/tram { Tram }
import ./views/valley { Valley }

view Page() {
  <div class="page" on.keydown={keys.press_on_page(event)}>
    <svg
      class="scene"
      viewBox="0 0 1600 900"
      preserveAspectRatio="xMinYMid slice"
      aria-hidden="true"
    >
      <Valley progress={0.0}/>
    </svg>
    <Masthead/>
    if journey.progress is some(progress) { <Ride progress={progress}/> } else { <Dairy/> }
    <tooltips.Tooltips/>
  </div>
}

view Dairy() {
  <main>
    <div class="station">
      <Tram/>
      <Dock/>
    </div>
    <aside>
      <Tools/>
      <Seesaw/>
      <Advice/>
    </aside>
  </main>
}
