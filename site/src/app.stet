import widgets/tooltips
import ./keys
import ./views/advice { Advice }
import ./views/dock { Dock }
import ./views/masthead { Masthead }
import ./views/seesaw { Seesaw }
import ./views/tools { Tools }
import ./views/tram { Tram }
import ./views/valley { Valley }

view Page() {
  <div class="page" on.keydown={keys.press_on_page(event)}>
    <svg
      class="scene"
      viewBox="0 0 1600 900"
      preserveAspectRatio="xMinYMid slice"
      aria-hidden="true"
    >
      <Valley progress={0.0}/>
    </svg>
    <Masthead/>
    <main>
      <div class="station">
        <Tram/>
        <Dock/>
      </div>
      <aside>
        <Tools/>
        <Seesaw/>
        <Advice/>
      </aside>
    </main>
    <tooltips.Tooltips/>
  </div>
}
