import ./views/dock { Dock }
import ./views/seesaw { Seesaw }
import ./views/tram { Tram }

view Page() {
  <div class="page">
    <header><h1>"Cheese on the Valley Tram"</h1></header>
    <main>
      <div class="station">
        <Tram/>
        <Dock/>
      </div>
      <aside><Seesaw/></aside>
    </main>
  </div>
}
