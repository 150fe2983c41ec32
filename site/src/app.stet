import ./views/dock { Dock }
import ./views/tram { Tram }

view Page() {
  <main>
    <h1>"Cheese on the Valley Tram"</h1>
    <Tram/>
    <Dock/>
  </main>
}
