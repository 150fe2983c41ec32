import ./views/dock { Dock }
import ./views/shelves { Shelves }

view Page() {
  <main>
    <h1>"Cheese on the Valley Tram"</h1>
    <Shelves/>
    <Dock/>
  </main>
}
