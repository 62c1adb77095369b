import ./rules/shift { Shift }
import ./views/town_map { TownMap }

var shift = Shift(:monday)

view Page() {
  <main>
    <h1>"Three Buses at Once"</h1>
    <TownMap day={@shift.day} moment={@shift.current().inspected} has_inspector={true}/>
  </main>
}
