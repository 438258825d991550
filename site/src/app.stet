// A planner for where racks of glass stand, how each pane is carried, and how the racks are loaded.
import ./views/planner { Planner }

view Page() {
  <main>
    <Planner/>
  </main>
}
