// Chooses the rack that a pane is meant for, among those of its delivery.
import ../pane_changes
import ../rules/loading { Rack }
import ../rules/pane { Pane }

pub view RackChoice(pane: Pane, racks: [Rack]) {
  live letters = racks.map(rack => rack.letter)

  <select
    key={pane.mark}
    aria-label="Rack for {pane.mark}"
    value={pane.rack else ""}
    on.change={pane_changes.set_rack(pane.mark, if value.is_empty() { none } else { value })}
  >
    <option value="">"None"</option>
    for letter in @letters { <option value={letter}>{letter}</option> }
    if pane.rack is some(missing) and not @letters.has(missing) {
      <option value={missing}>{missing}</option>
    }
  </select>
}
