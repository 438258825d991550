// The loading sheets as one table, for the supplier's spreadsheet.
import csv
import ./rules/plan { Carry, Plan }
import ./wording

// Excel needs this to show accents.
const byte_order_mark = "\u{feff}"

pub fn loading_csv(plan: Plan) -> Text {
  var out = csv.Writer.for_people(',')
  out.write_row(["Rack", "Load order", "Pane", "Opening", "Width", "Height", "Thickness"])
  for loaded in plan.racks() {
    for at, carry in loaded.carries { out.write_row(row(loaded.rack.letter, "{at + 1}", carry)) }
  }

  for carry in plan.carries {
    if carry.outcome is :unplaced(_) { out.write_row(row("Unplaced", "", carry)) }
  }

  byte_order_mark + out.take_text()
}

fn row(rack: Str, order: Str, carry: Carry) -> List<Text> {
  pane = carry.pane
  [rack, order, pane.mark, pane.opening, "{pane.width}", "{pane.height}", wording.thickness(pane)]
}
