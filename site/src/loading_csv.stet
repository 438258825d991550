// The loading sheets as one table, for the supplier's spreadsheet.
import csv
import ./rules/job_plan { DeliveryPlan }
import ./rules/plan { Carry }
import ./wording

// Excel needs this to show accents.
const byte_order_mark = "\u{feff}"

pub fn loading_csv(deliveries: [DeliveryPlan]) -> Text {
  var out = csv.Writer.for_people(',')
  out.write_row([
    "Rack", "Load order", "Pane", "Opening", "Width", "Height", "Thickness", "Delivery", "Due",
  ])
  for planned in deliveries {
    for loaded in planned.plan.racks() {
      for at, carry in loaded.carries {
        out.write_row(row(planned, loaded.rack.letter, "{at + 1}", carry))
      }
    }

    for carry in planned.plan.carries {
      if carry.is_unplaced() { out.write_row(row(planned, "Unplaced", "", carry)) }
    }
  }

  byte_order_mark + out.take_text()
}

fn row(planned: DeliveryPlan, rack: Str, order: Str, carry: Carry) -> List<Text> {
  pane = carry.pane
  [
    rack,
    order,
    pane.mark,
    pane.opening,
    "{pane.width}",
    "{pane.height}",
    wording.thickness(pane),
    "{planned.number}",
    planned.delivery.due,
  ]
}
