// How figures and findings are put into words, so that the screen and the sheets agree.
import ./rules/pane { Pane }
import ./rules/plan { Carry }

pub fn meters(dm: Int) -> Text { "{tenths(dm)} m" }

fn tenths(count: Int) -> Text { "{(count / 10).with_commas()}.{count % 10}" }

pub fn size(pane: Pane) -> Text { "{pane.width} × {pane.height}" }

// The length of the walk, or else a word or two for why there isn't one.
pub fn walk(carry: Carry) -> Text {
  match carry.outcome {
    :clear(found) => meters(found.distance_dm)
    :blocked(_) => "Blocked"
    :no_opening => "No opening"
    :unplaced(_) => "Unplaced"
  }
}
