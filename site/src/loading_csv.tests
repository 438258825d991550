import ./rules/hut { glass }
import ./rules/job { Delivery, Job }
import ./rules/job_plan { JobPlan }
import ./rules/loading { Rack }
import ./rules/pane { Pane }
import ./rules/school { sample_school }
import ./rules/sketch { put }
import ./visits { split_school }

fn csv_of(job: Job) -> Text { loading_csv(JobPlan(job).deliveries) }

test "the file has each rack in loading order, and then the unplaced panes" {
  panes: List<Pane> = [glass("P1", 900, 500), glass("P2", 3000, 500), glass("P3", 400, 600)]
  expect csv_of(Job { ..hut.hut(), panes }).lines()[1..]
    == ["A,1,P3,1,400,600,10,1,", "A,2,P1,1,900,500,10,1,", "Unplaced,,P2,1,3000,500,10,1,"]
}

// There's no rack d.
type Letter = a | b | c | d

test "racks that are loaded from the file give the fitter each pane in its turn" (
  letters: List<Letter?>,
) {
  var job = Job {}
  for at, letter in ["c", "a", "b"] {
    put(edit job, 0, 3000, 2000 * at, :north, :room("Yard"))
    put(edit job, 0, 3000, 2000 * at, :north, :rack(Rack { letter, slots: at + 2 }))
  }

  for turn, letter in letters {
    job.panes.push(Pane { ..glass("P{turn}", 500, 500), rack: letter.map(it => "{it.name}") })
  }

  var stacks = Map<Text, List<Text>>(), unplaced = List<Text>()
  file = csv_of(job)
  for line in file.lines()[1..] {
    [rack, _, mark, ..] = line.split(',').list() else panic("a row has nine columns")
    if rack == "Unplaced" { unplaced.push(mark) } else { stacks.get_or_insert(rack, []).push(mark) }
  }

  for pane in job.panes {
    match unplaced.find(pane.mark) {
      some(at) => _ = unplaced.remove(at)
      none => expect stacks.get_or_insert(pane.rack else "", []).pop() == pane.mark
    }
  }

  expect unplaced.is_empty() and stacks.all((_, stack) => stack.is_empty())
}

// Without a byte-order mark, Excel takes each byte for a letter of its own.
fn as_excel_reads(file: [u8]) -> Text {
  if file.strip_prefix([0xef, 0xbb, 0xbf]) is some(rest) { return rest.utf8_lossy() }
  file.map(byte => "{Char(byte)}").join("")
}

test "Excel shows a pane's mark as it was written, in any alphabet" (letters: List<Char>) {
  mark = "P" + letters.map(it => "{it}").join("")
  file = csv_of(Job { panes: [glass(mark, 500, 500)] })
  rows = csv.rows(as_excel_reads(file), ',')

  // The writer puts an apostrophe before anything that Excel might run as a formula.
  expect rows.map(row => row[..3].join("|").replace("'", ""))
    == ["Rack|Load order|Pane", "Unplaced||{mark.replace("'", "")}"]
}

test "the file always ends with the delivery and its note" {
  lines = csv_of(sample_school()).lines()
  expect lines[0].ends_with(",Thickness,Delivery,Due") and lines[1] == "A,1,P18,9,1200,900,8.8,1,"
}

test "the file goes delivery by delivery, each with its own unplaced panes" {
  lines = csv_of(split_school()).lines()
  expect lines.size == 23 and lines[1] == "B,1,P09,109,1800,1200,8,1,"
  expect lines[18..20]
    == [`Unplaced,,P16,7,900,1200,6.4,2,"Tue 13 April, 7 am"`, "C,1,P22,13,1200,2800,8.8,3,"]
}

test "a note stays in its own cell, and isn't run as a formula" {
  (due, cell) = each(("=1+1", "'=1+1"), (`"Early", gate 2`, `"Early", gate 2`))
  job = Job { panes: [glass("P1", 500, 500)], deliveries: [Delivery { due }] }
  expect csv.rows(as_excel_reads(csv_of(job)), ',')[1][7..].join("|") == "1|{cell}"
}
