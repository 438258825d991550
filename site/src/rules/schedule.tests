import random { Rng }
import ./hut { glass }

test "a line reads the same, whatever divides its cells" {
  line = each(
    "P1\t1\t900\t1200\t6.4\ta",
    "P1, 1, 900, 1200, 6.4, A",
    "P1;1;900;1200;6,4;A\r\n;;;\r\n",
    "\n P1  1 900 1200 6.40 A",
  )
  expect read_schedule(line, racks: hut.hut().racks())
    == Schedule { panes: [Pane { ..glass("P1", 900, 1200), thickness: 6.4 }] }
}

test "headings put the columns in any order, and a quantity makes several panes" {
  text = "Qty,Height (mm),Pane width,Notes,Opening ref,Ref.,Glass thickness\n2,1200,900,\"low, left\",1,P1,10"
  expect read_schedule(text).panes
    == ["P1/1", "P1/2"].map(mark => Pane { ..glass(mark, 900, 1200), rack: none })
}

test "each bad line is reported by its number" {
  text = "p1 1 900 900 4\n\nP2 1 90 900 4\nP3 1 900 900 4/16/4\nP4 1 900\nP5 1 900 900 4\nP5 1 900 900 4\nP6 1 900 900 1"
  found = read_schedule(text, scheduled: [glass("P1", 500, 500)])
  expect found.panes.size == 1
  expect found.mistakes.map(it => "{it.line}: {it.message}") == [
    "1: There's already a pane p1.",
    "3: The width is “90”, and should be a whole number from 100 to 5000 mm.",
    "4: The thickness is “4/16/4”, and should be the glass alone, from 2 to 80 mm.",
    "5: It has no height.",
    "7: There's already a pane P5.",
    "8: The thickness is “1”, and should be the glass alone, from 2 to 80 mm.",
  ]
}

test "a line is never dropped in silence" (rest: Text) {
  found = read_schedule("P1,1,{rest}")
  expect found.panes.size + found.mistakes.size > 0
}

fn messages(text: Str) -> List<Text> { read_schedule(text).mistakes.map(it => it.message) }

test "two headings that could be the same column are both quoted" {
  expect messages(
    "Mark,Window type,Opening,W,H,Unit thickness,Glass thickness\nW1,A,1,900,900,24,8"
  )
    == [
      "“Window type” and “Opening” could each be the opening. Rename or remove one.",
      "“Unit thickness” and “Glass thickness” could each be the thickness. Rename or remove one.",
    ]
}

test "punctuation and a unit don't hide a heading" {
  heading = each("Width/mm", "W[mm]", "Glass(W)", "glass_width", "\u{feff}Width", "Glass\u{a0}W.")
  expect column_of(heading) == :width
}

test "headings with no height are refused, and the one that wasn't known is listed" {
  text = "Mark,Opening,Width,Length,Thickness\nW1,1,900,1200,6"
  expect messages(text) == ["None of the headings is the height."]
  expect read_schedule(text).unread == ["Length"]
}

test "each line of headings adds those that aren't read, once each" {
  text =
    "Mark,Opening,W,H,T,Room,,1st fix\nP1,1,900,900,4\nMark,Opening,W,H,T,Room,Tint\nP2,1,900,900,4"
  found = read_schedule(text)
  expect found.unread == ["Room", "1st fix", "Tint"] and found.panes.size == 2
}

test "a pane whose names look like headings is still a pane" {
  mark = each("W.1", "W-1", "P1 (W)")
  expect read_schedule("{mark},1,900,1200,6,H").panes.map(it => it.mark) == [mark]
  expect messages("Pane 1,Window 3,900mm,1200mm,6mm")[0].starts_with("The width is “900mm”")
}

test "sizes that are headed as centimeters aren't taken for millimeters" {
  expect messages("Mark,Opening,Width (cm),Height in mm,Thickness\nP1,1,180,1200,8")
    == ["“Width (cm)” isn't in millimeters. Convert that column, and rename it."]
}

test "a pane whose sizes are labeled isn't taken for headings" {
  expect messages("P1,1,900,1200,6\nP2,2,900 W,1200 H,6")
    == ["The width is “900 W”, and should be a whole number from 100 to 5000 mm."]
}

test "a cell with no heading isn't dropped in silence" {
  expect read_schedule("Mark,Opening,W,H,T,\nP1,1,900,1200,6,4").unread == ["Column 6"]
  expect read_schedule("P1,1,900,1200,6,A,1,tinted").unread == ["Column 8"]
  expect messages("Mark,Opening,W,H,T\nP1,1,900,1200,6,8")
    == ["It has more cells than there are headings."]
}

test "a wrapped heading, an inch mark or a semicolon in a note doesn't stop the paste" {
  text = each(
    "Mark\tOpening\t\"Width\n(mm)\"\tH\tT\nP1\t1\t900\t1200\t10",
    "Mark\tOpening\tW\tH\tT\tNotes\nP1\t1\t900\t1200\t10\t1/4\" bead",
    "Mark,Opening,W,H,T,Notes\nP1,1,900,1200,10,toughened; clear",
    "Mark, Opening, W, H, T, Notes\nP1, 1, 900, 1200, 10, \"low, left\"",
  )

  found = read_schedule(text)
  expect found.mistakes.is_empty()
    and found.panes == [Pane { ..glass("P1", 900, 1200), rack: none }]
}

test "ditto marks can't hide a pane inside a note" {
  expect not messages("P1\t1\t900\t900\t4\t\t\t\"\nP2\t2\t900\t900\t4\t\t\t\"").is_empty()
}

// A heading, the column that it could be, and a cell to go under it.
data Sample { heading: Text, column: Column?, cell: Text, is_not_glass: Bool }

const samples: List<Sample> = [
  samples_of(:mark, ["Mark", "Pane ref", "ID"], "W", 1),
  samples_of(:opening, ["Opening", "Window type", "Opening ref"], "", 1),
  samples_of(
    :width,
    ["W", "Glass width", "Unit width", "Opening width", "Width of opening"],
    "",
    1100,
  ),
  samples_of(
    :height,
    ["H", "Height mm", "Window height", "Pane height", "Window glass height"],
    "",
    1400,
  ),
  samples_of(:thickness, ["Thickness", "Unit thickness", "Glass thickness", "T"], "", 4),
  samples_of(:rack, ["Rack", "Stillage ID"], "R", 1),
  samples_of(:quantity, ["Qty", "Pane count", "Quantity per opening"], "", 2),
  samples_of(none, ["Room", "No. off", "Notes", "U-value W/m²K", "Don't order", "#"], "", 7),
].flat_map(it => it)

// These are the sizes of something that's larger than the glass.
const not_the_glass: List<Text> = [
  "Opening width", "Width of opening", "Window height", "Unit thickness",
]

fn samples_of(column: Column?, headings: [Str], prefix: Str, first: Int) -> List<Sample> {
  List.filled_by(headings.size, at => {
    Sample {
      heading: headings[at],
      column,
      cell: "{prefix}{first + at}",
      is_not_glass: not_the_glass.has(headings[at]),
    }
  })
}

// They have each column that a pane needs and a few more, in any order and with any punctuation.
fn random_columns(edit rng: Rng) -> List<Sample> {
  var chosen = rng.sample(samples, rng.below(3))
  chosen.append(rng.sample(samples.filter(it => it.column is none), rng.below(3)))
  for column in Column.all {
    if column is :rack | :quantity and rng.chance(0.5) { continue }
    chosen.append(rng.sample(samples.filter(it => it.column == column), 1))
  }

  marks = [("", ""), ("", ":"), ("(", ")"), ("[", "]"), ("*", "?"), ("‘", "’"), ("-", "…")]
  for edit sample in chosen {
    (before, after) = marks[rng.below(marks.size)]
    sample.heading = sample.heading.words().list().map(it => "{before}{it}{after}").join(" ")
  }

  rng.shuffle(edit chosen)
  chosen
}

test "each headed column is read, listed as not read, or the reason for a refusal" (seed: u64) {
  var rng = random.new(seed)
  chosen = random_columns(edit rng)
  separator = [",", ";", "\t"][rng.below(3)]
  lines = [chosen.map(it => it.heading), chosen.map(it => it.cell)]
  found = read_schedule(lines.map(it => it.join(separator)).join("\n"))

  var is_refused = false
  for sample in chosen {
    is_rival = sample.column is not none and chosen.count(it => it.column == sample.column) > 1
    is_at_fault = is_rival or sample.is_not_glass
    expect found.mistakes.any(it => it.message.contains("“{sample.heading}”")) == is_at_fault
    expect found.unread.has(sample.heading) == (sample.column is none)
    is_refused = is_refused or is_at_fault
  }

  expect found.panes.is_empty() == is_refused and found.mistakes.is_empty() != is_refused
  pane = found.panes.first() else return
  for sample in chosen {
    taken: Text = match sample.column else continue {
      :mark => pane.mark.cut('/').0
      :opening => pane.opening
      :width => "{pane.width}"
      :height => "{pane.height}"
      :thickness => "{pane.thickness.units / 100}"
      :rack => pane.rack else ""
      :quantity => "{found.panes.size}"
    }

    expect taken == sample.cell
  }
}

test "whatever a size's heading says that it measures, it's read only if that's the glass" {
  (size, at) = each(("width", 2), ("H", 3), ("Thickness", 4))
  (thing, is_a_hole, is_a_unit) = each(
    ("Opening", true, false),
    ("WINDOW", true, false),
    ("unit", false, true),
    ("Overall", false, true),
    ("Pane", false, false),
    ("Unitized", false, false),
  )

  glazing = each("", " glass", " (Glass)")
  var headings: List<Text> = ["Mark", "Opening", "Width", "Height", "Thickness"]
  headings[at] =
    each("{thing}{glazing} {size}", "{size} of {thing}{glazing}:", "{size} ({thing}){glazing}")
  found = read_schedule("{headings.join(",")}\nP1,1,900,1200,10")
  if glazing.is_empty() and (is_a_hole or (is_a_unit and size == "Thickness")) {
    expect found.panes.is_empty() and found.mistakes.size == 1
    expect found.mistakes[0].message.starts_with("“{headings[at]}”")
    expect found.mistakes[0].message.ends_with("Rename it if it's the glass alone.")
  } else {
    expect found == Schedule { panes: [Pane { ..glass("P1", 900, 1200), rack: none }] }
  }
}

// Renaming it for either reason alone would hide the other.
test "a heading that's the hole's size in centimeters is refused for both" {
  expect messages("Mark,Opening,Opening width (cm),Height,Thickness\nP1,1,180,1200,8") == [
    "“Opening width (cm)” may not be the width of the glass. Rename it if it's the glass alone.",
    "“Opening width (cm)” isn't in millimeters. Convert that column, and rename it.",
  ]
}

test "however a line is written, its panes are read rightly or the page says why not" {
  (unit, mm_each) =
    each(("", 1), (" (mm)", 1), (" in mm", 1), ("/cm", 10), (" (in)", 25), (" inches", 25))
  (width, height) = (3000 / mm_each, 2500 / mm_each)
  sizes = each("{width},{height}", "{width} W,{height} H", "w {width},h {height}")
  (thickness, last_heading) = (each("6.8", "6,8", "6.8 thick"), each(",Qty", ",", ""))
  headings = "Mark,Opening,Width{unit},Height{unit},Thickness{last_heading}"
  cells = "{sizes},{thickness},{each("4", "4 pcs")}"
  found = read_schedule("{headings}\nPane 2,Window 2,{cells}")

  is_plain = mm_each == 1 and cells == "3000,2500,6.8,4" and last_heading == ",Qty"
  expect (found.mistakes.is_empty() and found.unread.is_empty()) == is_plain
  if is_plain {
    expect found.panes.size == 4
    expect found.panes.all(it => it.width == 3000 and it.height == 2500 and it.thickness == 6.8)
  }
}

test "a spreadsheet's notes change neither its panes nor the numbers of its lines" (seed: u64) {
  var rng = random.new(seed)
  separators: List<csv.Separator> = ['\t', ';', ',']
  var out = csv.Writer.for_programs(separators[rng.below(3)])
  headings = ["Pane ref", "Notes", "Opening ref", "Width (mm)", "Height (mm)", "Glass thickness"]
  out.write_row(headings.map(it => it.replace(" ", if rng.chance(0.3) { "\n" } else { " " })))
  for mark in ["P1", "P2"] {
    scraps = if rng.chance(0.5) { ["low", "\"", ",", ";"] } else { ["low", "\"", " ", "\n"] }
    note = List.filled_by(rng.below(4), _ => scraps[rng.below(4)]).join("")
    out.write_row([mark, note, "1", "900", "1200", "10"])
  }

  text = out.take_text() + "P3"
  found = read_schedule(text)
  expect found.panes == ["P1", "P2"].map(mark => Pane { ..glass(mark, 900, 1200), rack: none })
  expect found.mistakes == [Mistake { line: text.lines().size, message: "It has no opening." }]
}
