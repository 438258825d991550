// Reads a pane schedule that's pasted from a spreadsheet, a CSV file or a message.
import csv
import unicode
import ./job { is_same_name }
import ./loading { Rack }
import ./pane { Edge, Hundredths, Pane, Thickness, longest_edge, shortest_edge }

pub data Mistake { line: Int, message: Text }

// `unread` has the headings of the columns that were left out.
pub data Schedule { panes: List<Pane> = [], mistakes: List<Mistake> = [], unread: List<Text> = [] }

// Without headings, the columns are in this order.
type Column = mark | opening | width | height | thickness | rack | quantity

table column_named(word: Str) -> Column? {
  "mark" or "pane" or "ref" or "item" or "id" => :mark
  "opening" or "window"                       => :opening
  "width" or "w"                              => :width
  "height" or "h"                             => :height
  "thickness" or "thick" or "t"               => :thickness
  "rack" or "stillage"                        => :rack
  "quantity" or "qty" or "count" or "pcs"     => :quantity
  else                                        => none
}

const most_of_one_mark = 100

data Unreadable { message: Text }

// The panes are added to those that are `scheduled` already, so they can't reuse those marks. A
// letter that's one of `racks` is spelled as that rack has it.
pub fn read_schedule(text: Str, scheduled: [Pane] = [], racks: [Rack] = []) -> Schedule {
  var found = Schedule {}, columns: List<Column?> = Column.all.map(it => some(it))
  var headings = List<Heading>(), are_headings_refused = false
  for record in records_of(text) {
    {
      cells = record.cells else fail Unreadable { message: "A quotation mark is out of place." }
      if cells.all(cell => cell.is_empty()) { continue }
      if headings_in(Row { cells, columns }) is some(given) {
        headings = given
        columns = headings.map(it => it.column)
        objections = Column.all.flat_map(column => objections_to(headings, column))
        are_headings_refused = not objections.is_empty()
        found.mistakes.append(objections.map(message => Mistake { line: record.line, message }))
        for heading in headings {
          if heading.column is none and not heading.text.is_empty() {
            found.list_unread(heading.text)
          }
        }

        continue
      }

      if are_headings_refused { continue }
      found.account_for_unheaded(cells, headings)
      panes = read_row(Row { cells, columns }, racks)
      for pane in panes {
        if has_mark(scheduled, pane.mark) or has_mark(found.panes, pane.mark) {
          fail Unreadable { message: "There's already a pane {pane.mark}." }
        }
      }

      found.panes.append(panes)
    } catch problem {
      found.mistakes.push(Mistake { line: record.line, message: problem.message })
    }
  }

  found
}

fn has_mark(panes: [Pane], mark: Str) -> Bool { panes.any(it => is_same_name(it.mark, mark)) }

// A row of the paste, and the line that it starts on. It has no cells if its quotes make no sense.
data Record { line: Int, cells: List<Text>? }

const most_lines_in_a_record = 20

// A row goes on to the next line if a quoted cell does.
fn records_of(text: Str) -> List<Record> {
  lines = text.lines()
  var records = List<Record>(), start = 0
  while start < lines.size {
    var record = Record { line: start + 1, cells: none }, next = start + 1
    for end in start + 1..=min(start + most_lines_in_a_record, lines.size) {
      cells = cells_of(lines[start..end].join("\n")) else continue
      (record.cells, next) = (cells, end)
      break
    }

    records.push(record)
    start = next
  }

  records
}

const leniency = csv.Leniency { quotes: :allow_bare, trim_around_quotes: true }

fn cells_of(row: Str) -> List<Text>? {
  separator = separator_of(row) else return row.words().list().map(it => Text(it))
  rows = csv.rows(csv.repair(row, separator, leniency), separator) catch _ { return none }
  [cells] = rows else return none

  // Two ditto marks would pair up as quotes, and hide the panes between them in such a cell.
  if cells.any(cell => cell.has('\n') and cell.has(separator)) { return none }
  cells.map(cell => unicode.trim(cell).replace("\n", " "))
}

// A pane has five cells, so a row with commas and fewer than four semicolons has those in a note.
fn separator_of(row: Str) -> csv.Separator? {
  if row.has('\t') { return '\t' }
  if row.has(',') and row.bytes.count(it => it == ';') < 4 { return ',' }
  if row.has(';') { return ';' }

  // This is the first line of a wrapped cell, for which any separator will do.
  if row.starts_with("\"") and row.bytes.count(it => it == '"') % 2 == 1 { ',' } else { none }
}

data Heading { text: Text, column: Column? }

// A line with sizes is a pane, even if its mark is "P1 (W)" and its rack is H. Headings that lack
// the width or the height are still found, so that the refusal can say what's missing.
fn headings_in(row: Row) -> List<Heading>? {
  if row.cell(:width).to_int() is not none and row.cell(:height).to_int() is not none {
    return none
  }

  headings = row.cells.map(text => Heading { text, column: column_of(text) })
  if headings.any(is_labeled_size) { return none }
  known = headings.filter_map(it => it.column)
  has_figures = row.cells.any(cell => cell.bytes.first() is some('0'..='9'))
  has_sizes = known.has(:width) and known.has(:height)
  if has_sizes or (known.size > 1 and not has_figures) { headings } else { none }
}

// As in "900 W". A heading may have one digit, as in "Width 1".
fn is_labeled_size(cell: Heading) -> Bool {
  cell.column is some(:width | :height) and cell.text.bytes.count(it => it.is_digit()) > 1
}

// If a heading's words name several columns, a size or a quantity comes first and the mark last. So
// "Width (opening)" is a width, and "Opening ref" is the opening.
fn column_of(heading: Str) -> Column? {
  named = words_of(heading).filter_map(word => column_named(word))
  named.last_where(it => it is :width | :height | :thickness | :quantity)
    else named.last_where(it => it != :mark)
    else named.first()
}

// Punctuation is dropped. A letter that it joins to others, as in "W/m²K" or "don't", is no word.
fn words_of(heading: Str) -> List<Text> {
  spaced = heading.lower_ascii().replace("(", " ").replace(".", " ")
  unicode.words(spaced).flat_map(run => {
    pieces = unicode.split_where(run, c => not unicode.is_letter(c) and not unicode.is_digit(c))
    words = pieces.filter(it => it is not "" | "mm")
    words.filter(it => it.size > 1 or words.size == 1).map(it => Text(it))
  })
}

fn objections_to(headings: [Heading], column: Column) -> List<Text> {
  quoted = headings.filter(it => it.column == column).map(it => "“{it.text}”")
  match quoted.size {
    0 if column is :width | :height => ["None of the headings is the {column.name}."]
    1 if column is :width | :height | :thickness => objections_to_size(quoted[0], column)
    0 | 1 => []
    else => ["{quoted.join(" and ")} could each be the {column.name}. Rename or remove one."]
  }
}

// Both are given at once, since renaming the heading for one could hide the other.
fn objections_to_size(quoted: Str, column: Column) -> List<Text> {
  var found = List<Text>()
  if names_more_than_glass(quoted, column) {
    found.push(
      "{quoted} may not be the {column.name} of the glass. Rename it if it's the glass alone."
    )
  }

  if names_another_unit(quoted) {
    found.push("{quoted} isn't in millimeters. Convert that column, and rename it.")
  }

  found
}

// A hole is larger than its glass. A sealed unit is as wide and as high, but has a gap inside it.
fn names_more_than_glass(heading: Str, column: Column) -> Bool {
  words = words_of(heading)
  not words.has("glass") and words.any(word => {
    word is "opening" | "window" or (column == :thickness and word is "unit" | "overall")
  })
}

// Sizes in meters or feet need no such test, since they're too small to pass for millimeters.
fn names_another_unit(heading: Str) -> Bool {
  lower = heading.lower_ascii()
  words = unicode.split_where(lower, c => not unicode.is_letter(c)).filter(it => not it.is_empty())
  words.last() == "in"
    or words.any(it => it is "cm" | "inch" | "inches" or it.starts_with("centimet"))
}

fn Schedule.list_unread(edit self, heading: Str) {
  if not @unread.has(heading) { @unread.push(heading) }
}

// A line that outruns its headings has probably had a cell split in two, as at a decimal comma.
fn Schedule.account_for_unheaded(edit self, cells: [Text], headings: [Heading]) {
  for at, cell in cells {
    if cell.is_empty() { continue }
    is_unheaded = match headings.get(at) {
      some(heading) => heading.text.is_empty()
      none if headings.is_empty() => at >= Column.all.size
      none => fail Unreadable { message: "It has more cells than there are headings." }
    }

    if is_unheaded { @list_unread("Column {at + 1}") }
  }
}

data Row { cells: List<Text>, columns: [Column?] }

fn Row.cell(self, column: Column) -> Text {
  @cells.get(@columns.find(some(column)) else return "") else ""
}

fn Row.required(self, column: Column) -> Text {
  if @cell(column).is_empty() { fail Unreadable { message: "It has no {column.name}." } }
  @cell(column)
}

fn Row.complaint(self, column: Column, wanted: Str) -> Unreadable {
  Unreadable { message: "The {column.name} is “{@cell(column)}”, and should be {wanted}." }
}

fn Row.edge(self, column: Column) -> Edge {
  if @required(column).to_int() is some(number) and Edge.of(number) is some(edge) { return edge }
  fail @complaint(column, "a whole number from {shortest_edge} to {longest_edge} mm")
}

fn Row.thickness(self) -> Thickness {
  number = Hundredths.read(@required(:thickness).replace(",", "."))
  if number is some(given) and Thickness.of(given) is some(thickness) { return thickness }
  fail @complaint(:thickness, "the glass alone, from 2 to 80 mm")
}

fn read_row(row: Row, racks: [Rack]) -> List<Pane> {
  pane = Pane {
    mark: row.required(:mark),
    opening: row.required(:opening),
    width: row.edge(:width),
    height: row.edge(:height),
    thickness: row.thickness(),
    rack: read_rack(row.cell(:rack), racks),
  }

  if row.cell(:quantity) is "" | "1" { return [pane] }
  if row.cell(:quantity).to_int() is some(count) and 1 <= count <= most_of_one_mark {
    return List.filled_by(count, at => Pane { ..pane, mark: "{pane.mark}/{at + 1}" })
  }

  fail row.complaint(:quantity, "from 1 to {most_of_one_mark}")
}

// The rack may be one that's still to be drawn.
fn read_rack(letter: Str, racks: [Rack]) -> Text? {
  if letter.is_empty() { return none }
  racks.first_where(it => is_same_name(it.letter, letter))?.letter else letter.upper_ascii()
}
