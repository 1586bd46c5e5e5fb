// Parts lists and plans as a spreadsheet has them.
import csv
import ./mark { MarkedPart }
import ./part { Part, TypedPart, list_positions }
import ./plan { Line }
import ./profile { IssuedProfiles, none_issued }

const part_columns: List<Text> = ["Part", "Profile", "Length", "Holes", "Quantity"]
const byte_order_mark = "\u{feff}"

pub data BadSheet { message: Text }

// Reads rows that were copied from a spreadsheet, or a CSV file's text. The parts have no ids yet.
// It refuses bad quotation marks first, then a heading that isn't in mm, and then a bad row.
pub fn read_parts(text: Str, issued: IssuedProfiles = none_issued) -> List<Part> {
  rows = split_rows_or_refuse(text.strip_prefix(byte_order_mark) else text)
  has_header = rows.first() is some(first) and is_header(first)
  if has_header {
    check_is_in_mm(rows[0][2], "Length")
    check_is_in_mm(rows[0][3], "Holes")
  }

  width = if has_header { rows[0].size } else { part_columns.size }
  var parts = Map<Text, Part>()
  for i, cells in rows {
    if (i == 0 and has_header) or cells.all(cell => cell.is_blank()) { continue }
    part = read_row(i + 1, cells, width, issued)
    if parts.has(part.name_key()) { fail bad_row(i + 1, "An earlier row has the same name.") }
    parts[part.name_key()] = part
  }

  parts.values()
}

fn is_header(cells: [Text]) -> Bool {
  for i, column in part_columns {
    cell = cells.get(i) else return false
    if not cell.trim().lower_ascii().starts_with(column.lower_ascii()) { return false }
  }

  true
}

// Any other words could name another unit, or another end to measure from.
fn check_is_in_mm(heading: Str, column: Str) {
  var letters = ""
  for c in heading.chars {
    if not c.is_space() and c is not '(' | ')' | '[' | ']' { letters.push_char(c) }
  }

  if letters.equals_no_case_ascii(column) or letters.equals_no_case_ascii("{column}mm") { return }
  fail BadSheet {
    message: "The heading “{heading.trim()}” should be “{column}” or “{column} (mm)”. Figures are read as mm from the left end, and aren't converted.",
  }
}

fn read_row(number: Int, cells: [Text], width: Int, issued: IssuedProfiles) -> Part {
  if cells.size != width {
    fail bad_row(number, "It should have {width} columns, and has {cells.size}.")
  }

  typed = TypedPart {
    name: csv.unescape_formula(cells[0]),
    profile: csv.unescape_formula(cells[1]),
    length: cells[2],
    holes: cells[3],
    quantity: cells[4],
  }

  typed.to_part("", issued) catch problem { fail bad_row(number, problem.message) }
}

fn bad_row(number: Int, message: Str) -> BadSheet {
  BadSheet { message: "Row {number}: {message}" }
}

// ## Quotation marks

// Refuses a sheet that has a quotation mark out of place, or whose marks would lose a row.
fn split_rows_or_refuse(text: Str) -> List<List<Text>> {
  separator: csv.Separator = if text.has('\t') { '\t' } else { ',' }
  var strict = ""
  for cell in Cells { rest: text, separator } {
    check_swallows_no_row(cell, separator)
    add_with_inch_marks_quoted(edit strict, cell)
  }

  csv.rows(strict, separator) catch e {
    fail BadSheet { message: "Line {e.line} has a quotation mark that's out of place." }
  }
}

// Two stray marks, such as dittos, pass for one quoted cell that has the rows between them.
fn check_swallows_no_row(cell: Cell, separator: csv.Separator) {
  if cell.text.has(separator) and (cell.text.has('\n') or cell.text.has('\r')) {
    fail BadSheet {
      message: "Line {cell.line} has a cell that begins with a quotation mark, and seems to run on into the next row. Write out any ditto marks, or take the line breaks out of that cell.",
    }
  }
}

// A quotation mark is an ordinary character in a cell that doesn't begin with one, so this quotes
// such a cell for the reader. `csv.repair` wouldn't if there's only a space before the mark.
fn add_with_inch_marks_quoted(edit sheet: Text, cell: Cell) {
  if cell.text.has('"') and not cell.text.starts_with(`"`) {
    sheet.add(`"` + cell.text.replace(`"`, `""`) + `"`)
  } else {
    sheet.add(cell.text)
  }

  sheet.add(cell.ending)
}

// A cell as it was pasted, the separator or line break that ends it, and the line where it begins.
data Cell { text: Str, ending: Str, line: Int }

type Cells { rest: Str, separator: csv.Separator, line: Int = 1 }

Cells is Iterator {
  fn next(edit self) -> Cell? {
    if @rest.is_empty() { return none }
    (rest, line) = (@rest, @line)
    has_quotes = rest.starts_with(`"`)
    var is_in_quotes = false
    for at, byte in rest.bytes {
      if byte == '\n' { @line += 1 }
      if byte == '"' and has_quotes { is_in_quotes = not is_in_quotes }
      if not is_in_quotes and (byte == @separator or byte is '\r' | '\n') {
        @rest = rest[at + 1..]
        return Cell { text: rest[..at], ending: rest[at..at + 1], line }
      }
    }

    @rest = ""
    Cell { text: rest, ending: "", line }
  }
}

// ## Downloads

pub fn write_parts(parts: [MarkedPart]) -> Text {
  var sheet = csv.Writer.for_people(',')
  sheet.write_row(part_columns + ["Mark"])
  for marked in parts {
    TypedPart { name, profile, length, holes, quantity } = marked.part.typed()
    sheet.write_row([name, profile, length, holes, quantity, marked.mark.label()])
  }

  sheet.take_text()
}

pub fn write_lines(lines: [Line]) -> Text {
  var sheet = csv.Writer.for_people(',')
  sheet.write_row([
    "Mark", "Profile", "Length", "Holes", "Needed", "On hand", "Keep", "To rework", "Scrap",
    "From rework", "Make new",
  ])
  for line in lines {
    shape = line.design.shape
    design: List<Text> = [
      line.design.mark.label(),
      shape.profile,
      "{shape.length}",
      list_positions(shape.holes),
    ]
    figures = [
      line.needed,
      line.on_hand,
      line.keep,
      line.rework_out,
      line.scrap,
      line.rework_in,
      line.make,
    ]
    sheet.write_row(design + figures.map(figure => "{figure}"))
  }

  sheet.take_text()
}
