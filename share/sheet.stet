// Parts lists and plans as a spreadsheet has them.
import csv
import ./mark { MarkedPart }
import ./part { Part, TypedPart, list_positions }
import ./plan { Line }
import ./profile { IssuedProfiles, none_issued }

const part_columns: List<Text> = ["Part", "Profile", "Length", "Holes", "Quantity"]

pub data BadSheet { message: Text }

// Reads rows that were copied from a spreadsheet, or a CSV file's text. The parts have no ids yet.
pub fn read_parts(text: Str, issued: IssuedProfiles = none_issued) -> List<Part> {
  separator: csv.Separator = if text.has('\t') { '\t' } else { ',' }
  quoted = quote_inch_marks(text, separator)
  rows = csv.rows(quoted, separator) catch e {
    fail BadSheet { message: "Line {e.line} has a quotation mark that's out of place." }
  }

  has_header = rows.first() is some(first) and is_header(first)
  if has_header {
    check_is_in_mm(rows[0][2], "Length")
    check_is_in_mm(rows[0][3], "Holes")
  }

  width = if has_header { rows[0].size } else { part_columns.size }
  var parts = Map<Text, Part>()
  for i, cells in rows {
    if (i == 0 and has_header) or cells.all(cell => cell.is_blank()) { continue }
    part = read_row(i + 1, cells, width, issued)
    if parts.has(part.name_key()) { fail bad_row(i + 1, "An earlier row has the same name.") }
    parts[part.name_key()] = part
  }

  parts.values()
}

// A quotation mark is an ordinary character in a cell that doesn't begin with one, so this quotes
// such cells for the reader. `csv.repair` wouldn't if there's only a space before the mark.
fn quote_inch_marks(text: Str, separator: csv.Separator) -> Text {
  var quoted = "", cell = "", is_in_quotes = false
  for c in (text.strip_prefix("\u{feff}") else text).chars {
    if not is_in_quotes and (c == Char(separator) or c is '\r' | '\n') {
      add_cell(edit quoted, cell, separator)
      quoted.push_char(c)
      cell.clear()
    } else {
      cell.push_char(c)
      if c == '"' and cell.starts_with(`"`) { is_in_quotes = not is_in_quotes }
    }
  }

  add_cell(edit quoted, cell, separator)
  quoted
}

fn add_cell(edit sheet: Text, cell: Str, separator: csv.Separator) {
  // Two stray marks, such as dittos, pass for one quoted cell that has the rows between them.
  if cell.has(separator) and (cell.has('\n') or cell.has('\r')) {
    line = 1 + sheet.bytes.count(byte => byte == '\n')
    fail BadSheet {
      message: "Line {line} has a cell that begins with a quotation mark, and seems to run on into the next row. Write out any ditto marks, or take the line breaks out of that cell.",
    }
  }

  if cell.has('"') and not cell.starts_with(`"`) {
    sheet.add(`"` + cell.replace(`"`, `""`) + `"`)
  } else {
    sheet.add(cell)
  }
}

fn is_header(cells: [Text]) -> Bool {
  for i, column in part_columns {
    cell = cells.get(i) else return false
    if not cell.trim().lower_ascii().starts_with(column.lower_ascii()) { return false }
  }

  true
}

// Any other words could name another unit, or another end to measure from.
fn check_is_in_mm(heading: Str, column: Str) {
  var letters = ""
  for c in heading.chars {
    if not c.is_space() and c is not '(' | ')' | '[' | ']' { letters.push_char(c) }
  }

  if letters.equals_no_case_ascii(column) or letters.equals_no_case_ascii("{column}mm") { return }
  fail BadSheet {
    message: "The heading “{heading.trim()}” should be “{column}” or “{column} (mm)”. Figures are read as mm from the left end, and aren't converted.",
  }
}

fn read_row(number: Int, cells: [Text], width: Int, issued: IssuedProfiles) -> Part {
  if cells.size != width {
    fail bad_row(number, "It should have {width} columns, and has {cells.size}.")
  }

  typed = TypedPart {
    name: csv.unescape_formula(cells[0]),
    profile: csv.unescape_formula(cells[1]),
    length: cells[2],
    holes: cells[3],
    quantity: cells[4],
  }

  typed.to_part("", issued) catch problem { fail bad_row(number, problem.message) }
}

fn bad_row(number: Int, message: Str) -> BadSheet {
  BadSheet { message: "Row {number}: {message}" }
}

pub fn write_parts(parts: [MarkedPart]) -> Text {
  var sheet = csv.Writer.for_people(',')
  sheet.write_row(part_columns + ["Mark"])
  for marked in parts {
    TypedPart { name, profile, length, holes, quantity } = marked.part.typed()
    sheet.write_row([name, profile, length, holes, quantity, marked.mark.label()])
  }

  sheet.take_text()
}

pub fn write_lines(lines: [Line]) -> Text {
  var sheet = csv.Writer.for_people(',')
  sheet.write_row([
    "Mark", "Profile", "Length", "Holes", "Needed", "On hand", "Keep", "To rework", "Scrap",
    "From rework", "Make new",
  ])
  for line in lines {
    shape = line.design.shape
    design: List<Text> = [
      line.design.mark.label(),
      shape.profile,
      "{shape.length}",
      list_positions(shape.holes),
    ]
    figures = [
      line.needed,
      line.on_hand,
      line.keep,
      line.rework_out,
      line.scrap,
      line.rework_in,
      line.make,
    ]
    sheet.write_row(design + figures.map(figure => "{figure}"))
  }

  sheet.take_text()
}
