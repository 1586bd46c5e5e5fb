import random
import ./mark { Mark }
import ./part { typed }

test "rows are read with tabs or commas, and with or without a header" {
  text = each(
    "Joist\tipe200\t6000\t50, 5950\t6\r\nPost\tIPE200\t3000\t\t1\r\n\t\t\t\t\r\n",
    "Part name,Profile,Length (mm),Holes,Quantity\nJoist,IPE200,6000,50;5950,6\nPost,IPE200,3000,,1",
  )
  expect read_parts(text).map(it => it.typed())
    == [typed("Joist", 6000, "50, 5950", 6), typed("Post", 3000)]
}

test "a bad row is named" {
  (row, message) = each(
    ("Joist,IPE200,6000,50,5950,6", "Row 2: It should have 5 columns, and has 6."),
    ("Joist,IPE200,600,700,6", "Row 2: A hole at 700 isn't within a 600 mm bar."),
    ("POST,IPE200,600,,6", "Row 2: An earlier row has the same name."),
  )
  expect read_parts("Post,IPE200,3000,,1\n{row}") fails e and e.message == message
}

test "a list that's downloaded can be pasted back" {
  part = typed(each("Joist, \"long\"", "=A1", "-1 level", "007", "Two\nlines"), 6000, "50, 120")
    .to_part("")
  expect read_parts(write_parts([MarkedPart { part, mark: Mark(1) }])) == [part]
}

// ## Headings

fn joist_under(length: Str, holes: Str) -> Text {
  "Part name\tProfile\t{length}\t{holes}\tQuantity\nJoist\tIPE200\t6000\t50; 5950\t4"
}

test "a heading that names anything but mm is quoted, and the sheet is refused" {
  (length, holes, at_fault) = each(
    ("Length (in)", "Holes (in)", "Length (in)"),
    ("Length", "Holes (cm)", "Holes (cm)"),
    ("Length (mm)", "Holes (from right)", "Holes (from right)"),
    (`Length (")`, "Holes", `Length (")`),
  )
  expect read_parts(joist_under(length, holes)) fails e
    and e.message.contains("“{at_fault}”")
    and e.message.contains("read as mm from the left end")
}

test "a heading may say mm" {
  expect read_parts(joist_under("LENGTH [mm]", "Holes mm")).map(it => it.typed())
    == [typed("Joist", 6000, "50, 5950", 4)]
}

// Writes a heading's words in any case, with any spaces and brackets around them.
fn write_heading(column: Str, remark: [Str], edit rng: random.Rng) -> Text {
  var heading = Text(column)
  for word in remark {
    heading.add(["", " ", " (", "[", " [ ", "\u{a0}", ") ("][rng.below(7)])
    heading.add(word)
  }

  heading.add(["", " ", ")", "]", " ) "][rng.below(5)])
  [copy heading, heading.upper_ascii(), heading.lower_ascii()][rng.below(3)]
}

// Up to three words to follow a column's name. It's often none, or just "mm".
fn draw_remark(edit rng: random.Rng) -> List<Str> {
  others: [Str] = [
    "in",
    "cm",
    "m",
    "ft",
    "'",
    "\u{2033}",
    "мм",
    "x10",
    "/",
    "from right",
    "c/c",
    "2",
  ]
  List.filled_by([0, 1, 1, 2, 3][rng.below(5)], _ => {
    if rng.below(2) == 0 { "mm" } else { others[rng.below(others.size)] }
  })
}

test "a sheet is read just if its length and holes headings say no more than mm" (seed: u32) {
  var rng = random.new(seed)
  for _ in 0..20 {
    remarks = [draw_remark(edit rng), draw_remark(edit rng)]
    length = write_heading("Length", remarks[0], edit rng)
    holes = write_heading("Holes", remarks[1], edit rng)
    sheet = joist_under(length, holes).replace("\t", ["\t", ","][rng.below(2)])
    if remarks.all(words => words.join("") is "" | "mm") {
      expect read_parts(sheet).map(it => it.typed()) == [typed("Joist", 6000, "50, 5950", 4)]
    } else {
      expect read_parts(sheet) fails _
    }
  }
}

// ## Quotation marks

fn pipe(name: Str, length: Int, quantity: Int) -> TypedPart {
  typed(name, length, quantity: quantity, profile: "CHS60X4")
}

test "an inch mark in a name is an ordinary character" {
  rows = `Pipe 6" long|CHS60X4|152||2` + "\n" + `Pipe 8" long|CHS60X4|203||3`
  parts = read_parts(rows.replace("|", each("\t", ",")))
  expect parts.map(it => it.typed()) == [pipe(`Pipe 6" long`, 152, 2), pipe(`Pipe 8" long`, 203, 3)]
  expect read_parts(write_parts(parts.map(part => MarkedPart { part, mark: Mark(1) }))) == parts
}

test "a cell that begins with a quotation mark has to be properly quoted" {
  separator = each("\t", ",")
  expect read_parts(`"Pipe 6"" long"|CHS60X4|152||2`.replace("|", separator)).map(it => it.typed())
    == [pipe(`Pipe 6" long`, 152, 2)]

  bad = each(`"Pipe|CHS60X4|152||2`, `"Pipe" 6|CHS60X4|152||2`, `"Pipe 6" long"|CHS60X4|152||2`)
  expect read_parts(bad.replace("|", separator)) fails e
    and e.message == "Line 1 has a quotation mark that's out of place."
}

test "a name is read as it was written, unless it has both a line break and the separator" (
  seed: u32,
) {
  var rng = random.new(seed)
  for separator in ["\t", ","] {
    pieces: [Str] = [`"`, `"`, `"`, " ", "6", "é", ",", "\n", separator]
    var sheet = Text(["", "\u{feff}"][rng.below(2)]), names = List<Text>()
    var refused_line: Int? = none, breaks_in_names = 0
    for number in 0..(1 + rng.below(4)) {
      var name_pieces = List.filled_by(rng.below(6), _ => Text(pieces[rng.below(pieces.size)]))
      name_pieces.insert(rng.below(name_pieces.size + 1), "Pipe{number}")
      name = name_pieces.join("")
      needs_quotes = name.starts_with(`"`) or name.contains(separator) or name.has('\n')
      cell: Text = if needs_quotes or rng.below(4) == 0 {
        `"` + name.replace(`"`, `""`) + `"`
      } else {
        name
      }

      if refused_line is none and name.contains(separator) and name.has('\n') {
        refused_line = 1 + number + breaks_in_names
      }

      breaks_in_names += name_pieces.count(it => it == "\n")
      sheet.add(cell + `|CHS60X4|152|"50, 100"|2`.replace("|", separator))
      sheet.add(["\n", "\r\n"][rng.below(2)])
      names.push(name.trim())
    }

    if refused_line is some(line) {
      expect read_parts(sheet) fails e and e.message.starts_with("Line {line} ")
    } else {
      expect read_parts(sheet).map(it => Text(it.name)) == names
    }
  }
}

// ## Quoted cells that run over several lines

fn sheet_of(lines: [Text], separator: Str = "\t", line_end: Str = "\n") -> Text {
  lines.join(line_end).replace("|", separator)
}

pub fn with_finishes(post: Str, brace: Str, separator: Str = "\t", line_end: Str = "\n") -> Text {
  lines: List<Text> = [
    "Part|Profile|Length|Holes|Quantity|Finish",
    "Joist|IPE200|5800||6|galvanized",
    "Post|HEA160|2800||4|{post}",
    "Brace|L50X5|1800||8|{brace}",
    "Tie|L50X5|1300||2|painted",
  ]
  sheet_of(lines, separator, line_end)
}

test "a quoted cell that would swallow a row is refused, with the line where it begins" {
  (post, brace) = each((`"`, `"`), (`"heavy`, `plate 2"`))
  sheet = with_finishes(post, brace, each("\t", ","), each("\n", "\r\n"))
  expect read_parts(sheet) fails e and e.message.starts_with("Line 3 ")
}

test "ditto marks for a part's name are refused" {
  lines: List<Text> = ["Joist|IPE200|6000||6", `"|IPE200|5000||4`, `"|IPE200|4000||2`]
  expect read_parts(sheet_of(lines, each("\t", ","))) fails e and e.message.starts_with("Line 2 ")
}

test "a quoted cell may have a line break if it has no separator" {
  sheet = sheet_of([
    `Part|Profile|"Length`,
    `(mm)"|Holes|Quantity|Note`,
    `Joist|IPE200|6000|50, 5950|6|"galvanized,`,
    `after drilling"`,
    `Post|IPE200|5000||4|2" plate`,
  ])
  expect read_parts(sheet).map(it => it.typed())
    == [typed("Joist", 6000, "50, 5950", 6), typed("Post", 5000, quantity: 4)]
}

// The heading and the joist are two rows, on three lines.
fn after_a_long_note(lines: [Text], length_heading: Str = "Length") -> Text {
  first: List<Text> = [
    "Part|Profile|{length_heading}|Holes|Quantity|Note",
    `Joist|IPE200|6000||6|"galvanized`,
    `after drilling"`,
  ]
  sheet_of(first + lines)
}

test "a bad part is named by its row, and a bad quotation mark by its line" {
  expect read_parts(after_a_long_note(["Post|IPE200|0||4|"])) fails e
    and e.message.starts_with("Row 3: Enter a length")
  expect read_parts(after_a_long_note([`"Post|IPE200|5000||4|`])) fails e
    and e.message == "Line 4 has a quotation mark that's out of place."
}

test "ditto marks are refused before the heading is read" {
  dittos: List<Text> = [`Post|IPE200|5000||4|"`, `Tie|IPE200|4000||2|"`]
  expect read_parts(after_a_long_note(dittos, each("Length", "Length (in)"))) fails e
    and e.message.starts_with("Line 4 has a cell that begins with a quotation mark")
}

// Whatever is in the cells, each line was typed as a part, and its length tells which.
test "a paste gives a part for every row that was typed, or is refused" (seed: u32) {
  var rng = random.new(seed)
  remarks: [Str] = [`"`, `"`, `""`, `"heavy`, `plate 2"`, `"as above"`, `" "`, "painted", ""]
  for _ in 0..20 {
    extra_columns = rng.below(3)
    var lines = List<Text>()
    if extra_columns > 0 {
      lines.push("Part|Profile|Length|Holes|Quantity" + "|Note".repeat(extra_columns))
    }

    lengths = List.filled_by(1 + rng.below(5), i => 1000 + i)
    for length in lengths {
      name = [`"`, `"Pipe`, `Pipe"`, "Pipe", "Pipe", "Pipe"][rng.below(6)]
      notes = List.filled_by(extra_columns, _ => "|" + remarks[rng.below(remarks.size)])
      lines.push("{name.replace("Pipe", "P{length}")}|IPE200|{length}||1{notes.join("")}")
    }

    sheet = sheet_of(lines, ["\t", ","][rng.below(2)], ["\n", "\r\n"][rng.below(2)])
    parts = read_parts(sheet) catch _ { continue }
    expect parts.map(it => Int(it.shape.length)) == lengths
  }
}
