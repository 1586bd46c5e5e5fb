import random
import ./rework { Sketch }
import ./shape { bar }

pub fn typed(
  name: Str,
  length: Int,
  holes: Str = "",
  quantity: Int = 1,
  profile: Str = "IPE200",
) -> TypedPart {
  TypedPart { name, profile, length: "{length}", holes, quantity: "{quantity}" }
}

test "holes may be in any order, with a semicolon or a comma and a space between them" {
  holes = each("50, 120, 5950", "5950 ;  50 ,  120", "50;120;5950;", " 120; 50;5950, ")
  expect read_shape("ipe 200", " 6000 ", holes) == bar(6000, [50, 120, 5950])
}

test "a hole that can't be drilled, or can't be read, is explained" {
  (holes, message) = each(
    ("6000", "A hole at 6000 isn't within a 6000 mm bar."),
    ("0", "A hole at 0 isn't within a 6000 mm bar."),
    ("50, 70, 50", "Two holes are at the same position."),
    ("50.5", "“50.5” isn't a position. {how_to_list}"),
    ("50, 1,200, 3000", "“1,200” isn't a position. {how_to_list}"),
    ("50;;150", "A position is missing. {how_to_list}"),
  )
  expect read_shape("IPE200", "6000", holes) fails e and e == Problem { field: "holes", message }
}

test "a position that could be one hole or two is refused, wherever it is in the list" {
  holes = each("1,200,2,400", "50,1,200", "1 200, 2 400", "62,5; 125", "40,120", "200 1")
  expect read_shape("IPE200", "6000", holes) fails e and shows_how_to_list(e.message)
}

test "holes near the left end are read as two if they're separated" {
  expect read_shape("IPE200", "6000", each("1, 200", "1;200")).holes == [1, 200]
}

pub const unclear_lists: List<Text> = [
  "6,500", "6 500", "62,500; 187,250", "100,1062,5", "30,90,150", "50 150", "50 ,150",
  "50, +70, +1000", "+50",
]

pub const clear_lists: List<Text> = ["50, 150", "150;50", "50 ; 150", "50 , 150", "50, 150,"]

pub fn shows_how_to_list(message: Str) -> Bool { message.contains("“50, 150” or “50; 150”") }

test "any other list is refused, and the refusal shows how to write one" {
  for holes in unclear_lists + ["-50", "50;;150", ", 50", ";", "50, , 150"] {
    expect read_shape("IPE200", "6000", holes) fails e and shows_how_to_list(e.message)
  }

  expect read_shape("IPE200", "1000", "1,050") fails e and shows_how_to_list(e.message)
}

test "a part can have 100 holes, but no more" {
  expect read_shape("IPE200", "6000", list_positions(List.filled_by(100, i => i + 1))).holes.size
    == 100
  expect read_shape("IPE200", "6000", list_positions(List.filled_by(101, i => i + 1))) fails _
}

test "a mistake names its field" {
  expect typed(" ", 6000).to_part("1") fails e and e.field == "name"
  expect typed("A", 6000, profile: "").to_part("1") fails e and e.field == "profile"
  expect typed("A", each(0, 50_001)).to_part("1") fails e and e.field == "length"
  expect typed("A", 6000, quantity: each(0, 10_000)).to_part("1") fails e and e.field == "quantity"
}

test "a part reads back from its form" (sketch: Sketch, quantity: Quantity) {
  part = Part { id: "1", name: "Joist", shape: sketch.shape(), quantity }
  expect part.typed().to_part("1") == part
}

// ## The ways in which people write numbers

table Style   | thousands: Str | point: Str | between: List<Text> {
  plain       | ""             | "."        | [", ", "; ", ";", " ", ","]
  british     | ","            | "."        | [", ", "; ", ";", " ", ","]
  spaced      | " "            | "."        | [", ", "; ", ";", " ", ","]
  continental | ""             | ","        | [", ", "; ", ";", " "]
  french      | " "            | ","        | [", ", "; ", ";", " "]
  german      | "."            | ","        | [", ", "; ", ";", " "]
}

fn Style.write(self, whole: Int, fraction: Str) -> Text {
  digits: Text = if whole < 1000 {
    "{whole}"
  } else {
    "{whole / 1000}{@thousands}{(whole % 1000).zero_pad(3)}"
  }

  if fraction.is_empty() { digits } else { "{digits}{@point}{fraction}" }
}

test "however holes are written, they're read as they were meant, or refused" (seed: u32) {
  var rng = random.new(seed)
  for style in Style.all {
    length = 2 + rng.below([200, 6000, max_length - 1][rng.below(3)])
    meant =
      Set.of(List.filled_by(1 + rng.below(4), _ => 1 + rng.below(length + length / 4))).into_list()
    fractions = meant.map(_ => Text(["", "", "", "", "", "5", "25", "500"][rng.below(8)]))
    written = List.filled_by(meant.size, i => style.write(meant[i], fractions[i]))
    between = style.between[rng.below(style.between.size)]

    shape = read_shape("IPE200", "{length}", written.join(between)) catch _ { continue }
    expect shape.holes == meant.sorted() and fractions.all(it => it.is_empty())
  }
}

test "a list is read just if it's plain numbers, with a semicolon or a comma and a space between" (
  seed: u32,
) {
  var rng = random.new(seed)
  for _ in 0..20 {
    meant = Set.of(List.filled_by(1 + rng.below(3), _ => 1 + rng.below(5999))).into_list()
    var list = " ".repeat(rng.below(2)), is_clear = true
    for i, hole in meant {
      if i > 0 {
        separator = [";", ";", ",", ",", "", ",;", "/"][rng.below(7)]
        spaces_after = rng.below(3) + Int(separator.is_empty())
        list.add(" ".repeat(rng.below(3)) + separator + " ".repeat(spaces_after))
        is_clear = is_clear and (separator == ";" or (separator == "," and spaces_after > 0))
      }

      sign = if rng.below(8) == 0 { ["+", "-", "\u{2212}"][rng.below(3)] } else { "" }
      list.add("{sign}{hole}")
      is_clear = is_clear and sign.is_empty()
    }

    list.add(["", "", " ", ",", " ;", ", "][rng.below(6)])
    if is_clear {
      expect read_shape("IPE200", "6000", list).holes == meant.sorted()
    } else {
      expect read_shape("IPE200", "6000", list) fails e and shows_how_to_list(e.message)
    }
  }
}
