// A row of a parts list, and how one is read from what a drafter types. The page uses this for its
// previews, and the server for what it saves.
import unicode
import ./profile { IssuedProfiles, none_issued, read_profile }
import ./shape { Length, Shape, is_ascending, max_holes, max_length }

const max_quantity = 9_999

pub type PartName = Text where not it.is_blank() and it.char_count() <= 60

pub type Quantity = Int where 1 <= it <= max_quantity, "Enter a number from 1 to 9999."

// `shape` is the way round that the drafter entered it.
pub data Part { key id: Text, name: PartName, shape: Shape, quantity: Quantity }

pub data TypedPart { name: Text, profile: Text, length: Text, holes: Text, quantity: Text = "1" }

// `field` is one of TypedPart's.
pub data Problem { field: Text, message: Text }

// No two parts of a job have the same key.
pub fn Part.name_key(self) -> Text { unicode.name_key(@name) }

pub fn Part.typed(self) -> TypedPart {
  TypedPart {
    name: @name,
    profile: @shape.profile,
    length: "{@shape.length}",
    holes: list_positions(@shape.holes),
    quantity: "{@quantity}",
  }
}

pub fn list_positions(positions: [Int]) -> Text { positions.map(at => "{at}").join(", ") }

pub fn TypedPart.to_part(self, id: Str, issued: IssuedProfiles = none_issued) -> Part {
  name = PartName.of(unicode.trim(@name))
    else fail Problem { field: "name", message: "Name the part, in up to 60 characters." }
  shape = read_shape(@profile, @length, @holes, issued)
  quantity = Quantity.of(unicode.trim(@quantity).to_int() else 0)
    else fail Problem { field: "quantity", message: "Enter a quantity from 1 to {max_quantity}." }

  Part { id, name, shape, quantity }
}

pub fn read_shape(
  typed_profile: Str,
  typed_length: Str,
  typed_holes: Str,
  issued: IssuedProfiles = none_issued,
) -> Shape {
  profile = read_profile(typed_profile, issued)
    else fail Problem { field: "profile", message: "Enter a profile such as IPE200 or W12X26." }
  length = Length.of(unicode.trim(typed_length).to_int() else 0) else fail Problem {
    field: "length",
    message: "Enter a length in whole mm, from 1 to {max_length}.",
  }

  Shape { profile, length, holes: read_holes(typed_holes, length) }
}

// A bare comma or a space could be part of a number, as in "6,500" or "6 500", so neither separates
// two holes. A list may end with a separator.
fn read_holes(typed: Str, length: Length) -> List<Int> {
  list = unicode.trim(typed)
  if list.is_empty() { return [] }
  entries = (list.strip_suffix(",") else list.strip_suffix(";") else list).replace(", ", ";")

  var holes = entries.split(';').list().map(entry => read_hole(entry.trim(), length))
  if holes.size > max_holes { fail bad_holes("A part can have up to {max_holes} holes.") }
  holes.sort()
  if not is_ascending(holes) { fail bad_holes("Two holes are at the same position.") }
  holes
}

fn read_hole(number: Str, length: Length) -> Int {
  position = number.parse_digits(10) else {
    fault: Text = if number.is_empty() {
      "A position is missing."
    } else {
      "“{number.first_bytes(20)}” isn't a position."
    }

    fail bad_holes("{fault} {how_to_list}")
  }

  if not (0 < position < length) {
    fail bad_holes("A hole at {position} isn't within a {length} mm bar.")
  }

  position
}

const how_to_list =
  "Write whole mm from the left end, in digits alone, as in “50, 150” or “50; 150”."

fn bad_holes(message: Str) -> Problem { Problem { field: "holes", message } }
