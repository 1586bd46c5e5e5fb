// A profile names a bar's cross-section, such as IPE200. It's kept in one spelling, so that two
// parts don't get different marks because of how they were typed.
import unicode

pub type Profile = Text where 1 <= it.size <= 30 and it.bytes.all(is_profile_byte)

fn is_profile_byte(byte: u8) -> Bool { byte is 'A'..='Z' | '0'..='9' | '.' | '/' | '-' }

// Reads a profile as a person might type it, such as "ipe 200" or "SHS 100 × 6,3".
pub fn read_profile(typed: Str) -> Profile? {
  plain = unicode.trim(typed).replace("\u{a0}", " ").replace("×", "x").replace("*", "x")
  var spelled = ""
  for word in plain.replace(",", ".").upper_ascii().split(' ') {
    // The gap in "L3 1/2" has to stay, or it would read as "L31/2".
    is_gap_in_number =
      spelled.bytes.last()?.is_digit() == true and word.bytes.first()?.is_digit() == true
    if is_gap_in_number { spelled.add("-") }
    spelled.add(word)
  }

  Profile.of(spelled)
}

expect read_profile(each("IPE200", " ipe 200 ", "Ipe\u{a0}200")) == "IPE200"
expect read_profile(each("SHS 100 × 6,3", "shs100*6.3")) == "SHS100X6.3"
expect read_profile("L3 1/2x3x1/4") == "L3-1/2X3X1/4"
expect read_profile(each("", "  ", "IPE200?", "=A1")) is none
