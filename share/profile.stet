// A profile names a bar's cross-section, such as IPE200. It's kept in one spelling, so that two
// parts don't get different marks because of how they were typed.
import unicode

pub type Profile = Text where 1 <= it.size <= 30 and it.bytes.all(is_profile_byte)

fn is_profile_byte(byte: u8) -> Bool { byte is 'A'..='Z' | '0'..='9' | '.' | '/' | '-' }

// The spellings that a plant has issued. An old mark may have a hyphen that doesn't matter, as in
// IPE-200, and parts have to go on matching it.
pub type IssuedProfiles { all: Set<Text> = Set(), first_by_plain: Map<Text, Profile> = Map() }

// Takes the profiles in the order of their marks.
pub fn IssuedProfiles.of(profiles: [Profile]) -> IssuedProfiles {
  var issued = IssuedProfiles {}
  for profile in profiles {
    if issued.all.has(profile) { continue }
    issued.all.add(profile)
    _ = issued.first_by_plain.get_or_insert(spell_plainly(profile), profile)
  }

  issued
}

pub const none_issued = IssuedProfiles {}

// Reads a profile as a person might type it, such as "ipe-200" or "SHS 100 × 6,3".
pub fn read_profile(typed: Str, issued: IssuedProfiles = none_issued) -> Profile? {
  // This comes first, so that a part that's saved again as it's shown keeps its mark.
  exact = spell_with_hyphens(typed)
  if issued.all.has(exact) { return Profile.of(exact) }

  plain = try Profile.of(spell_plainly(typed))
  copy (issued.first_by_plain.get(plain) else plain)
}

// A hyphen counts as a space does.
fn spell_plainly(typed: Str) -> Text { spell_with_hyphens(typed.replace("-", " ")) }

fn spell_with_hyphens(typed: Str) -> Text {
  text = unicode.trim(typed).replace("\u{a0}", " ").replace("×", "x").replace("*", "x")
  var spelled = ""
  for word in text.replace(",", ".").upper_ascii().split(' ') {
    // The gap in "L3 1/2" has to stay, or it would read as "L31/2".
    is_gap_in_number =
      spelled.bytes.last()?.is_digit() == true and word.bytes.first()?.is_digit() == true
    if is_gap_in_number { spelled.add("-") }
    spelled.add(word)
  }

  spelled
}

expect read_profile(each("IPE200", " ipe 200 ", "Ipe\u{a0}200", "IPE-200")) == "IPE200"
expect read_profile(each("SHS 100 × 6,3", "shs100*6.3")) == "SHS100X6.3"
expect read_profile("L3 1/2x3x1/4") == "L3-1/2X3X1/4"
expect read_profile(each("", "  ", "-", "IPE200?", "=A1")) is none

// A hyphen that doesn't matter takes up none of the 30 characters.
expect read_profile("A-".repeat(30)) == "A".repeat(30)
