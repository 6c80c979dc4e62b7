// The names that this program gives its files, and how a later run recognizes them.
pub const diagram = "assembly.svg"
pub const only_sheet = "parts.svg"

// Sheets are counted from 0 in the program, and from 1 in their names.
pub fn numbered_sheet(at: Size) -> Text { "parts-{at + 1}.svg" }

pub fn is_sheet(name: Str) -> Bool {
  if name == only_sheet { return true }
  number = name.strip_prefix("parts-")?.strip_suffix(".svg") else return false
  is_digits(number) and not number.starts_with("0")
}

const draft_prefix = ".mobile-draft-"

// A drawing has this name until all the drawings have been written.
pub fn draft(at: Size) -> Text { "{draft_prefix}{at}" }

pub fn is_draft(name: Str) -> Bool {
  name.strip_prefix(draft_prefix) is some(number) and is_digits(number)
}

fn is_digits(text: Str) -> Bool { not text.is_empty() and text.bytes.all(c => c.is_digit()) }

test "a later run recognizes each name" (at: Size) {
  expect is_sheet(only_sheet) and is_sheet(numbered_sheet(at)) and is_draft(draft(at))
}
