// Finds which way text runs, and keeps it in reading order inside a longer line.
import unicode
import ./lettering { is_common }

pub type Direction = left_to_right | right_to_left

// Text runs in the direction of its first letter.
pub fn of(text: Str) -> Direction {
  first = text.char_list().first_where(c => unicode.is_letter(c)) else return :left_to_right
  if is_right_to_left(first) { :right_to_left } else { :left_to_right }
}

// The blocks that Unicode keeps for Hebrew, Arabic and the like, and the right-to-left mark.
fn is_right_to_left(c: Char) -> Bool {
  match c {
    '\u{590}'..='\u{8ff}' | '\u{200f}' | '\u{fb1d}'..='\u{fdff}' | '\u{fe70}'..='\u{fefe}' => true
    '\u{10800}'..='\u{10fff}' | '\u{1e800}'..='\u{1efff}' => true
    else => false
  }
}

// Unicode's invisible marks for an isolate, which is a stretch of text with its own direction.
const left_to_right_isolate = '\u{2066}'
const right_to_left_isolate = '\u{2067}'
const first_strong_isolate = '\u{2068}'  // The viewer chooses the direction.
const end_of_isolate = '\u{2069}'

// Lets text run in its own direction in a longer line, without reordering what's around it.
pub fn isolated(text: Str) -> Text {
  if text.char_list().all(is_common) { return text }
  "{opener_for(text)}{with_isolates_paired(text)}{end_of_isolate}"
}

fn opener_for(text: Str) -> Char {
  if not could_mislead_viewer(text) { return first_strong_isolate }
  match of(text) {
    :left_to_right => left_to_right_isolate
    :right_to_left => right_to_left_isolate
  }
}

// A viewer goes by the first character that has a direction. That may be an uncommon sign or digit
// before the first letter, and the viewer may pass over a modifier letter. Neither matters unless
// something in the text runs from right to left.
fn could_mislead_viewer(text: Str) -> Bool {
  (lead, _) = unicode.split_prefix_where(text, c => {
    not unicode.is_letter(c) or unicode.category(c) is :modifier_letter
  })

  not lead.char_list().all(is_common) and text.char_list().any(is_right_to_left)
}

// Pasted text can have half of an isolate, which would pair up with the one that's put around it.
fn with_isolates_paired(text: Str) -> Text {
  var paired = "", open = 0
  for c in text.chars {
    if c == end_of_isolate {
      if open == 0 { continue }
      open -= 1
    } else if [left_to_right_isolate, right_to_left_isolate, first_strong_isolate].has(c) {
      open += 1
    }

    paired.push_char(c)
  }

  paired + "{end_of_isolate}".repeat(open)
}
