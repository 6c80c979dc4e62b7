// Measures and wraps text. The widths are those of Arial, which Helvetica and Liberation Sans
// share.
import unicode

pub const font_family = "Arial, Helvetica, 'Liberation Sans', sans-serif"

// The widths of the characters from space to tilde, in thousandths of the font's size.
const ascii_widths = [
  278, 278, 355, 556, 556, 889, 667, 191, 333, 333, 389, 584, 278, 333, 278, 278,
  556, 556, 556, 556, 556, 556, 556, 556, 556, 556, 278, 278, 584, 584, 584, 556,
  1015, 667, 667, 722, 722, 667, 611, 778, 722, 278, 500, 667, 556, 833, 722, 778,
  667, 778, 722, 667, 611, 722, 667, 944, 667, 667, 611, 278, 278, 278, 469, 556,
  333, 556, 556, 500, 556, 556, 278, 556, 556, 222, 222, 500, 222, 833, 556, 556,
  556, 556, 333, 500, 278, 556, 500, 722, 500, 500, 500, 334, 260, 334, 584,
]

// Outside ASCII this is an estimate, which errs on the wide side.
fn char_width(c: Char) -> Int {
  match c {
    ' '..='~' => ascii_widths[Int(c) - 32]
    '\u{300}'..='\u{36f}' => 140  // An accent can widen its letter, as on an i.
    'æ' | 'œ' | 'љ' | 'њ' | 'ф' | 'ш' | 'щ' => 950
    else => match unicode.char_width(c) {
      0 => 0
      2 => 1250
      else => if unicode.is_lower(c) { 800 } else { 1060 }
    }
  }
}

pub fn width(text: Str, size: Int) -> Int {
  // Decomposing lets an accented letter be measured from its plain one.
  thousandths = unicode.nfd(text).char_list().sum(c => char_width(c))
  (thousandths * size).ceil_div(1000)
}

// Breaks the text at spaces. A word that's wider than `limit` gets a line to itself.
pub fn wrap(text: Str, size: Int, limit: Int) -> List<Text> {
  var lines = List<Text>()
  for word in text.words() {
    if edit lines.last() is some(line) and width("{line} {word}", size) <= limit {
      line.add(" {word}")
    } else {
      lines.push(word)
    }
  }

  lines
}

expect width("Wi", 1000) == 944 + 222
expect width("ë", 1000) == width("e\u{308}", 1000)
expect width("ï", 1000) >= 278 and width("œ", 1000) >= 944 and width("Љ", 1000) >= 1057
expect width("한", 1000) == 1250

expect wrap("an old oak Featherstonehaugh x", 1000, 3000)
  == ["an old", "oak", "Featherstonehaugh", "x"]

test "wrapping keeps every word, in order" (text: Text, limit: u16) {
  expect wrap(text, 500, limit).join(" ") == text.words().list().join(" ")
}
