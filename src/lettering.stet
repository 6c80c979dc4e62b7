// Measures and wraps text. The widths are those of Arial, which Helvetica and Liberation Sans
// share.
import unicode

pub const font_family = "Arial, Helvetica, 'Liberation Sans', sans-serif"

// Widths are in the font's own units, since rounding them would add up along a word.
const units_per_em = 2048

// The widths of the characters from space to tilde.
const ascii_widths = [
  569, 569, 727, 1139, 1139, 1821, 1366, 391, 682, 682, 797, 1196, 569, 682, 569, 569,
  1139, 1139, 1139, 1139, 1139, 1139, 1139, 1139, 1139, 1139, 569, 569, 1196, 1196, 1196, 1139,
  2079, 1366, 1366, 1479, 1479, 1366, 1251, 1593, 1479, 569, 1024, 1366, 1139, 1706, 1479, 1593,
  1366, 1593, 1479, 1366, 1251, 1479, 1366, 1933, 1366, 1366, 1251, 569, 569, 569, 961, 1139,
  682, 1139, 1139, 1024, 1139, 1139, 569, 1139, 1139, 455, 455, 1024, 455, 1706, 1139, 1139,
  1139, 1139, 682, 1024, 569, 1139, 1024, 1479, 1024, 1024, 1024, 684, 532, 684, 1196,
]

// The Latin, Greek and Cyrillic letters of most European languages, with dashes and quotes.
// This decides two things. Other characters may be drawn in a different font, so they're given more
// room. They may also turn text around, so `directions.isolated` gives them marks of direction.
pub fn is_common(c: Char) -> Bool {
  match c {
    'ΐ' | 'ΰ' => false
    ' '..='\u{17f}' | '\u{386}'..='\u{3ce}' | '\u{400}'..='\u{45f}' | '\u{2010}'..='…' => true
    else => false
  }
}

const emoji_width = 2560

// Outside ASCII this is an estimate, which errs on the wide side.
fn char_width(c: Char) -> Int {
  match c {
    ' '..='~' => ascii_widths[Int(c) - 32]
    '\u{488}' | '\u{489}' | '\u{65a}' => 1024  // A font may give these marks room of their own.
    _ if unicode.category(c) is :nonspacing_mark => 287  // It can widen its letter, as on an i.
    'æ' | 'œ' | 'љ' | 'њ' | 'ф' | 'ш' | 'щ' => 1946
    _ if is_very_wide(c) => 3584
    '\u{633}'..='\u{636}' | '\u{69a}'..='\u{69e}' => 2560               // Arabic seen and sad
    '\u{1400}'..='\u{167f}' => 2600                                     // Canadian syllabics
    '\u{20a0}'..='\u{20c0}' => 2620                                     // currency signs
    '\u{2100}'..='\u{2bff}' | '\u{1f000}'..='\u{1faff}' => emoji_width  // symbols
    else => match unicode.char_width(c) {
      0 => 0
      2 => emoji_width
      _ if is_common(c) => if unicode.is_lower(c) { 1639 } else { 2171 }
      else => if unicode.is_upper(c) { 2560 } else { 2200 }
    }
  }
}

// These are mostly several letters or signs in one.
fn is_very_wide(c: Char) -> Bool {
  match c {
    'Ǆ'..='ǆ' | 'Ǳ'..='ǳ' | 'Ꝏ' | 'ꟿ' | 'Ꙭ' | 'Ꚙ' => true
    'ﬓ'..='ﬗ' | '\u{feb1}'..='\u{febe}' | 'ᙰ'..='ᙶ' | 'ᚁ'..='ᚚ' => true
    '‱' | '⅒' | 'Ⅷ' | '⋘' | '⋙' | '⌦'..='⌫' | '⟵'..='⟿' | '⨌' => true
    else => false
  }
}

// A grapheme is a character with any marks that modify it.
fn grapheme_width(grapheme: Str) -> Int {
  chars = grapheme.char_list()

  // Decomposing lets an accented letter be measured from its plain one.
  pieces = if unicode.is_letter(chars[0]) { unicode.nfd(grapheme).char_list() } else { chars }
  units = pieces.sum(c => char_width(c))
  if unicode.display_width(grapheme) >= 2 { max(units, emoji_width) } else { units }
}

pub fn width(text: Str, size: Int) -> Int {
  units = unicode.graphemes(text).map(grapheme => grapheme_width(grapheme)).sum()
  (units * size).ceil_div(units_per_em)
}

// The room that a line needs. Its baseline is measured from its top.
pub data Extent { baseline: Int, height: Int }

// The room above and below a line's baseline, in tenths of its text size. An uncommon letter may
// have two accents, or a long tail. Marks pile up as the font sees fit, and in DejaVu Sans a shadda
// with a vowel reaches 1.7 times the size.
table Letters | tenths_above: Int | tenths_below: Int {
  common      | 9                 | 3
  uncommon    | 11                | 4
  with_marks  | 20                | 10
}

pub fn extent(text: Str, size: Int) -> Extent {
  letters = letters_in(text)
  Extent {
    baseline: size * letters.tenths_above / 10,
    height: size * (letters.tenths_above + letters.tenths_below) / 10,
  }
}

fn letters_in(text: Str) -> Letters {
  composed = unicode.nfc(text).char_list()

  // Both forms count, since composing takes a few letters apart, such as a shin with its dot.
  if composed.any(is_mark) and text.char_list().any(is_mark) { return :with_marks }
  if composed.all(is_common) { :common } else { :uncommon }
}

// A mark that's drawn on its letter. One that only chooses a form, as for an emoji, is invisible.
fn is_mark(c: Char) -> Bool {
  unicode.category(c) is :nonspacing_mark and not unicode.is_default_ignorable(c)
}

// Breaks the text at spaces. A word that's wider than `limit` gets a line to itself.
pub fn wrap(text: Str, size: Int, limit: Int) -> List<Text> {
  var lines = List<Text>()
  for word in text.words() {
    if edit lines.last() is some(line) and width("{line} {word}", size) <= limit {
      line.add(" {word}")
    } else {
      lines.push(word)
    }
  }

  lines
}

expect width("Wi", 2048) == 1933 + 455
expect width("ë", 1000) == width("e\u{308}", 1000)
expect width("ï", 1000) >= 278 and width("œ", 1000) >= 944 and width("Љ", 1000) >= 1057
expect width("한", 1000) == 1250

expect wrap("an old oak Featherstonehaugh x", 1000, 3000)
  == ["an old", "oak", "Featherstonehaugh", "x"]

test "wrapping keeps every word, in order" (text: Text, limit: u16) {
  expect wrap(text, 500, limit).join(" ") == text.words().list().join(" ")
}

// Noto Color Emoji is 2,550 units wide. U+FE0F asks for a picture, and from U+2300 on there may be
// no other form.
test "every emoji has room for its picture" {
  ranges = unicode.property_ranges("Emoji") else panic("it's a property")
  for range in ranges.chunks(2) {
    for code in range[0]..=range[1] {
      c = Char.of(u32(code)) else panic("it's a Char")
      expect width("{c}\u{fe0f}", 2048) >= 2550
      if code >= 0x2300 { expect width("{c}", 2048) >= 2550 }
    }
  }
}
