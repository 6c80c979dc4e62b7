// Reads a hierarchy from an outline, which has a name on each line, indented below its parent.
import unicode

// The caption is a smaller line below the name, such as a person's dates. It may be empty.
pub data Label { name: Text, caption: Text = "" }

// `parent` is the position of an earlier member, or none for a name at the top. Lines count from 1.
pub data Member { label: Label, parent: Size?, line: Int }

// The names at the top are family 0, and the children of the member at `at` are family `at + 1`.
pub fn Member.family(self) -> Size {
  if @parent is some(parent) { parent + 1 } else { 0 }
}

// Returns the positions of each family's members.
pub fn families(members: [Member]) -> List<List<Size>> {
  var all = List.filled(members.size + 1, List<Size>())
  for at, member in members { all[member.family()].push(at) }
  all
}

pub table Problem  | message: Str {
  not_utf8         | "the text isn't UTF-8"
  control_char     | "there's a control character, or a line break that isn't LF or CR LF"
  no_name          | "there's a caption but no name"
  bad_indent       | "the indentation doesn't line up with any name that it could be listed beside"
  drawn_with_marks | "the name begins with a bullet or a tree's lines. Indent with spaces or tabs instead"
}

pub type OutlineError = empty | bad_line(number: Int, problem: Problem)

// A member that later lines may still be listed below or beside.
data Ancestor { indent: Text, member: Size }

// Returns the members in the order of their lines.
pub fn parse(outline: [u8]) -> List<Member> {
  var members = List<Member>(), ancestors = List<Ancestor>(), number = 0
  for bytes in outline.split('\n') {
    number += 1
    line = bytes.utf8() else fail OutlineError.bad_line(number, :not_utf8)
    (margin, rest) = unicode.split_prefix_where(line, is_unseen)
    if rest.is_empty() { continue }
    if has_control(line) { fail OutlineError.bad_line(number, :control_char) }

    indent = spaces_in(margin)
    label = parse_label(rest) catch problem { fail OutlineError.bad_line(number, problem) }
    depth = depth_of(indent, ancestors) else fail OutlineError.bad_line(number, :bad_indent)
    ancestors.truncate(depth)
    members.push(Member { label, parent: ancestors.last()?.member, line: number })
    ancestors.push(Ancestor { indent, member: members.size - 1 })
  }

  if members.is_empty() { fail OutlineError.empty }
  members
}

// Pasted text often has marks that take no room, such as a byte-order mark or a zero-width space.
fn is_unseen(c: Char) -> Bool { c.is_space() or unicode.is_default_ignorable(c) }

fn spaces_in(margin: Str) -> Text {
  var spaces = ""
  for c in margin.chars {
    if c.is_space() { spaces.push_char(c) }
  }

  spaces
}

// An editor may show one of these as the end of a line. That's harmless if the line does end there.
fn has_control(line: Str) -> Bool {
  (text, _) = unicode.split_suffix_where(line, c => c.is_space())
  text.char_list().any(c => {
    c != '\t' and unicode.category(c) is :control | :line_separator | :paragraph_separator
  })
}

// Indents are compared as text, so a tab is never taken for some number of spaces.
fn depth_of(indent: Str, ancestors: [Ancestor]) -> Size? {
  latest = ancestors.last() else return 0
  if indent != latest.indent and indent.starts_with(latest.indent) { return ancestors.size }
  ancestors.find_where(ancestor => ancestor.indent == indent)
}

fn parse_label(text: Str) -> Label {
  (name, caption) = text.cut('|')
  label = Label { name: single_spaced(name), caption: single_spaced(caption else "") }
  if label.name.is_empty() { fail Problem.no_name }
  if begins_with_marks(label.name) { fail Problem.drawn_with_marks }
  label
}

// Such marks may stand for indentation, but how deep it is would be a guess.
fn begins_with_marks(name: Str) -> Bool {
  seen = name.char_list().filter(c => not unicode.is_default_ignorable(c))
  words = seen.split_where(c => c == ' ').filter(word => not word.is_empty())
  seen.first() is some('\u{2500}'..='\u{257f}')
    or words.size > 1 and words[0].all(c => c is '-' | '*' | '•')
}

fn single_spaced(text: Str) -> Text { unicode.words(text).join(" ") }
