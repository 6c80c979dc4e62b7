fn parents(outline: Str) -> List<Size?> { parse(outline).map(member => member.parent) }

test "a name's parent is the nearest one above it with less indentation" {
  expect parents("a\n  b\n    c\n  d\ne\n\tf") == [none, 0, 1, 0, none, 4]
  expect parents("  a\n    b\n  c") == [none, 0, none]
}

test "blank lines, CR LF, a byte-order mark and no-break spaces are understood" {
  expect parse("\u{feff}a\r\n \r\n\u{a0}b\r\n") == parse("a\n\n b")
}

test "a name's line counts the blank ones before it" {
  expect parse("\na\n\n b\n c").map(member => member.line) == [2, 4, 5]
}

test "a bar starts a caption" {
  expect parse("Ada \t King|  1815 | 1852 ")[0].label
    == Label { name: "Ada King", caption: "1815 | 1852" }
}

test "two people may have the same name" { expect parents("Jo\n Jo\n Jo") == [none, 0, 0] }

test "a mistake is reported with its line" {
  expect parse(" \n") fails :empty
  expect parse("a\n    b\n\n  c") fails :bad_line(4, :bad_indent)
  expect parse("a\n\tb\n  c") fails :bad_line(3, :bad_indent)
  expect parse(" a\nb") fails :bad_line(2, :bad_indent)
  expect parse("a\n | 1900") fails :bad_line(2, :no_name)
  expect parse("a\rb") fails :bad_line(1, :control_char)
  expect parse([0x61, 0x0a, 0xff]) fails :bad_line(2, :not_utf8)
}

test "any tree that's written as an outline is read back" (steps_up: List<u8>) {
  var outline = "root\n", expected: List<Size?> = [none], path: List<Size> = [0]
  for steps in steps_up {
    path.truncate(max(path.size - Int(steps) % 4, 0))
    outline.add("{"  ".repeat(path.size)}name\n")
    expected.push(path.last())
    path.push(expected.size - 1)
  }

  expect parents(outline) == expected
}

test "a character that can't be seen doesn't move a name or make one" {
  expect parents("Ann\n  Bo\n\u{200b}\n  Cy") == [none, 0, 0]
  expect parents("Ann\n\u{200f}  Bo") == [none, 0]
  expect parse("\u{200b} | 1900") fails :bad_line(1, :no_name)
}

test "a page break isn't indentation, and a line separator isn't a space" {
  expect parse("Ann\n\u{c}Bo") fails :bad_line(2, :control_char)
  expect parse("Ann\u{2028}  Bo") fails :bad_line(1, :control_char)
}

// The characters that have any of these Unicode properties.
fn chars_with(properties: [Text]) -> List<Char> {
  var chars = List<Char>()
  for property in properties {
    ranges = unicode.property_ranges(property) else panic("it's a property")
    for range in ranges.chunks(2) {
      for code in range[0]..=range[1] { chars.push(Char.of(u32(code)) else panic("it's a Char")) }
    }
  }

  chars
}

test "an outline is read as it looks, wherever an invisible character is put" {
  outline = "a\n  b\n\n    c\n \n  d\ne\n"
  expected = parents(outline)
  for c in chars_with(["Default_Ignorable_Code_Point"]) {
    for at in 0..=outline.size {
      expect parents("{outline[..at]}{c}{outline[at..]}") == expected
    }
  }
}

test "only a space or a tab can indent a name, or come between its words" {
  spaces = chars_with(["Zs"]) + ['\t']
  for c in chars_with(["White_Space", "Cc"]) {
    if spaces.has(c) {
      expect parents("a\n{c}b") == [none, 0] and parse("a{c}b") == parse("a b")
    } else if c != '\n' {
      expect parse("a\n{c}b") fails :bad_line(2, :control_char)
      expect parse("a{c}b") fails :bad_line(1, :control_char)
    }
  }
}

test "invisible characters inside a name or after it are kept, since they can shape its letters" {
  name = each("Ann \u{2764}\u{fe0f}", "علی\u{200c}رضا")
  expect parse("{name}\r\n")[0].label.name == name
}

// Expects a mistake to be found on this line, whichever it is.
fn expect_refused(outline: Str, line: Int) {
  _ = parse(outline) catch e {
    expect e is :bad_line(number, _) and number == line
    return
  }

  panic("the outline was read")
}

table Bullet | text: Str {
  dash       | "-"
  star       | "*"
  dot        | "•"
}

type Bullets = List<Bullet> where it.size > 0

test "a list is never taken for a family, however its bullets are written" (bullets: Bullets) {
  word = bullets.map(bullet => bullet.text).join("")
  indent = each("", "  ", "\t\u{200b}")
  space = each(" ", "\t", "\u{a0}", "\u{200f} ")
  expect_refused("Rose\n\n{indent}{word}{space}{each("Jo", "-", "שרה | 1950")}\n- Al", 3)

  // By itself, joined to a name, after one or in a caption, the same word is just lettering.
  for name in [word, "{word}Jo Hale", "Jo{word} Hale", "Anne {word} Marie"] {
    expect parse("Rose\n{indent}{name} | {word} 1950")[1].label
      == Label { name, caption: "{word} 1950" }
  }
}

test "a name can begin with any symbol but a tree's lines, which can come anywhere else" {
  for c in chars_with(["Symbol"]).filter(c => c != '|') {
    if 0x2500 <= Int(c) <= 0x257f {
      for rest in ["", "Jo", " Jo | 1950"] { expect_refused("Rose\n    {c}{rest}", 2) }
    } else {
      expect parents("Rose\n  {c} Jo") == [none, 0]
    }

    expect parse("Jo {c} | {c} 1950")[0].label == Label { name: "Jo {c}", caption: "{c} 1950" }
  }
}
