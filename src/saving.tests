import file_details
import system { FakeDisk }

with Fs, Disk, FileInfo, FileControl = FakeDisk.new()

const title = "<title>Parts of a mobile: cut red, engrave black</title>"
const diagram_title = "<title>Assembly diagram of a mobile</title>"

// Saves a mobile in out/. With no count, its parts are in parts.svg.
fn save_mobile(mobile: Str, count: Size? = none) {
  save("out", sheets_of(mobile, count), diagram_of(mobile))
}

fn diagram_of(mobile: Str) -> Text { "<svg>{diagram_title}{mobile}</svg>" }

fn sheets_of(mobile: Str, count: Size?) -> List<Drawing> {
  text = "<svg>{title}{mobile}</svg>"
  sheet_count = count else return [Drawing { name: "parts.svg", text }]
  List.filled_by(sheet_count, at => Drawing { name: "parts-{at + 1}.svg", text })
}

fn all_drawings(mobile: Str, count: Size? = none) -> List<Drawing> {
  (
    sheets_of(mobile, count) + [Drawing { name: "assembly.svg", text: diagram_of(mobile) }]
  ).sorted_by(drawing => drawing.name[..])
}

fn files_in(folder: Path) -> List<Drawing> {
  io.list_names(folder).map(name => Drawing { name, text: io.read_text("{folder}/{name}") })
}

// How many sheets there are before a run and after it.
fn each_change() -> (Size?, Size?) { each((none, none), (none, 2), (2, none), (3, 2), (2, 3)) }

test "a power cut never leaves a diagram beside another mobile's sheets" {
  (before, after) = each_change()
  save_mobile("old", before)
  Disk.power_loss_after = each(0..50)
  save_mobile("new", after) catch _ {}
  Disk.restart(each(0..4))
  if io.exists("out/assembly.svg") {
    shown = files_in("out").filter(file => not file.name.starts_with("."))
    expect shown == all_drawings("old", before) or shown == all_drawings("new", after)
  }

  save_mobile("next", before)
  expect files_in("out") == all_drawings("next", before)
}

test "with any amount of room, a save replaces all the drawings or changes nothing" {
  (before, after) = each_change()
  save_mobile("old", before)
  needed = all_drawings("the new", after).sum(drawing => drawing.text.size)
  room = each(0..=needed)
  Fs.free_bytes = room
  save_mobile("the new", after) catch _ {
    expect room < needed and files_in("out") == all_drawings("old", before)
    return
  }

  expect files_in("out") == all_drawings("the new", after)
}

test "a disk that fills up at the last of 250 sheets leaves all the earlier ones" {
  save_mobile("old", 250)
  Fs.free_bytes = sheets_of("new", 250).sum(sheet => sheet.text.size) - 1
  expect save_mobile("new", 250) fails io.Error { reason: :full, .. }
  expect files_in("out") == all_drawings("old", 250)
}

test "if any drawing is read-only, none is changed" {
  (before, after) = each_change()
  save_mobile("old", before)
  names = io.list_names("out")
  file_details.chmod("out/{names[each(0..names.size)]}", each(0o444, 0))
  expect save_mobile("new", after) fails io.Error { reason: :denied, .. }
  Fs.ignores_modes = true
  expect files_in("out") == all_drawings("old", before)
}

test "a link to a sheet stops the run, whether it would be replaced or removed" {
  save_mobile("old", 1)
  file_details.make_symlink("parts-1.svg", "out/parts-2.svg")
  before = files_in("out")
  expect save_mobile("new", each(none, 1, 2)) fails io.Error { reason: :denied, .. }
  expect files_in("out") == before
}

test "only a file with a sheet's name and the parts' title is removed" {
  sheet = "<svg>{title}</svg>"
  (name, text, is_removed) = each(
    ("parts.svg", sheet, true),
    ("parts-20.svg", sheet, true),
    ("parts-99999999999999999999.svg", sheet, true),
    ("parts.svg", "<svg><title>My own parts</title></svg>", false),
    ("parts-2.svg", "Ann", false),
    ("parts-2.svg", "", false),
    ("parts-2.svg/parts.svg", sheet, false),
    ("parts-.svg", sheet, false),
    ("parts-0.svg", sheet, false),
    ("parts-02.svg", sheet, false),
    ("parts-2a.svg", sheet, false),
    ("parts-2.svg.bak", sheet, false),
    ("old-parts-2.svg", sheet, false),
  )
  Fs.files["out/{name}"] = copy text.bytes
  save_mobile("new", 1)
  expect Fs.files.has("out/{name}") == not is_removed
}

test "a link to another file, or to nothing, stays" {
  Fs.files["out/notes"] = copy "Ann".bytes
  target: Path = if each(true, false) { "notes" } else { "missing" }
  file_details.make_symlink(target, "out/parts-2.svg")
  save_mobile("new", 1)
  expect io.list_names("out") == ["assembly.svg", "notes", "parts-1.svg", "parts-2.svg"]
}

test "a private drawing stays private" {
  count: Size? = each(none, 3)
  save_mobile("old", count)
  names = io.list_names("out")
  private = names[each(0..names.size)]
  file_details.chmod("out/{private}", 0o600)
  save_mobile("new", count)
  for name in names {
    expect file_details.metadata("out/{name}", follow: false)?.mode
      == if name == private { 0o600 } else { 0o644 }
  }
}

// Expects a save to fail on this file, for lack of permission.
fn expect_denied(name: Str, outline: io.Stat?) {
  save("out", sheets_of("new", 2), diagram_of("new"), outline) catch io.Error(e) {
    expect e.reason is :denied and "{e}".contains(name)
    return
  }

  panic("{name} didn't stop the save")
}

// Each fault is mended once it's been reported, which uncovers the next.
test "when several files are in the way, they're reported in a fixed order" {
  save_mobile("old", 4)
  (sheets, assembly) = (sheets_of("new", 2), diagram_of("new"))
  for name in ["parts-1.svg", "parts-2.svg", "assembly.svg"] { io.save("out/{name}", "Ann") }
  for name in ["parts-2.svg", "parts-3.svg", "assembly.svg"] {
    file_details.chmod("out/{name}", 0o444)
  }

  outline = io.stat("out/parts-1.svg")
  file_details.make_symlink("parts-1.svg", "out/.mobile-draft-1")
  file_details.chmod("out/parts-4.svg", 0)
  expect_denied("parts-4.svg", outline)
  io.remove("out/parts-4.svg")

  expect save("out", sheets, assembly, outline) fails Refusal.is_outline
  io.rename("out/parts-1.svg", "out/.mobile-draft-1")
  expect save("out", sheets, assembly, outline) fails Refusal.draft_is_outline(".mobile-draft-1")
  io.rename("out/.mobile-draft-1", "family")

  for name in ["assembly.svg", "parts-2.svg", "parts-3.svg"] {
    expect_denied(name, outline)
    file_details.chmod("out/{name}", 0o644)
  }

  for name in ["parts-2.svg", "assembly.svg"] {
    expect save("out", sheets, assembly, outline) fails Refusal.not_ours(name)
    io.remove("out/{name}")
  }

  save("out", sheets, assembly, outline)
  expect files_in("out") == all_drawings("new", 2)
}

// What this program would use a name for, or has drawn in a file.
type Use = sheet | diagram | draft | nothing

table Name     | text: Str                            | use: Use {
  assembly     | "assembly.svg"                       | :diagram
  parts        | "parts.svg"                          | :sheet
  first        | "parts-1.svg"                        | :sheet
  second       | "parts-2.svg"                        | :sheet
  year         | "parts-2027.svg"                     | :sheet
  renamed      | "hale-2027.svg"                      | :nothing
  notes        | "notes.txt"                          | :nothing
  draft        | ".mobile-draft-1"                    | :draft
  padded_draft | ".mobile-draft-007"                  | :draft
  huge_draft   | ".mobile-draft-99999999999999999999" | :draft
  no_number    | ".mobile-draft-"                     | :nothing
  draft_notes  | ".mobile-draft-notes.txt"            | :nothing
  draft_backup | ".mobile-draft-1.bak"                | :nothing
  signed_draft | ".mobile-draft-+1"                   | :nothing
  arabic_digit | ".mobile-draft-\u{661}"              | :nothing
  longer_start | "my.mobile-draft-1"                  | :nothing
}

table Contents   | text: Str                          | use: Use {
  sheet          | "<svg>{title}</svg>"               | :sheet
  resaved_sheet  | "<?xml?><!-- <a> --><svg><defs><g/></defs>{title}</svg>" | :sheet
  diagram        | "<svg>{diagram_title}</svg>"       | :diagram
  empty          | ""                                 | :nothing
  blank          | "\n"                               | :nothing
  names          | "Ann\n  Bo\n"                      | :nothing
  untitled       | "<svg></svg>"                      | :nothing
  other_title    | "<svg><title>My box</title></svg>" | :nothing
  pasted_sheet   | "<svg><g>{title}</g></svg>"        | :nothing
  pasted_diagram | "<svg><svg>{diagram_title}</svg><title>Poster</title></svg>" | :nothing
  commented      | "<svg><!-- {title} --><title>My box</title></svg>" | :nothing
}

type Source = pipe | file(Name)

// Fills out/ with these files, and expects a save to cost the user none of their own.
fn expect_no_loss(files: Map<Name, Contents>, source: Source, count: Size?) {
  io.make_folders("out")
  io.save("family", "Ann")
  for name, contents in files { io.save("out/{name.text}", contents.text) }
  outline = match source {
    :pipe => none
    :file(name) => io.stat("out/{name.text}") else io.stat("family")
  }

  var expected = all_drawings("new", count), is_refused = false
  written = expected.map(drawing => drawing.name)
  for name, contents in files {
    is_ours = name.use is :draft or name.use is not :nothing and name.use == contents.use
    if is_ours or written.has(name.text) {
      if source == :file(name) or not (is_ours or contents is :empty) { is_refused = true }
    } else {
      expected.push(Drawing { name: name.text, text: contents.text })
    }
  }

  before = files_in("out")
  save("out", sheets_of("new", count), diagram_of("new"), outline) catch _ {
    expect is_refused and files_in("out") == before
    return
  }

  expect not is_refused and files_in("out") == expected.sorted_by(drawing => drawing.name[..])
}

test "a save never costs the user a file, whatever its name and contents" {
  name = each(Name.all)
  files = Map.of_pairs([(name, each(Contents.all))])
  expect_no_loss(files, each(Source.pipe, :file(name), :file(:notes)), each(none, 1))
}

test "a save never costs the user a file, whatever else is in the folder" (
  files: List<(Name, Contents)>,
  source: Source,
) {
  expect_no_loss(Map.of_pairs(files), source, each(none, 2))
}
