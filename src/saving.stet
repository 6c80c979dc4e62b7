// Puts a mobile's drawings in a folder, without losing the user's files or mixing up two mobiles.
import file_changes
import io
import ./cutting
import ./diagram
import ./file_names
import ./svg

pub data Drawing { name: Text, text: Text }

pub type OverwritesOutline = surely | perhaps(name: Text) | as_draft(name: Text)

// A file that has a drawing's name, but that this program didn't draw.
pub data NotOurs { name: Text }

// Every drawing is written before any is replaced or removed. Then the old diagram goes first and
// the new one comes last, so a run that's cut short can't leave a diagram beside the wrong parts.
// `outline` is the file that the names were read from, if that's known.
pub fn save(path: Path, sheets: [Drawing], assembly: Str, outline: io.Stat? = none) {
  folder = io.Folder.open_or_create(path)
  _lock = take_turn(folder)
  drawings = sheets + [Drawing { name: file_names.diagram, text: assembly }]
  names = drawings.map(drawing => drawing.name)
  leftovers = folder.list_names().filter(name => {
    file_names.is_sheet(name) and not names.has(name) and is_earlier_sheet(outline, path, name)
  })

  for name in leftovers + names { protect_outline(outline, path, name) }
  for name in draft_names(folder) { protect_outline_as_draft(outline, path, name) }
  for name in (leftovers + names).reversed() { check_replaceable(folder, name) }
  for name in names { check_ours(folder, name) }

  remove_drafts(folder)
  replace_drawings(folder, drawings, leftovers) catch e {
    remove_drafts(folder) catch _ {}  // The first failure says more, and the next run tries again.
    fail e
  }
}

// Two runs at once could otherwise leave some drawings each. Some network disks have no locks, and
// that's no reason to save nothing there.
fn take_turn(folder: io.Folder) -> io.Lock? {
  folder.lock() catch io.Error { reason: :unsupported, .. } { return none }
}

// A file that can't be read might be a sheet, so that failure stops the run.
fn is_earlier_sheet(outline: io.Stat?, folder: Path, name: Str) -> Bool {
  found = io.stat("{folder}/{name}") else return false
  if found.kind is not :file { return false }
  contents = io.read("{folder}/{name}")

  // An outline can quote the title without being a drawing.
  is_outline = outline is some(file) and found.is_same_file(file)
  svg.has_title(contents, cutting.title) and (is_svg(contents) or not is_outline)
}

// A pipe doesn't say where its text came from, so then only an SVG or an empty file may go.
fn protect_outline(outline: io.Stat?, folder: Path, name: Str) {
  found = io.stat("{folder}/{name}") else return
  if outline is some(file) and file.kind is :file {
    if found.is_same_file(file) { fail OverwritesOutline.surely }
  } else if found.kind is :file and found.size > 0 {
    if not is_svg(io.read("{folder}/{name}")) { fail OverwritesOutline.perhaps(name) }
  }
}

// A link that loops, or that leads out of the folder, can't be followed. Only the link will go.
fn protect_outline_as_draft(outline: io.Stat?, folder: Path, name: Str) {
  file = outline else return
  found = io.stat("{folder}/{name}") catch io.Error { reason: :denied | :invalid, .. } { return }
  if found is some(draft) and draft.is_same_file(file) { fail OverwritesOutline.as_draft(name) }
}

fn is_svg(contents: [u8]) -> Bool { contents.trim_end().ends_with("</svg>") }

// A rename or a removal would take a link or a read-only file. A save won't, so this begins one.
fn check_replaceable(folder: io.Folder, name: Str) {
  if folder.exists(name) {
    file_changes.with_uncommitted_file_in(folder, name, file_changes.SaveOptions {}, _ => {})
  }
}

// An empty file may be replaced too, since nothing is lost.
fn check_ours(folder: io.Folder, name: Str) {
  contents = folder.read(name) catch io.Error { reason: :missing, .. } { return }
  title = if name == file_names.diagram { diagram.title } else { cutting.title }
  if not (contents.is_empty() or svg.has_title(contents, title)) { fail NotOurs { name } }
}

// The diagram is the last drawing. `file_changes.save_many` won't do here, since it starts to put
// files in place once it has 200.
fn replace_drawings(folder: io.Folder, drawings: [Drawing], leftovers: [Text]) {
  drafts = List.filled_by(drawings.size, at => file_names.draft(at))
  for at, drawing in drawings {
    folder.stage(drawing.name, drawing.text, at: drafts[at], durable: false)
  }

  folder.sync_all(drafts)
  folder.remove(file_names.diagram)
  for name in leftovers { folder.remove(name, durable: false) }
  last = drawings.size - 1
  for at, sheet in drawings[..last] { folder.rename(drafts[at], sheet.name, durable: false) }
  folder.sync()
  folder.rename(drafts[last], file_names.diagram)
}

fn draft_names(folder: io.Folder) -> List<Text> { folder.list_names().filter(file_names.is_draft) }

fn remove_drafts(folder: io.Folder) {
  for name in draft_names(folder) { folder.remove(name, durable: false) }
}
