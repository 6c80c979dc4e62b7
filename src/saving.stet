// Puts a mobile's drawings in a folder, without losing the outline or mixing up two mobiles.
import file_changes
import io

pub data Drawing { name: Text, text: Text }

pub type OverwritesOutline = surely | perhaps(name: Text)

const diagram_name = "assembly.svg"
const draft_prefix = ".mobile-draft-"

// Every drawing is written before any is replaced. Then the old diagram goes first and the new one
// comes last, so a run that's cut short can't leave a diagram beside the wrong parts.
// `outline` is the file that the names were read from, if that's known.
pub fn save(path: Path, sheets: [Drawing], assembly: Str, outline: io.Stat? = none) {
  folder = io.Folder.open_or_create(path)
  _lock = take_turn(folder)
  drawings = sheets + [Drawing { name: diagram_name, text: assembly }]
  names = drawings.map(drawing => drawing.name)
  for name in names { protect_outline(outline, path, name) }
  for name in names.reversed() { check_replaceable(folder, name) }

  remove_drafts(folder)
  replace_drawings(folder, drawings) catch e {
    remove_drafts(folder) catch _ {}  // The first failure says more, and the next run tries again.
    fail e
  }
}

// Two runs at once could otherwise leave some drawings each. Some network disks have no locks, and
// that's no reason to save nothing there.
fn take_turn(folder: io.Folder) -> io.Lock? {
  folder.lock() catch io.Error { reason: :unsupported, .. } { return none }
}

// A pipe doesn't say where its text came from, so then only an SVG or an empty file may go.
fn protect_outline(outline: io.Stat?, folder: Path, name: Str) {
  found = io.stat("{folder}/{name}") else return
  if outline is some(file) and file.kind is :file {
    if found.is_same_file(file) { fail OverwritesOutline.surely }
  } else if found.kind is :file and found.size > 0 {
    if not is_svg(io.read("{folder}/{name}")) { fail OverwritesOutline.perhaps(name) }
  }
}

fn is_svg(contents: [u8]) -> Bool { contents.trim_end().ends_with("</svg>") }

// A rename would replace a link or a read-only file. A save refuses those, so this begins one.
fn check_replaceable(folder: io.Folder, name: Str) {
  if folder.exists(name) {
    file_changes.with_uncommitted_file_in(folder, name, file_changes.SaveOptions {}, _ => {})
  }
}

// The diagram is the last drawing. `file_changes.save_many` won't do here, since it starts to put
// files in place once it has 200.
fn replace_drawings(folder: io.Folder, drawings: [Drawing]) {
  drafts = List.filled_by(drawings.size, at => "{draft_prefix}{at}")
  for at, drawing in drawings {
    folder.stage(drawing.name, drawing.text, at: drafts[at], durable: false)
  }

  folder.sync_all(drafts)
  folder.remove(diagram_name)
  last = drawings.size - 1
  for at, sheet in drawings[..last] { folder.rename(drafts[at], sheet.name, durable: false) }
  folder.sync()
  folder.rename(drafts[last], diagram_name)
}

fn remove_drafts(folder: io.Folder) {
  for name in folder.list_names() {
    if name.starts_with(draft_prefix) { folder.remove(name, durable: false) }
  }
}
