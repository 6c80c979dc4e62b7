// Puts a mobile's drawings in a folder, without losing the user's files or mixing up two mobiles.
import file_changes
import io
import ./cutting
import ./diagram
import ./file_names
import ./svg

pub data Drawing { name: Text, text: Text }

// Why a save would have cost the user a file, and so changed nothing.
pub type Refusal =
  | is_outline                    // A drawing that would be replaced or removed is the outline.
  | may_be_outline(name: Text)    // The outline was piped in, and this file isn't an SVG.
  | draft_is_outline(name: Text)  // The outline has a name that's reserved for drafts.
  | not_ours(name: Text)          // It has a drawing's name, but this program didn't draw it.

// What a save does to a file, and what it checks first. None of these may be the outline, and every
// other file stays as it is.
table Fate | checks_writable: Bool | checks_ours: Bool {
  leftover | true                  | false  // It's removed. Only a sheet of ours is a leftover.
  replaced | true                  | true   // A new drawing has its name.
  draft    | false                 | false  // It's removed, since its name is reserved.
}

// A file that a save would replace or remove, if it's there.
data Target { name: Text, fate: Fate }

// The output folder. A name below `path` leads through a link, as the outline's name may have, but
// `folder` follows no link, so all changes go through that.
data Destination { path: Path, folder: io.Folder, outline: io.Stat? }

// `outline` is the file that the names were read from, if that's known.
pub fn save(path: Path, sheets: [Drawing], assembly: Str, outline: io.Stat? = none) {
  destination = Destination { path, folder: io.Folder.open_or_create(path), outline }
  folder = destination.folder
  _lock = take_turn(folder)
  drawings = sheets + [Drawing { name: file_names.diagram, text: assembly }]
  targets = destination.targets(drawings.map(drawing => drawing.name))
  destination.check(targets)

  leftovers = targets.filter(target => target.fate is :leftover).map(target => target.name)
  remove_drafts(folder)
  replace_drawings(folder, drawings, leftovers) catch e {
    remove_drafts(folder) catch _ {}  // The first failure says more, and the next run tries again.
    fail e
  }
}

// Two runs at once could otherwise leave some drawings each. Some network disks have no locks, and
// that's no reason to save nothing there.
fn take_turn(folder: io.Folder) -> io.Lock? {
  folder.lock() catch io.Error { reason: :unsupported, .. } { return none }
}

// `written` has the names of the new drawings, with the diagram last.
fn Destination.targets(self, written: [Text]) -> List<Target> {
  leftovers = @folder.list_names().filter(name => not written.has(name) and @is_earlier_sheet(name))
  leftovers.map(name => Target { name, fate: :leftover })
    + written.map(name => Target { name, fate: :replaced })
    + draft_names(@folder).map(name => Target { name, fate: :draft })
}

// A file that can't be read might be a sheet, so that failure stops the run.
fn Destination.is_earlier_sheet(self, name: Str) -> Bool {
  if not file_names.is_sheet(name) or @file_size(name) is none { return false }
  contents = @read(name)

  // An outline can quote the title without being a drawing.
  is_ours(name, contents) and (is_svg(contents) or not @is_outline(name))
}

// Only the first failure is reported, so each check is made of every file before the next begins.
fn Destination.check(self, targets: [Target]) {
  // The outline comes first, since it isn't ours either, and that message would say less.
  for target in targets { @check_not_outline(target) }

  // This turns away links, folders and pipes before the last check reads them. It goes backward so
  // that it names the diagram ahead of any sheet, as that's the first drawing that a save removes.
  for target in targets.reversed() {
    if target.fate.checks_writable { @check_writable(target.name) }
  }

  for target in targets {
    if target.fate.checks_ours { @check_ours(target.name) }
  }
}

fn Destination.check_not_outline(self, target: Target) {
  name = target.name
  if target.fate is :draft {
    // A link that loops, or that leads out of the folder, can't be followed. Only the link will go.
    is_outline = @is_outline(name) catch io.Error { reason: :denied | :invalid, .. } { false }
    if is_outline { fail Refusal.draft_is_outline(name) }
  } else if @outline?.kind is some(:file) {
    if @is_outline(name) { fail Refusal.is_outline }
  } else if @file_size(name) is some(size) and size > 0 and not is_svg(@read(name)) {
    // A pipe doesn't say where its text came from, so then only an SVG or an empty file may go.
    fail Refusal.may_be_outline(name)
  }
}

// A rename or a removal would take a link or a read-only file. A save won't, so this begins one.
fn Destination.check_writable(self, name: Str) {
  if @folder.exists(name) {
    file_changes.with_uncommitted_file_in(@folder, name, file_changes.SaveOptions {}, _ => {})
  }
}

// An empty file may be replaced too, since nothing is lost.
fn Destination.check_ours(self, name: Str) {
  contents = @folder.read(name) catch io.Error { reason: :missing, .. } { return }
  if not (contents.is_empty() or is_ours(name, contents)) { fail Refusal.not_ours(name) }
}

fn Destination.is_outline(self, name: Str) -> Bool {
  outline = @outline else return false
  io.stat("{@path}/{name}") is some(found) and found.is_same_file(outline)
}

// Returns none unless the name leads to an ordinary file.
fn Destination.file_size(self, name: Str) -> Int? {
  found = try io.stat("{@path}/{name}")
  if found.kind is :file { found.size } else { none }
}

fn Destination.read(self, name: Str) -> List<u8> { io.read("{@path}/{name}") }

// Whether a file has the title that this program gives a drawing of that name.
fn is_ours(name: Str, contents: [u8]) -> Bool {
  svg.has_title(contents, if name == file_names.diagram { diagram.title } else { cutting.title })
}

fn is_svg(contents: [u8]) -> Bool { contents.trim_end().ends_with("</svg>") }

// Every drawing is written before any is replaced or removed. Then the old diagram goes first and
// the new one comes last, so a run that's cut short can't leave a diagram beside the wrong parts.
// The diagram is the last of `drawings`. `file_changes.save_many` won't do here, since it starts to
// put files in place once it has 200.
fn replace_drawings(folder: io.Folder, drawings: [Drawing], leftovers: [Text]) {
  drafts = List.filled_by(drawings.size, at => file_names.draft(at))
  for at, drawing in drawings {
    folder.stage(drawing.name, drawing.text, at: drafts[at], durable: false)
  }

  folder.sync_all(drafts)
  folder.remove(file_names.diagram)
  for name in leftovers { folder.remove(name, durable: false) }
  last = drawings.size - 1
  for at, sheet in drawings[..last] { folder.rename(drafts[at], sheet.name, durable: false) }
  folder.sync()
  folder.rename(drafts[last], file_names.diagram)
}

fn draft_names(folder: io.Folder) -> List<Text> { folder.list_names().filter(file_names.is_draft) }

fn remove_drafts(folder: io.Folder) {
  for name in draft_names(folder) { folder.remove(name, durable: false) }
}
