import file_details
import system { FakeDisk }

with Fs, Disk, FileInfo, FileControl = FakeDisk.new()

// Saves a mobile in out/. With no count, its parts are in parts.svg.
fn save_mobile(mobile: Str, count: Size? = none) {
  save("out", sheets_of(mobile, count), diagram_of(mobile))
}

fn diagram_of(mobile: Str) -> Text { "<svg>{mobile}</svg>" }

fn sheets_of(mobile: Str, count: Size?) -> List<Drawing> {
  text = "<svg>parts of {mobile}</svg>"
  sheet_count = count else return [Drawing { name: "parts.svg", text }]
  List.filled_by(sheet_count, at => Drawing { name: "parts-{at + 1}.svg", text })
}

fn all_drawings(mobile: Str, count: Size? = none) -> List<Drawing> {
  (
    sheets_of(mobile, count) + [Drawing { name: "assembly.svg", text: diagram_of(mobile) }]
  ).sorted_by(drawing => drawing.name[..])
}

fn files_in(folder: Path) -> List<Drawing> {
  io.list_names(folder).map(name => Drawing { name, text: io.read_text("{folder}/{name}") })
}

test "a power cut never leaves two drawings that don't match" {
  count: Size? = each(none, 3)
  save_mobile("old", count)
  Disk.power_loss_after = each(0..50)
  save_mobile("new", count) catch _ {}
  Disk.restart(each(0..4))
  if io.exists("out/assembly.svg") {
    shown = files_in("out").filter(file => not file.name.starts_with("."))
    expect shown == all_drawings("old", count) or shown == all_drawings("new", count)
  }

  save_mobile("next", count)
  expect files_in("out") == all_drawings("next", count)
}

test "with any amount of room, a save replaces both drawings or changes nothing" {
  count: Size? = each(none, 3)
  save_mobile("old", count)
  needed = all_drawings("the new", count).sum(drawing => drawing.text.size)
  room = each(0..=needed)
  Fs.free_bytes = room
  save_mobile("the new", count) catch _ {
    expect room < needed and files_in("out") == all_drawings("old", count)
    return
  }

  expect files_in("out") == all_drawings("the new", count)
}

test "a disk that fills up at the last of 250 sheets leaves all the earlier ones" {
  save_mobile("old", 250)
  Fs.free_bytes = sheets_of("new", 250).sum(sheet => sheet.text.size) - 1
  expect save_mobile("new", 250) fails io.Error { reason: :full, .. }
  expect files_in("out") == all_drawings("old", 250)
}

test "if either drawing is read-only, neither is changed" {
  count: Size? = each(none, 3)
  save_mobile("old", count)
  before = files_in("out")
  file_details.chmod("out/{before[each(0..before.size)].name}", 0o444)
  expect save_mobile("new", count) fails io.Error { reason: :denied, .. }
  expect files_in("out") == before
}

test "a private drawing stays private" {
  count: Size? = each(none, 3)
  save_mobile("old", count)
  names = io.list_names("out")
  private = names[each(0..names.size)]
  file_details.chmod("out/{private}", 0o600)
  save_mobile("new", count)
  for name in names {
    expect file_details.metadata("out/{name}", follow: false)?.mode
      == if name == private { 0o600 } else { 0o644 }
  }
}
