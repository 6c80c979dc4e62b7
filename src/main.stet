// The command: reads an outline of names, and saves the drawings of its mobile.
import cli
import io
import system
import ./balance { Materials }
import ./beds { Bed }
import ./branches { Settings }
import ./cutting
import ./design { Design }
import ./diagram
import ./file_names
import ./geometry { mm }
import ./hierarchy { Member }
import ./messages
import ./saving { Drawing }
import ./tiers

// Turns a hierarchy of names into a balanced hanging mobile, and saves its drawings.
data Options {
  outline: cli.FileOrDash,  // a name on each line, indented below its parent
  out: cli.File,  // the folder for the drawings
  sheet_weight: balance.GramsPerSquareMetre,  // in grams per square metre
  string_weight: balance.MilligramsPerMetre = 200,  // in milligrams per metre
  string_step: StringStep?,  // make each string's length a multiple of this, and count them
  text_size: TextSize = 12,  // the size of the names' lettering
  gap: Gap = 10,  // the least room between branches as they turn
  sheet_width: SheetWidth?,  // how wide the parts may be laid out (600 by default)
  bed: Bed?,  // the cutter's bed in millimetres, such as 600x400
} where bed is none or sheet_width is none, "--bed can't be used with --sheet-width"

const default_sheet_width = 600

type StringStep = Int where 1 <= it <= 50
type TextSize = Int where 3 <= it <= 50
type Gap = Int where 2 <= it <= 100
type SheetWidth = Int where 100 <= it <= 10_000

Options is cli.Cli {
  outline as "OUTLINE",
  out as "-o --out FOLDER",
  sheet_weight as "-w --sheet-weight GRAMS",
  string_weight as "--string-weight MG",
  string_step as "--string-step MM",
  text_size as "--text-size MM",
  gap as "--gap MM",
  sheet_width as "--sheet-width MM",
  bed as "--bed WIDTHxHEIGHT"
}

fn Options.settings(self) -> Settings {
  Settings {
    materials: Materials { sheet: @sheet_weight, string: @string_weight },
    text_size: @text_size * mm,
    gap: @gap * mm,
    string_step: @string_step.map(step => step * mm),
  }
}

// Also says which file was read, if that's known. Standard input is one too, after `< file`.
fn read_outline(path: Path?) -> (List<u8>, io.Stat?) {
  if path is some(name) { return (io.reader(name).read_all(), io.stat(name)) }
  file = io.open_stdin() else return (io.read_stdin(), none)
  (file.read_all(), file.stat())
}

// What a run saves and reports. `sheets_summary` is how the report describes the sheets.
data Output {
  plan: Design,
  sheets: List<Drawing>,
  assembly: Text,
  sheets_summary: Text,
  warning: Text? = none,
}

fn run(options: Options) {
  (outline, source) = read_outline(options.outline.path())
  members = hierarchy.parse(outline)
  output = if options.bed is some(bed) {
    output_for_bed(members, options.settings(), bed)
  } else {
    output_for_one_sheet(members, options.settings(), options.sheet_width else default_sheet_width)
  }

  saving.save(options.out.path(), output.sheets, output.assembly, source)

  Console.print(diagram.summary(output.plan))
  Console.print("Saved {file_names.diagram}, and {output.sheets_summary}.")
  if output.warning is some(warning) { io.print_error("mobile: warning: {warning}") }
  if options.string_step is not none { Console.print(diagram.string_counts(output.plan.mobile)) }
}

fn output_for_one_sheet(members: [Member], settings: Settings, width: SheetWidth) -> Output {
  plan = design.for_hierarchy(members, settings)
  sheet = cutting.on_one_sheet(plan.mobile.boxes(), width * mm)
  is_widened = sheet.width > width * mm
  Output {
    sheets: [Drawing { name: file_names.only_sheet, text: cutting.draw(plan.mobile, sheet, 0) }],
    assembly: diagram.draw(plan),
    sheets_summary: "{file_names.only_sheet} at {sheet.width / mm} by {sheet.height / mm} mm",
    warning: if is_widened { "a part is too long for a sheet {width} mm wide" } else { none },
    plan,
  }
}

fn output_for_bed(members: [Member], settings: Settings, bed: Bed) -> Output {
  plan = design.for_bed(members, settings, bed)
  sheets = cutting.on_bed(plan.mobile, bed)
  count = sheets.count()
  Output {
    sheets: List.filled_by(count, at => {
      Drawing { name: file_names.numbered_sheet(at), text: cutting.draw(plan.mobile, sheets, at) }
    }),
    assembly: diagram.draw(plan, sheets.places),
    sheets_summary: "{count.with_noun("sheet", "sheets")} of {bed.width} by {bed.height} mm",
    plan,
  }
}

fn report(exit_code: u8, message: Str) -> u8 {
  io.report(exit_code, "mobile: {system.unquoted_line(message)}")
}

fn main() -> u8 {
  options = cli.read<Options>("mobile") catch e { return cli.report(e) }
  run(options) catch failure {
    return match failure {
      hierarchy.OutlineError(mistake) => report(1, messages.bad_outline(mistake))
      design.TagTooLarge(tag) => report(1, messages.tag_too_large(tag))
      tiers.NoWayFound(family) => report(1, messages.no_way_found(family))
      saving.Refusal(refusal) => report(2, messages.not_saved(refusal))
      io.Error(e) => report(2, "{e}")
    }
  }

  0
}
