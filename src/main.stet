// The command: reads an outline of names, and saves the drawings of its mobile.
import cli
import io
import system
import ./balance { Materials }
import ./branches { Settings }
import ./cutting
import ./design
import ./diagram
import ./geometry { mm }
import ./hierarchy
import ./saving { Drawing, OverwritesOutline }

// Turns a hierarchy of names into a balanced hanging mobile, and saves its drawings.
data Options {
  outline: cli.FileOrDash,  // a name on each line, indented below its parent
  out: cli.File,  // the folder for the drawings
  sheet_weight: balance.GramsPerSquareMetre,  // in grams per square metre
  string_weight: balance.MilligramsPerMetre = 200,  // in milligrams per metre
  text_size: TextSize = 12,  // the size of the names' lettering
  gap: Gap = 10,  // the least room between branches as they turn
  sheet_width: SheetWidth = 600,  // how wide the parts may be laid out
}

type TextSize = Int where 3 <= it <= 50
type Gap = Int where 2 <= it <= 100
type SheetWidth = Int where 100 <= it <= 10_000

Options is cli.Cli {
  outline as "OUTLINE",
  out as "-o --out FOLDER",
  sheet_weight as "-w --sheet-weight GRAMS",
  string_weight as "--string-weight MG",
  text_size as "--text-size MM",
  gap as "--gap MM",
  sheet_width as "--sheet-width MM"
}

fn Options.settings(self) -> Settings {
  Settings {
    materials: Materials { sheet: @sheet_weight, string: @string_weight },
    text_size: @text_size * mm,
    gap: @gap * mm,
  }
}

// Also says which file was read, if that's known. Standard input is one too, after `< file`.
fn read_outline(path: Path?) -> (List<u8>, io.Stat?) {
  if path is some(name) { return (io.reader(name).read_all(), io.stat(name)) }
  file = io.open_stdin() else return (io.read_stdin(), none)
  (file.read_all(), file.stat())
}

fn run(options: Options) {
  (outline, source) = read_outline(options.outline.path())
  members = hierarchy.parse(outline)

  plan = design.for_hierarchy(members, options.settings())
  sheet = cutting.lay_out(plan.mobile, options.sheet_width * mm)
  parts = Drawing { name: "parts.svg", text: cutting.draw(plan.mobile, sheet) }
  saving.save(options.out.path(), [parts], diagram.draw(plan), source)

  Console.print(diagram.summary(plan))
  Console.print(
    "Saved assembly.svg, and parts.svg at {sheet.width / mm} by {sheet.height / mm} mm."
  )
  if sheet.width > options.sheet_width * mm {
    io.print_error("mobile: warning: a part is too long for a sheet {options.sheet_width} mm wide")
  }
}

fn report(exit_code: u8, message: Str) -> u8 {
  io.report(exit_code, "mobile: {system.unquoted_line(message)}")
}

fn main() -> u8 {
  options = cli.read<Options>("mobile") catch e { return cli.report(e) }
  run(options) catch failure {
    return match failure {
      hierarchy.OutlineError(:empty) => report(1, "the outline has no names")
      hierarchy.OutlineError(:bad_line(number, problem)) =>
        report(1, "line {number}: {problem.message}")
      OverwritesOutline(:surely) => report(2, "a drawing would be saved over the outline")
      OverwritesOutline(:perhaps(name)) =>
        report(2, "{name} isn't a drawing, and may be the outline, so it wasn't replaced")
      io.Error(e) => report(2, "{e}")
    }
  }

  0
}
