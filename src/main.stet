// The command: reads an outline of names, and says how many it has.
import cli
import io
import system
import ./hierarchy

// Turns a hierarchy of names into a hanging mobile.
data Options {
  outline: cli.FileOrDash,  // a name on each line, indented below its parent
}

Options is cli.Cli { outline as "OUTLINE" }

fn run(options: Options) {
  members = hierarchy.parse(io.reader_or_stdin(options.outline.path()).read_all())
  Console.print(members.size.with_noun("name", "names"))
}

fn report(exit_code: u8, message: Str) -> u8 {
  io.report(exit_code, "mobile: {system.unquoted_line(message)}")
}

fn main() -> u8 {
  options = cli.read<Options>("mobile") catch e { return cli.report(e) }
  run(options) catch failure {
    return match failure {
      hierarchy.OutlineError(:empty) => report(1, "the outline has no names")
      hierarchy.OutlineError(:bad_line(number, problem)) =>
        report(1, "line {number}: {problem.message}")
      io.Error(e) => report(2, "{e}")
    }
  }

  0
}
