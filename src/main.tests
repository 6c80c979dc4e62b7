// These tests run the real main on a simulated machine. Its tests of beds, string steps and saving
// are in main_beds.tests, main_steps.tests and main_saving.tests, which use the helpers here.
import server/scenarios { CommandResult, read_file, run_command }

pub fn with_tool(scene: fn()) {
  scenarios.run(main, autostart: false, files: [("family", "Ann\n  Bo\n  Cy\n")], scene)
}

pub fn saved(path: Str) -> Text { read_file(path) else panic("{path} wasn't saved") }

// Runs the outline in a folder that has another mobile's drawings, and expects exit code 1.
pub fn expect_refusal_changes_no_file(options: Str, outline: Str, message: Str) {
  with_tool(() => {
    expect run_command("family -w 1800 -o out").exit_code == 0
    before = (saved("out/parts.svg"), saved("out/assembly.svg"))
    expect run_command("- -o out -w 1800 {options}", input: outline)
      == CommandResult { exit_code: 1, stderr: "mobile: {message}\n" }
    expect (saved("out/parts.svg"), saved("out/assembly.svg")) == before
    expect read_file("out/parts-1.svg") is none
  })
}

pub const ada = "Ada\n  Theo\n  Nkechi\n"

pub const ada_summary =
  "3 tags, 1 arm and 4 strings weigh 7.4 g, and turn in a space 72 mm across and 210 mm high."

pub const family_example: [u8] = embed "../examples/family.txt"
const readme: [u8] = embed "../README.md"

test "the example prints what README.md says" with scenarios {
  (option, line_count) = each(("", 2), ("--bed 200x150", 2), ("--string-step 10", 3))
  with_tool(() => {
    printed =
      run_command("- --sheet-weight 1800 --out out {option}", input: family_example).stdout.lines()
    expect printed.size == line_count and printed.all(line => readme.contains(line))
  })
}

test "README.md shows the outline that its examples run" {
  expect readme.contains(family_example.utf8_lossy().lines().map(line => "    {line}\n").join(""))
}

// The drawings

test "the parts have each name once, and each string number twice" with scenarios {
  with_tool(() => {
    expect run_command("family -w 1800 -o new/out").exit_code == 0
    parts = saved("new/out/parts.svg")
    for name in ["Ann", "Bo", "Cy"] { expect parts.count(">{name}</text>") == 1 }
    for number in 1..=4 { expect parts.count(">{number}</text>") == 2 }
    expect parts.count(">5</text>") == 0
  })
}

test "the diagram lists every string" with scenarios {
  with_tool(() => {
    expect run_command("family -w 1800 -o out").stdout
      .starts_with("3 tags, 1 arm and 4 strings weigh")
    diagram = saved("out/assembly.svg")
    expect diagram.count("<line ") == 4
    for ends in ["ring → Ann", "Ann → arm 2", "arm 2 → Bo", "arm 2 → Cy"] {
      expect diagram.count(">{ends}</text>") == 1
    }
  })
}

test "the arrow between two right-to-left names still points from parent to child" with scenarios {
  with_tool(() => {
    expect run_command("- -w 1800 -o out", input: "אברהם\n  יצחק").exit_code == 0
    expect saved("out/assembly.svg").contains(">\u{2068}אברהם\u{2069} → \u{2068}יצחק\u{2069}<")
  })
}

// The outline

test "standard input gives the same mobile as a file" with scenarios {
  with_tool(() => {
    expect run_command("family -w 1800 -o a")
      == run_command("- -w 1800 -o b", input: saved("family"))
    expect saved("a/parts.svg") == saved("b/parts.svg")
  })
}

test "an outline may have a byte-order mark, CR LF, blank lines and tabs" with scenarios {
  outline = "\u{feff}Ada | 1815\r\n\r\n\tTheo\r\nSam\r\n"
  with_tool(() => {
    expect run_command("- -o out -w 1800", input: outline) == CommandResult {
      stdout: "3 tags, 1 arm and 4 strings weigh 7.3 g, and turn in a space 71 mm across and "
        + "220 mm high.\nSaved assembly.svg, and parts.svg at 203 by 44 mm.\n",
    }
  })
}

test "spaces don't line up with a tab" with scenarios {
  problem = "the indentation doesn't line up with any name that it could be listed beside"
  expect_refusal_changes_no_file("", "Ada\n\tTheo\n  Sam\n", "line 3: {problem}")
}

test "a bad outline exits with 1, and a missing one with 2" with scenarios {
  with_tool(() => {
    expect run_command("- -w 1800 -o out", input: "")
      == CommandResult { exit_code: 1, stderr: "mobile: the outline has no names\n" }
    expect run_command("- -w 1800 -o out", input: "Ann\n|1900")
      == CommandResult { exit_code: 1, stderr: "mobile: line 2: there's a caption but no name\n" }
    expect run_command("x -w 1800 -o out")
      == CommandResult { exit_code: 2, stderr: "mobile: \"x\": no such file or folder\n" }
    expect read_file("out/parts.svg") is none
  })
}

test "an outline that's drawn with marks is refused, and changes no file" with scenarios {
  (outline, line) = each(
    ("Rose\n- Margaret\n-- Daniel\n", 2),
    ("Rose\n\n├── Margaret\n│   └── Daniel\n└── Thomas\n", 3),
  )
  problem = "the name begins with a bullet or a tree's lines. Indent with spaces or tabs instead"
  expect_refusal_changes_no_file("", outline, "line {line}: {problem}")
}

test "other names with dashes are still names, and a caption may have any marks" with scenarios {
  with_tool(() => {
    expect run_command("- -o out -w 1800", input: "Anne - Marie | * 1950\n  - | - unknown\n  -Jo\n")
      == CommandResult {
        stdout: "3 tags, 1 arm and 4 strings weigh 11.6 g, and turn in a space 87 mm across and "
          + "190 mm high.\nSaved assembly.svg, and parts.svg at 269 by 44 mm.\n",
      }
  })
}

// The options

test "each option is used, and has the default that README.md gives" with scenarios {
  (options, string, text_size, gap, sheet_width) = each(
    ("", 200, 12, 10, 600),
    ("--string-weight 90000", 90_000, 12, 10, 600),
    ("--text-size 20", 200, 20, 10, 600),
    ("--gap 3", 200, 12, 3, 600),
    ("--sheet-width 100", 200, 12, 10, 100),
  )
  materials = Materials { sheet: 700, string }
  settings = Settings { materials, text_size: text_size * 100, gap: gap * 100 }
  outline = "Ann\n  Bo\n  Cy\n    Di\n"
  plan = design.for_hierarchy(hierarchy.parse(outline), settings)
  sheet = cutting.on_one_sheet(plan.mobile.boxes(), sheet_width * 100)
  with_tool(() => {
    expect run_command("- -w 700 -o out {options}", input: outline).exit_code == 0
    expect saved("out/assembly.svg") == diagram.draw(plan)
    expect saved("out/parts.svg") == cutting.draw(plan.mobile, sheet, 0)
  })
}

test "a missing weight, or a number that's out of range, exits with 2" with scenarios {
  options = each("", "-w 0", "-w 100001", "-w 9 --gap 1", "-w 9 --text-size 51")
  with_tool(() => { expect run_command("family -o out {options}").exit_code == 2 })
}

test "a part that's longer than the sheet is wide gets a warning" with scenarios {
  with_tool(() => {
    result = run_command("- -w 1800 -o out --sheet-width 100", input: "W".repeat(20))
    expect result.exit_code == 0
    expect result.stderr == "mobile: warning: a part is too long for a sheet 100 mm wide\n"
  })
}

test "a sheet that's 1 mm too narrow is widened, with a warning" with scenarios {
  with_tool(() => {
    expect run_command("- -o out -w 1800 --text-size 50 --sheet-width 305", input: "Bartholomew\n")
      == CommandResult {
        stdout: "1 tag, 0 arms and 1 string weigh 39.3 g, and turn in a space 300 mm across and "
          + "130 mm high.\nSaved assembly.svg, and parts.svg at 306 by 110 mm.\n",
        stderr: "mobile: warning: a part is too long for a sheet 305 mm wide\n",
      }
  })
}
