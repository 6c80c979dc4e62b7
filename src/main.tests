// These tests run the real main on a simulated machine.
import server/scenarios { CommandResult, check_concurrent, read_file, run_command, write_file }
import ./branches
import ./mobiles
import ./tags

fn with_tool(scene: fn()) {
  scenarios.run(main, autostart: false, files: [("family", "Ann\n  Bo\n  Cy\n")], scene)
}

fn saved(path: Str) -> Text { read_file(path) else panic("{path} wasn't saved") }

test "the parts have each name once, and each string number twice" with scenarios {
  with_tool(() => {
    expect run_command("family -w 1800 -o new/out").exit_code == 0
    parts = saved("new/out/parts.svg")
    for name in ["Ann", "Bo", "Cy"] { expect parts.count(">{name}</text>") == 1 }
    for number in 1..=4 { expect parts.count(">{number}</text>") == 2 }
    expect parts.count(">5</text>") == 0
  })
}

test "the diagram lists every string" with scenarios {
  with_tool(() => {
    expect run_command("family -w 1800 -o out").stdout
      .starts_with("3 tags, 1 arm and 4 strings weigh")
    diagram = saved("out/assembly.svg")
    expect diagram.count("<line ") == 4
    for ends in ["ring → Ann", "Ann → arm 2", "arm 2 → Bo", "arm 2 → Cy"] {
      expect diagram.count(">{ends}</text>") == 1
    }
  })
}

test "each option is used, and has the default that README.md gives" with scenarios {
  (options, string, text_size, gap, sheet_width) = each(
    ("", 200, 12, 10, 600),
    ("--string-weight 90000", 90_000, 12, 10, 600),
    ("--text-size 20", 200, 20, 10, 600),
    ("--gap 3", 200, 12, 3, 600),
    ("--sheet-width 100", 200, 12, 10, 100),
  )
  materials = Materials { sheet: 700, string }
  settings = Settings { materials, text_size: text_size * 100, gap: gap * 100 }
  outline = "Ann\n  Bo\n  Cy\n    Di\n"
  plan = design.for_hierarchy(hierarchy.parse(outline), settings)
  with_tool(() => {
    expect run_command("- -w 700 -o out {options}", input: outline).exit_code == 0
    expect saved("out/assembly.svg") == diagram.draw(plan)
    expect saved("out/parts.svg")
      == cutting.draw(plan.mobile, cutting.lay_out(plan.mobile, sheet_width * 100), 0)
  })
}

test "the outline is never saved over" with scenarios {
  (name, other) = each(("assembly.svg", "parts.svg"), ("parts.svg", "assembly.svg"))
  with_tool(() => {
    write_file(name, "Ann")
    write_file(other, "an earlier drawing")
    expect run_command("{name} -w 1800 -o .") == CommandResult {
      exit_code: 2,
      stderr: "mobile: a drawing would be saved over the outline\n",
    }

    expect saved(name) == "Ann" and saved(other) == "an earlier drawing"
  })
}

test "earlier drawings are replaced, by the same files as in a new folder" with scenarios {
  with_tool(() => {
    write_file("parts.svg", "Ann")
    expect run_command("parts.svg -w 1800 -o used").exit_code == 0
    for folder in ["used", "new"] {
      expect run_command("family -w 1800 -o {folder}").exit_code == 0
    }

    for name in ["parts.svg", "assembly.svg"] { expect saved("used/{name}") == saved("new/{name}") }
  })
}

test "a sheet that's left from another mobile is removed" with scenarios {
  with_tool(() => {
    expect run_command("- -w 1800 -o out", input: "Di").exit_code == 0
    write_file("out/parts-2.svg", saved("out/parts.svg"))
    expect run_command("family -w 1800 -o out").exit_code == 0
    expect read_file("out/parts-2.svg") is none
  })
}

test "an outline that's a leftover sheet stays, and gets no new diagram beside it" with scenarios {
  with_tool(() => {
    expect run_command("family -w 1800 -o out").exit_code == 0
    (sheet, assembly) = (saved("out/parts.svg"), saved("out/assembly.svg"))
    write_file("out/parts-2.svg", sheet)
    expect run_command("out/parts-2.svg -w 1800 -o out").exit_code == 2
    expect saved("out/parts-2.svg") == sheet and saved("out/assembly.svg") == assembly
  })
}

test "an outline that quotes the parts' title isn't removed" with scenarios {
  outline = "Ann\n  <title>Parts of a mobile: cut red, engrave black</title>\n"
  with_tool(() => {
    write_file("parts-2.svg", outline)
    expect run_command("parts-2.svg -w 1800 -o .").exit_code == 0
    expect run_command("- -w 1800 -o .", input: outline).exit_code == 2
    expect saved("parts-2.svg") == outline
  })
}

test "standard input gives the same mobile as a file" with scenarios {
  with_tool(() => {
    expect run_command("family -w 1800 -o a")
      == run_command("- -w 1800 -o b", input: saved("family"))
    expect saved("a/parts.svg") == saved("b/parts.svg")
  })
}

test "a part that's longer than the sheet is wide gets a warning" with scenarios {
  with_tool(() => {
    result = run_command("- -w 1800 -o out --sheet-width 100", input: "W".repeat(20))
    expect result.exit_code == 0
    expect result.stderr == "mobile: warning: a part is too long for a sheet 100 mm wide\n"
  })
}

test "a bad outline exits with 1, and a missing one with 2" with scenarios {
  with_tool(() => {
    expect run_command("- -w 1800 -o out", input: "")
      == CommandResult { exit_code: 1, stderr: "mobile: the outline has no names\n" }
    expect run_command("- -w 1800 -o out", input: "Ann\n|1900")
      == CommandResult { exit_code: 1, stderr: "mobile: line 2: there's a caption but no name\n" }
    expect run_command("x -w 1800 -o out")
      == CommandResult { exit_code: 2, stderr: "mobile: \"x\": no such file or folder\n" }
    expect read_file("out/parts.svg") is none
  })
}

test "a missing weight, or a number that's out of range, exits with 2" with scenarios {
  options = each("", "-w 0", "-w 100001", "-w 9 --gap 1", "-w 9 --text-size 51")
  with_tool(() => { expect run_command("family -o out {options}").exit_code == 2 })
}

test "two runs into one folder leave one run's drawings" with scenarios {
  with_tool(() => {
    write_file("club", "Di\n  Ed\n")
    check_concurrent("family -w 1800 -o out", "club -w 1800 -o out")
  })
}

test "the drawings are saved on a disk that has no locks" with scenarios {
  with_tool(() => {
    scenarios.main_host().edit_disk(disk => { disk.has_flock = false })
    expect run_command("family -w 1800 -o out").stderr == ""
    expect saved("out/assembly.svg").contains(">Ann<")
  })
}

test "a full disk leaves the earlier drawings" with scenarios {
  with_tool(() => {
    expect run_command("family -w 1800 -o out").exit_code == 0
    before = saved("out/assembly.svg")
    scenarios.main_host().edit_disk(disk => { disk.free_bytes = 0 })
    expect run_command("- -w 1800 -o out", input: "a\n".repeat(20)).exit_code == 2
    expect read_file("out/assembly.svg") == before
  })
}

test "an outline that's piped in from the folder isn't saved over" with scenarios {
  with_tool(() => {
    write_file("parts.svg", "Ann")
    expect run_command("- -w 1800 -o .", input: "Ann").exit_code == 2
    expect saved("parts.svg") == "Ann"
  })
}

test "whatever is piped in, no outline in the folder is lost" (names: List<Text>) with scenarios {
  name = each("parts.svg", "assembly.svg")
  outline = "{names.join("\n")}\nAnn\n"
  with_tool(() => {
    write_file(name, outline)
    expect run_command("- -w 1800 -o .", input: "Ann\n") == CommandResult {
      exit_code: 2,
      stderr: "mobile: {name} isn't a drawing, and may be the outline, so it wasn't replaced\n",
    }

    expect saved(name) == outline
  })
}

test "a piped outline replaces earlier drawings, and empty files" with scenarios {
  with_tool(() => {
    write_file("parts.svg", "")
    title = "<title>Assembly diagram of a mobile</title>"
    write_file("assembly.svg", "<?xml version=\"1.0\"?>\r\n<svg>\r\n{title}\r\n</svg>\r\n")
    for name in ["Ann", "Bo"] {
      expect run_command("- -w 1800 -o .", input: name).exit_code == 0
      expect saved("parts.svg").contains(">{name}<") and saved("assembly.svg").contains(">{name}<")
    }
  })
}

test "the arrow between two right-to-left names still points from parent to child" with scenarios {
  with_tool(() => {
    expect run_command("- -w 1800 -o out", input: "אברהם\n  יצחק").exit_code == 0
    expect saved("out/assembly.svg").contains(">\u{2068}אברהם\u{2069} → \u{2068}יצחק\u{2069}<")
  })
}

const readme: [u8] = embed "../README.md"
const family_example: [u8] = embed "../examples/family.txt"

test "the example prints what README.md says" with scenarios {
  (option, line_count) = each(("", 2), ("--bed 200x150", 2), ("--string-step 10", 3))
  with_tool(() => {
    printed =
      run_command("- --sheet-weight 1800 --out out {option}", input: family_example).stdout.lines()
    expect printed.size == line_count and printed.all(line => readme.contains(line))
  })
}

const ada = "Ada\n  Theo\n  Nkechi\n"

const ada_summary =
  "3 tags, 1 arm and 4 strings weigh 7.4 g, and turn in a space 72 mm across and 210 mm high.\n"

test "a small mobile is the same with a bed, on one sheet of the bed's size" with scenarios {
  with_tool(() => {
    expect run_command("- -o out -w 1800", input: ada) == CommandResult {
      stdout: "{ada_summary}Saved assembly.svg, and parts.svg at 216 by 36 mm.\n",
    }

    expect run_command("- -o out -w 1800 --bed 600x400", input: ada) == CommandResult {
      stdout: "{ada_summary}Saved assembly.svg, and 1 sheet of 600 by 400 mm.\n",
    }

    expect saved("out/parts-1.svg").contains("width=\"600mm\" height=\"400mm\"")
    expect read_file("out/parts.svg") is none
  })
}

test "a tag that only just fits gets a sheet, which the diagram names" with scenarios {
  with_tool(() => {
    expect run_command(
      "- -o out -w 1800 --text-size 50 --bed 306x100",
      input: "Ada\n  Bartholomew\n",
    )
      == CommandResult {
        stdout: "2 tags, 0 arms and 2 strings weigh 52.3 g, and turn in a space 300 mm across and "
          + "220 mm high.\nSaved assembly.svg, and 2 sheets of 306 by 100 mm.\n",
      }

    expect saved("out/parts-1.svg").contains(">Ada<")
    expect saved("out/parts-2.svg").contains(">Bartholomew<")
    for ends in ["ring (sheet 1) → Ada (sheet 1)", "Ada (sheet 1) → Bartholomew (sheet 2)"] {
      expect saved("out/assembly.svg").contains(">{ends}<")
    }
  })
}

test "a mobile that can't be cut is refused with its line, and changes no file" with scenarios {
  advice = "from arms that fit the bed. Try a smaller --text-size or --gap"
  (options, outline, message) = each(
    (
      "--text-size 50 --bed 305x100",
      "Ada\n\n  Bartholomew\n",
      "line 3: this name's tag is 300 by 71 mm, which doesn't fit the bed with 3 mm around it",
    ),
    (
      "--gap 100 --bed 100x100",
      "Hale\n  Ada\n    Theo\n    Sam\n",
      "line 2: no way was found to hang this name's children {advice}",
    ),
    (
      "--gap 100 --bed 100x100",
      "\n\nTheo\nSam\n",
      "line 3: no way was found to hang the top names {advice}",
    ),
  )
  with_tool(() => {
    expect run_command("family -w 1800 -o out").exit_code == 0
    before = (saved("out/parts.svg"), saved("out/assembly.svg"))
    expect run_command("- -o out -w 1800 {options}", input: outline)
      == CommandResult { exit_code: 1, stderr: "mobile: {message}\n" }
    expect (saved("out/parts.svg"), saved("out/assembly.svg")) == before
    expect read_file("out/parts-1.svg") is none
  })
}

test "a bed in any other form, or with a sheet width, exits with 2" with scenarios {
  bed = each(
    "600x99",
    "99x400",
    "10001x400",
    "600x10001",
    "600",
    "600x",
    "x400",
    "600X400",
    "600x400x3",
    "600.5x400",
    "+600x400",
    "600x-400",
    "600x400mm",
    "99999999999999999999x400",
    "",
    "600x400 --sheet-width 600",
  )
  with_tool(() => {
    result = run_command("- -o out -w 1800 --bed {bed}", input: ada)
    expect result.exit_code == 2 and result.stdout == "" and result.stderr.contains("--bed")
  })
}

test "a bed may be from 100 to 10000 mm each way" with scenarios {
  bed = each("100x10000", "10000x100")
  with_tool(() => {
    expect run_command("family -o out -w 1800 --bed {bed}").exit_code == 0
  })
}

test "no sheet is saved over the outline" with scenarios {
  (name, bed) = each(("parts-1.svg", "600x400"), ("parts-2.svg", "100x100"))
  outline = ada.repeat(3)
  with_tool(() => {
    write_file(name, outline)
    result = run_command("{each(name, "-")} -o . -w 1800 --bed {bed}", input: outline)
    expect result.exit_code == 2 and result.stdout == "" and result.stderr.contains("outline")
    expect saved(name) == outline and read_file("assembly.svg") is none
  })
}

test "two runs with different sheets leave one run's drawings" with scenarios {
  with_tool(() => {
    write_file("club", "Di\n  Ed\n")
    check_concurrent("family -w 1800 -o out --text-size 25 --bed 100x100", "club -w 1800 -o out")
  })
}

test "a string step that isn't a whole number from 1 to 50 exits with 2" with scenarios {
  step = each("0", "51", "2.5", "-1", "10mm", "ten", "99999999999999999999", "")
  with_tool(() => {
    result = run_command("- -o out -w 1800 --string-step {step}", input: "Ada\n  Theo\n")
    expect result.exit_code == 2 and result.stdout == "" and result.stderr.contains("--string-step")
  })
}

test "a string step of 1 gives the same drawings as none" with scenarios {
  (option, sheet) = each(("--sheet-width 300", "parts.svg"), ("--bed 120x150", "parts-1.svg"))
  with_tool(() => {
    for rest in ["-o a", "-o b --string-step 1"] {
      expect run_command("- -w 1800 {option} {rest}", input: family_example).exit_code == 0
    }

    for name in ["assembly.svg", sheet] { expect saved("a/{name}") == saved("b/{name}") }
  })
}

test "the diagram lists the rounded lengths" with scenarios {
  with_tool(() => {
    result = run_command("- -o out -w 1800 --string-step 10", input: "Ada\n  Theo\n")
    expect result.exit_code == 0 and result.stdout.ends_with("\nStrings: 2 of 30 mm.\n")
    expect saved("out/assembly.svg").count(">30 mm<") == 2
  })
}

test "with a string step, a third line counts the strings of each length" with scenarios {
  (options, outline, summary, files, strings) = each(
    (
      "--string-step 1",
      "Ada\n  Theo\n  Nkechi\n",
      "3 tags, 1 arm and 4 strings weigh 7.4 g, and turn in a space 72 mm across and 210 mm high.",
      "Saved assembly.svg, and parts.svg at 216 by 36 mm.",
      "Strings: 1 of 23 mm, 1 of 24 mm, 1 of 28 mm, 1 of 68 mm.",
    ),
    (
      "--string-step 1",
      "Ada\n  Theo\n    Sam\n",
      "3 tags, 0 arms and 3 strings weigh 5.9 g, and turn in a space 36 mm across and 175 mm high.",
      "Saved assembly.svg, and parts.svg at 145 by 36 mm.",
      "Strings: 1 of 23 mm, 2 of 24 mm.",
    ),
    (
      "--gap 40 --string-step 12",
      "Ada\n",
      "1 tag, 0 arms and 1 string weigh 2.3 g, and turn in a space 30 mm across and 140 mm high.",
      "Saved assembly.svg, and parts.svg at 69 by 36 mm.",
      "Strings: 1 of 48 mm.",
    ),
    (
      "--string-weight 100000 --string-step 14",
      "Ada\n",
      "1 tag, 0 arms and 1 string weigh 5.1 g, and turn in a space 30 mm across and 90 mm high.",
      "Saved assembly.svg, and parts.svg at 69 by 36 mm.",
      "Strings: 1 of 28 mm.",
    ),
    (
      "--text-size 13 --bed 600x400 --string-step 7",
      "Ada\n  Theo\n",
      "2 tags, 0 arms and 2 strings weigh 4.5 g, and turn in a space 38 mm across and 140 mm high.",
      "Saved assembly.svg, and 1 sheet of 600 by 400 mm.",
      "Strings: 2 of 28 mm.",
    ),
  )
  with_tool(() => {
    expect run_command("- -o out -w 1800 {options}", input: outline)
      == CommandResult { stdout: "{summary}\n{files}\n{strings}\n" }
  })
}

test "a count of strings has commas, and a length doesn't" {
  tag = branches.Shape.tag(tags.ring)
  var mobile = mobiles.Mobile.new(:ring, tag)
  for length in [1200] + List.filled(1040, 30) + [200] {
    mobile.hang(:ring, tag, 0, branches.Tie { hole: tags.ring.lower_hole(), length: length * mm })
  }

  expect diagram.string_counts(mobile) == "Strings: 1,040 of 30 mm, 1 of 200 mm, 1 of 1200 mm."
}

test "the help describes the string step" with scenarios {
  with_tool(() => {
    expect run_command("--help").stdout.contains("--string-step MM")
  })
}

const my_box = "<svg xmlns=\"http://www.w3.org/2000/svg\"><title>My box</title></svg>\n"

test "another project's drawing isn't replaced" with scenarios {
  (name, arguments) = each(
    ("parts.svg", "family"),
    ("assembly.svg", "- --bed 600x400"),
    ("parts-1.svg", "family --bed 600x400"),
  )
  with_tool(() => {
    write_file("out/{name}", my_box)
    expect run_command("{arguments} -o out -w 1800", input: "Ada\n  Theo\n") == CommandResult {
      exit_code: 2,
      stderr: "mobile: {name} doesn't have the title that this program gives it, so it wasn't "
        + "replaced. Move it, or choose another folder\n",
    }

    expect saved("out/{name}") == my_box
  })
}

test "an outline that's drawn with marks is refused, and changes no file" with scenarios {
  (outline, line) = each(
    ("Rose\n- Margaret\n-- Daniel\n", 2),
    ("Rose\n\n├── Margaret\n│   └── Daniel\n└── Thomas\n", 3),
  )
  with_tool(() => {
    expect run_command("family -w 1800 -o out").exit_code == 0
    before = (saved("out/parts.svg"), saved("out/assembly.svg"))
    expect run_command("- -o out -w 1800", input: outline) == CommandResult {
      exit_code: 1,
      stderr: "mobile: line {line}: the name begins with a bullet or a tree's lines. "
        + "Indent with spaces or tabs instead\n",
    }

    expect (saved("out/parts.svg"), saved("out/assembly.svg")) == before
  })
}

test "other names with dashes are still names, and a caption may have any marks" with scenarios {
  with_tool(() => {
    expect run_command("- -o out -w 1800", input: "Anne - Marie | * 1950\n  - | - unknown\n  -Jo\n")
      == CommandResult {
        stdout: "3 tags, 1 arm and 4 strings weigh 11.6 g, and turn in a space 87 mm across and "
          + "190 mm high.\nSaved assembly.svg, and parts.svg at 269 by 44 mm.\n",
      }
  })
}

const is_draft_message =
  "is the outline, and its name is reserved for this program's drafts. Rename it"

test "an outline with a draft's name is refused, and stays" with scenarios {
  with_tool(() => {
    write_file("out/.mobile-draft-1", "Ada\n  Theo\n")
    expect run_command("out/.mobile-draft-1 -o out -w 1800")
      == CommandResult { exit_code: 2, stderr: "mobile: .mobile-draft-1 {is_draft_message}\n" }
    expect read_file("out/.mobile-draft-1") == "Ada\n  Theo\n"
    expect read_file("out/parts.svg") is none
  })
}

test "an outline whose name only begins like a draft's is used, and stays" with scenarios {
  outline = "ג'ורג' | 3 במאי 1950\n  أحمد | 3 مايو 1950\n  محمد ع.\n"
  with_tool(() => {
    write_file("out/.mobile-draft-notes.txt", outline)
    write_file("out/parts.svg", my_box)
    write_file("out/assembly.svg", "")
    for _ in 0..2 {
      expect run_command("out/.mobile-draft-notes.txt -o out -w 1800 --bed 600x400")
        == CommandResult {
          stdout: "3 tags, 1 arm and 4 strings weigh 16.5 g, and turn in a space 126 mm across and "
            + "245 mm high.\nSaved assembly.svg, and 1 sheet of 600 by 400 mm.\n",
        }
    }

    expect saved("out/.mobile-draft-notes.txt") == outline and saved("out/parts.svg") == my_box
  })
}
