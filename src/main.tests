// These tests run the real main on a simulated machine.
import server/scenarios { CommandResult, check_concurrent, read_file, run_command, write_file }

fn with_tool(scene: fn()) {
  scenarios.run(main, autostart: false, files: [("family", "Ann\n  Bo\n  Cy\n")], scene)
}

fn saved(path: Str) -> Text { read_file(path) else panic("{path} wasn't saved") }

test "the parts have each name once, and each string number twice" with scenarios {
  with_tool(() => {
    expect run_command("family -w 1800 -o new/out").exit_code == 0
    parts = saved("new/out/parts.svg")
    for name in ["Ann", "Bo", "Cy"] { expect parts.count(">{name}</text>") == 1 }
    for number in 1..=4 { expect parts.count(">{number}</text>") == 2 }
    expect parts.count(">5</text>") == 0
  })
}

test "the diagram lists every string" with scenarios {
  with_tool(() => {
    expect run_command("family -w 1800 -o out").stdout
      .starts_with("3 tags, 1 arm and 4 strings weigh")
    diagram = saved("out/assembly.svg")
    expect diagram.count("<line ") == 4
    for ends in ["ring → Ann", "Ann → arm 2", "arm 2 → Bo", "arm 2 → Cy"] {
      expect diagram.count(">{ends}</text>") == 1
    }
  })
}

test "each option is used, and has the default that README.md gives" with scenarios {
  (options, string, text_size, gap, sheet_width) = each(
    ("", 200, 12, 10, 600),
    ("--string-weight 90000", 90_000, 12, 10, 600),
    ("--text-size 20", 200, 20, 10, 600),
    ("--gap 3", 200, 12, 3, 600),
    ("--sheet-width 100", 200, 12, 10, 100),
  )
  materials = Materials { sheet: 700, string }
  settings = Settings { materials, text_size: text_size * 100, gap: gap * 100 }
  outline = "Ann\n  Bo\n  Cy\n    Di\n"
  plan = design.for_hierarchy(hierarchy.parse(outline), settings)
  with_tool(() => {
    expect run_command("- -w 700 -o out {options}", input: outline).exit_code == 0
    expect saved("out/assembly.svg") == diagram.draw(plan)
    expect saved("out/parts.svg")
      == cutting.draw(plan.mobile, cutting.lay_out(plan.mobile, sheet_width * 100))
  })
}

test "the outline is never saved over" with scenarios {
  (name, other) = each(("assembly.svg", "parts.svg"), ("parts.svg", "assembly.svg"))
  with_tool(() => {
    write_file(name, "Ann")
    write_file(other, "an earlier drawing")
    expect run_command("{name} -w 1800 -o .") == CommandResult {
      exit_code: 2,
      stderr: "mobile: a drawing would be saved over the outline\n",
    }

    expect saved(name) == "Ann" and saved(other) == "an earlier drawing"
  })
}

test "earlier drawings are replaced, by the same files as in a new folder" with scenarios {
  with_tool(() => {
    write_file("parts.svg", "Ann")
    expect run_command("parts.svg -w 1800 -o used").exit_code == 0
    for folder in ["used", "new"] {
      expect run_command("family -w 1800 -o {folder}").exit_code == 0
    }

    for name in ["parts.svg", "assembly.svg"] { expect saved("used/{name}") == saved("new/{name}") }
  })
}

test "a sheet that's left from another mobile is removed" with scenarios {
  with_tool(() => {
    expect run_command("- -w 1800 -o out", input: "Di").exit_code == 0
    write_file("out/parts-2.svg", saved("out/parts.svg"))
    expect run_command("family -w 1800 -o out").exit_code == 0
    expect read_file("out/parts-2.svg") is none
  })
}

test "an outline that's a leftover sheet stays, and gets no new diagram beside it" with scenarios {
  with_tool(() => {
    expect run_command("family -w 1800 -o out").exit_code == 0
    (sheet, assembly) = (saved("out/parts.svg"), saved("out/assembly.svg"))
    write_file("out/parts-2.svg", sheet)
    expect run_command("out/parts-2.svg -w 1800 -o out").exit_code == 2
    expect saved("out/parts-2.svg") == sheet and saved("out/assembly.svg") == assembly
  })
}

test "an outline that quotes the parts' title isn't removed" with scenarios {
  outline = "Ann\n  <title>Parts of a mobile: cut red, engrave black</title>\n"
  with_tool(() => {
    write_file("parts-2.svg", outline)
    expect run_command("parts-2.svg -w 1800 -o .").exit_code == 0
    expect run_command("- -w 1800 -o .", input: outline).exit_code == 2
    expect saved("parts-2.svg") == outline
  })
}

test "standard input gives the same mobile as a file" with scenarios {
  with_tool(() => {
    expect run_command("family -w 1800 -o a")
      == run_command("- -w 1800 -o b", input: saved("family"))
    expect saved("a/parts.svg") == saved("b/parts.svg")
  })
}

test "a part that's longer than the sheet is wide gets a warning" with scenarios {
  with_tool(() => {
    result = run_command("- -w 1800 -o out --sheet-width 100", input: "W".repeat(20))
    expect result.exit_code == 0
    expect result.stderr == "mobile: warning: a part is too long for a sheet 100 mm wide\n"
  })
}

test "a bad outline exits with 1, and a missing one with 2" with scenarios {
  with_tool(() => {
    expect run_command("- -w 1800 -o out", input: "")
      == CommandResult { exit_code: 1, stderr: "mobile: the outline has no names\n" }
    expect run_command("- -w 1800 -o out", input: "Ann\n|1900")
      == CommandResult { exit_code: 1, stderr: "mobile: line 2: there's a caption but no name\n" }
    expect run_command("x -w 1800 -o out")
      == CommandResult { exit_code: 2, stderr: "mobile: \"x\": no such file or folder\n" }
    expect read_file("out/parts.svg") is none
  })
}

test "a missing weight, or a number that's out of range, exits with 2" with scenarios {
  options = each("", "-w 0", "-w 100001", "-w 9 --gap 1", "-w 9 --text-size 51")
  with_tool(() => { expect run_command("family -o out {options}").exit_code == 2 })
}

test "two runs into one folder leave one run's drawings" with scenarios {
  with_tool(() => {
    write_file("club", "Di\n  Ed\n")
    check_concurrent("family -w 1800 -o out", "club -w 1800 -o out")
  })
}

test "the drawings are saved on a disk that has no locks" with scenarios {
  with_tool(() => {
    scenarios.main_host().edit_disk(disk => { disk.has_flock = false })
    expect run_command("family -w 1800 -o out").stderr == ""
    expect saved("out/assembly.svg").contains(">Ann<")
  })
}

test "a full disk leaves the earlier drawings" with scenarios {
  with_tool(() => {
    expect run_command("family -w 1800 -o out").exit_code == 0
    before = saved("out/assembly.svg")
    scenarios.main_host().edit_disk(disk => { disk.free_bytes = 0 })
    expect run_command("- -w 1800 -o out", input: "a\n".repeat(20)).exit_code == 2
    expect read_file("out/assembly.svg") == before
  })
}

test "an outline that's piped in from the folder isn't saved over" with scenarios {
  with_tool(() => {
    write_file("parts.svg", "Ann")
    expect run_command("- -w 1800 -o .", input: "Ann").exit_code == 2
    expect saved("parts.svg") == "Ann"
  })
}

test "whatever is piped in, no outline in the folder is lost" (names: List<Text>) with scenarios {
  name = each("parts.svg", "assembly.svg")
  outline = "{names.join("\n")}\nAnn\n"
  with_tool(() => {
    write_file(name, outline)
    expect run_command("- -w 1800 -o .", input: "Ann\n") == CommandResult {
      exit_code: 2,
      stderr: "mobile: {name} isn't a drawing, and may be the outline, so it wasn't replaced\n",
    }

    expect saved(name) == outline
  })
}

test "a piped outline replaces earlier drawings, and empty files" with scenarios {
  with_tool(() => {
    write_file("parts.svg", "")
    write_file("assembly.svg", "<?xml version=\"1.0\"?>\r\n<svg>\r\n</svg>\r\n")
    for name in ["Ann", "Bo"] {
      expect run_command("- -w 1800 -o .", input: name).exit_code == 0
      expect saved("parts.svg").contains(">{name}<") and saved("assembly.svg").contains(">{name}<")
    }
  })
}

test "the arrow between two right-to-left names still points from parent to child" with scenarios {
  with_tool(() => {
    expect run_command("- -w 1800 -o out", input: "אברהם\n  יצחק").exit_code == 0
    expect saved("out/assembly.svg").contains(">\u{2068}אברהם\u{2069} → \u{2068}יצחק\u{2069}<")
  })
}

const readme: [u8] = embed "../README.md"
const family_example: [u8] = embed "../examples/family.txt"

test "the example prints what README.md says" with scenarios {
  with_tool(() => {
    printed = run_command("- --sheet-weight 1800 --out out", input: family_example).stdout.lines()
    expect printed.size == 2 and printed.all(line => readme.contains(line))
  })
}
