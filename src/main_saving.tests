// Runs the real main in folders that already have files. saving.tests has the failing disks.
import server/scenarios { CommandResult, check_concurrent, read_file, run_command, write_file }
import ./main { ada, saved, with_tool }

const my_box = "<svg xmlns=\"http://www.w3.org/2000/svg\"><title>My box</title></svg>\n"

// Earlier drawings

test "earlier drawings are replaced, by the same files as in a new folder" with scenarios {
  with_tool(() => {
    write_file("parts.svg", "Ann")
    expect run_command("parts.svg -w 1800 -o used").exit_code == 0
    for folder in ["used", "new"] {
      expect run_command("family -w 1800 -o {folder}").exit_code == 0
    }

    for name in ["parts.svg", "assembly.svg"] { expect saved("used/{name}") == saved("new/{name}") }
  })
}

test "a piped outline replaces earlier drawings, and empty files" with scenarios {
  with_tool(() => {
    write_file("parts.svg", "")
    title = "<title>Assembly diagram of a mobile</title>"
    write_file("assembly.svg", "<?xml version=\"1.0\"?>\r\n<svg>\r\n{title}\r\n</svg>\r\n")
    for name in ["Ann", "Bo"] {
      expect run_command("- -w 1800 -o .", input: name).exit_code == 0
      expect saved("parts.svg").contains(">{name}<") and saved("assembly.svg").contains(">{name}<")
    }
  })
}

test "a sheet that's left from another mobile is removed" with scenarios {
  with_tool(() => {
    expect run_command("- -w 1800 -o out", input: "Di").exit_code == 0
    write_file("out/parts-2.svg", saved("out/parts.svg"))
    expect run_command("family -w 1800 -o out").exit_code == 0
    expect read_file("out/parts-2.svg") is none
  })
}

test "a year is a sheet's number, and a number with a leading zero isn't" with scenarios {
  title = "<title>Parts of a mobile: cut red, engrave black</title>"
  sheet = "<svg xmlns=\"http://www.w3.org/2000/svg\">{title}</svg>\n"
  with_tool(() => {
    for name in ["parts-2027.svg", "parts-01.svg"] { write_file("out/{name}", sheet) }
    expect run_command("- -o out -w 1800", input: "Ada\n") == CommandResult {
      stdout: "1 tag, 0 arms and 1 string weigh 2.3 g, and turn in a space 30 mm across and "
        + "85 mm high.\nSaved assembly.svg, and parts.svg at 69 by 36 mm.\n",
    }

    expect saved("out/parts-01.svg") == sheet
    expect run_command("out/parts-2027.svg -o other -w 1800") == CommandResult {
      exit_code: 2,
      stderr: "mobile: \"out/parts-2027.svg\": no such file or folder\n",
    }
  })
}

test "another project's drawing isn't replaced" with scenarios {
  (name, arguments) = each(
    ("parts.svg", "family"),
    ("assembly.svg", "- --bed 600x400"),
    ("parts-1.svg", "family --bed 600x400"),
  )
  with_tool(() => {
    write_file("out/{name}", my_box)
    expect run_command("{arguments} -o out -w 1800", input: "Ada\n  Theo\n") == CommandResult {
      exit_code: 2,
      stderr: "mobile: {name} doesn't have the title that this program gives it, so it wasn't "
        + "replaced. Move it, or choose another folder\n",
    }

    expect saved("out/{name}") == my_box
  })
}

// The outline

test "the outline is never saved over" with scenarios {
  (name, other) = each(("assembly.svg", "parts.svg"), ("parts.svg", "assembly.svg"))
  with_tool(() => {
    write_file(name, "Ann")
    write_file(other, "an earlier drawing")
    expect run_command("{name} -w 1800 -o .") == CommandResult {
      exit_code: 2,
      stderr: "mobile: a drawing would be saved over the outline\n",
    }

    expect saved(name) == "Ann" and saved(other) == "an earlier drawing"
  })
}

test "no sheet is saved over the outline" with scenarios {
  (name, bed) = each(("parts-1.svg", "600x400"), ("parts-2.svg", "100x100"))
  outline = ada.repeat(3)
  with_tool(() => {
    write_file(name, outline)
    result = run_command("{each(name, "-")} -o . -w 1800 --bed {bed}", input: outline)
    expect result.exit_code == 2 and result.stdout == "" and result.stderr.contains("outline")
    expect saved(name) == outline and read_file("assembly.svg") is none
  })
}

test "an outline that's piped in from the folder isn't saved over" with scenarios {
  with_tool(() => {
    write_file("parts.svg", "Ann")
    expect run_command("- -w 1800 -o .", input: "Ann").exit_code == 2
    expect saved("parts.svg") == "Ann"
  })
}

test "whatever is piped in, no outline in the folder is lost" (names: List<Text>) with scenarios {
  name = each("parts.svg", "assembly.svg")
  outline = "{names.join("\n")}\nAnn\n"
  with_tool(() => {
    write_file(name, outline)
    expect run_command("- -w 1800 -o .", input: "Ann\n") == CommandResult {
      exit_code: 2,
      stderr: "mobile: {name} isn't a drawing, and may be the outline, so it wasn't replaced\n",
    }

    expect saved(name) == outline
  })
}

test "a file that may be the outline is reported before someone else's" with scenarios {
  with_tool(() => {
    write_file("out/parts.svg", my_box)
    write_file("out/assembly.svg", "Ada\n")
    expect run_command("- -o out -w 1800", input: "Ada\n") == CommandResult {
      exit_code: 2,
      stderr: "mobile: assembly.svg isn't a drawing, and may be the outline, so it wasn't replaced\n",
    }
  })
}

test "an outline that's a leftover sheet stays, and gets no new diagram beside it" with scenarios {
  with_tool(() => {
    expect run_command("family -w 1800 -o out").exit_code == 0
    (sheet, assembly) = (saved("out/parts.svg"), saved("out/assembly.svg"))
    write_file("out/parts-2.svg", sheet)
    expect run_command("out/parts-2.svg -w 1800 -o out").exit_code == 2
    expect saved("out/parts-2.svg") == sheet and saved("out/assembly.svg") == assembly
  })
}

test "an outline that quotes the parts' title isn't removed" with scenarios {
  outline = "Ann\n  <title>Parts of a mobile: cut red, engrave black</title>\n"
  with_tool(() => {
    write_file("parts-2.svg", outline)
    expect run_command("parts-2.svg -w 1800 -o .").exit_code == 0
    expect run_command("- -w 1800 -o .", input: outline).exit_code == 2
    expect saved("parts-2.svg") == outline
  })
}

const is_draft_message =
  "is the outline, and its name is reserved for this program's drafts. Rename it"

test "an outline with a draft's name is refused, and stays" with scenarios {
  with_tool(() => {
    write_file("out/.mobile-draft-1", "Ada\n  Theo\n")
    expect run_command("out/.mobile-draft-1 -o out -w 1800")
      == CommandResult { exit_code: 2, stderr: "mobile: .mobile-draft-1 {is_draft_message}\n" }
    expect read_file("out/.mobile-draft-1") == "Ada\n  Theo\n"
    expect read_file("out/parts.svg") is none
  })
}

test "an outline whose name only begins like a draft's is used, and stays" with scenarios {
  outline = "ג'ורג' | 3 במאי 1950\n  أحمد | 3 مايو 1950\n  محمد ع.\n"
  with_tool(() => {
    write_file("out/.mobile-draft-notes.txt", outline)
    write_file("out/parts.svg", my_box)
    write_file("out/assembly.svg", "")
    for _ in 0..2 {
      expect run_command("out/.mobile-draft-notes.txt -o out -w 1800 --bed 600x400")
        == CommandResult {
          stdout: "3 tags, 1 arm and 4 strings weigh 16.5 g, and turn in a space 126 mm across and "
            + "245 mm high.\nSaved assembly.svg, and 1 sheet of 600 by 400 mm.\n",
        }
    }

    expect saved("out/.mobile-draft-notes.txt") == outline and saved("out/parts.svg") == my_box
  })
}

// Other runs, and the disk

test "two runs into one folder leave one run's drawings" with scenarios {
  with_tool(() => {
    write_file("club", "Di\n  Ed\n")
    check_concurrent("family -w 1800 -o out", "club -w 1800 -o out")
  })
}

test "two runs with different sheets leave one run's drawings" with scenarios {
  with_tool(() => {
    write_file("club", "Di\n  Ed\n")
    check_concurrent("family -w 1800 -o out --text-size 25 --bed 100x100", "club -w 1800 -o out")
  })
}

test "the drawings are saved on a disk that has no locks" with scenarios {
  with_tool(() => {
    scenarios.main_host().edit_disk(disk => { disk.has_flock = false })
    expect run_command("family -w 1800 -o out").stderr == ""
    expect saved("out/assembly.svg").contains(">Ann<")
  })
}

test "a full disk leaves the earlier drawings" with scenarios {
  with_tool(() => {
    expect run_command("family -w 1800 -o out").exit_code == 0
    before = saved("out/assembly.svg")
    scenarios.main_host().edit_disk(disk => { disk.free_bytes = 0 })
    expect run_command("- -w 1800 -o out", input: "a\n".repeat(20)).exit_code == 2
    expect read_file("out/assembly.svg") == before
  })
}
