// Runs the real main with --bed.
import server/scenarios { CommandResult, read_file, run_command }
import ./main { ada, ada_summary, expect_refusal_changes_no_file, saved, with_tool }

test "a small mobile is the same with a bed, on one sheet of the bed's size" with scenarios {
  with_tool(() => {
    expect run_command("- -o out -w 1800", input: ada) == CommandResult {
      stdout: "{ada_summary}\nSaved assembly.svg, and parts.svg at 216 by 36 mm.\n",
    }

    expect run_command("- -o out -w 1800 --bed 600x400", input: ada) == CommandResult {
      stdout: "{ada_summary}\nSaved assembly.svg, and 1 sheet of 600 by 400 mm.\n",
    }

    expect saved("out/parts-1.svg").contains("width=\"600mm\" height=\"400mm\"")
    expect read_file("out/parts.svg") is none
  })
}

test "a tag that only just fits gets a sheet, which the diagram names" with scenarios {
  with_tool(() => {
    expect run_command(
      "- -o out -w 1800 --text-size 50 --bed 306x100",
      input: "Ada\n  Bartholomew\n",
    )
      == CommandResult {
        stdout: "2 tags, 0 arms and 2 strings weigh 52.3 g, and turn in a space 300 mm across and "
          + "220 mm high.\nSaved assembly.svg, and 2 sheets of 306 by 100 mm.\n",
      }

    expect saved("out/parts-1.svg").contains(">Ada<")
    expect saved("out/parts-2.svg").contains(">Bartholomew<")
    for ends in ["ring (sheet 1) → Ada (sheet 1)", "Ada (sheet 1) → Bartholomew (sheet 2)"] {
      expect saved("out/assembly.svg").contains(">{ends}<")
    }
  })
}

test "a mobile that can't be cut is refused with its line, and changes no file" with scenarios {
  advice = "from arms that fit the bed. Try a smaller --text-size or --gap"
  (options, outline, message) = each(
    (
      "--text-size 50 --bed 305x100",
      "Ada\n\n  Bartholomew\n",
      "line 3: this name's tag is 300 by 71 mm, which doesn't fit the bed with 3 mm around it",
    ),
    (
      "--text-size 50 --bed 600x166",
      "أُمّ\n",
      "line 1: this name's tag is 138 by 161 mm, which doesn't fit the bed with 3 mm around it",
    ),
    (
      "--gap 100 --bed 100x100",
      "Hale\n  Ada\n    Theo\n    Sam\n",
      "line 2: no way was found to hang this name's children {advice}",
    ),
    (
      "--gap 100 --bed 100x100",
      "\n\nTheo\nSam\n",
      "line 3: no way was found to hang the top names {advice}",
    ),
  )
  expect_refusal_changes_no_file(options, outline, message)
}

test "a bed in any other form, or with a sheet width, exits with 2" with scenarios {
  bed = each(
    "600x99",
    "99x400",
    "10001x400",
    "600x10001",
    "600",
    "600x",
    "x400",
    "600X400",
    "600x400x3",
    "600.5x400",
    "+600x400",
    "600x-400",
    "600x400mm",
    "99999999999999999999x400",
    "",
    "600x400 --sheet-width 600",
  )
  with_tool(() => {
    result = run_command("- -o out -w 1800 --bed {bed}", input: ada)
    expect result.exit_code == 2 and result.stdout == "" and result.stderr.contains("--bed")
  })
}

test "a bed may be from 100 to 10000 mm each way" with scenarios {
  bed = each("100x10000", "10000x100")
  with_tool(() => {
    expect run_command("family -o out -w 1800 --bed {bed}").exit_code == 0
  })
}
