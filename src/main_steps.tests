// Runs the real main with --string-step.
import server/scenarios { CommandResult, run_command }
import ./branches
import ./diagram
import ./geometry { mm }
import ./main { ada, ada_summary, family_example, saved, with_tool }
import ./mobiles
import ./tags

test "with a string step, a third line counts the strings of each length" with scenarios {
  (options, outline, summary, files, strings) = each(
    (
      "--string-step 1",
      ada,
      ada_summary,
      "Saved assembly.svg, and parts.svg at 216 by 36 mm.",
      "Strings: 1 of 23 mm, 1 of 24 mm, 1 of 28 mm, 1 of 68 mm.",
    ),
    (
      "--string-step 1",
      "Ada\n  Theo\n    Sam\n",
      "3 tags, 0 arms and 3 strings weigh 5.9 g, and turn in a space 36 mm across and 175 mm high.",
      "Saved assembly.svg, and parts.svg at 145 by 36 mm.",
      "Strings: 1 of 23 mm, 2 of 24 mm.",
    ),
    (
      "--gap 40 --string-step 12",
      "Ada\n",
      "1 tag, 0 arms and 1 string weigh 2.3 g, and turn in a space 30 mm across and 140 mm high.",
      "Saved assembly.svg, and parts.svg at 69 by 36 mm.",
      "Strings: 1 of 48 mm.",
    ),
    (
      "--string-weight 100000 --string-step 14",
      "Ada\n",
      "1 tag, 0 arms and 1 string weigh 5.1 g, and turn in a space 30 mm across and 90 mm high.",
      "Saved assembly.svg, and parts.svg at 69 by 36 mm.",
      "Strings: 1 of 28 mm.",
    ),
    (
      "--text-size 13 --bed 600x400 --string-step 7",
      "Ada\n  Theo\n",
      "2 tags, 0 arms and 2 strings weigh 4.5 g, and turn in a space 38 mm across and 140 mm high.",
      "Saved assembly.svg, and 1 sheet of 600 by 400 mm.",
      "Strings: 2 of 28 mm.",
    ),
    (
      "--bed 200x150 --string-step 10",
      "Hale\n{"  Margaret | 1950\n".repeat(8)}",
      "9 tags, 2 arms and 11 strings weigh 38.3 g, and turn in a space 245 mm across and 375 mm high.",
      "Saved assembly.svg, and 2 sheets of 200 by 150 mm.",
      "Strings: 2 of 30 mm, 2 of 40 mm, 3 of 50 mm, 2 of 90 mm, 2 of 100 mm.",
    ),
  )
  with_tool(() => {
    expect run_command("- -o out -w 1800 {options}", input: outline)
      == CommandResult { stdout: "{summary}\n{files}\n{strings}\n" }
  })
}

test "a count of strings has commas, and a length doesn't" {
  tag = branches.Shape.tag(tags.ring)
  var mobile = mobiles.Mobile.new(:ring, tag)
  for length in [1200] + List.filled(1040, 30) + [200] {
    mobile.hang(:ring, tag, 0, branches.Tie { hole: tags.ring.lower_hole(), length: length * mm })
  }

  expect diagram.string_counts(mobile) == "Strings: 1,040 of 30 mm, 1 of 200 mm, 1 of 1200 mm."
}

test "the diagram lists the rounded lengths" with scenarios {
  with_tool(() => {
    result = run_command("- -o out -w 1800 --string-step 10", input: "Ada\n  Theo\n")
    expect result.exit_code == 0 and result.stdout.ends_with("\nStrings: 2 of 30 mm.\n")
    expect saved("out/assembly.svg").count(">30 mm<") == 2
  })
}

test "a string step of 1 gives the same drawings as none" with scenarios {
  (option, sheet) = each(("--sheet-width 300", "parts.svg"), ("--bed 120x150", "parts-1.svg"))
  with_tool(() => {
    for rest in ["-o a", "-o b --string-step 1"] {
      expect run_command("- -w 1800 {option} {rest}", input: family_example).exit_code == 0
    }

    for name in ["assembly.svg", sheet] { expect saved("a/{name}") == saved("b/{name}") }
  })
}

test "a string step that isn't a whole number from 1 to 50 exits with 2" with scenarios {
  step = each("0", "51", "2.5", "-1", "10mm", "ten", "99999999999999999999", "")
  with_tool(() => {
    result = run_command("- -o out -w 1800 --string-step {step}", input: "Ada\n  Theo\n")
    expect result.exit_code == 2 and result.stdout == "" and result.stderr.contains("--string-step")
  })
}

test "the help describes the string step" with scenarios {
  with_tool(() => {
    expect run_command("--help").stdout.contains("--string-step MM")
  })
}
