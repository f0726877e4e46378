// Saving the files, and the exit codes. These tests run the real main on a simulated machine, as do
// those in end_to_end/, which has a file for each subject of what's made.
import server/scenarios { CommandResult, check_concurrent, read_file, run_command, write_file }
import ./end_to_end/briefs { Ad, Brief, Series, within }

// A box, and a strip that fits at 50 px high but not at 16.
fn tea(last_value: F64, strip_height: Int, strip_name: Str = "strip") -> Text {
  brief = Brief {
    headline: "Tea is up",
    source: "Source: tills",
    notes: ["Before tax."],
    categories: ["Q1", "Q2"],
    series: [Series { name: "Tea", values: [1200, last_value] }],
    comparison: within("Tea", "Q1", "Q2"),
    sizes: [
      Ad { name: "box", width: 300, height: 250 },
      Ad { name: strip_name, width: 320, height: strip_height },
    ],
  }

  brief.json()
}

fn with_tool(scene: fn()) {
  files = [("fits.json", tea(2345, 50)), ("tight.json", tea(3456, 16)), ("empty.json", "\{}")]
  scenarios.run(main, autostart: false, files: files.map(file => (file.0, file.1.bytes)), scene)
}

test "each size gets a file" with scenarios {
  with_tool(() => {
    expect run_command("fits.json ads").exit_code == 0
    expect read_file("ads/box.svg")?.contains(">2,345</text>") == true
    expect read_file("ads/strip.svg")?.contains(">2.3K</text>") == true
  })
}

test "a refused size loses its old file, and the others are still made" with scenarios {
  with_tool(() => {
    expect run_command("fits.json ads").exit_code == 0
    printed = """
      box 300×250: Title on top
        Nothing given up
      strip 320×16: REFUSED: the source note doesn't fit at 10 px
      1 size made, 1 refused

      """

    expect run_command("tight.json ads") == CommandResult { exit_code: 1, stdout: printed }
    expect read_file("ads/strip.svg") is none
    expect read_file("ads/box.svg")?.contains(">3,456</text>") == true
  })
}

test "a brief that's missing or incomplete exits with 2" with scenarios {
  with_tool(() => {
    expect run_command("x ads")
      == CommandResult { exit_code: 2, stderr: "chartfit: \"x\": no such file or folder\n" }
    expect run_command("empty.json ads")
      == CommandResult { exit_code: 2, stderr: "chartfit: \"headline\": is needed\n" }
  })
}

test "a file in the folder's place is left as it was" with scenarios {
  with_tool(() => {
    write_file("ads", "This is a file.\n")
    run = run_command("fits.json ads")
    expect run.exit_code == 3 and run.stdout == "" and run.stderr.contains("folder")
    expect read_file("ads") == "This is a file.\n"
  })
}

test "a run that can't finish leaves no contact sheet from an earlier one" with scenarios {
  with_tool(() => {
    expect run_command("fits.json ads").exit_code == 0
    expect read_file("ads/contact-sheet.svg")?.contains("Shortened 2,345 to 2.3K") == true

    write_file("ads/blocked.svg/file", "")
    write_file("blocked.json", tea(3456, 50, strip_name: "blocked"))
    expect run_command("blocked.json ads").exit_code == 3
    expect read_file("ads/contact-sheet.svg") is none
  })
}

test "the brief is never replaced or removed, and nothing is saved if it would be" with scenarios {
  name = each("box", "strip", "contact-sheet")
  with_tool(() => {
    write_file("ads/{name}.svg", tea(3456, 16))
    run = run_command("ads/{name}.svg ./ads")
    expect read_file("ads/{name}.svg") == tea(3456, 16)
    expect ["box", "strip", "contact-sheet"].count(file => read_file("ads/{file}.svg") is not none)
      == 1
    expect run
      == CommandResult { exit_code: 2, stderr: "chartfit: the output would replace the brief\n" }
  })
}

test "two runs into one folder don't mix their ads" with scenarios {
  with_tool(() => check_concurrent("fits.json ads", "tight.json ads"))
}
