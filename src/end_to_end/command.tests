// Helpers for the tests in this folder, which run the real main on a simulated machine.
import server/scenarios { CommandResult, read_file, run_command }
import ../find
import ../main as program
import ./briefs { Brief }

// What came of one run. `saved` has each SVG by its size's name, or as "contact-sheet".
pub data Run { result: CommandResult, saved: Map<Text, Text> }

// Runs `chartfit brief.json ads`.
pub fn run(brief: Brief) -> Run {
  var done = Run { result: CommandResult { exit_code: 0 }, saved: Map() }
  text = brief.json()
  scenarios.run(program.main, autostart: false, files: [("brief.json", text.bytes)], () => {
    done.result = run_command("brief.json ads")
    for name in brief.sizes.map(size => size.name) + ["contact-sheet"] {
      done.saved[name] = read_file("ads/{name}.svg") else continue
    }
  })

  done
}

pub fn Run.svg(self, name: Str) -> Text { @saved.get(name) else "" }

// The lines of text in one of the saved files.
pub fn Run.lines(self, name: Str) -> List<Text> { find.text_lines(@svg(name)) }

pub fn Run.shows(self, name: Str, texts: [Text]) -> Bool {
  lines = @lines(name)
  texts.all(text => lines.has(text))
}

// Expects the program to print just this list, and no error.
pub fn expect_list(brief: Brief, exit_code: u8, printed: Str) -> Run {
  done = run(brief)
  expect done.result == CommandResult { exit_code, stdout: printed }
  done
}

fn heading(brief: Brief) -> Text {
  [size] = brief.sizes else panic("it has one size")
  "{size.name} {size.width}×{size.height}"
}

// Expects a brief's only size to be made, with this arrangement and just these sacrifices.
pub fn expect_made(brief: Brief, arrangement: Str, losses: [Text]) -> Run {
  listed = if losses.is_empty() { "Nothing given up" } else { losses.join("\n  ") }
  expect_list(brief, 0, "{heading(brief)}: {arrangement}\n  {listed}\n1 size made, 0 refused\n")
}

// Expects a brief's only size to be refused.
pub fn expect_refused(brief: Brief, reason: Str) {
  _ = expect_list(brief, 1, "{heading(brief)}: REFUSED: {reason}\n0 sizes made, 1 refused\n")
}

// Expects the brief to be turned down with this message, and nothing to be saved.
pub fn expect_mistake(brief: Brief, message: Str) {
  done = run(brief)
  expect done.result == CommandResult { exit_code: 2, stderr: "chartfit: {message}\n" }
  expect done.saved.is_empty()
}

// The same, where the JSON reader words the message, and so only the field's name is known.
pub fn expect_mistake_in(brief: Brief, field: Str) {
  done = run(brief)
  expect done.result.exit_code == 2 and done.result.stdout == ""
  expect done.result.stderr.contains(field) and done.saved.is_empty()
}
