// These tests run the real main on a simulated machine.
import server/scenarios { CommandResult, check_concurrent, read_file, run_command, write_file }
import ./find

fn tea_brief(last_value: Int, strip_height: Int) -> Text {
  """
    \{"headline": "Tea is up", "source": "Source: tills", "notes": ["Before tax."],
     "categories": ["Q1", "Q2"], "series": [\{"name": "Tea", "values": [1200, {last_value}]}],
     "comparison": [\{"series": "Tea", "category": "Q1"}, \{"series": "Tea", "category": "Q2"}],
     "sizes": [\{"name": "box", "width": 300, "height": 250},
       \{"name": "strip", "width": 320, "height": {strip_height}}]}
    """
}

fn with_tool(scene: fn()) {
  files = [
    ("fits.json", tea_brief(2345, 50)),
    ("tight.json", tea_brief(3456, 16)),
    ("empty.json", "\{}"),
  ]
  scenarios.run(main, autostart: false, files: files.map(file => (file.0, file.1.bytes)), scene)
}

test "each size gets a file" with scenarios {
  with_tool(() => {
    expect run_command("fits.json ads").exit_code == 0
    expect read_file("ads/box.svg")?.contains(">2,345</text>") == true
    expect read_file("ads/strip.svg")?.contains(">2.3K</text>") == true
  })
}

test "a refused size loses its old file, and the others are still made" with scenarios {
  with_tool(() => {
    expect run_command("fits.json ads").exit_code == 0
    printed = """
      box 300×250: Title on top
        Nothing given up
      strip 320×16: REFUSED: the source note doesn't fit at 10 px
      1 size made, 1 refused

      """

    expect run_command("tight.json ads") == CommandResult { exit_code: 1, stdout: printed }
    expect read_file("ads/strip.svg") is none
    expect read_file("ads/box.svg")?.contains(">3,456</text>") == true
  })
}

test "each kind of failure has its exit code" with scenarios {
  with_tool(() => {
    expect run_command("x ads")
      == CommandResult { exit_code: 2, stderr: "chartfit: \"x\": no such file or folder\n" }
    expect run_command("empty.json ads")
      == CommandResult { exit_code: 2, stderr: "chartfit: \"headline\": is needed\n" }
    expect run_command("fits.json empty.json").exit_code == 3
  })
}

test "a run that can't finish leaves no contact sheet from an earlier one" with scenarios {
  with_tool(() => {
    expect run_command("fits.json ads").exit_code == 0
    expect read_file("ads/contact-sheet.svg")?.contains("Shortened 2,345 to 2.3K") == true

    write_file("ads/blocked.svg/file", "")
    write_file("blocked.json", tea_brief(3456, 50).replace("strip", "blocked"))
    expect run_command("blocked.json ads").exit_code == 3
    expect read_file("ads/contact-sheet.svg") is none
  })
}

test "the brief is never replaced or removed, and nothing is saved if it would be" with scenarios {
  name = each("box", "strip", "contact-sheet")
  with_tool(() => {
    write_file("ads/{name}.svg", tea_brief(3456, 16))
    run = run_command("ads/{name}.svg ./ads")
    expect read_file("ads/{name}.svg") == tea_brief(3456, 16)
    expect ["box", "strip", "contact-sheet"].count(file => read_file("ads/{file}.svg") is not none)
      == 1
    expect run
      == CommandResult { exit_code: 2, stderr: "chartfit: the output would replace the brief\n" }
  })
}

test "two runs into one folder don't mix their ads" with scenarios {
  with_tool(() => check_concurrent("fits.json ads", "tight.json ads"))
}

const tower = `{"name": "tower", "width": 160, "height": 600}`
const wide_tower = `{"name": "tower", "width": 240, "height": 600}`

// A brief of two bars in one size. `fields` has the source and the unit, and `series` the values.
fn two_bars(fields: Str, series: Str, size: Str) -> Text {
  """
    \{"headline": "Sales doubled", "kind": "bars", {fields},
     "categories": ["2025", "2026"], "series": [\{"name": "Sales", {series}}],
     "comparison": [\{"series": "Sales", "category": "2025"}, \{"series": "Sales", "category": "2026"}],
     "sizes": [{size}]}
    """
}

fn with_brief(text: Str, scene: fn()) {
  scenarios.run(main, autostart: false, files: [("brief.json", text.bytes)], scene)
}

fn citing(address: Str) -> Text {
  two_bars("\"source\": \"Source: {address}\", \"prefix\": \"$\"", `"values": [40, 80]`, tower)
}

const whole_tower = "tower 160×600: Title on top\n  Nothing given up\n1 size made, 0 refused\n"

test "a tower holds the whole of a long web address" with scenarios {
  address = "www.northwind.example/investors/annual-report-2026"
  with_brief(citing(address), () => {
    expect run_command("brief.json ads") == CommandResult { exit_code: 0, stdout: whole_tower }
    expect find.text_lines(read_file("ads/tower.svg") else "").join("").contains(address)
  })
}

test "a piece of an address that's still too wide doesn't fit" with scenarios {
  with_brief(citing("www.northwindinternationalholdings.example/results"), () => {
    printed =
      "tower 160×600: REFUSED: the source note doesn't fit at 10 px\n0 sizes made, 1 refused\n"
    expect run_command("brief.json ads") == CommandResult { exit_code: 1, stdout: printed }
  })
}

const village = "Llanfairpwllgwyngyllgogerychwyrndrobwllllantysiliogogogoch"

const german_brief = """
  \{"headline": "Online liegt nun vor den Filialen im Jahr 2026",
   "short_headline": "Rekordjahresonlineumsatz", "source": "Source: Northwind accounts, 2026",
   "notes": ["Monthly sales, net of returns.", "December figures are provisional."], "prefix": "$",
   "categories": ["Jan", "Feb", "Mar", "Apr", "May", "Jun", "Jul", "Aug", "Sep", "Oct", "Nov", "Dec"],
   "series": [
     \{"name": "Online", "values": [412000, 438500, 501200, 547800, 603500, 668000,
       702400, 781900, 871200, 986000, 1152300, 1284500]},
     \{"name": "Stores", "values": [905000, 872400, 931000, 948000, 972600, 955100,
       917400, 894000, 908800, 921500, 940200, 962300]},
     \{"name": "Wholesale", "values": [210000, 224000, 232000, 219500, 241000, 251000,
       238000, 246500, 262000, 255000, 249000, 240000]}],
   "comparison": [\{"series": "Online", "category": "Dec"}, \{"series": "Stores", "category": "Dec"}],
   "min_text": 10, "sizes": [\{"name": "button", "width": 125, "height": 125}]}
  """

test "the full headline is kept where the short one is too wide" with scenarios {
  with_brief(german_brief, () => {
    printed = """
      button 125×125: Title at the left
        Shortened $1,284,500 to $1.3M
        Shortened $962,300 to $962K
        Made text smaller (the smallest is 10 px)
        Dropped the note “Monthly sales, net of returns.”
        Dropped the note “December figures are provisional.”
        Dropped the axes
        Dropped the series “Wholesale”
        Dropped the legend
        Reduced the plot to the two key bars
      1 size made, 0 refused

      """

    expect run_command("brief.json ads") == CommandResult { exit_code: 0, stdout: printed }
  })
}

const poster = `{"name": "poster", "width": 1600, "height": 2400, "min_text": 24}`

fn expect_figures(file: Str, figures: [Str]) {
  lines = find.text_lines(read_file(file) else "")
  for figure in figures { expect lines.has(figure) }
}

// A line of two points in one size. `fields` has the source and the unit.
fn profit_fell(fields: Str, values: Str, size: Str = poster) -> Text {
  two_bars(fields, "\"values\": [{values}]", size)
    .replace("Sales doubled", "Profit fell")
    .replace("Sales", "Profit")
    .replace(`"bars"`, `"lines"`)
}

const in_francs = `"source": "Source: accounts", "prefix": "CHF "`

test "a loss keeps its minus sign on the line with its digits" with scenarios {
  (width, height) = each((300, 600), (1920, 1080))
  size = "\{\"name\": \"ad\", \"width\": {width}, \"height\": {height}}"
  with_brief(profit_fell(in_francs, "1284500, -962300", size), () => {
    printed = "ad {width}×{height}: Title on top\n  Nothing given up\n1 size made, 0 refused\n"
    expect run_command("brief.json ads") == CommandResult { exit_code: 0, stdout: printed }
    expect_figures("ads/ad.svg", ["−CHF 962,300"])
  })
}

test "a size that can't hold a loss on one line is refused" with scenarios {
  strip = `{"name": "strip", "width": 102, "height": 600}`
  text = profit_fell("{in_francs}, \"decimals\": 0", "240000000000, -120000000000", strip)
  with_brief(text, () => {
    printed = """
      strip 102×600: REFUSED: the key comparison doesn't fit with the source note at 10 px
      0 sizes made, 1 refused

      """

    expect run_command("brief.json ads") == CommandResult { exit_code: 1, stdout: printed }
  })
}

test "a Hebrew source with a Latin word is ordered from the right" with scenarios {
  source = "מקור: סקר Nielsen לשנת 2026."
  with_brief(profit_fell("\"source\": \"{source}\", \"prefix\": \"$\"", "80, 40"), () => {
    printed = "poster 1600×2400: Title on top\n  Nothing given up\n1 size made, 0 refused\n"
    expect run_command("brief.json ads") == CommandResult { exit_code: 0, stdout: printed }
    elements = (read_file("ads/poster.svg") else "").lines()
    expect find.text_lines(elements.filter(line => line.contains(`direction="rtl"`)).join("\n"))
      == [source]
  })
}

test "the ad and the list keep the brief's kanji, and a comparison matches either spelling"
    with scenarios {
  note = "See \u{fa19}\u{fa10} {village.repeat(3)}"
  fields = "\"source\": \"Source: \u{fa19}\u{fa10}\", \"prefix\": \"$\", \"notes\": [\"{note}\"]"
  text = profit_fell(fields, "80, 40")
    .replace(`["2025"`, "[\"Cafe\u{301}\"")
    .replace("2025", "Caf\u{e9}")
  with_brief(text, () => {
    printed =
      "poster 1600×2400: Title on top\n  Dropped the note “{note}”\n1 size made, 0 refused\n"
    expect run_command("brief.json ads") == CommandResult { exit_code: 0, stdout: printed }
    expect_figures("ads/poster.svg", [
      "Source: \u{fa19}\u{fa10}",
      "Cafe\u{301}",
      "Profit, Cafe\u{301}",
    ])
  })
}

test "a size that's made with a large logo is made with a part of that logo" with scenarios {
  logo = each(
    `{"x": 0, "y": 0, "width": 50, "height": 50}`,
    `{"x": 0, "y": 15, "width": 50, "height": 19}`,
  )
  source = "Source: Office for National Statistics, Retail Sales Index, 2026"
  size = "\{\"name\": \"ad\", \"width\": 300, \"height\": 50, \"reserved\": [{logo}]}"
  text = profit_fell("\"source\": \"{source}\", \"prefix\": \"£\"", "1284500, -962300", size)
  with_brief(text.replace("2025", "Yorkshire and the Humber"), () => {
    expect run_command("brief.json ads").exit_code == 0
    expect_figures("ads/ad.svg", ["£1.3M", "−£962K"])
  })
}

// The headline is dropped, so this is the sample without its notes.
test "a size that's made is made when it's larger, and so has a wider margin" with scenarios {
  (width, height) = each((78, 98), (90, 99))
  text = german_brief
    .replace(`"Monthly sales, net of returns.", "December figures are provisional."`, "")
    .replace(`125, "height": 125`, "{width}, \"height\": {height}")
  with_brief(text, () => {
    printed = """
      button {width}×{height}: No title
        Shortened $1,284,500 to $1.3M
        Shortened $962,300 to $962K
        Made text smaller (the smallest is 10 px)
        Dropped the axes
        Dropped the series “Wholesale”
        Dropped the legend
        Dropped the plot
        Dropped the headline
      1 size made, 0 refused

      """

    expect run_command("brief.json ads") == CommandResult { exit_code: 0, stdout: printed }
  })
}
