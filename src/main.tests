// These tests run the real main on a simulated machine.
import server/scenarios { CommandResult, check_concurrent, read_file, run_command, write_file }
import ./find

fn tea_brief(last_value: Int, strip_height: Int) -> Text {
  """
    \{"headline": "Tea is up", "source": "Source: tills", "notes": ["Before tax."],
     "categories": ["Q1", "Q2"], "series": [\{"name": "Tea", "values": [1200, {last_value}]}],
     "comparison": [\{"series": "Tea", "category": "Q1"}, \{"series": "Tea", "category": "Q2"}],
     "sizes": [\{"name": "box", "width": 300, "height": 250},
       \{"name": "strip", "width": 320, "height": {strip_height}}]}
    """
}

fn with_tool(scene: fn()) {
  files = [
    ("fits.json", tea_brief(2345, 50)),
    ("tight.json", tea_brief(3456, 16)),
    ("empty.json", "\{}"),
  ]
  scenarios.run(main, autostart: false, files: files.map(file => (file.0, file.1.bytes)), scene)
}

test "each size gets a file" with scenarios {
  with_tool(() => {
    expect run_command("fits.json ads").exit_code == 0
    expect read_file("ads/box.svg")?.contains(">2,345</text>") == true
    expect read_file("ads/strip.svg")?.contains(">2.3K</text>") == true
  })
}

test "a refused size loses its old file, and the others are still made" with scenarios {
  with_tool(() => {
    expect run_command("fits.json ads").exit_code == 0
    printed = """
      box 300×250: Title on top
        Nothing given up
      strip 320×16: REFUSED: the source note doesn't fit at 10 px
      1 size made, 1 refused

      """

    expect run_command("tight.json ads") == CommandResult { exit_code: 1, stdout: printed }
    expect read_file("ads/strip.svg") is none
    expect read_file("ads/box.svg")?.contains(">3,456</text>") == true
  })
}

test "each kind of failure has its exit code" with scenarios {
  with_tool(() => {
    expect run_command("x ads")
      == CommandResult { exit_code: 2, stderr: "chartfit: \"x\": no such file or folder\n" }
    expect run_command("empty.json ads")
      == CommandResult { exit_code: 2, stderr: "chartfit: \"headline\": is needed\n" }
    expect run_command("fits.json empty.json").exit_code == 3
  })
}

test "a run that can't finish leaves no contact sheet from an earlier one" with scenarios {
  with_tool(() => {
    expect run_command("fits.json ads").exit_code == 0
    expect read_file("ads/contact-sheet.svg")?.contains("Shortened 2,345 to 2.3K") == true

    write_file("ads/blocked.svg/file", "")
    write_file("blocked.json", tea_brief(3456, 50).replace("strip", "blocked"))
    expect run_command("blocked.json ads").exit_code == 3
    expect read_file("ads/contact-sheet.svg") is none
  })
}

test "the brief is never replaced or removed, and nothing is saved if it would be" with scenarios {
  name = each("box", "strip", "contact-sheet")
  with_tool(() => {
    write_file("ads/{name}.svg", tea_brief(3456, 16))
    run = run_command("ads/{name}.svg ./ads")
    expect read_file("ads/{name}.svg") == tea_brief(3456, 16)
    expect ["box", "strip", "contact-sheet"].count(file => read_file("ads/{file}.svg") is not none)
      == 1
    expect run
      == CommandResult { exit_code: 2, stderr: "chartfit: the output would replace the brief\n" }
  })
}

test "two runs into one folder don't mix their ads" with scenarios {
  with_tool(() => check_concurrent("fits.json ads", "tight.json ads"))
}

const tower = `{"name": "tower", "width": 160, "height": 600}`
const wide_tower = `{"name": "tower", "width": 240, "height": 600}`

// A brief of two bars in one size. `fields` has the source and the unit, and `series` the values.
fn two_bars(fields: Str, series: Str, size: Str) -> Text {
  """
    \{"headline": "Sales doubled", "kind": "bars", {fields},
     "categories": ["2025", "2026"], "series": [\{"name": "Sales", {series}}],
     "comparison": [\{"series": "Sales", "category": "2025"}, \{"series": "Sales", "category": "2026"}],
     "sizes": [{size}]}
    """
}

fn with_brief(text: Str, scene: fn()) {
  scenarios.run(main, autostart: false, files: [("brief.json", text.bytes)], scene)
}

fn citing(address: Str) -> Text {
  two_bars("\"source\": \"Source: {address}\", \"prefix\": \"$\"", `"values": [40, 80]`, tower)
}

const whole_tower = "tower 160×600: Title on top\n  Nothing given up\n1 size made, 0 refused\n"

test "a tower holds the whole of a long web address" with scenarios {
  address = "www.northwind.example/investors/annual-report-2026"
  with_brief(citing(address), () => {
    expect run_command("brief.json ads") == CommandResult { exit_code: 0, stdout: whole_tower }
    expect find.text_lines(read_file("ads/tower.svg") else "").join("").contains(address)
  })
}

test "a piece of an address that's still too wide doesn't fit" with scenarios {
  with_brief(citing("www.northwindinternationalholdings.example/results"), () => {
    printed =
      "tower 160×600: REFUSED: the source note doesn't fit at 10 px\n0 sizes made, 1 refused\n"
    expect run_command("brief.json ads") == CommandResult { exit_code: 1, stdout: printed }
  })
}

const village = "Llanfairpwllgwyngyllgogerychwyrndrobwllllantysiliogogogoch"

fn expect_mistake(text: Str, message: Str) {
  with_brief(text, () => {
    expect run_command("brief.json ads")
      == CommandResult { exit_code: 2, stderr: "chartfit: {message}\n" }
    expect read_file("ads/tower.svg") is none and read_file("ads/contact-sheet.svg") is none
  })
}

const german_brief = """
  \{"headline": "Online liegt nun vor den Filialen im Jahr 2026",
   "short_headline": "Rekordjahresonlineumsatz", "source": "Source: Northwind accounts, 2026",
   "notes": ["Monthly sales, net of returns.", "December figures are provisional."], "prefix": "$",
   "categories": ["Jan", "Feb", "Mar", "Apr", "May", "Jun", "Jul", "Aug", "Sep", "Oct", "Nov", "Dec"],
   "series": [
     \{"name": "Online", "values": [412000, 438500, 501200, 547800, 603500, 668000,
       702400, 781900, 871200, 986000, 1152300, 1284500]},
     \{"name": "Stores", "values": [905000, 872400, 931000, 948000, 972600, 955100,
       917400, 894000, 908800, 921500, 940200, 962300]},
     \{"name": "Wholesale", "values": [210000, 224000, 232000, 219500, 241000, 251000,
       238000, 246500, 262000, 255000, 249000, 240000]}],
   "comparison": [\{"series": "Online", "category": "Dec"}, \{"series": "Stores", "category": "Dec"}],
   "min_text": 10, "sizes": [\{"name": "button", "width": 125, "height": 125}]}
  """

test "the full headline is kept where the short one is too wide" with scenarios {
  with_brief(german_brief, () => {
    printed = """
      button 125×125: Title at the left
        Shortened $1,284,500 to $1.3M
        Shortened $962,300 to $962K
        Made text smaller (the smallest is 10 px)
        Dropped the note “Monthly sales, net of returns.”
        Dropped the note “December figures are provisional.”
        Dropped the axes
        Dropped the series “Wholesale”
        Dropped the legend
        Reduced the plot to the two key bars
      1 size made, 0 refused

      """

    expect run_command("brief.json ads") == CommandResult { exit_code: 0, stdout: printed }
  })
}

fn in_color(color: Str) -> Text {
  fields = `"source": "Source: Northwind accounts", "prefix": "$"`
  two_bars(fields, "\"color\": \"{color}\", \"values\": [40, 80]", tower)
}

test "a color that can't be seen is a mistake" with scenarios {
  expect_mistake(
    in_color(each("white", "#ebebeb")),
    "series: the color of \"Sales\" is too pale to see on white",
  )
}

test "the palest gray that can be seen is allowed" with scenarios {
  with_brief(in_color("#eaeaea"), () => {
    expect run_command("brief.json ads") == CommandResult { exit_code: 0, stdout: whole_tower }
  })
}

const poster = `{"name": "poster", "width": 1600, "height": 2400, "min_text": 24}`
const hopeless_note = "See {village}{village}{village}"

fn expect_figures(file: Str, figures: [Str]) {
  lines = find.text_lines(read_file(file) else "")
  for figure in figures { expect lines.has(figure) }
}

test "prices keep their pence in each size, and added zeros aren't listed" with scenarios {
  text = """
    \{"headline": "Fizzwell is the cheapest weekly shop", "source": "Source: Basket survey, 2026",
     "notes": ["{hopeless_note}"], "kind": "ranking", "best": "lowest", "prefix": "£", "decimals": 2,
     "categories": ["Greenway", "Fizzwell", "SaveMore"],
     "series": [\{"name": "Basket", "values": [92.4, 74.99, 79.5]}],
     "comparison": [\{"series": "Basket", "category": "Fizzwell"}, \{"series": "Basket", "category": "Greenway"}],
     "sizes": [{poster}, \{"name": "tower", "width": 300, "height": 600}]}
    """

  with_brief(text, () => {
    printed = """
      poster 1600×2400: Title on top
        Dropped the note “{hopeless_note}”
      tower 300×600: Title on top
        Dropped the note “{hopeless_note}”
      2 sizes made, 0 refused

      """

    expect run_command("brief.json ads") == CommandResult { exit_code: 0, stdout: printed }
    for size in ["poster", "tower"] { expect_figures("ads/{size}.svg", ["£74.99", "£92.40"]) }
  })
}

fn year_of_change(fields: Str, values: Str, size: Str = poster) -> Text {
  two_bars("\"source\": \"Source: Accounts\", {fields}", "\"values\": [{values}]", size)
    .replace("Sales doubled", "A year of change")
}

fn expect_poster(text: Str, figures: [Str], losses: [Text]) {
  with_brief(text, () => {
    printed = "poster 1600×2400: Title on top\n  {losses.join("\n  ")}\n1 size made, 0 refused\n"
    expect run_command("brief.json ads") == CommandResult { exit_code: 0, stdout: printed }
    expect_figures("ads/poster.svg", figures)
    expect_figures("ads/contact-sheet.svg", [losses[0]])
  })
}

test "one key figure of a line is rounded, and the other gets a zero" with scenarios {
  expect_poster(
    year_of_change(`"suffix": "%", "decimals": 1`, "41.25, 46").replace(`"bars"`, `"lines"`),
    ["41.3%", "46.0%"],
    ["Rounded 41.25% to 41.3%"],
  )
}

test "halves are rounded away from zero" with scenarios {
  expect_poster(
    year_of_change(`"prefix": "$", "decimals": 2`, "-2.345, 999.995"),
    ["−$2.35", "$1,000.00"],
    ["Rounded −$2.345 to −$2.35", "Rounded $999.995 to $1,000.00"],
  )
}

test "the axis numbers are shortened, but not key figures that have decimals" with scenarios {
  fields = "\"prefix\": \"$\", \"decimals\": 0, \"notes\": [\"{hopeless_note}\"]"
  expect_poster(
    year_of_change(fields, "1284500.5, 962300"),
    ["$1,284,501", "$962,300", "$1.2M"],
    [
      "Rounded $1,284,500.5 to $1,284,501",
      "Shortened the axis numbers",
      "Dropped the note “{hopeless_note}”",
    ],
  )
}

test "a value that rounds to zero has no minus sign" with scenarios {
  expect_poster(
    year_of_change(`"suffix": "%", "decimals": 2`, "-0.004, 3.5"),
    ["0.00%", "3.50%"],
    ["Rounded −0.004% to 0.00%"],
  )
}

test "different key values get extra places, rather than the same label" with scenarios {
  expect_poster(
    year_of_change(`"prefix": "£", "decimals": 2`, "74.99, 74.9938"),
    ["£74.990", "£74.994"],
    ["Raised decimals from 2 to 3 to tell the key values apart", "Rounded £74.9938 to £74.994"],
  )
}

test "extra places are listed once, before the roundings" with scenarios {
  expect_poster(
    year_of_change(`"prefix": "£", "decimals": 2`, "74.9938, 74.9912"),
    ["£74.994", "£74.991"],
    [
      "Raised decimals from 2 to 3 to tell the key values apart",
      "Rounded £74.9938 to £74.994",
      "Rounded £74.9912 to £74.991",
    ],
  )
}

test "extra places are listed even if nothing was rounded" with scenarios {
  expect_poster(
    year_of_change(`"prefix": "£", "decimals": 0`, "100, 99.5"),
    ["£100.0", "£99.5"],
    ["Raised decimals from 0 to 1 to tell the key values apart"],
  )
}

test "decimals may distort the gap" with scenarios {
  expect_poster(
    year_of_change(`"prefix": "£", "decimals": 0`, "1.6, 1.4"),
    ["£2", "£1"],
    ["Rounded £1.6 to £2", "Rounded £1.4 to £1"],
  )
}

test "a size with no room for the decimals is refused" with scenarios {
  strip = `{"name": "strip", "width": 90, "height": 600}`
  text = year_of_change(`"prefix": "$", "decimals": 4`, "120000000000, 240000000000", strip)
  with_brief(text, () => {
    printed = """
      strip 90×600: REFUSED: the key comparison doesn't fit with the source note at 10 px
      0 sizes made, 1 refused

      """

    expect run_command("brief.json ads") == CommandResult { exit_code: 1, stdout: printed }
  })
}

test "too many decimals, or part of one, are a mistake" with scenarios {
  with_brief(year_of_change("\"decimals\": {each("5", "1.5")}", "3, 4"), () => {
    run = run_command("brief.json ads")
    expect run.exit_code == 2 and run.stdout == "" and run.stderr.contains("decimals")
  })
}

const gray_years = """
  \{"headline": "Sales are up", "source": "Source: accounts", "kind": "bars",
   "categories": ["Q1", "Q2", "Q3", "Q4"],
   "series": [\{"name": "2025", "color": "#999", "values": [40, 45, 50, 55]},
     \{"name": "2026", "color": "#333", "values": [70, 75, 80, 90]}],
   "comparison": [\{"series": "2025", "category": "Q4"}, \{"series": "2026", "category": "Q4"}],
   "sizes": [\{"name": "ad", "width": 300, "height": 250}]}
  """

test "charcoal bars don't fade into another series' gray" with scenarios {
  with_brief(gray_years, () => {
    printed = "ad 300×250: Title on top\n  Nothing given up\n1 size made, 0 refused\n"
    expect run_command("brief.json ads") == CommandResult { exit_code: 0, stdout: printed }
    for gray in ["#999999", "#333333"] {
      expect read_file("ads/ad.svg")?.count("fill=\"{gray}\"/>") == 4
    }
  })
}

test "a charcoal line and its legend don't fade into another series' gray" with scenarios {
  text = gray_years
    .replace(`"bars"`, `"lines"`)
    .replace(`"2026", "category": "Q4"`, `"2025", "category": "Q1"`)
  with_brief(text, () => {
    expect run_command("brief.json ads").exit_code == 0
    lines = (read_file("ads/ad.svg") else "").lines()
    for shape in ["<rect", "<polyline"] {
      expect lines.count(line => line.starts_with(shape) and line.contains("#333333")) == 1
    }
  })
}

// A line of two points in one size. `fields` has the source and the unit.
fn profit_fell(fields: Str, values: Str, size: Str = poster) -> Text {
  two_bars(fields, "\"values\": [{values}]", size)
    .replace("Sales doubled", "Profit fell")
    .replace("Sales", "Profit")
    .replace(`"bars"`, `"lines"`)
}

const in_francs = `"source": "Source: accounts", "prefix": "CHF "`

test "a loss keeps its minus sign on the line with its digits" with scenarios {
  (width, height) = each((300, 600), (1920, 1080))
  size = "\{\"name\": \"ad\", \"width\": {width}, \"height\": {height}}"
  with_brief(profit_fell(in_francs, "1284500, -962300", size), () => {
    printed = "ad {width}×{height}: Title on top\n  Nothing given up\n1 size made, 0 refused\n"
    expect run_command("brief.json ads") == CommandResult { exit_code: 0, stdout: printed }
    expect_figures("ads/ad.svg", ["−CHF 962,300"])
  })
}

test "a size that can't hold a loss on one line is refused" with scenarios {
  strip = `{"name": "strip", "width": 102, "height": 600}`
  text = profit_fell("{in_francs}, \"decimals\": 0", "240000000000, -120000000000", strip)
  with_brief(text, () => {
    printed = """
      strip 102×600: REFUSED: the key comparison doesn't fit with the source note at 10 px
      0 sizes made, 1 refused

      """

    expect run_command("brief.json ads") == CommandResult { exit_code: 1, stdout: printed }
  })
}

test "a Hebrew source with a Latin word is ordered from the right" with scenarios {
  source = "מקור: סקר Nielsen לשנת 2026."
  with_brief(profit_fell("\"source\": \"{source}\", \"prefix\": \"$\"", "80, 40"), () => {
    printed = "poster 1600×2400: Title on top\n  Nothing given up\n1 size made, 0 refused\n"
    expect run_command("brief.json ads") == CommandResult { exit_code: 0, stdout: printed }
    elements = (read_file("ads/poster.svg") else "").lines()
    expect find.text_lines(elements.filter(line => line.contains(`direction="rtl"`)).join("\n"))
      == [source]
  })
}

test "the ad and the list keep the brief's kanji, and a comparison matches either spelling"
    with scenarios {
  note = "See \u{fa19}\u{fa10} {village.repeat(3)}"
  fields = "\"source\": \"Source: \u{fa19}\u{fa10}\", \"prefix\": \"$\", \"notes\": [\"{note}\"]"
  text = profit_fell(fields, "80, 40")
    .replace(`["2025"`, "[\"Cafe\u{301}\"")
    .replace("2025", "Caf\u{e9}")
  with_brief(text, () => {
    printed =
      "poster 1600×2400: Title on top\n  Dropped the note “{note}”\n1 size made, 0 refused\n"
    expect run_command("brief.json ads") == CommandResult { exit_code: 0, stdout: printed }
    expect_figures("ads/poster.svg", [
      "Source: \u{fa19}\u{fa10}",
      "Cafe\u{301}",
      "Profit, Cafe\u{301}",
    ])
  })
}

test "a size that's made with a large logo is made with a part of that logo" with scenarios {
  logo = each(
    `{"x": 0, "y": 0, "width": 50, "height": 50}`,
    `{"x": 0, "y": 15, "width": 50, "height": 19}`,
  )
  source = "Source: Office for National Statistics, Retail Sales Index, 2026"
  size = "\{\"name\": \"ad\", \"width\": 300, \"height\": 50, \"reserved\": [{logo}]}"
  text = profit_fell("\"source\": \"{source}\", \"prefix\": \"£\"", "1284500, -962300", size)
  with_brief(text.replace("2025", "Yorkshire and the Humber"), () => {
    expect run_command("brief.json ads").exit_code == 0
    expect_figures("ads/ad.svg", ["£1.3M", "−£962K"])
  })
}

// The headline is dropped, so this is the sample without its notes.
test "a size that's made is made when it's larger, and so has a wider margin" with scenarios {
  (width, height) = each((78, 98), (90, 99))
  text = german_brief
    .replace(`"Monthly sales, net of returns.", "December figures are provisional."`, "")
    .replace(`125, "height": 125`, "{width}, \"height\": {height}")
  with_brief(text, () => {
    printed = """
      button {width}×{height}: No title
        Shortened $1,284,500 to $1.3M
        Shortened $962,300 to $962K
        Made text smaller (the smallest is 10 px)
        Dropped the axes
        Dropped the series “Wholesale”
        Dropped the legend
        Dropped the plot
        Dropped the headline
      1 size made, 0 refused

      """

    expect run_command("brief.json ads") == CommandResult { exit_code: 0, stdout: printed }
  })
}
