const sample = """
  \{"headline": " Sales   doubled", "source": "Source: tills", "categories": ["Q1", "Q2"],
   "series": [\{"name": "Tea", "values": [1.5, 3]}, \{"name": "Pie", "color": "red", "values": [2, -1]}],
   "comparison": [\{"series": "Tea", "category": "Q2"}, \{"series": "Tea", "category": "Q1"}],
   "sizes": [\{"name": "wide", "width": 728, "height": 90, "min_text": 12},
     \{"name": "box", "width": 300, "height": 250,
      "reserved": [\{"x": 240, "y": 0, "width": 60, "height": 40}]}]}
  """

fn complaint(right: Str, wrong: Str) -> Text {
  _ = parse(sample.replace(right, wrong)) catch e { return e.message }
  "accepted"
}

test "a brief is read" {
  brief = parse(sample)
  expect brief.chart.headline == "Sales doubled"
  expect brief.chart.key_labels(:full).join(" ") == "3 1.5"
  expect brief.chart.caption(brief.chart.keys[0]) == "Tea, Q2"
  expect brief.chart.series[1].color == colors.rgb(255, 0, 0)
  expect brief.sizes.map(size => size.min_text) == [12, 10]
  expect brief.sizes[1].reserved == [Rect { left: 240, top: 0, right: 300, bottom: 40 }]
}

fn label_with(prefix: Str, suffix: Str) -> Text {
  fields = "\"prefix\": \"{prefix}\", \"suffix\": \"{suffix}\", \"source\""
  parse(sample.replace(`"source"`, fields)).chart.key_labels(:full)[0]
}

test "a unit has only the spaces that SVG draws" {
  expect label_with(" US  $  ", "  a  year ") == "US $ 3 a year"
  expect label_with("$", "%") == "$3%"
  expect label_with(" ", " ") == "3"
}

fn unit_mistake(prefix: Str, suffix: Str) -> Text? {
  _ = label_with(prefix, suffix) catch e { return e.message }
  none
}

// The brief's spaces are tidied first, so two before a digit count as one.
test "a suffix is a mistake just if it continues the number" {
  digits = each("000", "5 a day", "٠٠٠")
  joined = each("", ",", ".", "'", "’", " ", "  ", "\u{a0}", "\u{2009}", "\u{202f}")
  expect unit_mistake("", "{joined}{digits}")?.starts_with("suffix: ") == true
  expect unit_mistake("", "{joined}x{digits}") is none
  expect unit_mistake("", "{each("/", ", ", " (")}{digits}") is none
}

test "a prefix is a mistake just if it ends with a digit" {
  prefix = each("1", " Q1", "US$2", "٣")
  expect unit_mistake(prefix, "")?.starts_with("prefix: ") == true
  expect unit_mistake("{prefix}{each(" ", ": $")}", "") is none
}

// WCAG 2's formula, with none of the program's code.
fn luminance(red: u8, green: u8, blue: u8) -> F64 {
  light = [red, green, blue].map(channel => {
    level = F64(channel) / 255.0
    if level <= 0.04045 { level / 12.92 } else { ((level + 0.055) / 1.055).pow(2.4) }
  })

  0.2126 * light[0] + 0.7152 * light[1] + 0.0722 * light[2]
}

test "a color is a mistake just if its contrast with white is under 1.2" (red: u8, blue: u8) {
  for green in [u8(0), 220, 230, 234, 235, 240, 250, 255] {
    is_too_pale = 1.05 / (luminance(255 - red, green, 255 - blue) + 0.05) < 1.2
    expect complaint(`"red"`, "\"rgb({255 - red} {green} {255 - blue})\"")
      == if is_too_pale {
        `series: the color of "Pie" is too pale to see on white`
      } else {
        "accepted"
      }
  }
}

test "a mistake in the chart is named" {
  expect complaint("[1.5, 3]", "[1.5]") == `series: "Tea" needs 2 values, one for each category`
  expect complaint("Pie", "Tea ") == `series: "Tea" is there twice`
  expect complaint(`"Q2"]`, `"Q1"]`) == `categories: "Q1" is there twice`
  expect complaint(`"Q2"}`, `"Q3"}`) == `comparison: there's no category "Q3"`
  expect complaint(`"name": "Tea"`, `"name": "Ale"`) == `comparison: there's no series "Tea"`
  expect complaint(`"Q2"}`, `"Q1"}`) == "comparison: it compares a value with itself"
  expect complaint("Source: tills", ` \u200b`).ends_with("can't be blank")
  expect complaint("tills", `a\nb`).ends_with("can't have line breaks or control characters")
  expect complaint("red", "transparent").ends_with("can't be transparent")
  expect complaint("1.5", each("1.50001", "100000000000001")).contains("series[0].values[0]")
}

fn ranking_order(fields: Str) -> List<Int>? {
  text = sample.replace(`"source"`, "\"kind\": \"ranking\", {fields} \"source\"")
  if parse(text).chart.kind is :ranking(found) { found.order } else { none }
}

test "a ranking has the highest first, unless the lowest is best" {
  expect ranking_order(each("", `"best": "highest",`)) == [1, 0]
  expect ranking_order(`"best": "lowest",`) == [0, 1]
}

test "only a ranking has a best, which is the highest or the lowest" {
  fields = each(
    `"best": "highest"`,
    `"kind": "lines", "best": "lowest"`,
    `"kind": "bars", "best": "lowest"`,
    `"kind": "ranking", "best": "fastest"`,
    `"kind": "ranking", "best": "Lowest"`,
    `"kind": "ranking", "best": 1`,
  )
  expect complaint(`"source"`, "{fields}, \"source\"").contains("best")
}

fn decimals_of(value: Str) -> Places? {
  parse(sample.replace(`"source"`, "\"decimals\": {value}, \"source\"")).chart.decimals
}

test "decimals are a whole number from 0 to 4, or are left out" {
  places = each(0..=4)
  expect decimals_of("{places}") == places
  expect decimals_of("null") is none and parse(sample).chart.decimals is none
}

test "any other decimals are a mistake that names the field" {
  value = each("-1", "5", "1.5", "1e30", "99999999999999999999", `"2"`, "true", "[2]", `{}`)
  expect complaint(`"source"`, "\"decimals\": {value}, \"source\"").contains("decimals")
}

test "a mistake in a size is named" {
  expect complaint("wide", "BOX") == `sizes: "box" is there twice`
  expect complaint("wide", "Contact-Sheet") == `sizes: the name "contact-sheet" is taken`
  expect complaint("wide", "../wide").ends_with("must be 1 to 200 letters, digits, - or _")
  expect complaint("240", "241") == `sizes: a reserved area goes past the edge of "box"`
  expect complaint("728", "0").contains("sizes[0].width")
  expect complaint("reserved", "reseved").contains("reseved")
}

test "a damaged brief is read or refused, with no panic" (position: u16, new_byte: u8?) {
  var input = copy sample.bytes
  index = Int(position) % input.size
  if new_byte is some(byte) { input[index] = byte } else { input.truncate(index) }
  _ = parse(input) catch e { expect not e.message.is_empty() }
}
