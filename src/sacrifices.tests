import ./compose
import ./samples

fn ad_at(width: Int, height: Int) -> Ad {
  :made(composition) =
    compose.fit(samples.sales(), samples.size(width, height)) else panic("it fits")
  composition.ad
}

fn described(width: Int, height: Int) -> List<Text> {
  list(samples.sales(), ad_at(width, height)).map(sacrifice => sacrifice.description())
}

test "a large ad lists nothing" { expect described(1080, 1080).is_empty() }

test "a leaderboard gives up numbers and ticks, and keeps its notes" {
  expect described(728, 90) == [
    "Shortened $1,284,500 to $1.3M",
    "Shortened $962,300 to $962K",
    "Shortened the axis numbers",
    "Thinned value ticks from 7 to 4",
  ]
}

test "a strip of one line lists everything but the message" {
  expect described(468, 20) == [
    "Shortened $1,284,500 to $1.3M",
    "Shortened $962,300 to $962K",
    "Made text smaller (the smallest is 10 px)",
    "Dropped the note “Net of returns.”",
    "Dropped the note “The last quarter is provisional.”",
    "Dropped the axes",
    "Dropped the series “Trade”",
    "Dropped the legend",
    "Dropped the plot",
    "Dropped the headline",
  ]
}

test "a short headline is listed even if it only lacks a space" {
  chart = Chart { ..samples.sales(), headline: "On line wins", short_headline: "Online wins" }
  :made(composition) = compose.fit(chart, samples.size(320, 50)) else panic("it fits")
  expect list(chart, composition.ad).has(:headline_shortened)
}

test "each piece of the chart is either on show or on the list, and never both" {
  chart = samples.sales()
  ad = ad_at(each(120, 200, 320, 728), each(60, 90, 125, 250, 600))
  shown = ad.drawing.labels.map(label => label.text).join(" ")
  listed = list(chart, ad).map(sacrifice => sacrifice.description()).join("\n")
  for piece in chart.notes + ["$1,284,500", "$962,300"] {
    expect shown.contains(piece) != listed.contains(piece)
  }

  expect shown.contains(chart.headline) != listed.contains("headline")
  expect shown.contains("Trade") != listed.contains("Trade")
  expect shown.contains("Q1 Q2 Q3 Q4")
    != ["category", "axes", "plot"].any(word => listed.contains(word))
}
