import random
import ./samples

const months: List<Text> = ["Jan", "Feb", "Mar", "Apr", "May", "Jun"]

// A strip that runs past each end of its field by `reach`.
fn strip(categories: [Measured], width: Int, reach: Int) -> Strip {
  Strip {
    texts: categories,
    font: Font { size: 10 },
    field: Rect.at(0, 0, width, 50),
    left: -reach,
    right: width + reach,
    max_lines: 2,
  }
}

fn labeled(categories: [Text], width: Int, may_thin: Bool, reach: Int = 6) -> Text? {
  measured = samples.measured(categories)
  names = try strip(measured, width, reach).names(categories.size - 1, may_thin)
  names.flat_map(name => name.lines).join("|")
}

test "ticks are round numbers" {
  expect ValueRange([412, 1284]).ticks() == [0, 200, 400, 600, 800, 1000, 1200]
  expect ValueRange([-42, 99]).ticks() == [-40, -20, 0, 20, 40, 60, 80]
  expect ValueRange([-30, 70]).ticks() == [-20, 0, 20, 40, 60]
}

test "value ticks thin out as the axis gets shorter" {
  range = ValueRange([1284])
  expect range.spaced_ticks(50, 12) == [0, 400, 800, 1200]
  expect range.spaced_ticks(14, 12) == [0, 1200]
  expect range.spaced_ticks(10, 12) is none
}

test "any values have an axis, whose ticks stay apart" (values: List<Amount>, length: u8) {
  range = ValueRange(values)
  expect 2 <= range.ticks().size <= 7 and range.ticks().has(0)
  expect values.all(value => 0 <= range.offset(value, length) <= length)

  offsets = (range.spaced_ticks(length, 12) else return).map(tick => range.offset(tick, length))
  for at in 1..offsets.size { expect offsets[at] - offsets[at - 1] >= 12 }
}

test "categories thin out around the key one, and only when they may" {
  expect labeled(months, 200, false) == "Jan|Feb|Mar|Apr|May|Jun"
  expect labeled(months, 100, false) is none
  expect labeled(months, 100, true) == "Feb|Apr|Jun"
  expect labeled(months, 25, true) is none
}

test "a long category takes two lines" {
  expect labeled(["North America", "Europe"], 100, false) == "North|America|Europe"
}

test "an end name reaches past the field if there's room, and is otherwise left out" {
  expect labeled(months, 80, true, reach: 2) == "Feb|Apr|Jun"
  expect labeled(months, 80, true, reach: 1) == "Feb|Apr"
}

test "an end name takes two lines if that lets it be centered" {
  places: List<Text> = ["Wales", "Northamptonshire", "Kent", "Northern Ireland"]
  expect labeled(places, 180, true, reach: 20) == "Northamptonshire|Northern Ireland"
  expect labeled(places, 180, true, reach: 0) == "Northamptonshire|Northern|Ireland"
}

test "two names are kept even if the key one is too long to show" {
  expect labeled(["Wales", "Kent", "Northamptonshire"], 100, true) == "Wales|Kent"
}

// Every place that a name can take inside the strip, on one line or broken at any space.
fn possible_places(room: Strip, band: Int) -> List<Rect> {
  words = room.texts[band].text.words().list()
  center = band_center(band, room.texts.size, room.field)
  List
    .filled_by(words.size, at => {
      width = max(room.font.width(words[..at].join(" ")), room.font.width(words[at..].join(" ")))
      Rect.at(center - width / 2, 0, width, 1)
    })
    .filter(place => room.left <= place.left and place.right <= room.right)
}

test "names are found exactly when two can stand in place" (seed: u32) {
  var rng = random.new(seed)
  count = 2 + rng.below(8)
  categories = samples.random_names(edit rng, count)
  room = Strip { ..strip(categories, 30 + rng.below(150), rng.below(10)), left: -rng.below(40) }
  places = List.filled_by(count, band => possible_places(room, band)).flat_map(all => all)
  found = room.names(rng.below(count), may_thin: true)
  expect (found is not none) == places.any(a => places.any(b => a.right + 5 <= b.left))

  var free_from = room.left
  for name in found else [] {
    expect name.lines.join(" ") == categories[name.band].text
    expect free_from <= name.left() and name.right() <= room.right
    free_from = name.right() + 5
  }
}

test "a lone name is found exactly when it can stand in place" (seed: u32, may_thin: Bool) {
  var rng = random.new(seed)
  categories = samples.random_names(edit rng, 1)
  room = Strip { ..strip(categories, 10 + rng.below(100), rng.below(20)), left: -rng.below(40) }
  expect (room.names(0, may_thin) is none) == possible_places(room, 0).is_empty()
}
