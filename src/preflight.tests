import ./drawing { Label, Mark, Role }
import ./font { Font }
import ./geometry { Point }
import ./palette
import ./samples

fn row(number: Int, role: Role, text: Str) -> Label {
  Label {
    role,
    text,
    font: Font { size: 10 },
    color: palette.ink,
    at: Point { x: 0, y: 12 * number },
  }
}

fn message() -> Drawing {
  Drawing {
    labels: [
      row(0, :key_value(0), "$1.3M"),
      row(1, :key_caption(0), "Online, Q4"),
      row(2, :key_value(1), "$962K"),
      row(3, :key_caption(1), "Stores, Q4"),
      row(4, :source, "Source: company"),
      row(5, :source, "accounts"),
    ],
  }
}

// Judges a sound drawing, which just touches a logo below it, after one change.
fn fault_after(change: fn(edit Drawing)) -> Fault? {
  var drawing = message()
  change(edit drawing)
  size = samples.size(200, 100, [Rect.at(0, 72, 50, 28)])
  _ = approve(samples.sales(), size, :short(2), drawing) catch fault { return fault }
  none
}

test "a sound drawing is approved" {
  expect fault_after(_ => {}) is none
}

test "no line of the message may be lost or changed" {
  line = each(0..6)
  expect fault_after(drawing => { _ = drawing.labels.remove(line) }) == :message_lost
  expect fault_after(drawing => drawing.labels[line].text = "$2M") == :message_lost
}

test "the message's spaces count" {
  expect fault_after(drawing => drawing.labels[0].text = "$1. 3M") == :message_lost
  expect fault_after(drawing => drawing.labels[1].text = "Online, Q 4") == :message_lost
  expect fault_after(drawing => drawing.labels[4].text = "Source:company") == :message_lost
}

test "no line of the message may run the wrong way" {
  line = each(0..6)
  expect fault_after(drawing => drawing.labels[line].direction = :right_to_left) == :message_lost
}

test "the key values may not change places" {
  fault = fault_after(drawing => {
    drawing.labels[0].text = "$962K"
    drawing.labels[2].text = "$1.3M"
  })

  expect fault == :message_lost
}

test "different key values may not look alike" {
  expect fault_after(drawing => drawing.labels[2].text = "$1.3M") == :keys_look_alike
}

test "with decimals, a key figure may not be shortened or lose its zeros" {
  label = each("$1,284,500.0", "$1,284,500", "$1,284,500.00", "$1.3M")
  var drawing = message()
  drawing.labels[0].text = label
  drawing.labels[2].text = "$962,300.0"
  chart = Chart { ..samples.sales(), decimals: 1 }
  if label == "$1,284,500.0" {
    expect approve(chart, samples.size(200, 100), :short(2), drawing).key_labels[0] == label
  } else {
    expect approve(chart, samples.size(200, 100), :short(2), drawing) fails :message_lost
  }
}

test "a key figure may break anywhere but between its minus sign and its digits" {
  (value, lines, is_sound) = each(
    (-5, "−Q1 CHF 5|a year", true),
    (-5, "−Q1 CHF|5 a year", false),
    (-5, "−Q1|CHF 5 a year", false),
    (5, "Q1|CHF|5 a|year", true),
  )
  var chart = Chart {
    ..samples.sales(),
    unit: numbers.Unit { prefix: "Q1 CHF ", suffix: " a year" },
  }

  var drawing = message()
  drawing.labels.retain(label => label.role is not :key_value(_))
  for side in 0..2 {
    chart.series[side].values[3] = value * numbers.one
    for line in lines.split('|') {
      drawing.labels.push(row(drawing.labels.size + 2, :key_value(side), line))
    }
  }

  if is_sound {
    expect approve(chart, samples.size(200, 200), :full, drawing).drawing == drawing
  } else {
    expect approve(chart, samples.size(200, 200), :full, drawing) fails :sign_parted
  }
}

test "text may not be one pixel too small, or one pixel out of place" {
  expect fault_after(drawing => drawing.labels[4].font.size = 9) == :text_too_small
  expect fault_after(drawing => drawing.labels[5].at.y += 1) == :out_of_bounds
  expect fault_after(drawing => drawing.labels[0].at.x -= 1) == :out_of_bounds
  expect fault_after(drawing => drawing.labels[0].at.y += 1) == :text_collides
}

test "a line may not cross a logo" {
  points: List<Point> = [Point { x: 10, y: 60 }, Point { x: 60, y: 95 }]
  expect fault_after(drawing => drawing.paint(:guide, :line(points, 1, false), palette.ink))
    == :out_of_bounds
}

// Adds the second category's name, which is 14 px wide, with its middle at x.
fn add_name(edit drawing: Drawing, x: Int) {
  drawing.labels.push(Label { ..row(0, :category_tick(1), "Q2"), at: Point { x: x - 7, y: 80 } })
}

test "a name may be one pixel from the middle of its bars or points, but not two" {
  has_bars = each(true, false)
  x = each(110, 148, 149, 150, 151, 152)
  fault = fault_after(drawing => {
    for series in 0..2 {
      if has_bars {
        for category, left in [100, 140] {
          bar = Rect.at(left + 11 * series, 20, 9, 50)
          drawing.marks.push(Mark {
            subject: :series(series),
            shape: :block(bar),
            color: palette.ink,
            category,
          })
        }
      } else {
        points: List<Point> = [Point { x: 110, y: 20 }, Point { x: 150, y: 30 + series }]
        drawing.paint(:series(series), :line(points, 1, false), palette.ink)
      }
    }

    add_name(edit drawing, x)
  })

  expect fault == if 149 <= x <= 151 { none } else { Fault.name_misplaced }
}

// Sideways bars are 10 px thick, and start every 50 px from y = 100.
fn add_ranked(edit drawing: Drawing, band: Int, category: Int, name: Str) {
  bar = Rect.at(60, 100 + 50 * band, 90 - 20 * band, 10)
  drawing.marks.push(Mark { subject: :series(0), shape: :block(bar), color: palette.ink, category })
  drawing.labels.push(Label {
    ..row(0, :category_tick(category), name),
    at: Point { x: 30, y: bar.top - 1 },
  })
}

// Judges a sound ranking, whose names are left of its bars, after one change. Q1 and Q2 are tied,
// and the names are the last four labels.
fn ranking_fault_after(change: fn(edit Drawing)) -> Fault? {
  var chart = samples.sales(), drawing = message()
  chart.series[0].values[1] = chart.series[0].values[0]
  for band, (category, name) in [(3, "1. Q4"), (2, "2. Q3"), (0, "3. Q1"), (1, "3. Q2")] {
    add_ranked(edit drawing, band, category, name)
  }

  drawing.marks.push(Mark { ..drawing.marks[0], subject: :series(1) })  // The second key value.
  change(edit drawing)
  _ = approve(chart.ranked(:highest), samples.size(200, 300), :short(2), drawing) catch fault {
    return fault
  }

  none
}

test "a name at the left may be one pixel from the middle of its bar, but not two" {
  shift = each(-2, -1, 0, 1, 2)
  expect ranking_fault_after(drawing => drawing.labels[7].at.y += shift)
    == if shift.abs() <= 1 { none } else { Fault.name_misplaced }
}

test "a name at the left may not reach the bars" {
  expect ranking_fault_after(drawing => drawing.labels[7].at.x = 35) is none
  expect ranking_fault_after(drawing => drawing.labels[7].at.x = 36) == :name_misplaced
}

fn move_names_above(edit drawing: Drawing) {
  for edit label in drawing.labels[6..] { label.at = label.at.moved(30, -11) }
}

test "a name above has to be just above its own bar" {
  (x, y, is_sound) =
    each((0, 0, true), (0, -5, true), (0, -6, false), (0, 1, false), (71, 0, false))
  fault = ranking_fault_after(drawing => {
    move_names_above(edit drawing)
    drawing.labels[7].at = drawing.labels[7].at.moved(x, y)
  })

  expect fault == if is_sound { none } else { Fault.name_misplaced }
}

test "a name above has to be nearer to its own bar than to the one before" {
  thickness = each(37, 38)
  fault = ranking_fault_after(drawing => {
    move_names_above(edit drawing)
    drawing.marks[0].shape = :block(Rect.at(60, 100, 90, thickness))
  })

  expect fault == if thickness == 37 { none } else { Fault.name_misplaced }
}

test "names above may be just as long as their bars" {
  fault = ranking_fault_after(drawing => {
    move_names_above(edit drawing)
    for edit mark in drawing.marks { mark.shape = :block(Rect { ..mark.bounds(), right: 85 }) }
  })

  expect fault is none
}

test "one ad may not have names both above and at the left" {
  fault = ranking_fault_after(drawing => drawing.labels[7].at = drawing.labels[7].at.moved(30, -11))
  expect fault == :name_misplaced
}

test "only a ranking may have its names at the left" {
  var drawing = message()
  add_ranked(edit drawing, 0, 3, "Q4")
  expect approve(
    Chart { ..samples.sales(), kind: :bars },
    samples.size(200, 300),
    :short(2),
    drawing,
  ) fails :name_misplaced
}

test "a ranked bar needs its whole name and its true place" {
  name = each("Q2", "3.", "3. Q", "4. Q2", "3. Q1")
  expect ranking_fault_after(drawing => drawing.labels[9].text = name) == :ranking_untrue
  expect ranking_fault_after(drawing => drawing.labels.truncate(9)) == :ranking_untrue
}

test "a place may not stand alone on a line" {
  fault = ranking_fault_after(drawing => {
    whole = drawing.labels.remove(9)
    drawing.labels.push(Label { ..whole, text: "3.", at: whole.at.moved(0, -6) })
    drawing.labels.push(Label { ..whole, text: "Q2", at: whole.at.moved(0, 6) })
  })

  expect fault == :ranking_untrue
}

fn remove_ranked(edit drawing: Drawing, category: Int) {
  drawing.marks.retain(mark => mark.category != category)
  drawing.labels.retain(label => label.role != :category_tick(category))
}

test "two categories may not change places, even if they're tied" {
  (band, category, name) = each((1, 2, "2. Q3"), (2, 0, "3. Q1"))
  fault = ranking_fault_after(drawing => {
    remove_ranked(edit drawing, category)
    remove_ranked(edit drawing, 1)
    add_ranked(edit drawing, band, 1, "3. Q2")
    add_ranked(edit drawing, 3, category, name)
  })

  expect fault == :ranking_untrue
}

test "any category may be dropped but a key value's" {
  category = each(0..4)
  expect ranking_fault_after(drawing => remove_ranked(edit drawing, category))
    == if category == 3 { Fault.ranking_untrue } else { none }
}

test "a name may not stand under nothing" {
  expect fault_after(drawing => add_name(edit drawing, 150)) == :name_misplaced
}
