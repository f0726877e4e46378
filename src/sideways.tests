import random
import ./figures { Form }
import ./find
import ./pictures { Picture }
import ./samples

fn fonts(em: Int) -> Typography { Typography(em, 160, 1) }

// A random ranking at each step that has a plot, in each way that fits.
fn random_pictures(seed: u32) -> List<Picture> {
  var rng = random.new(seed), all = List<Picture>()
  chart = samples.random_ranking(edit rng)
  for step in samples.steps(chart).filter(step => not step.has_reached(:two_bars)) {
    em = 1 + rng.below(40)
    room = Rect.at(7, 9, 8 * em + rng.below(60 * em), 4 * em + rng.below(60 * em))
    for side in NameSide.all {
      for position in Position.all {
        form = Form.all[rng.below(2)]
        all.push(pictures.fit(chart, step, room, side, position, fonts(em), form) else continue)
      }
    }
  }

  all
}

fn Picture.bar(self, series: Int, category: Int) -> Rect? {
  @drawing.marks
    .first_where(mark => mark.subject == :series(series) and mark.category == category)
    ?.bounds()
}

test "sideways bars are of even thickness, and run from zero on an axis that keeps its range" (
  seed: u32,
) {
  for shown in random_pictures(seed).filter(shown => shown.side is not :below) {
    Picture { chart, field, drawing, .. } = shown
    var values: List<Int> = [0]
    for index, series in chart.series {
      if drawing.marks.any(mark => mark.subject == :series(index)) {
        values += series.values.map(value => Int(value))
      }
    }

    values.sort()
    (low, high) = (values[0], values[values.size - 1])
    range = if low == high { numbers.one } else { high - low }

    // Each of these pairs a value with where it's drawn.
    var places = List<(Int, Int)>(), thicknesses = Set<Int>()
    for index, series in chart.series {
      for category, value in series.values {
        bar = shown.bar(index, category) else continue
        places += [(min(value, 0), bar.left), (max(value, 0), bar.right)]
        thicknesses.add(bar.height())
        expect bar.height() >= 2 and field.contains(bar)
      }
    }

    for label in drawing.labels.filter(label => label.role is :value_tick) {
      tick = ValueRange([low, high])
          .ticks()
          .first_where(
            tick => [numbers.Style.full, :short(2)].any(
              style => numbers.label(tick, chart.unit, style) == label.text
            )
          )
        else panic("it's a tick")
      places.push((tick, label.at.x + label.bounds().width() / 2))
      expect label.at.y >= field.bottom
    }

    expect thicknesses.size == 1
    for (value, x) in places {
      expect (F64(x - field.left) - F64(value - low) / F64(range) * F64(field.width())).abs()
        < 0.501
    }
  }
}

// Whether a line passes through a box, going by points on it that are under a pixel apart.
fn crosses(from: Point, to: Point, box: Rect) -> Bool {
  if not Rect.around(from, 1).union(Rect.around(to, 1)).overlaps(box) { return false }

  steps = 1 + (to.x - from.x).abs() + (to.y - from.y).abs()
  for step in 0..=steps {
    x = from.x * steps + (to.x - from.x) * step
    y = from.y * steps + (to.y - from.y) * step
    if box.left * steps < x < box.right * steps and box.top * steps < y < box.bottom * steps {
      return true
    }
  }

  false
}

test "a ranking stays in its room, and nothing in it crosses text" (seed: u32) {
  for shown in random_pictures(seed) {
    texts = shown.drawing.labels.map(label => label.bounds())
    for at, text in texts {
      expect shown.room.contains(text) and not texts[..at].any(other => other.overlaps(text))
    }

    for mark in shown.drawing.marks {
      expect shown.room.contains(mark.bounds())
      if mark.shape is :line(path, _, _) {
        for at in 1..path.size {
          expect not texts.any(text => crosses(path[at - 1], path[at], text))
        }
      } else {
        expect not texts.any(text => text.overlaps(mark.bounds()))
      }
    }
  }
}

test "each pointer leads from the tip of a sideways bar to its own figure" (seed: u32) {
  for shown in random_pictures(seed).filter(shown => shown.side is not :below) {
    for side, key in shown.chart.keys {
      [start, .., end] = find.pointer(shown.drawing, side) else panic("no ends")
      bar = shown.bar(key.series, key.category) else panic("no bar")
      expect start == Point {
        x: if shown.chart.amount(key) < 0 { bar.left } else { bar.right },
        y: bar.top + bar.height() / 2,
      }

      figure = find.figure(shown.drawing, side)
      em = find.label(shown.drawing, :key_value(side)).font.size
      expect figure.top <= end.y <= figure.bottom and figure.left - em <= end.x <= figure.right + em
    }
  }
}

fn ranked_regions(
  width: Int,
  height: Int,
  side: NameSide,
  position: Position = :beside,
) -> Picture? {
  var chart = samples.regions().ranked(:highest)
  for edit value in chart.series[0].values { value /= 100_000 }
  room = Rect.at(0, 0, width, height)
  pictures.fit(chart, samples.step_at(:thin_ticks), room, side, position, fonts(10))
}

test "a name at the left takes two lines if the plot is narrow, and its rows are high enough" {
  (width, height, lines) = each((600, 300, 1), (300, 300, 2), (300, 100, 1))
  expect ranked_regions(width, height, :left)?.drawing.texts(:category_tick(2)).size == lines
}

test "a name above may reach over the figures' column, where no figure is" {
  shown = ranked_regions(144, 500, :above) else panic("it fits")
  name = find.label(shown.drawing, :category_tick(2))
  expect name.text == "3. Yorkshire and the Humber" and name.bounds().right > shown.field.right
}

test "a plot that's too narrow for figures beside it stands between them" {
  expect ranked_regions(100, 500, :above, :beside) is none
  shown = ranked_regions(100, 500, :above, :above) else panic("it fits")
  tops = shown.drawing.labels.filter(label => label.role is :key_value(_)).map(label => label.at.y)
  expect tops[0] < shown.field.top and tops[1] > shown.field.bottom
}

test "names above line up, even if a long one has to start left of zero" {
  shown = ranked_regions(120, 500, :above, :above) else panic("it fits")
  names = find.names(shown.drawing)
  zero = shown.bar(0, 0)?.left else panic("no bar")
  expect names.size == 7 and names.all(name => name.at.x == names[0].at.x) and names[0].at.x < zero
}

test "the quick test of a room never rules out a ranking that fits" (seed: u32) {
  var rng = random.new(seed)
  chart = samples.random_ranking(edit rng)
  for step in samples.steps(chart) {
    for _ in 0..10 {
      em = 1 + rng.below(14)
      room = Rect.at(0, 0, rng.below(50 * em), rng.below(15 * em))
      if Plot(chart, step).might_fit(room, fonts(em)) { continue }
      for side in NameSide.all {
        expect Position.all.all(
          position => pictures.fit(chart, step, room, side, position, fonts(em)) is none
        )
      }
    }
  }
}
