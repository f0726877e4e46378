// The last check of an ad. The layout may propose any drawing, but only `approve` can make an Ad,
// and only an Ad can be written as SVG.
import ./axes { NameSide }
import ./chart { AdSize, Chart, KeyValue }
import ./drawing { Drawing, Label }
import ./geometry { Rect }
import ./numbers { Style }
import ./ranking { Best }

pub type Ad {
  pub readonly size: AdSize,
  pub readonly drawing: Drawing,
  pub readonly key_labels: [Text; 2],
  pub readonly name_side: NameSide,
}
  // The key labels are the ones that it shows, before they were broken into lines.
  claim every side, label in @key_labels { @drawing.says(:key_value(side), label) }
  // No text is smaller than the minimum.
  claim every label in @drawing.labels { label.font.size >= @size.min_text }
  // No pixel of any text or mark is in a reserved area, or outside the ad.
  claim every label in @drawing.labels { is_in_free_space(label.bounds(), @size) }
  claim every mark in @drawing.marks { is_in_free_space(mark.bounds(), @size) }
  // No pixel belongs to two texts.
  claim every at, label in @drawing.labels {
    every earlier in 0..at { are_apart(@drawing.labels[earlier].bounds(), label.bounds()) }
  }
  // Every category's name stands by the data that it names, and they all do so in the same way.
  claim every label in @drawing.labels {
    is_in_place(label, @name_side, @drawing, category_boxes(@drawing))
  }

pub type Fault =
  | message_lost
  | keys_look_alike
  | sign_parted
  | text_too_small
  | out_of_bounds
  | text_collides
  | name_misplaced
  | ranking_untrue

spec fn is_in_free_space(rect: Rect, size: AdSize) -> Bool {
  every x: Int, y: Int {
    if rect.covers(x, y) {
      0 <= x < size.width
        and 0 <= y < size.height
        and every area in size.reserved { not area.covers(x, y) }
    }
  }
}

fn is_clear(rect: Rect, size: AdSize) -> Bool {
  claim if result { is_in_free_space(rect, size) }

  size.bounds().contains(rect) and size.reserved.all(area => not area.overlaps(rect))
}

spec fn are_apart(a: Rect, b: Rect) -> Bool {
  every x: Int, y: Int { not (a.covers(x, y) and b.covers(x, y)) }
}

fn has_collision(drawing: Drawing) -> Bool {
  claim result or every at, label in drawing.labels {
    every earlier in 0..at { are_apart(drawing.labels[earlier].bounds(), label.bounds()) }
  }

  rects = drawing.labels.map(label => label.bounds())
  for at, rect in rects {
    if rects[..at].any(earlier => earlier.overlaps(rect)) { return true }
  }

  false
}

// The box around each category's bars or points. It goes by what was drawn, and not by where the
// layout meant them to be. A line has a point for each category, and is a dot if there's just one.
fn category_boxes(drawing: Drawing) -> Map<Int, Rect> {
  var values = List<(Int, Rect)>()
  for mark in drawing.marks {
    if mark.subject is not :series(_) { continue }
    match mark.shape {
      :line(points, _, _) => for at, point in points { values.push((at, Rect.around(point, 0))) }
      :dot(_, _) => values.push((0, mark.bounds()))
      :block(bar) => values.push((mark.category else panic("a bar has a category"), bar))
    }
  }

  var boxes = Map<Int, Rect>()
  for (category, value) in values {
    edit box = boxes.get_or_insert(category, value)
    box = box.union(value)
  }

  boxes
}

// The box around all the lines of the text that a label is part of.
fn whole_box(label: Label, drawing: Drawing) -> Rect {
  var whole = label.bounds()
  for other in drawing.labels {
    if other.role == label.role { whole = whole.union(other.bounds()) }
  }

  whole
}

// A name that's centered has its middle within a pixel of its category's. Other text may be
// anywhere.
fn is_in_place(label: Label, side: NameSide, drawing: Drawing, categories: Map<Int, Rect>) -> Bool {
  :category_tick(index) = label.role else return true
  own = categories.get(index) else return false
  name = if side is :below { label.bounds() } else { whole_box(label, drawing) }
  match side {
    :below => ((name.left + name.right) - (own.left + own.right)).abs() <= 2
    :left => ((name.top + name.bottom) - (own.top + own.bottom)).abs() <= 2
      and categories.all((_, box) => name.right <= box.left)
    :above => name.left <= own.right
      and own.left <= name.right
      and 0 <= own.top - name.bottom <= label.font.size.ceil_div(2)
      and categories.all(
        (other, box) => other == index
          or max(box.top - name.bottom, name.top - box.bottom) > own.top - name.bottom
      )
  }
}

// These checks of a ranking go by the chart's values, so that a slip in `Ranking` can't pass.
fn beats(chart: Chart, best: Best, winner: Int, loser: Int) -> Bool {
  values = chart.series[chart.keys[0].series].values
  if best is :highest { values[winner] > values[loser] } else { values[winner] < values[loser] }
}

// Whether the drawing has a category's whole name after its place, which isn't alone on its line.
fn has_ranked_name(drawing: Drawing, chart: Chart, best: Best, category: Int) -> Bool {
  var place = 1
  for other in 0..chart.categories.size {
    if beats(chart, best, other, category) { place += 1 }
  }

  drawing.says(:category_tick(category), "{place}. {chart.categories[category].text}")
    and drawing.texts(:category_tick(category)).first() != "{place}."
}

// Whether each category's bars come wholly before those of any that it beats, or that it ties with
// and precedes in the brief.
fn is_in_ranking_order(drawing: Drawing, chart: Chart, best: Best, side: NameSide) -> Bool {
  boxes = category_boxes(drawing)
  boxes.all((a, first) => boxes.all((b, second) => {
    is_ahead = beats(chart, best, a, b) or (a < b and not beats(chart, best, b, a))
    not is_ahead
      or if side is :below { first.right <= second.left } else { first.bottom <= second.top }
  }))
}

// Every bar of a ranking's plot has its name and true place, in order, and so has each key value.
pub spec fn tells_ranking(drawing: Drawing, chart: Chart, side: NameSide) -> Bool {
  :ranking(ranking) = chart.kind else return true
  is_in_ranking_order(drawing, chart, ranking.best, side) and every mark in drawing.marks {
    if mark.subject is :series(_) {
      mark.category is some(category)
        and has_ranked_name(drawing, chart, ranking.best, category)
        and has_key_bars(drawing, chart)
    }
  }
}

fn has_key_bars(drawing: Drawing, chart: Chart) -> Bool {
  chart.keys.all(
    key => drawing.marks.any(
      mark => mark.subject == :series(key.series) and mark.category == key.category
    )
  )
}

fn carries_ranking(drawing: Drawing, chart: Chart, side: NameSide) -> Bool {
  claim if result { tells_ranking(drawing, chart, side) }

  :ranking(ranking) = chart.kind else return true
  has_keys = has_key_bars(drawing, chart)
  is_in_ranking_order(drawing, chart, ranking.best, side)
    and drawing.marks.all(
      mark => mark.subject is not :series(_)
        or (has_keys
          and mark.category is some(category)
          and has_ranked_name(drawing, chart, ranking.best, category))
    )
}

// It words the caption itself, so that a slip in `Chart.caption` can't pass.
fn has_caption(drawing: Drawing, chart: Chart, side: Int) -> Bool {
  KeyValue { series, category } = chart.keys[side]
  drawing.says(:key_caption(side), "{chart.series[series].name}, {chart.categories[category].text}")
}

// Whether the drawing has the source note, and these two labels with their captions.
fn has_wording(drawing: Drawing, chart: Chart, labels: [Text; 2]) -> Bool {
  drawing.says(:source, chart.source)
    and [0, 1].all(
      side => drawing.says(:key_value(side), labels[side]) and has_caption(drawing, chart, side)
    )
}

// The message, as a reader takes it. This goes by the chart's own values and by how the labels
// read, and not by the code that wrote them.
pub spec fn tells_message(drawing: Drawing, chart: Chart, step_style: Style) -> Bool {
  style: Style = if chart.decimals is some(places) { :fixed(places) } else { step_style }
  first = true_value(chart, chart.keys[0]) else return false
  second = true_value(chart, chart.keys[1]) else return false
  any labels: [Text; 2] {
    numbers.tell_truth(labels, first, second, chart.unit, style)
      and has_wording(drawing, chart, labels)
  }
}

spec fn true_value(chart: Chart, key: KeyValue) -> Int? {
  Int(try (try chart.series.get(key.series)).values.get(key.category))
}

fn carries_message(drawing: Drawing, chart: Chart, style: Style) -> Bool {
  claim if result { tells_message(drawing, chart, style) }

  has_wording(drawing, chart, chart.key_labels(style))
}

// Whether a key figure's first line gets as far as its number.
fn reaches_digits(line: Str, prefix: Str) -> Bool {
  number = line.strip_prefix("−{prefix}") else line.strip_prefix(prefix) else return false
  number.get(0) is some('0'..='9')
}

// Whether each key figure that starts with a minus sign has its digits on the same line.
pub fn keeps_signs(drawing: Drawing, chart: Chart) -> Bool {
  [0, 1].all(side => {
    lines = drawing.texts(:key_value(side))
    first = lines.first() else return true
    not first.starts_with("−") or reaches_digits(first, chart.unit.prefix)
  })
}

pub fn approve(chart: Chart, size: AdSize, style: Style, take drawing: Drawing) -> Ad {
  claim if succeeds { result.size == size and result.drawing == old drawing }
  claim if succeeds { result.key_labels == chart.key_labels(style) }
  claim if succeeds { carries_message(result.drawing, chart, style) }
  claim if succeeds { tells_message(result.drawing, chart, style) }
  claim if succeeds { keeps_signs(result.drawing, chart) }
  claim if succeeds { chart.kind is :ranking(_) or result.name_side is :below }
  claim if succeeds { tells_ranking(result.drawing, chart, result.name_side) }
  claim if succeeds { not has_collision(result.drawing) }
  claim if succeeds and chart.amount(chart.keys[0]) != chart.amount(chart.keys[1]) {
    result.drawing.texts(:key_value(0)) != result.drawing.texts(:key_value(1))
  }

  keys_differ = chart.amount(chart.keys[0]) != chart.amount(chart.keys[1])
  if keys_differ and drawing.texts(:key_value(0)) == drawing.texts(:key_value(1)) {
    fail Fault.keys_look_alike
  }

  if not carries_message(drawing, chart, style) { fail Fault.message_lost }
  if not keeps_signs(drawing, chart) { fail Fault.sign_parted }
  if drawing.labels.any(label => label.font.size < size.min_text) { fail Fault.text_too_small }
  if not drawing.labels.all(label => is_clear(label.bounds(), size)) { fail Fault.out_of_bounds }
  if not drawing.marks.all(mark => is_clear(mark.bounds(), size)) { fail Fault.out_of_bounds }
  if has_collision(drawing) { fail Fault.text_collides }

  categories = category_boxes(drawing)
  sides = chart.name_sides()
    .filter(side => drawing.labels.all(label => is_in_place(label, side, drawing, categories)))
  if sides.is_empty() { fail Fault.name_misplaced }

  // Names above their bars may happen to be centered on them too.
  name_side =
    sides.first_where(side => carries_ranking(drawing, chart, side)) else fail Fault.ranking_untrue

  Ad { size, drawing, key_labels: chart.key_labels(style), name_side }
}
