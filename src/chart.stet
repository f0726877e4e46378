// What the designer wants to say, and the sizes to say it in.
import colors { Color }
import ./axes { NameSide }
import ./font { Measured }
import ./geometry { Rect }
import ./numbers { Amount, Places, Unit }
import ./palette { Visible }
import ./ranking { Best, Ranking }

pub type Kind = lines | bars | ranking(Ranking)

// It has one value for each of the chart's categories.
pub data Series { name: Text, color: Visible, values: List<Amount> }

// One side of the key comparison, as positions in the chart's lists.
pub data KeyValue { series: Size, category: Size }

pub data Chart {
  headline: Text,
  short_headline: Text?,
  source: Text,
  notes: List<Text>,  // The most important comes first.
  kind: Kind,
  unit: Unit,
  decimals: Places? = none,  // Only the key figures have them.
  categories: List<Measured>,
  series: List<Series>,
  keys: [KeyValue; 2],
}

pub data AdSize { name: Text, width: Int, height: Int, min_text: Int, reserved: List<Rect> }

pub fn AdSize.bounds(self) -> Rect { Rect.at(0, 0, @width, @height) }

pub fn Chart.without_short_headline(self) -> Chart { Chart { ..self, short_headline: none } }

// Makes it a ranking, by the first key value's series.
pub fn Chart.ranked(self, best: Best) -> Chart {
  Chart { ..self, kind: :ranking(Ranking(@categories, @series[@keys[0].series].values, best)) }
}

pub fn Chart.amount(self, key: KeyValue) -> Amount { @series[key.series].values[key.category] }
pub fn Chart.color(self, key: KeyValue) -> Color { @series[key.series].color }

pub fn Chart.caption_parts(self, key: KeyValue) -> [Text; 2] {
  ["{@series[key.series].name},", @categories[key.category].text]
}

// Says what a key value is, as in "Online, Dec".
pub fn Chart.caption(self, key: KeyValue) -> Text { @caption_parts(key).join(" ") }

// The designer's decimals take the place of any step's style.
pub fn Chart.key_labels(self, step_style: numbers.Style) -> [Text; 2] {
  style: numbers.Style = if @decimals is some(places) { :fixed(places) } else { step_style }
  numbers.key_labels(@amount(@keys[0]), @amount(@keys[1]), @unit, style)
}

// A key value with all its digits, and no added zeros.
pub fn Chart.exact_label(self, key: KeyValue) -> Text {
  claim @unit.reading(result) == @amount(key)

  numbers.label(@amount(key), @unit, :full)
}

pub fn Chart.is_key_series(self, series: Int) -> Bool { @keys.any(key => key.series == series) }

pub fn Chart.is_key_category(self, category: Int) -> Bool {
  @keys.any(key => key.category == category)
}

// How many categories may be dropped. Only a ranking's may, and never a key value's.
pub fn Chart.spare_categories(self) -> Size {
  :ranking(ranking) = @kind else return 0
  ranking.order.count(category => not @is_key_category(category))
}

// The categories in the order that they're plotted, without the last so many of the spare ones.
pub fn Chart.categories_without(self, dropped: Size) -> List<Int> {
  :ranking(ranking) = @kind else return List.filled_by(@categories.size, category => category)

  var kept = List<Int>(), room = @spare_categories() - dropped
  for category in ranking.order {
    if not @is_key_category(category) {
      if room == 0 { continue }
      room -= 1
    }

    kept.push(category)
  }

  kept
}

// Only a ranking's bars may run sideways.
pub fn Chart.name_sides(self) -> List<NameSide> {
  if @kind is :ranking(_) { NameSide.all } else { [:below] }
}
