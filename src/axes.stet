// The plot's two axes, and how their ticks are thinned.
import ./font { Font, Measured }
import ./geometry { Rect }
import ./numbers { Amount }

// A range of values. It always includes zero, so that no size exaggerates a difference.
pub type ValueRange { low: Int, high: Int }
  claim @low <= 0 <= @high and @low < @high

pub fn ValueRange.new(values: [Amount]) -> ValueRange {
  low = min(values.min() else 0, 0)
  high = max(values.max() else 0, 0)
  ValueRange { low, high: if low == high { numbers.one } else { high } }
}

// How far a value is from the low end of an axis of this length.
pub fn ValueRange.offset(self, value: Int, length: Int) -> Int {
  (value - @low).mul_div(length, @high - @low, :half_up) else panic("the value is in the range")
}

// The multiples of a round step, of which there are two to seven.
pub fn ValueRange.ticks(self) -> List<Int> {
  var power = 1
  loop {
    for step in [power, 2 * power, 5 * power] {
      first = @low / step
      count = @high / step - first + 1
      if count <= 7 { return List.filled_by(count, at => (first + at) * step) }
    }

    power *= 10
  }
}

// Keeps every nth tick, counting from zero, so that they're `spacing` apart. One tick alone says
// nothing, so that gives none.
pub fn ValueRange.spaced_ticks(self, length: Int, spacing: Int) -> List<Int>? {
  ticks = @ticks()
  step = ticks[1] - ticks[0]
  for stride in 1..ticks.size {
    if @offset(@low + stride * step, length) <= spacing { continue }
    kept = ticks.filter(tick => tick % (stride * step) == 0)
    if kept.size >= 2 { return kept }
  }

  none
}

// Where the names stand, relative to their data. Unless they're below, the bars run sideways.
pub type NameSide = below | left | above
pub type SidewaysNameSide = NameSide where it is not :below

// Each category has an equal band of the field's width. Its data and its name are centered here.
// Bands count from the left, so in a ranking they aren't positions in the chart's categories.
pub fn band_center(band: Int, count: Int, field: Rect) -> Int {
  field.left + (2 * band + 1) * field.width() / (2 * count)
}

// A category's name, broken into lines. It's never moved aside to fit, since it would then stand
// under another category's data.
pub data Name { band: Int, center: Int, width: Int, lines: List<Text> }

pub fn Name.left(self) -> Int { @center - @width / 2 }
fn Name.right(self) -> Int { @left() + @width }

// The room for names below a field. It runs past both of the field's ends, to `left` and `right`.
pub data Strip {
  texts: [Measured],  // The name for each band.
  font: Font,
  field: Rect,
  left: Int,
  right: Int,
  max_lines: Int,
}

// The least space between two names.
fn Strip.gap(self) -> Int { @font.size / 2 }

fn Strip.center(self, band: Int) -> Int { band_center(band, @texts.size, @field) }

fn Strip.wrapped(self, band: Int, max_width: Int) -> Name? {
  lines = try @font.wrap_measured(@texts[band], max_width, @max_lines)
  width = try lines.map(line => @font.width(line)).max()
  Name { band, center: @center(band), width, lines }
}

// The widest name that can be centered on a band. An odd pixel goes to the right.
fn Strip.room_at(self, band: Int) -> Int {
  center = @center(band)
  min(2 * (center - @left) + 1, 2 * (@right - center))
}

// Returns none if the name can't be centered inside the strip.
fn Strip.in_place(self, band: Int) -> Name? { @wrapped(band, @room_at(band)) }

// Names every nth band, apart from one at either end that can't be centered. Returns none if
// they would touch.
fn Strip.every_nth(self, anchor: Int, stride: Int) -> List<Name>? {
  share = @field.width() * stride / @texts.size - @gap()
  var names = List<Name>()
  for count in 0..(@texts.size - anchor % stride).ceil_div(stride) {
    band = anchor % stride + count * stride
    var name = try @wrapped(band, share)
    if name.width > @room_at(band) { name = @in_place(band) else continue }
    names.push(name)
  }

  names
}

fn Strip.least_width(self, band: Int) -> Int { @font.least_width(@texts[band], @max_lines) }

fn Strip.can_center(self, band: Int) -> Bool { @least_width(band) <= @room_at(band) }

// Of all the names that can be centered, however they're broken, the one that ends furthest left.
fn Strip.earliest_name(self) -> Name? {
  var earliest: Name? = none, before = self
  for band in 0..@texts.size {
    if @center(band) > before.right { break }
    if not before.can_center(band) { continue }
    name = @wrapped(band, @least_width(band)) else panic("its least width is enough")
    before.right = name.right() - 1
    earliest = name
  }

  earliest
}

// Finds two names that can stand side by side, if any can. It may look at every band, for each
// layout that's tried, so it only wraps those that it knows will fit.
fn Strip.any_two(self) -> List<Name>? {
  earliest = try @earliest_name()
  after = Strip { ..self, left: earliest.right() + @gap() }
  for band in reverse earliest.band + 1..@texts.size {
    if not after.can_center(band) { continue }
    last = after.in_place(band) else panic("its least width is enough")

    // The first may now have room for fewer lines.
    before = Strip { ..self, right: last.left() - @gap() }
    return [before.in_place(earliest.band) else panic("it fitted in less room"), last]
  }

  none
}

// Names all the bands. If it `may_thin`, it settles for two or more that are evenly spaced
// from `anchor`, and failing that, for any two.
pub fn Strip.names(self, anchor: Int, may_thin: Bool) -> List<Name>? {
  // A lone name has no neighbor to share the strip with.
  if @texts.size == 1 { return [try @in_place(0)] }

  fewest = if may_thin { 2 } else { @texts.size }
  widest_stride = if may_thin { max(anchor, @texts.size - 1 - anchor) } else { 1 }
  var stride = 1
  loop {
    if @every_nth(anchor, stride) is some(names) and names.size >= fewest { return names }
    if stride >= widest_stride {
      return if may_thin { @any_two() } else { none }
    }

    stride = min(stride + 1 + stride / 12, widest_stride)
  }
}
