// How sideways bars share the height of a plot. Each category has an equal band, for its name and
// for a bar of each series.
import ./axes { SidewaysNameSide }
import ./typography { Typography }

// How far a name stands above its bars, so that no descender touches them.
const clearance = 1

pub type Rows {
  pub readonly top: Int,
  pub readonly bottom: Int,
  pub readonly load: Load,
  pub readonly thickness: Int,  // Every bar has the same.
  pitch: Int,                   // How far apart the bars of one band start.
  group_height: Int,            // From the top of a band's first bar to the bottom of its last.
  lead: Int,                    // How far down its band the first bar starts.
}

// What the rows have to hold. Each has room for a name of `max_lines`, so that they're evenly
// spaced.
pub data Load { categories: Int, series: Int, max_lines: Int, name_side: SidewaysNameSide }

// Returns none if the names don't fit, or a bar would be under 2 px thick.
pub fn fit(load: Load, top: Int, bottom: Int, typography: Typography) -> Rows? {
  band = (bottom - top) / load.categories
  name_height = load.max_lines * typography.small.line_height()
    + if load.name_side is :above { clearance } else { 0 }

  // This parts a name above from the bars before its own.
  parting = max(band / 5, typography.gap() / 3 + 2)
  bars_height = if load.name_side is :above { band - parting - name_height } else { band * 4 / 5 }
  pitch = bars_height / load.series
  thickness = pitch - pitch / 10
  if band < name_height or thickness < 2 { return none }

  // Any less would look like a line under the name.
  if bars_height < typography.small.size / 2 { return none }

  group_height = (load.series - 1) * pitch + thickness
  lead = if load.name_side is :above {
    parting / 2 + name_height
  } else {
    (band - group_height) / 2
  }

  Rows { top, bottom, load, thickness, pitch, group_height, lead }
}

// `slot` counts the bars of a band from its top.
pub fn Rows.bar_top(self, band: Int, slot: Int) -> Int {
  @top + band * (@bottom - @top) / @load.categories + @lead + slot * @pitch
}

// Where a band's name starts, if it's this high.
pub fn Rows.name_top(self, band: Int, height: Int) -> Int {
  @bar_top(band, 0)
    + if @load.name_side is :above {
      -height - clearance
    } else {
      (@group_height - height).ceil_div(2)
    }
}

// How much of the height goes to names, and not to data.
pub fn Rows.names_height(self) -> Int {
  if @load.name_side is :above { @load.categories * @lead } else { 0 }
}

test "a bar under its name is at least half as thick as the text is high" {
  load = Load { categories: 1, series: 1, max_lines: 1, name_side: :above }
  expect fit(load, 0, 22, Typography(10, 100, 10))?.thickness == 5
  expect fit(load, 0, 21, Typography(10, 100, 10)) is none
}

test "rows fit with bars of 2 px, but not 1 px" {
  load = Load { categories: 1, series: 8, max_lines: 1, name_side: :left }
  expect fit(load, 0, 20, Typography(10, 100, 10))?.thickness == 2
  expect fit(load, 0, 19, Typography(10, 100, 10)) is none
}

// Text of 5 px has descenders that just leave their line.
test "a name above doesn't touch its bars" {
  load = Load { categories: 2, series: 1, max_lines: 1, name_side: :above }
  rows = fit(load, 0, 30, Typography(5, 100, 5)) else panic("it fits")
  expect rows.name_top(1, 6) + 6 < rows.bar_top(1, 0)
}
