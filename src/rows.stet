// How sideways bars share the height of a plot. Each category has an equal band, for its name and
// for a bar of each series.
import ./typography { Typography }

pub type Rows {
  pub readonly top: Int,
  pub readonly bottom: Int,
  pub readonly max_lines: Int,  // How many lines a name may take.
  pub readonly thickness: Int,  // Every bar has the same.
  count: Int,
  pitch: Int,         // How far apart the bars of one band start.
  group_height: Int,  // From the top of a band's first bar to the bottom of its last.
  lead: Int,          // How far down its band the first bar starts.
}

// What the rows have to hold.
pub data Load { categories: Int, series: Int, max_lines: Int }

// Returns none if the names don't fit, or a bar would be under 2 px thick.
pub fn fit(load: Load, top: Int, bottom: Int, typography: Typography) -> Rows? {
  band = (bottom - top) / load.categories
  name_height = load.max_lines * typography.small.line_height()
  pitch = band * 4 / 5 / load.series
  thickness = pitch - pitch / 10
  if band < name_height or thickness < 2 { return none }

  group_height = (load.series - 1) * pitch + thickness
  lead = (band - group_height) / 2
  Rows {
    top,
    bottom,
    max_lines: load.max_lines,
    thickness,
    count: load.categories,
    pitch,
    group_height,
    lead,
  }
}

// `slot` counts the bars of a band from its top.
pub fn Rows.bar_top(self, band: Int, slot: Int) -> Int {
  @top + band * (@bottom - @top) / @count + @lead + slot * @pitch
}

// Where a band's name starts, if it's this high.
pub fn Rows.name_top(self, band: Int, height: Int) -> Int {
  @bar_top(band, 0) + (@group_height - height).ceil_div(2)
}
