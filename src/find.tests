// Helpers that find things in a drawing or in an SVG file, as a reader would.
import ./drawing { Drawing, Label, Role }
import ./geometry { Point, Rect }

// The first line of the text in this role.
pub fn label(drawing: Drawing, role: Role) -> Label {
  drawing.labels.first_where(each => each.role == role) else panic("no such text")
}

// Every line of every category's name.
pub fn names(drawing: Drawing) -> List<Label> {
  drawing.labels.filter(each => each.role is :category_tick(_))
}

// The same lines, as in "Yorkshire and the|Humber|London".
pub fn joined_names(drawing: Drawing) -> Text { names(drawing).map(name => name.text).join("|") }

// The points of a key value's pointer. Only pointers are dashed.
pub fn pointer(drawing: Drawing, side: Int) -> List<Point> {
  paths =
    drawing.marks.filter_map(mark => if mark.shape is :line(path, _, true) { path } else { none })
  paths[side]
}

// The box around a key value and its caption.
pub fn figure(drawing: Drawing, side: Int) -> Rect {
  lines =
    drawing.labels.filter(each => each.role == :key_value(side) or each.role == :key_caption(side))
  geometry.enclosing(lines.map(line => line.bounds())) else panic("no figure")
}

pub fn text_lines(svg: Str) -> List<Text> {
  svg.lines().filter_map(line => Text(try (try line.strip_suffix("</text>")).cut('>').1))
}
