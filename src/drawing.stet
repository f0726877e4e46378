// A picture as data. Each piece says what it stands for, so that a finished picture can be checked
// against the rules, and compared with the chart to see what's missing.
import colors { Color }
import unicode
import ./direction { Direction }
import ./font { Font }
import ./geometry { Point, Rect }

// The numbers are positions in the chart's notes, keys or categories.
pub type Role =
  | headline
  | source
  | note(Int)
  | key_value(Int)
  | key_caption(Int)
  | legend
  | value_tick
  | category_tick(Int)
  | sheet_text  // The contact sheet's own words, which are never in an ad.

// Only such text may have a word, such as a web address, that takes several lines.
pub fn Role.is_small_print(self) -> Bool { self is :source | :note(_) }

// A number's label runs from the left, whatever its unit is.
pub fn Role.direction_of(self, text: Str) -> Direction {
  if self is :key_value(_) | :value_tick { :left_to_right } else { direction.of(text) }
}

// One line of text, whose top left corner is `at`. It runs the way of its whole text, which the
// line alone may not show.
pub data Label {
  role: Role,
  text: Text,
  font: Font,
  color: Color,
  at: Point = Point { x: 0, y: 0 },
  direction: Direction = :left_to_right,
}

// Labels for the lines that `text` was broken into, flush left from `top` down. All text but a
// tick's number is set here, so that every line gets its direction in the same way.
pub fn line_labels(
  role: Role,
  text: Str,
  lines: [Text],
  font: Font,
  color: Color,
  top: Int = 0,
) -> List<Label> {
  whole_direction = role.direction_of(text)
  List.filled_by(lines.size, row => Label {
    role,
    text: lines[row],
    font,
    color,
    at: Point { x: 0, y: top + row * font.line_height() },
    direction: whole_direction,
  })
}

// The numbers are positions in the chart's series or keys. A guide isn't data.
pub type Subject = series(Int) | key(Int) | guide

pub type Shape =
  | block(Rect)
  | dot(center: Point, radius: Int)
  | line(points: List<Point>, thickness: Int, is_dashed: Bool)

// A plot's bar also has its position in the chart's categories.
pub data Mark { subject: Subject, shape: Shape, color: Color, category: Int? = none }

// Marks are painted in order, and the labels over them.
pub data Drawing { marks: List<Mark> = [], labels: List<Label> = [] }

pub fn Label.bounds(self) -> Rect {
  Rect.at(@at.x, @at.y, @font.width(@text), @font.line_height())
}

pub fn Mark.bounds(self) -> Rect {
  match @shape {
    :block(rect) => rect
    :dot(center, radius) => Rect.around(center, radius)
    :line(points, thickness, _) => {
      geometry.enclosing(points.map(point => Rect.around(point, thickness.ceil_div(2))))
        else panic("a line has points")
    }
  }
}

fn Shape.moved(self, x: Int, y: Int) -> Shape {
  match self {
    :block(rect) => :block(Rect.at(rect.left + x, rect.top + y, rect.width(), rect.height()))
    :dot(center, radius) => :dot(center.moved(x, y), radius)
    :line(points, thickness, is_dashed) => {
      :line(points.map(point => point.moved(x, y)), thickness, is_dashed)
    }
  }
}

pub fn Drawing.paint(edit self, subject: Subject, take shape: Shape, color: Color) {
  @marks.push(Mark { subject, shape, color })
}

// Adds another drawing, with its origin at x and y.
pub fn Drawing.add(edit self, other: Drawing, x: Int, y: Int) {
  for mark in other.marks { @marks.push(Mark { ..mark, shape: mark.shape.moved(x, y) }) }
  for label in other.labels { @labels.push(Label { ..label, at: label.at.moved(x, y) }) }
}

pub fn Drawing.has(self, role: Role) -> Bool { @labels.any(label => label.role == role) }

pub fn Drawing.texts(self, role: Role) -> List<Text> {
  @labels.filter(label => label.role == role).map(label => label.text)
}

// Whether the lines in this role are exactly the text, in reading order, wherever they were broken.
pub fn Drawing.says(self, role: Role, text: Str) -> Bool {
  spells(@texts(role), text, may_split_words: role.is_small_print())
    and @labels.all(label => label.role != role or label.direction == role.direction_of(text))
}

// Reads lines as a person does, taking each break for a space. This checks `Font.wrap`, so it
// shares no code with that.
fn spells(lines: [Text], text: Str, may_split_words: Bool = false) -> Bool {
  var rest = text
  for at, line in lines {
    if at > 0 and not runs_on(lines[at - 1], rest, may_split_words) {
      rest = rest.strip_prefix(" ") else return false
    }

    rest = rest.strip_prefix(line) else return false
  }

  rest.is_empty()
}

// Chinese and Japanese run on from one line to the next with no space, and so does a split word.
fn runs_on(line: Str, rest: Str, may_split_words: Bool) -> Bool {
  last = unicode.nfc(line).char_list().last() else return false
  (next, _) = rest.decode_char(0) else return false
  if last is '/' | '-' { return may_split_words and next != ' ' and next != '/' }

  unicode.char_width(last) == 2
    and unicode.char_width(next) == 2
    and unicode.script(next) is not :hangul
}
