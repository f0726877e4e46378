// Points and rectangles in whole pixels, with y growing downward.

pub data Point { x: Int, y: Int }

pub fn Point.moved(self, x: Int, y: Int) -> Point { Point { x: @x + x, y: @y + y } }

// It covers the pixels from `left` and `top` up to, but not including, `right` and `bottom`.
pub data Rect { left: Int, top: Int, right: Int, bottom: Int }

pub fn Rect.at(x: Int, y: Int, width: Int, height: Int) -> Rect {
  Rect { left: x, top: y, right: x + width, bottom: y + height }
}

pub fn Rect.around(center: Point, radius: Int) -> Rect {
  Rect.at(center.x, center.y, 0, 0).grown(radius)
}

pub fn Rect.width(self) -> Int { @right - @left }
pub fn Rect.height(self) -> Int { @bottom - @top }
pub fn Rect.area(self) -> Int { @width() * @height() }

pub fn Rect.grown(self, margin: Int) -> Rect {
  Rect {
    left: @left - margin,
    top: @top - margin,
    right: @right + margin,
    bottom: @bottom + margin,
  }
}

pub spec fn Rect.covers(self, x: Int, y: Int) -> Bool {
  @left <= x < @right and @top <= y < @bottom
}

pub fn Rect.overlaps(self, other: Rect) -> Bool {
  claim result or every x: Int, y: Int { not (@covers(x, y) and other.covers(x, y)) }

  @left < other.right and other.left < @right and @top < other.bottom and other.top < @bottom
}

pub fn Rect.contains(self, inner: Rect) -> Bool {
  claim if result {
    every x: Int, y: Int { @covers(x, y) or not inner.covers(x, y) }
  }

  @left <= inner.left and inner.right <= @right and @top <= inner.top and inner.bottom <= @bottom
}

pub fn Rect.intersection(self, other: Rect) -> Rect? {
  common = Rect {
    left: max(@left, other.left),
    top: max(@top, other.top),
    right: min(@right, other.right),
    bottom: min(@bottom, other.bottom),
  }

  if common.left < common.right and common.top < common.bottom { common } else { none }
}

// The smallest rectangle that contains both.
pub fn Rect.union(self, other: Rect) -> Rect {
  Rect {
    left: min(@left, other.left),
    top: min(@top, other.top),
    right: max(@right, other.right),
    bottom: max(@bottom, other.bottom),
  }
}

// The smallest rectangle that contains them all.
pub fn enclosing(rects: [Rect]) -> Rect? {
  var whole = try rects.first()
  for rect in rects { whole = whole.union(rect) }
  whole
}

// The parts to the left of, to the right of, above and below an obstacle. Some may be empty.
fn Rect.sides_of(self, obstacle: Rect) -> [Rect; 4] {
  [
    Rect { ..self, right: obstacle.left },
    Rect { ..self, left: obstacle.right },
    Rect { ..self, bottom: obstacle.top },
    Rect { ..self, top: obstacle.bottom },
  ]
}

// Finds the rectangles of `area` that avoid every obstacle and can't be made larger. They may
// overlap each other. Those that are narrower or lower than `min_side` are left out.
pub fn clearings(area: Rect, obstacles: [Rect], min_side: Int) -> List<Rect> {
  require min_side > 0

  var found = [area].filter(rect => min(rect.width(), rect.height()) >= min_side)
  for obstacle in obstacles {
    var parts = List<Rect>()
    for rect in found {
      if rect.overlaps(obstacle) { parts.extend(rect.sides_of(obstacle)) }
    }

    found.retain(rect => not rect.overlaps(obstacle))
    parts.retain(part => min(part.width(), part.height()) >= min_side)

    // With the largest first, a part that's inside another always comes after it.
    for part in parts.sorted_by(part => -part.area()) {
      if not found.any(rect => rect.contains(part)) { found.push(part) }
    }
  }

  found
}
