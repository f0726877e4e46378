// The room that's left in an ad. Blocks are placed from its edges inward, and each one narrows or
// moves aside where a logo is in its way.
import ./blocks { Block }
import ./chart { AdSize }
import ./drawing { Drawing }
import ./geometry { Rect }

pub type Space { clearings: List<Rect> }
pub type Edge = top | bottom | left | right
pub data NoRoom {}

// All of the ad but a margin, which is also kept around each reserved area.
pub fn Space.new(size: AdSize, margin: Int) -> Space {
  obstacles = size.reserved.map(area => area.grown(margin / 2 + 2))
  Space { clearings: geometry.clearings(size.bounds().grown(-margin), obstacles, size.min_text) }
}

pub fn Space.largest(self) -> Rect { @clearings.max_by(room => room.area()) else fail NoRoom {} }

pub fn Space.extent(self) -> Rect { geometry.enclosing(@clearings) else fail NoRoom {} }

pub fn Space.holds(self, block: Block) -> Bool {
  @clearings.any(room => block.width <= room.width() and block.height <= room.height())
}

fn Space.inside(self, area: Rect) -> Space {
  Space { clearings: @clearings.filter_map(room => room.intersection(area)) }
}

// Splits it into a left and a right column.
pub fn Space.split(self, left_percent: Int, gap: Int) -> (Space, Space) {
  extent = @extent()
  x = extent.left + extent.width() * left_percent / 100
  (@inside(Rect { ..extent, right: x }), @inside(Rect { ..extent, left: x + gap }))
}

// Where a block goes if it's pushed against this edge of a room.
fn Edge.spot(self, room: Rect, block: Block) -> Rect {
  match self {
    :top => Rect.at(room.left, room.top, block.width, block.height)
    :bottom | :left => Rect.at(room.left, room.bottom - block.height, block.width, block.height)
    :right => Rect.at(room.right - block.width, room.top, block.width, block.height)
  }
}

// What's left of an area once the strip from this edge to the far side of `used` is gone.
fn Edge.rest(self, area: Rect, used: Rect) -> Rect {
  match self {
    :top => Rect { ..area, top: used.bottom }
    :bottom => Rect { ..area, bottom: used.top }
    :left => Rect { ..area, left: used.right }
    :right => Rect { ..area, right: used.left }
  }
}

// Draws a block at an edge, wherever it leaves the most room. `make` builds it for a given width.
pub fn Space.place(
  edit self,
  edit drawing: Drawing,
  edge: Edge,
  gap: Int,
  make: fn(Int) -> Block?,
) {
  extent = @extent()
  var options = List<(Block, Rect)>()
  for room in @clearings {
    block = make(room.width()) else continue
    spot = edge.spot(room, block)
    if room.contains(spot) { options.push((block, spot)) }
  }

  (chosen, used) = options.max_by(((_, spot)) => (edge.rest(extent, spot).area(), -spot.left))
    else fail NoRoom {}

  drawing.add(chosen.drawing, used.left, used.top)
  self = @inside(edge.rest(extent, used.grown(gap)))
}

// Draws a block halfway down the largest room that it fits in, and returns where that is.
pub fn Space.center(self, edit drawing: Drawing, make: fn(Int) -> Block?) -> Rect {
  for room in @clearings.sorted_by(each => -each.area()) {
    block = make(room.width()) else continue
    spot =
      Rect.at(room.left, room.top + (room.height() - block.height) / 2, block.width, block.height)
    if room.contains(spot) {
      drawing.add(block.drawing, spot.left, spot.top)
      return spot
    }
  }

  fail NoRoom {}
}
