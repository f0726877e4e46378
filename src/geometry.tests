type Small = Int where 0 <= it <= 12
data Patch { x: Small, y: Small, width: Small, height: Small }

fn Patch.rect(self) -> Rect { Rect.at(@x, @y, @width + 1, @height + 1) }

test "rectangles that only touch don't overlap" {
  expect not Rect.at(0, 0, 5, 5).overlaps(Rect.at(5, 0, 5, 5))
  expect Rect.at(0, 0, 5, 5).overlaps(Rect.at(4, 4, 5, 5))
}

test "a logo in a corner leaves the room beside it and the room below it" {
  expect clearings(Rect.at(0, 0, 100, 50), [Rect.at(70, 0, 30, 20)], 1)
    == [Rect.at(0, 0, 70, 50), Rect.at(0, 20, 100, 30)]
}

test "a patch is free exactly when a clearing contains it" (logos: List<Patch>, patch: Patch) {
  area = Rect.at(1, 1, 20, 20)
  obstacles = logos.map(logo => logo.rect())
  is_free = area.contains(patch.rect()) and not obstacles.any(logo => logo.overlaps(patch.rect()))
  expect clearings(area, obstacles, 1).any(room => room.contains(patch.rect())) == is_free
}
