import ./font { Font }
import ./geometry { Point }
import ./palette
import ./samples

fn place_words(edit space: Space, edge: Edge, text: Str) -> List<Point> {
  var drawing = Drawing {}
  space.place(
    edit drawing,
    edge,
    2,
    width => blocks.paragraph(:headline, text, Font { size: 10 }, palette.ink, width),
  )
  drawing.labels.map(label => label.at)
}

test "text moves aside for a logo, and has the whole width once it's past" {
  var space = samples.usual_space(samples.size(100, 60, [Rect.at(0, 0, 40, 14)]))
  expect place_words(edit space, :top, "one two") == [Point { x: 43, y: 3 }]
  expect place_words(edit space, :top, "one two three four") == [Point { x: 3, y: 17 }]
  expect place_words(edit space, :bottom, "five") == [Point { x: 3, y: 45 }]
  expect space.largest() == Rect { left: 3, top: 31, right: 97, bottom: 43 }
  expect place_words(edit space, :top, "one two three four five six") fails NoRoom {}
}

test "an ad that's all logo has no room" {
  expect samples.usual_space(samples.size(100, 60, [Rect.at(0, 0, 100, 60)]))
    .largest() fails NoRoom {}
}
