import ./font { Font }
import ./geometry { Point }

test "text is escaped, and held to its measured width" {
  label = Label { role: :source, text: "A&B <i>", font: Font { size: 10 }, color: palette.ink }
  file = document("</title>", 80, 40, Drawing { labels: [label] })
  expect file.contains(`width="80" height="40" viewBox="0 0 80 40"`)
  expect file.contains("<title>&lt;/title&gt;</title>")
  expect file.contains(
    `<text x="0" y="9" font-size="10" font-weight="400" fill="#181e2a" textLength="37"`
  )
  expect file.contains(">A&amp;B &lt;i&gt;</text>")
}

test "each shape is written where it is" {
  var drawing = Drawing {}
  drawing.paint(:guide, :block(Rect.at(1, 2, 3, 4)), palette.ink)
  drawing.paint(:guide, :dot(Point { x: 5, y: 6 }, 2), palette.ink)
  drawing.paint(:guide, :line([Point { x: 1, y: 2 }, Point { x: 7, y: 8 }], 2, false), palette.ink)
  file = document("", 10, 10, drawing)
  expect file.contains(`<rect x="1" y="2" width="3" height="4" fill="#181e2a"/>`)
  expect file.contains(`<circle cx="5" cy="6" r="2" fill="#181e2a"/>`)
  expect file.contains(`<polyline points="1,2 7,8" fill="none" stroke="#181e2a" stroke-width="2"`)
}
