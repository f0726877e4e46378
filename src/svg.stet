// Writes drawings as SVG.
import colors { Color }
import markup
import ./drawing { Drawing, Label, Mark }
import ./geometry { Rect }
import ./palette
import ./preflight { Ad }

// Drawing programs don't all read the #rrggbbaa that a Color prints.
fn hex(color: Color) -> Text { Int(color.rgba >> 8).hex(6) }

fn rect_element(rect: Rect, color: Color) -> Html {
  """
    <rect x="{rect.left}" y="{rect.top}" width="{rect.width()}" height="{rect.height()}" fill="#{hex(color)}"/>\n
    """
}

fn mark_element(mark: Mark) -> Html {
  match mark.shape {
    :block(rect) => rect_element(rect, mark.color)
    :dot(center, radius) => """
      <circle cx="{center.x}" cy="{center.y}" r="{radius}" fill="#{hex(mark.color)}"/>\n
      """
    :line(points, thickness, is_dashed) => {
      path = points.map(point => "{point.x},{point.y}").join(" ")
      dashes = if is_dashed { "{thickness} {3 * thickness}" } else { "none" }
      """
        <polyline points="{path}" fill="none" stroke="#{hex(mark.color)}" stroke-width="{thickness}" stroke-dasharray="{dashes}"/>\n
        """
    }
  }
}

// textLength holds the line to the width that was checked, even if the viewer has another font.
fn label_element(label: Label) -> Html {
  font = label.font
  weight = if font.is_bold { 700 } else { 400 }
  (x, y, width) = (label.at.x, label.at.y + font.ascent(), font.width(label.text))
  match label.direction {
    :left_to_right => """
      <text x="{x}" y="{y}" font-size="{font.size}" font-weight="{weight}" fill="#{hex(label.color)}" textLength="{width}" lengthAdjust="spacingAndGlyphs">{label.text}</text>\n
      """
    // Such a line ends at its left, so that's what stays at x.
    :right_to_left => """
      <text x="{x}" y="{y}" font-size="{font.size}" font-weight="{weight}" fill="#{hex(label.color)}" textLength="{width}" lengthAdjust="spacingAndGlyphs" direction="rtl" unicode-bidi="embed" text-anchor="end">{label.text}</text>\n
      """
  }
}

fn elements(drawing: Drawing) -> Html {
  marks = drawing.marks.map(mark => mark_element(mark))
  labels = drawing.labels.map(label => label_element(label))
  "{marks}{labels}"
}

// An ad, scaled into a place on the contact sheet.
pub data Inset { ad: Ad, place: Rect }

fn inset_element(inset: Inset) -> Html {
  Inset { ad, place } = inset
  """
    <svg x="{place.left}" y="{place.top}" width="{place.width()}" height="{place.height()}" viewBox="0 0 {ad.size.width} {ad.size.height}">
    {elements(ad.drawing)}</svg>\n
    """
}

fn document(title: Str, width: Int, height: Int, drawing: Drawing, insets: [Inset] = []) -> Text {
  background = rect_element(Rect.at(0, 0, width, height), palette.paper)
  previews = insets.map(inset => inset_element(inset))
  picture: Html = """
    <svg xmlns="http://www.w3.org/2000/svg" width="{width}" height="{height}" viewBox="0 0 {width} {height}"
      font-family="Arial, Helvetica, 'Liberation Sans', sans-serif" style="font-kerning: none"
      text-rendering="geometricPrecision" stroke-linecap="round" stroke-linejoin="round">
    <title>{title}</title>
    {background}{previews}{elements(drawing)}</svg>\n
    """

  picture.xml()
}

pub fn ad_file(title: Str, ad: Ad) -> Text {
  document(title, ad.size.width, ad.size.height, ad.drawing)
}

pub fn sheet_file(width: Int, height: Int, insets: [Inset], captions: Drawing) -> Text {
  document("Contact sheet", width, height, captions, insets)
}
