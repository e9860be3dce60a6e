// Writes a drawing as SVG.
import io
import markup
import ./drawing { Drawing, Label, Rectangle }

// At this size, a sans-serif digit fits in the room that the drawing gives a character.
const font_dots = 9

pub fn write(picture: Drawing, add: fn([u8]) fails io.Error) {
  // A dot of normal text is two pixels, which is larger than a screen needs when it draws a font.
  add("""
    <svg xmlns="http://www.w3.org/2000/svg" viewBox="0 0 {picture.width} {picture.height}" width="{picture.width * 2 / 3}" height="{picture.height * 2 / 3}" font-family="Helvetica, Arial, sans-serif">
    <rect width="100%" height="100%" fill="white"/>
    <g shape-rendering="crispEdges">

    """)
  for area in picture.rectangles { add("{rectangle(area).xml()}\n") }
  add("</g>\n")
  for label in picture.labels { add("{text(label).xml()}\n") }
  add("</svg>\n")
}

fn rectangle(area: Rectangle) -> Html {
  """
    <rect x="{area.x}" y="{area.y}" width="{area.width}" height="{area.height}" fill="{area.color.hex()}"/>
    """
}

fn text(label: Label) -> Html {
  baseline = label.y + 3 * label.size.dot
  size = font_dots * label.size.dot
  level: Html = """
    <text x="{label.x}" y="{baseline}" font-size="{size}" text-anchor="{label.anchor.name}" fill="{label.color.hex()}">{label.text}</text>
    """
  if label.is_turned { "<g transform='rotate(-90 {label.x} {label.y})'>{level}</g>" } else { level }
}
