// A picture as boxes and labels, which every file format draws in the same places. Distances are
// in pixels from the top left.
import ./scale { Color }

pub data Rectangle { x: Int, y: Int, width: Int, height: Int, color: Color }

// Which part of a label is at its x.
pub type Anchor = start | middle | end

// Text is measured in dots, and a size says how many pixels a dot is across.
pub table TextSize | dot: Int {
  normal           | 2
  large            | 3
}

// y is halfway up the capitals.
pub data Label {
  x: Int,
  y: Int,
  text: Text,
  anchor: Anchor = :start,
  color: Color = scale.black,
  size: TextSize = :normal,
}

// The background is white, and the labels go over the rectangles.
pub data Drawing {
  width: Int,
  height: Int,
  rectangles: List<Rectangle> = [],
  labels: List<Label> = [],
}

pub const dots_per_character = 6

// The room that ASCII text needs.
pub fn text_width(text: Str, size: TextSize = :normal) -> Int {
  text.size * dots_per_character * size.dot
}

// The x at which a label's room starts.
pub fn Label.left(self) -> Int {
  width = text_width(@text, @size)
  match @anchor {
    :start => @x
    :middle => @x - width / 2
    :end => @x - width
  }
}
