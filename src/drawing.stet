// A picture as boxes and labels, which every file format draws in the same places. Distances are
// in pixels from the top left.
import ./scale { Color }

pub data Rectangle { x: Int, y: Int, width: Int, height: Int, color: Color }

// Which part of a label is at its x.
pub type Anchor = start | middle | end

// Text is measured in dots, and a size says how many pixels a dot is across.
pub table TextSize | dot: Int {
  normal           | 2
  large            | 3
}

// y is halfway up the capitals.
pub data Label {
  x: Int,
  y: Int,
  text: Text,
  anchor: Anchor = :start,
  color: Color = scale.black,
  size: TextSize = :normal,
  is_turned: Bool = false,  // a quarter turn about x and y, so that it reads upward
}

// The background is white, and the labels go over the rectangles.
pub data Drawing {
  width: Int,
  height: Int,
  rectangles: List<Rectangle> = [],
  labels: List<Label> = [],
}

pub const dots_per_character = 6

// The room that ASCII text needs.
pub fn text_width(text: Str, size: TextSize = :normal) -> Int {
  text.size * dots_per_character * size.dot
}

// Where a part of a label is in the picture. `along` counts from the start of its text, and `down`
// from halfway up its capitals, both as if it weren't turned.
pub fn Label.part(self, along: Int, down: Int, width: Int, height: Int) -> Rectangle {
  start = along - match @anchor {
    :start => 0
    :middle => text_width(@text, @size) / 2
    :end => text_width(@text, @size)
  }

  if @is_turned {
    Rectangle { x: @x + down, y: @y - start - width, width: height, height: width, color: @color }
  } else {
    Rectangle { x: @x + start, y: @y + down, width, height, color: @color }
  }
}

// The area that holds all of a label's ink.
pub fn Label.room(self) -> Rectangle {
  @part(0, -4 * @size.dot, text_width(@text, @size), 10 * @size.dot)
}
