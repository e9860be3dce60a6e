// Writes a drawing as a binary PPM.
import io
import ./drawing { Drawing, Label, Rectangle, dots_per_character }
import ./font

const bytes_per_pixel = 3

// The picture is painted this many rows at a time, since a long range's can take gigabytes.
const band_height = 128

// The picture's rows from `top` up to `bottom`.
type Band { width: Int, top: Int, bottom: Int, pixels: List<u8> }

fn Band.white(width: Int, top: Int, bottom: Int) -> Band {
  Band {
    width,
    top,
    bottom,
    pixels: List.filled(width * (bottom - top) * bytes_per_pixel, u8(255)),
  }
}

fn Band.fill(edit self, area: Rectangle) {
  require 0 <= area.x and area.x + area.width <= @width

  for y in max(area.y, @top)..min(area.y + area.height, @bottom) {
    for x in area.x..area.x + area.width {
      at = ((y - @top) * @width + x) * bytes_per_pixel
      @pixels[at] = area.color.red
      @pixels[at + 1] = area.color.green
      @pixels[at + 2] = area.color.blue
    }
  }
}

fn Band.letter(edit self, label: Label) {
  room = label.room()
  if room.y >= @bottom or room.y + room.height <= @top { return }

  dot = label.size.dot
  top = -(font.capital_height * dot / 2)
  for index, character in label.text.bytes {
    for (column, row) in font.glyph(character) {
      @fill(label.part((index * dots_per_character + column) * dot, top + row * dot, dot, dot))
    }
  }
}

pub fn write(picture: Drawing, add: fn([u8]) fails io.Error) {
  add("P6\n{picture.width} {picture.height}\n255\n")
  for top in 0..picture.height by band_height {
    var band = Band.white(picture.width, top, min(top + band_height, picture.height))
    for area in picture.rectangles { band.fill(area) }
    for label in picture.labels { band.letter(label) }
    add(band.pixels)
  }
}
