// A dot font for PPM, with just the characters that a heatmap uses.

const glyph_width = 5

// The rows below a capital are for tails, as on p and y.
pub const capital_height = 7

// The glyphs of these characters, side by side, with a space between them.
data Sheet { characters: Str, art: Str }

const sheets = [
  Sheet {
    characters: "0123456789,.- ",
    art: """
      .###. ..#.. .###. .###. ...#. ##### ..##. ##### .###. .###. ..... ..... ..... .....
      #...# .##.. #...# #...# ..##. #.... .#... ....# #...# #...# ..... ..... ..... .....
      #...# ..#.. ....# ....# .#.#. ####. #.... ...#. #...# #...# ..... ..... ..... .....
      #...# ..#.. ...#. ..##. #..#. ....# ####. ..#.. .###. .#### ..... ..... .###. .....
      #...# ..#.. ..#.. ....# ##### ....# #...# .#... #...# ....# ..... ..... ..... .....
      #...# ..#.. .#... #...# ...#. #...# #...# .#... #...# ...#. .##.. .##.. ..... .....
      .###. .###. ##### .###. ...#. .###. .###. .#... .###. .##.. .##.. .##.. ..... .....
      ..... ..... ..... ..... ..... ..... ..... ..... ..... ..... ..#.. ..... ..... .....
      ..... ..... ..... ..... ..... ..... ..... ..... ..... ..... .#... ..... ..... .....
      """,
  },
  Sheet {
    characters: "adehilmnoprs",
    art: """
      ..... ....# ..... #.... ..#.. .##.. ..... ..... ..... ..... ..... .....
      ..... ....# ..... #.... ..... ..#.. ..... ..... ..... ..... ..... .....
      .###. .#### .###. ####. .##.. ..#.. ##.#. ####. .###. ####. #.##. .####
      ....# #...# #...# #...# ..#.. ..#.. #.#.# #...# #...# #...# ##..# #....
      .#### #...# ##### #...# ..#.. ..#.. #.#.# #...# #...# #...# #.... .###.
      #...# #...# #.... #...# ..#.. ..#.. #.#.# #...# #...# #...# #.... ....#
      .#### .#### .###. #...# .###. .###. #.#.# #...# .###. ####. #.... ####.
      ..... ..... ..... ..... ..... ..... ..... ..... ..... #.... ..... .....
      ..... ..... ..... ..... ..... ..... ..... ..... ..... #.... ..... .....
      """,
  },
  Sheet {
    characters: "tuvwyNRUVW",
    art: """
      .#... ..... ..... ..... ..... #...# ####. #...# #...# #...#
      .#... ..... ..... ..... ..... ##..# #...# #...# #...# #...#
      ####. #...# #...# #...# #...# ##..# #...# #...# #...# #...#
      .#... #...# #...# #...# #...# #.#.# ####. #...# #...# #.#.#
      .#... #...# #...# #.#.# #...# #..## #.#.. #...# .#.#. #.#.#
      .#..# #...# .#.#. #.#.# #...# #..## #..#. #...# .#.#. ##.##
      ..##. .#### ..#.. .#.#. .#### #...# #...# .###. ..#.. #...#
      ..... ..... ..... ..... ....# ..... ..... ..... ..... .....
      ..... ..... ..... ..... .###. ..... ..... ..... ..... .....
      """,
  },
]

// The column and row of each dot that's inked.
pub type Glyph = List<(Int, Int)>

const glyphs: Map<u8, Glyph> = read_sheets()

fn read_sheets() -> Map<u8, Glyph> {
  var found = Map<u8, Glyph>()
  for sheet in sheets {
    for index, character in sheet.characters.bytes {
      var dots = List<(Int, Int)>()
      for row, line in sheet.art.lines() {
        for column in 0..glyph_width {
          if line[index * (glyph_width + 1) + column] == '#' { dots.push((column, row)) }
        }
      }

      found[character] = dots
    }
  }

  found
}

pub fn glyph(character: u8) -> read Glyph {
  glyphs.get(character) else panic("the font has every character that a heatmap uses")
}
