import ./scale { Color }

fn written(picture: Drawing) -> List<u8> {
  var bytes = List<u8>()
  write(picture, piece => bytes.extend(piece))
  bytes
}

test "writes a header and then each pixel, with later rectangles on top" {
  rectangles = [
    Rectangle { x: 0, y: 1, width: 2, height: 1, color: Color { red: 1, green: 2, blue: 3 } },
    Rectangle { x: 1, y: 0, width: 1, height: 2, color: Color { red: 4, green: 5, blue: 6 } },
  ]
  expect written(Drawing { width: 2, height: 2, rectangles })
    == concat(["P6\n2 2\n255\n", [255, 255, 255, 4, 5, 6, 1, 2, 3, 4, 5, 6]])
}

// Shows these rows of a picture with a character for each normal dot.
fn dots(picture: Drawing, top: Int, rows: Int) -> List<Text> {
  pixels = written(picture).last_items(picture.width * picture.height * 3).map(byte => byte)
  List.filled_by(rows, row => {
    var line = ""
    for x in 0..picture.width by 2 {
      line.add(if pixels[((top + 2 * row) * picture.width + x) * 3] == 0 { "#" } else { "." })
    }

    line
  })
}

test "a label is whole even where it crosses from one band to the next" {
  y = each(7, band_height - 10, band_height, band_height + 6)
  picture = Drawing {
    width: 24,
    height: 200,
    labels: [Label { x: 24, y, text: "7,", anchor: :end }],
  }

  expect dots(picture, y - 7, 9) == [
    "#####.......",
    "....#.......",
    "...#........",
    "..#.........",
    ".#..........",
    ".#.....##...",
    ".#.....##...",
    "........#...",
    ".......#....",
  ]
}

test "a turned label reads upward" {
  label = Label { x: 7, y: band_height + 6, text: "7", is_turned: true }
  expect dots(Drawing { width: 20, height: 200, labels: [label] }, band_height - 4, 5) == [
    "##........",
    "#.#.......",
    "#..#......",
    "#...###...",
    "#.........",
  ]
}

test "no two characters of an amount look alike" {
  expect Set.of("0123456789,.".bytes.map(character => copy font.glyph(character))).size == 12
}

// Shows a line of text as the PPM has it, with a space for each dot that isn't inked.
fn lettered(text: Str) -> Text {
  picture = Drawing {
    width: drawing.text_width(text),
    height: 18,
    labels: [Label { x: 0, y: 7, text }],
  }

  dots(picture, 0, 9).map(line => "{line.replace(".", " ").trim_end()}").join("\n").trim_end()
}

// Read these by eye if the font changes, since nothing else can say that a 6 looks like a 6.
test "each digit and mark is drawn as itself" {
  expect lettered("0123456789,.-") == """
     ###    #    ###   ###     #  #####   ##  #####  ###   ###
    #   #  ##   #   # #   #   ##  #      #        # #   # #   #
    #   #   #       #     #  # #  ####  #        #  #   # #   #
    #   #   #      #    ##  #  #      # ####    #    ###   ####              ###
    #   #   #     #       # #####     # #   #  #    #   #     #
    #   #   #    #    #   #    #  #   # #   #  #    #   #    #   ##    ##
     ###   ###  #####  ###     #   ###   ###   #     ###   ##    ##    ##
                                                                  #
                                                                 #
    """
}

test "each letter of the captions is drawn as itself" {
  expect lettered("Unearned premium") == """
    #   #                                         #                                 #
    #   #                                         #
    #   # ####   ###   ###  # ##  ####   ###   ####       ####  # ##   ###  ## #   ##   #   # ## #
    #   # #   # #   #     # ##  # #   # #   # #   #       #   # ##  # #   # # # #   #   #   # # # #
    #   # #   # #####  #### #     #   # ##### #   #       #   # #     ##### # # #   #   #   # # # #
    #   # #   # #     #   # #     #   # #     #   #       #   # #     #     # # #   #   #   # # # #
     ###  #   #  ###   #### #     #   #  ###   ####       ####  #      ###  # # #  ###   #### # # #
                                                          #
                                                          #
    """

  expect lettered("Valuation month") == """
    #   #        ##                #      #                                        #    #
    #   #         #                #                                               #    #
    #   #  ###    #   #   #  ###  ####   ##    ###  ####        ## #   ###  ####  ####  ####
    #   #     #   #   #   #     #  #      #   #   # #   #       # # # #   # #   #  #    #   #
     # #   ####   #   #   #  ####  #      #   #   # #   #       # # # #   # #   #  #    #   #
     # #  #   #   #   #   # #   #  #  #   #   #   # #   #       # # # #   # #   #  #  # #   #
      #    ####  ###   ####  ####   ##   ###   ###  #   #       # # #  ###  #   #   ##  #   #
    """

  expect lettered("Not yet written") == """
    #   #        #                       #                        #    #     #
    ##  #        #                       #                             #     #
    ##  #  ###  ####        #   #  ###  ####        #   # # ##   ##   ####  ####   ###  ####
    # # # #   #  #          #   # #   #  #          #   # ##  #   #    #     #    #   # #   #
    #  ## #   #  #          #   # #####  #          # # # #       #    #     #    ##### #   #
    #  ## #   #  #  #       #   # #      #  #       # # # #       #    #  #  #  # #     #   #
    #   #  ###    ##         ####  ###    ##         # #  #      ###    ##    ##   ###  #   #
                                #
                             ###
    """

  expect lettered("Written Reserve") == """
    #   #         #    #     #                      ####
    #   #              #     #                      #   #
    #   # # ##   ##   ####  ####   ###  ####        #   #  ###   ####  ###  # ##  #   #  ###
    # # # ##  #   #    #     #    #   # #   #       ####  #   # #     #   # ##  # #   # #   #
    # # # #       #    #     #    ##### #   #       # #   #####  ###  ##### #     #   # #####
    ## ## #       #    #  #  #  # #     #   #       #  #  #         # #     #      # #  #
    #   # #      ###    ##    ##   ###  #   #       #   #  ###  ####   ###  #       #    ###
    """
}
