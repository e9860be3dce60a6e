import ./scale { Color }

fn written(picture: Drawing) -> Text {
  var bytes = List<u8>()
  write(picture, piece => bytes.extend(piece))
  bytes.into_text() else panic("SVG is text")
}

test "writes the rectangles and then the labels, with their text escaped" {
  color = Color { red: 1, green: 0xab, blue: 0xff }
  lines = written(Drawing {
    width: 90,
    height: 30,
    rectangles: [Rectangle { x: 1, y: 2, width: 3, height: 4, color }],
    labels: [Label { x: 80, y: 10, text: "a<b", anchor: :end }],
  })
    .lines()
    .map(line => "{line}")
  expect lines[0].starts_with(`<svg xmlns="http://www.w3.org/2000/svg" viewBox="0 0 90 30"`)
  expect lines[3..] == [
    `<rect x="1" y="2" width="3" height="4" fill="#01abff"/>`,
    "</g>",
    `<text x="80" y="16" font-size="18" text-anchor="end" fill="#000000">a&lt;b</text>`,
    "</svg>",
  ]
}

test "a turned label turns about its own place" {
  turned = text(Label { x: 8, y: 9, text: "1", is_turned: true }).xml()
  expect turned.starts_with("<g transform='rotate(-90 8 9)'><text x=\"8\"")
}
