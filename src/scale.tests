// The WCAG contrast ratio, which is below 1 if the first is the darker. It calls none of this
// module's code.
pub fn contrast(lighter: Color, darker: Color) -> F64 {
  (relative_luminance(lighter) + 0.05) / (relative_luminance(darker) + 0.05)
}

fn relative_luminance(color: Color) -> F64 {
  0.2126 * linear(color.red) + 0.7152 * linear(color.green) + 0.0722 * linear(color.blue)
}

fn linear(channel: u8) -> F64 {
  level = F64(channel) / 255
  if level <= 0.04045 { level / 12.92 } else { ((level + 0.055) / 1.055).pow(2.4) }
}

test "the scale runs from zero's shade to the last stop" {
  largest = each(1, 255, 1_000_003, Int.max_value())
  expect shade(0, largest) == Color { red: 0xee, green: 0xf5, blue: 0xf9 }
  expect shade(largest, largest) == Color { red: 0x0b, green: 0x22, blue: 0x57 }
}

expect shade(0, 0) == ramp[0]
expect shade(1, Int.max_value()) == Color { red: 0xb4, green: 0xdf, blue: 0xe8 }
expect shade(50, 100) == Color { red: 0x35, green: 0x8c, blue: 0xbf }

test "every tenth of the scale has under 90% of the luminance of the one before" {
  tenth = each(1..=10)
  expect shade(tenth, 10).luminance() < 0.9 * shade(tenth - 1, 10).luminance()
}

test "any amount above zero is plainly darker than zero, and than a blank cell" (
  a: Cents,
  b: Cents,
) {
  largest = max(a, b)
  amount = each(min(a, b), min(1, largest))
  empty = each(shade(0, largest), white)
  expect amount == 0 or contrast(empty, shade(amount, largest)) >= 1.2
}

test "text has a contrast of 4.5 or more on every shade" {
  for color in ramp {
    paper = color.luminance() + 0.05
    ink = color.ink().luminance() + 0.05
    expect max(paper, ink) / min(paper, ink) >= 4.5
  }
}

// The claims about lightness all rest on this comparison.
test "a color is lighter if it has more of any one channel" {
  base = Color { red: 10, green: 20, blue: 30 }
  lighter = each(Color { ..base, red: 11 }, Color { ..base, green: 21 }, Color { ..base, blue: 31 })
  expect base.is_no_lighter_than(base) and base.is_no_lighter_than(lighter)
  expect not lighter.is_no_lighter_than(base)
}
