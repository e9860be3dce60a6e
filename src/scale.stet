// The color scale, from pale for nothing unearned to dark for the largest cell.
import shading { srgb }
import ./earning { Cents }

pub data Color { red: u8, green: u8, blue: u8 }

pub const white = Color { red: 255, green: 255, blue: 255 }
pub const black = Color { red: 0, green: 0, blue: 0 }

pub fn Color.hex(self) -> Text { "#{@packed().hex(6)}" }

fn Color.packed(self) -> u32 { (u32(@red) << 16) | (u32(@green) << 8) | u32(@blue) }

// Comparing each channel makes this hold by any measure of lightness, and in a gray photocopy.
pub fn Color.is_no_lighter_than(self, other: Color) -> Bool {
  @red <= other.red and @green <= other.green and @blue <= other.blue
}

// True if it's the darker by a WCAG contrast ratio of at least 1.2.
fn Color.is_plainly_darker_than(self, other: Color) -> Bool {
  (other.luminance() + 0.05) / (@luminance() + 0.05) >= 1.2
}

const darkest_step = 255
type Step = Int where 0 <= it <= darkest_step

// The blending is in floats, so its results are checked, as the program is built.
type Ramp = List<Color> where it.size == darkest_step + 1 and darkens(it) and sets_zero_apart(it)

fn darkens(colors: [Color]) -> Bool {
  every i in 0..colors.size {
    every j in i..colors.size { colors[j].is_no_lighter_than(colors[i]) }
  }
}

fn sets_zero_apart(colors: [Color]) -> Bool {
  every i in 1..colors.size { colors[i].is_plainly_darker_than(colors[0]) }
}

const zero_shade = Color { red: 0xee, green: 0xf5, blue: 0xf9 }

// These are spread evenly over the steps above zero. No channel may rise from one to the next.
const stops: List<Color> = [
  Color { red: 0xb4, green: 0xdf, blue: 0xe8 },
  Color { red: 0x6d, green: 0xbc, blue: 0xd6 },
  Color { red: 0x35, green: 0x8c, blue: 0xbf },
  Color { red: 0x1b, green: 0x56, blue: 0x99 },
  Color { red: 0x0b, green: 0x22, blue: 0x57 },
]

const ramp: Ramp = List.filled_by(darkest_step + 1, step => color_of(step))

fn color_of(step: Step) -> Color {
  if step == 0 { return zero_shade }

  span = darkest_step - 1
  along = (step - 1) * (stops.size - 1)
  stop = min(along / span, stops.size - 2)
  share = F32(along - stop * span) / F32(span)
  light = srgb(stops[stop].packed()).mix(srgb(stops[stop + 1].packed()), share)
  [red, green, blue, _] = light.opaque().to_packed().le_bytes()
  Color { red, green, blue }
}

// This rounds up, so that only zero gets the palest step.
fn step_of(amount: Cents, largest: Cents) -> Step {
  require amount <= largest
  claim (result == 0) == (amount == 0)
  claim if amount > 0 {
    (result - 1) * largest < amount * darkest_step <= result * largest
  }

  if amount == 0 { return 0 }
  Int(darkest_step).mul_div(amount, largest, :ceiling) else panic("a share is at most the whole")
}

// The scale is linear, and `largest` is the amount at its dark end.
pub fn shade(amount: Cents, largest: Cents) -> Color {
  require amount <= largest
  claim never panics

  // The color is as far along the ramp as the amount is toward `largest`, rounded up to a step.
  claim if amount == 0 {
    result == ramp[0]
  } else {
    result == ramp[(amount * darkest_step + largest - 1) / largest]
  }

  ramp[step_of(amount, largest)]
}

pub proof fn larger_is_never_lighter(smaller: Cents, larger: Cents, largest: Cents) {
  require smaller <= larger <= largest
  claim shade(larger, largest).is_no_lighter_than(shade(smaller, largest))
}

pub proof fn premium_never_looks_like_none(amount: Cents, largest: Cents) {
  require 0 < amount <= largest
  claim shade(amount, largest).is_plainly_darker_than(shade(0, largest))
}

// Relative luminance, as WCAG defines it.
fn Color.luminance(self) -> F32 {
  light = srgb(@packed())
  0.2126 * light.r + 0.7152 * light.g + 0.0722 * light.b
}

// Black and white have the same contrast against a color of this luminance.
const even_contrast: F32 = 0.179

// The color for text that's written on this one.
pub fn Color.ink(self) -> Color {
  if @luminance() > even_contrast { black } else { white }
}
