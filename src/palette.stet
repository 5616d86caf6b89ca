// The colors of sleep depths and of violations.
import shading { Rgb, srgb, white }
import ./chip { Depth, State }

// A color as it's written to the picture, in sRGB.
pub data Color { red: u8, green: u8, blue: u8 }

fn Color.from_light(light: Rgb) -> Color {
  pixel = light.opaque().to_packed()
  Color { red: u8.wrap(pixel), green: u8.wrap(pixel >> 8), blue: u8.wrap(pixel >> 16) }
}

pub fn Color.css(self) -> Text { "#{@red.hex(2)}{@green.hex(2)}{@blue.hex(2)}" }

// Comparing every channel settles it for any measure of lightness.
pub fn is_no_lighter(color: Color, other: Color) -> Bool {
  color.red <= other.red and color.green <= other.green and color.blue <= other.blue
}

const warning_light = srgb(0xf03214)

// These mark a violation on the sleeping parent, and on the active child.
pub const warning = Color.from_light(warning_light)
pub const warning_tint = Color.from_light(warning_light.mix(white, 0.25))

const last_step = 256

// The shades are rounded from floats, so the build checks that each is no lighter than those
// before it.
type Ramp = List<Color>
  where it.size == last_step + 1 and every deeper in 0..it.size {
    every other in 0..deeper { is_no_lighter(it[deeper], it[other]) }
  }

const ramp: Ramp = List.filled_by(last_step + 1, step => Color.from_light(light_at(step)))

// Goes from pale green through teal to navy.
fn light_at(step: Int) -> Rgb {
  along = F32(step) / F32(last_step) * 2
  if along < 1 {
    blend(srgb(0xdcf0cf), srgb(0x4a9db0), along)
  } else {
    blend(srgb(0x4a9db0), srgb(0x131f4a), along - 1)
  }
}

// The eye sees roughly the square root of light, so mixing roots makes the steps look even.
fn blend(from: Rgb, to: Rgb, along: F32) -> Rgb {
  root = from.map(shading.sqrt).mix(to.map(shading.sqrt), along)
  root * root
}

// Gives a chip's depths evenly spaced shades, so that 1 and 2 can be told apart beside 100.
pub type Palette { sleep_depths: List<Int> }

pub fn Palette.new(states: [State]) -> Palette {
  var sleep_depths = List<Int>()
  for state in states {
    if state.depth > 0 { sleep_depths.push_unique(state.depth) }
  }

  Palette { sleep_depths }
}

pub fn Palette.shade(self, depth: Depth) -> Color {
  rank = @sleep_depths.count(other => other <= depth)
  ramp[if rank == 0 { 0 } else { rank * last_step / @sleep_depths.size }]
}

pub proof fn deeper_is_never_lighter(palette: Palette, shallow: Depth, deep: Depth) {
  require shallow <= deep
  claim is_no_lighter(palette.shade(deep), palette.shade(shallow))

  // The same without `is_no_lighter`, since a slip there would also loosen the ramp's own check.
  claim palette.shade(deep).red <= palette.shade(shallow).red
    and palette.shade(deep).green <= palette.shade(shallow).green
    and palette.shade(deep).blue <= palette.shade(shallow).blue
}
