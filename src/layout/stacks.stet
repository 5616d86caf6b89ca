// Shares out a strip's height among the states that are stacked in a block.

pub const strip_height = 28

// How tall each state in a stack is sure to be, if they all can be.
table visible_height(states: Int) -> Int {
  1..=4 => 3
  5..=6 => 2
  else  => 1
}

// Pixels that divide evenly give each state the same.
proof fn even_parts(states: Int, each_part: Int, at: Int) {
  require states > 0, each_part >= 0, at >= 0
  claim at * (states * each_part) / states == at * each_part
}

// Rounding a band's edges costs it at most a pixel of its share.
proof fn rounding_costs_a_pixel(
  before: Int,
  time: Int,
  total: Int,
  pixels: Size,
  top: Int,
  bottom: Int,
) {
  require 0 <= before, 0 < time, before + time <= total <= Int.max_value(), pixels <= 28
  require before.mul_div(pixels, total, :half_even) == top
  require (before + time).mul_div(pixels, total, :half_even) == bottom
  claim top <= bottom
  claim if pixels >= 16 { (bottom - top + 1) * total >= 16 * time }
}

// Shares out a strip's height among states that lasted these times. Each gets some pixels first, if
// there's room, so that brief wakeups don't vanish. The edges are whole pixels, or the background
// would show between the bands.
pub fn band_heights(times: [Int]) -> List<Int> {
  require times.size > 0, every time in times { time > 0 }
  claim result.size == times.size and result.sum() == 28
  claim if times.size <= 4 {
    every height in result { height >= 3 }
  }

  claim if times.size <= 6 {
    every height in result { height >= 2 }
  }

  claim if times.size <= 28 {
    every height in result { height >= 1 }
  }

  // Brief states don't crowd out a long one. In a stack of up to 12, each state has at least its
  // time's share of 16 pixels.
  claim if times.size <= 12 {
    every at, height in result { height * times.sum() >= 16 * times[at] }
  }

  reserved = min(times.size * visible_height(times.size), strip_height)
  total = times.sum()
  var heights = List<Int>(), top = 0, elapsed = 0
  for at, time in times {
    invariant elapsed == times[..at].sum() and heights.size == at and heights.sum() == top
    invariant elapsed.mul_div(strip_height - reserved, total, :half_even)
      == top - at * reserved / times.size
    invariant if times.size <= 28 {
      every height in heights { height >= visible_height(times.size) }
    }

    elapsed += time
    earned = elapsed.mul_div(strip_height - reserved, total, :half_even)
      else panic("it's a fraction of the height")
    bottom = (at + 1) * reserved / times.size + earned
    proof even_parts(times.size, visible_height(times.size), at)
    proof even_parts(times.size, visible_height(times.size), at + 1)
    proof rounding_costs_a_pixel(
      elapsed - time,
      time,
      total,
      strip_height - reserved,
      top - at * reserved / times.size,
      earned,
    )
    prove if times.size <= 12 { (bottom - top) * total >= 16 * time }
    heights.push(bottom - top)
    top = bottom
  }

  prove elapsed == total
  prove total.mul_div(strip_height - reserved, total, :half_even) == strip_height - reserved
  prove times.size * reserved / times.size == reserved
  heights
}
