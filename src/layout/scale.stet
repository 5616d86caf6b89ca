// Fits a trace of any length into a strip of a fixed number of pixel columns.
import ../timeline { Interval, Time }

pub const strip_width = 1000

// The time that a strip stands for.
pub data Scale { window: Interval }

// The columns from `left` up to `right`.
pub data Columns { left: Int, right: Int }

// Where a time belongs on a strip of 1,000 columns. The claims in this folder spell out their
// sizes, so that they'd notice a change to a constant.
pub spec fn place_of(scale: Scale, time: Int) -> Int {
  (time - scale.window.from) * 1000 / (scale.window.to - scale.window.from)
}

pub proof fn later_is_never_further_left(scale: Scale, earlier: Int, later: Int) {
  require scale.window.from <= earlier <= later
  claim place_of(scale, earlier) <= place_of(scale, later)
}

pub fn Scale.column(self, time: Time) -> Int {
  require @window.from <= time <= @window.to
  claim result == place_of(self, time)
  claim 0 <= result <= strip_width

  (time - @window.from).mul_div(strip_width, @window.length(), :floor)
    else panic("it's a fraction of the width")
}

// The fewest whole microseconds that are no shorter than a column's time.
pub fn Scale.column_time(self) -> Int { @window.length().ceil_div(strip_width) }
