// The time axis: its labeled ticks, and the bar above them that says where a window is.
import ../timeline { Interval }
import ./scale { Columns, Scale, place_of, strip_width }

// A narrower part of the bar would be too thin to see.
const least_highlight_width = 2

// The columns that pick out a window, on a bar that stands for the whole trace's time, `traced`.
pub fn highlight(window: Interval, traced: Interval) -> Columns {
  spec first = place_of(Scale { window: traced }, window.from)
  spec last = place_of(Scale { window: traced }, window.to)

  require traced.contains(window)

  // It's on the bar, and wide enough to see.
  claim 0 <= result.left and result.left + 2 <= result.right <= 1000

  // It has the window's own columns, and no others but those that widen it to two.
  claim result.left <= first and last <= result.right
  claim result.right - result.left == max(last - first, 2)

  bar = Scale { window: traced }
  left = min(bar.column(window.from), strip_width - least_highlight_width)
  Columns { left, right: max(bar.column(window.to), left + least_highlight_width) }
}

// A labeled place on the time axis. The label is the time since the trace's start.
pub data Tick { column: Int, label: Text }

const most_tick_gaps = 10
const tick_character_width = 7  // of the axis's font, rounded up

// The pixels that a label needs, with a space on each side.
pub fn room_for(label: Str) -> Int { (label.char_count() + 2) * tick_character_width }

// Returns the smallest of 1, 2, 5, 10, 20, 50 and so on that doesn't crowd the axis.
fn tick_step(is_roomy: fn(Int) -> Bool) -> Int {
  var power = 1
  loop {
    for factor in [1, 2, 5] {
      if is_roomy(factor * power) { return factor * power }
    }

    power *= 10
  }
}

// Its unit is the largest that divides `step`, so it's exact for any multiple of that.
fn tick_label(elapsed: Int, step: Int) -> Text {
  if step >= 1_000_000 {
    "{elapsed / 1_000_000} s"
  } else if step >= 1000 {
    "{elapsed / 1000} ms"
  } else {
    "{elapsed} µs"
  }
}

// `traced` is the whole trace's time. A window that's far into it has long labels, which need wider
// gaps. Even the longest takes under a fifth of the strip, so there are still two ticks or more.
pub fn ticks(scale: Scale, traced: Interval) -> List<Tick> {
  require traced.contains(scale.window)

  (from, to) = (scale.window.from - traced.from, scale.window.to - traced.from)
  step = tick_step(gap => {
    scale.window.length() / gap <= most_tick_gaps
      and (scale.window == traced
        or scale.column(scale.window.from + gap) >= room_for(tick_label(to, gap)))
  })

  first = from.ceil_div(step)
  List.filled_by(to / step - first + 1, count => {
    elapsed = (first + count) * step
    Tick { column: scale.column(traced.from + elapsed), label: tick_label(elapsed, step) }
  })
}
