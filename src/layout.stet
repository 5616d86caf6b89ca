// Fits a trace of any length into a strip of a fixed number of pixel columns.
import ./timeline { Interval, Span, Time, Timeline, boundary }

pub const strip_width = 1000
pub const strip_height = 28

// A span of at least this many columns is drawn on its own, and no mark is narrower.
const legible_width = 2

// The time that a strip stands for.
pub data Scale { window: Interval }

// Where a time belongs on a strip of 1,000 columns. The claims in this file spell out their sizes,
// so that they'd notice a change to a constant.
pub spec fn place_of(scale: Scale, time: Int) -> Int {
  (time - scale.window.from) * 1000 / (scale.window.to - scale.window.from)
}

proof fn later_is_never_further_left(scale: Scale, earlier: Int, later: Int) {
  require scale.window.from <= earlier <= later
  claim place_of(scale, earlier) <= place_of(scale, later)
}

pub fn Scale.column(self, time: Time) -> Int {
  require @window.from <= time <= @window.to
  claim result == place_of(self, time)
  claim 0 <= result <= strip_width

  (time - @window.from).mul_div(strip_width, @window.length(), :floor)
    else panic("it's a fraction of the width")
}

fn Scale.is_legible(self, during: Interval) -> Bool {
  @column(during.to) - @column(during.from) >= legible_width
}

// The fewest whole microseconds that are no shorter than a column's time.
fn Scale.column_time(self) -> Int { @window.length().ceil_div(strip_width) }

// Whether a stretch of time is shorter than a column's.
pub spec fn is_brief(scale: Scale, during: Interval) -> Bool {
  (during.to - during.from) * 1000 < scale.window.to - scale.window.from
}

// A column's time reaches the next column, and less than that reaches no further.
proof fn width_follows_time(scale: Scale, from: Int, to: Int) {
  spec duration = scale.window.to - scale.window.from
  spec width = place_of(scale, to) - place_of(scale, from)

  require scale.window.from <= from <= to

  claim if (to - from) * 1000 >= duration { width >= 1 }
  claim if (to - from) * 1000 <= duration { width <= 1 }
  claim if (to - from) * 1000 <= 2 * duration { width <= 2 }
  claim if (to - from) * 1000 <= 3 * duration { width <= 3 }
}

// Columns `left` up to `right` show the time `during`. If it has several spans, they're stacked.
pub data Block { left: Int, right: Int, during: Interval }

fn Scale.block(self, from: Time, to: Time) -> Block {
  Block { left: @column(from), right: @column(to), during: Interval { from, to } }
}

// Each block has a column, is at its time's place, and starts where the one before it ends.
pub spec fn are_side_by_side(scale: Scale, blocks: [Block]) -> Bool {
  every at, block in blocks {
    block.left < block.right
      and block.left == place_of(scale, block.during.from)
      and block.right == place_of(scale, block.during.to)
      and block.during.from == (if at == 0 { scale.window.from } else { blocks[at - 1].during.to })
  }
}

// Whether one of the spans begins inside a block.
pub spec fn is_stack(block: Block, spans: [Span]) -> Bool {
  any span in spans { block.during.from < span.during.from < block.during.to }
}

// Whether a block that ended at `time` would cut a brief span in two.
pub spec fn splits_brief_span(scale: Scale, spans: [Span], time: Int) -> Bool {
  any span in spans {
    span.during.from < time < span.during.to and is_brief(scale, span.during)
  }
}

// Divides a strip among a timeline's spans. Those that are too narrow to draw side by side share a
// block, which takes time from a longer span beside it if they don't add up to a column's.
pub fn Scale.blocks(self, history: Timeline) -> List<Block> {
  proved require history.start == @window.from and history.end == @window.to

  // The blocks fill the strip with no gap and no overlap, and show each microsecond once, in order.
  claim are_side_by_side(self, result)
  claim result.last() is some(last) and last.right == 1000 and last.during.to == @window.to

  // Each block stands for at least a column's time, so a shorter span never has one to itself.
  claim every block in result { not is_brief(self, block.during) }

  // Such a span is all in one block, so that a tooltip can give its own start and end.
  claim every block in result { not splits_brief_span(self, history.spans, block.during.to) }

  // Spans only share a block if it's too narrow to draw them side by side. The last block may have
  // taken in a column that was left over.
  claim every block in result {
    if is_stack(block, history.spans) {
      block.right - block.left <= if block.right == 1000 { 3 } else { 2 }
    }
  }

  column_time = @column_time()
  var blocks = List<Block>(), from = @window.from
  for at, span in history.spans {
    spec reached = boundary(history.start, history.spans, at)

    invariant from == (blocks.last()?.during.to else @window.from)
      and @window.from <= from <= reached
    invariant place_of(self, reached) - place_of(self, from) <= 1
    invariant are_side_by_side(self, blocks)
    invariant every block in blocks { not is_brief(self, block.during) }
    invariant every block in blocks { not splits_brief_span(self, history.spans, block.during.to) }
    invariant every block in blocks {
      if is_stack(block, history.spans) { block.right - block.left <= 2 }
    }

    proof width_follows_time(self, span.during.from, span.during.to)
    is_legible = span.during.length() >= column_time and @is_legible(span.during)
    if is_legible and from < span.during.from {
      cut = max(span.during.from, from + column_time)
      proof width_follows_time(self, from, cut)
      blocks.push(@block(from, cut))
      from = cut
    }

    so_far = Interval { from, to: span.during.to }
    proof width_follows_time(self, from, so_far.to)
    if so_far.length() >= column_time and (is_legible or @is_legible(so_far)) {
      blocks.push(@block(from, so_far.to))
      from = so_far.to
    }
  }

  // What's left may be too brief for a block, and nothing comes after it. So it takes time from the
  // block before, or joins that block if it has none to spare.
  if 0 < @window.to - from < column_time {
    before = blocks.pop() else panic("the whole strip isn't brief")
    cut = @window.to - column_time
    proof width_follows_time(self, from, @window.to)
    from = before.during.from
    proof width_follows_time(self, from, @window.to)
    if cut - from >= column_time and history.span_at(cut).during.length() >= column_time {
      proof width_follows_time(self, from, cut)
      proof width_follows_time(self, cut, @window.to)
      blocks.push(@block(from, cut))
      from = cut
    }
  }

  proof width_follows_time(self, from, @window.to)
  if from < @window.to { blocks.push(@block(from, @window.to)) }
  blocks
}

// How tall each state in a stack is sure to be, if they all can be.
table visible_height(states: Int) -> Int {
  1..=4 => 3
  5..=6 => 2
  else  => 1
}

// Pixels that divide evenly give each state the same.
proof fn even_parts(states: Int, each_part: Int, at: Int) {
  require states > 0, each_part >= 0, at >= 0
  claim at * (states * each_part) / states == at * each_part
}

// Rounding a band's edges costs it at most a pixel of its share.
proof fn rounding_costs_a_pixel(
  before: Int,
  time: Int,
  total: Int,
  pixels: Size,
  top: Int,
  bottom: Int,
) {
  require 0 <= before, 0 < time, before + time <= total <= Int.max_value(), pixels <= 28
  require before.mul_div(pixels, total, :half_even) == top
  require (before + time).mul_div(pixels, total, :half_even) == bottom
  claim top <= bottom
  claim if pixels >= 16 { (bottom - top + 1) * total >= 16 * time }
}

// Shares out a strip's height among states that lasted these times. Each gets some pixels first, if
// there's room, so that brief wakeups don't vanish. The edges are whole pixels, or the background
// would show between the bands.
pub fn band_heights(times: [Int]) -> List<Int> {
  require times.size > 0, every time in times { time > 0 }
  claim result.size == times.size and result.sum() == 28
  claim if times.size <= 4 {
    every height in result { height >= 3 }
  }

  claim if times.size <= 6 {
    every height in result { height >= 2 }
  }

  claim if times.size <= 28 {
    every height in result { height >= 1 }
  }

  // Brief states don't crowd out a long one. In a stack of up to 12, each state has at least its
  // time's share of 16 pixels.
  claim if times.size <= 12 {
    every at, height in result { height * times.sum() >= 16 * times[at] }
  }

  reserved = min(times.size * visible_height(times.size), strip_height)
  total = times.sum()
  var heights = List<Int>(), top = 0, elapsed = 0
  for at, time in times {
    invariant elapsed == times[..at].sum() and heights.size == at and heights.sum() == top
    invariant elapsed.mul_div(strip_height - reserved, total, :half_even)
      == top - at * reserved / times.size
    invariant if times.size <= 28 {
      every height in heights { height >= visible_height(times.size) }
    }

    elapsed += time
    earned = elapsed.mul_div(strip_height - reserved, total, :half_even)
      else panic("it's a fraction of the height")
    bottom = (at + 1) * reserved / times.size + earned
    proof even_parts(times.size, visible_height(times.size), at)
    proof even_parts(times.size, visible_height(times.size), at + 1)
    proof rounding_costs_a_pixel(
      elapsed - time,
      time,
      total,
      strip_height - reserved,
      top - at * reserved / times.size,
      earned,
    )
    prove if times.size <= 12 { (bottom - top) * total >= 16 * time }
    heights.push(bottom - top)
    top = bottom
  }

  prove elapsed == total
  prove total.mul_div(strip_height - reserved, total, :half_even) == strip_height - reserved
  prove times.size * reserved / times.size == reserved
  heights
}

// Columns `left` up to `right` are striped.
pub data Stripe { left: Int, right: Int }

// A warning mark, for `count` violations that are too close together to draw apart, and that last
// `time` in all. It may reach just past the strip's right edge.
pub data Mark {
  left: Int,
  right: Int,
  during: Interval,
  count: Int,
  time: Int,
  stripes: List<Stripe> = [],
}

// Whether a violation may color a column: one of its own, or one that widens it to two.
pub spec fn may_color(scale: Scale, violation: Interval, column: Int) -> Bool {
  left = place_of(scale, violation.from)
  left <= column < max(place_of(scale, violation.to), left + 2)
}

pub fn Scale.marks(self, violations: [Interval]) -> List<Mark> {
  proved require every later in 0..violations.size {
    every earlier in 0..later { violations[earlier].to <= violations[later].from }
  }

  // No violation is too brief to see.
  claim every mark in result { mark.right - mark.left >= 2 }
  claim every violation in violations {
    any mark in result {
      mark.left <= place_of(self, violation.from)
        and max(place_of(self, violation.to), place_of(self, violation.from) + 2) <= mark.right
    }
  }

  // No column is marked without a violation.
  claim every mark in result {
    every column in mark.left..mark.right {
      any violation in violations { may_color(self, violation, column) }
    }
  }

  // Marks that would touch are one mark, and between them they count each violation once.
  claim every at in 1..result.size { result[at - 1].right < result[at].left }
  claim result.sum(mark => mark.count) == violations.size

  // They account for all of the time in violation.
  claim result.sum(mark => mark.time) == violations.sum(violation => violation.to - violation.from)

  var marks = List<Mark>()
  for at, during in violations {
    invariant if marks.last() is some(last) {
      at > 0
        and @window.from <= violations[at - 1].from
        and last.left <= place_of(self, violations[at - 1].from)
    }

    left = @column(during.from)
    right = max(@column(during.to), left + legible_width)
    prove if marks.last() is some(last) { last.left <= left } by {
      later_is_never_further_left(self, violations[at - 1].from, during.from)
    }

    if edit marks.last() is some(last) and last.left <= left <= last.right {
      last.right = max(last.right, right)
      last.during.to = during.to
      last.count += 1
      last.time += during.length()
    } else {
      marks.push(Mark { left, right, during, count: 1, time: during.length() })
    }
  }

  for edit mark in marks { mark.stripes = @stripes(mark, violations) }
  marks
}

// Whether violations, which are in order, take at least half of a column's time. A column needn't
// begin on a microsecond, so this counts in thousandths of one.
fn Scale.is_half_taken(self, column: Int, violations: [Interval]) -> Bool {
  duration = i128(@window.length())
  start = i128(@window.from) * strip_width + column * duration
  end = start + duration
  first = violations.partition_point(during => i128(during.to) * strip_width <= start)
  last = violations.partition_point(during => i128(during.from) * strip_width < end)
  if first == last { return false }

  // Only the first and the last of them can reach out of the column.
  before = max(start - i128(violations[first].from) * strip_width, 0)
  after = max(i128(violations[last - 1].to) * strip_width - end, 0)
  time = violations[first..last].sum(during => during.length())
  taken = i128(time) * strip_width - before - after
  2 * taken >= duration
}

// If a shared mark were striped throughout, brief violations would pass for one long one.
fn Scale.stripes(self, mark: Mark, violations: [Interval]) -> List<Stripe> {
  if mark.count == 1 { return [Stripe { left: mark.left, right: mark.right }] }
  var stripes = List<Stripe>()
  for column in mark.left..mark.right {
    if not @is_half_taken(column, violations) { continue }
    if edit stripes.last() is some(last) and last.right == column {
      last.right += 1
    } else {
      stripes.push(Stripe { left: column, right: column + 1 })
    }
  }

  stripes
}

// The columns that pick out a window, on a bar that stands for the whole trace.
pub fn Scale.highlight(self, window: Interval) -> Block {
  require @window.contains(window)

  // It's on the bar, and wide enough to see.
  claim 0 <= result.left and result.left + 2 <= result.right <= 1000

  // It has the window's own columns, and no others but those that widen it to two.
  claim result.left <= place_of(self, window.from) and place_of(self, window.to) <= result.right
  claim result.right - result.left
    == max(place_of(self, window.to) - place_of(self, window.from), 2)

  left = min(@column(window.from), strip_width - legible_width)
  Block { left, right: max(@column(window.to), left + legible_width), during: window }
}

// A labeled place on the time axis. The label is the time since the trace's start.
pub data Tick { column: Int, label: Text }

const most_tick_gaps = 10
const tick_character_width = 7  // of the axis's font, rounded up

// The pixels that a label needs, with a space on each side.
pub fn room_for(label: Str) -> Int { (label.char_count() + 2) * tick_character_width }

// Returns the smallest of 1, 2, 5, 10, 20, 50 and so on that doesn't crowd the axis.
fn tick_step(is_roomy: fn(Int) -> Bool) -> Int {
  var power = 1
  loop {
    for factor in [1, 2, 5] {
      if is_roomy(factor * power) { return factor * power }
    }

    power *= 10
  }
}

// Its unit is the largest that divides `step`, so it's exact for any multiple of that.
fn tick_label(elapsed: Int, step: Int) -> Text {
  if step >= 1_000_000 {
    "{elapsed / 1_000_000} s"
  } else if step >= 1000 {
    "{elapsed / 1000} ms"
  } else {
    "{elapsed} µs"
  }
}

// `traced` is the whole trace's time. A window that's far into it has long labels, which need wider
// gaps. Even the longest takes under a fifth of the strip, so there are still two ticks or more.
pub fn Scale.ticks(self, traced: Interval) -> List<Tick> {
  require traced.contains(@window)

  (from, to) = (@window.from - traced.from, @window.to - traced.from)
  step = tick_step(gap => {
    @window.length() / gap <= most_tick_gaps
      and (@window == traced or @column(@window.from + gap) >= room_for(tick_label(to, gap)))
  })

  first = from.ceil_div(step)
  List.filled_by(to / step - first + 1, count => {
    elapsed = (first + count) * step
    Tick { column: @column(traced.from + elapsed), label: tick_label(elapsed, step) }
  })
}
