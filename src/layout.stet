// Fits a trace of any length into a strip of a fixed number of pixel columns.
import ./timeline { Interval, Span, Time, boundary }

pub const strip_width = 1000

// A span of at least this many columns is drawn on its own, and no mark is narrower.
const legible_width = 2

// The time that a strip stands for.
pub data Scale { whole: Interval }

// Where a time belongs on a strip of 1,000 columns. The claims in this file spell out their sizes,
// so that they'd notice a change to a constant.
pub spec fn place_of(scale: Scale, time: Int) -> Int {
  (time - scale.whole.from) * 1000 / (scale.whole.to - scale.whole.from)
}

proof fn later_is_never_further_left(scale: Scale, earlier: Int, later: Int) {
  require scale.whole.from <= earlier <= later
  claim place_of(scale, earlier) <= place_of(scale, later)
}

pub fn Scale.column(self, time: Time) -> Int {
  require @whole.from <= time <= @whole.to
  claim result == place_of(self, time)
  claim 0 <= result <= strip_width

  (time - @whole.from).mul_div(strip_width, @whole.length(), :floor)
    else panic("it's a fraction of the width")
}

fn Scale.is_legible(self, during: Interval) -> Bool {
  @column(during.to) - @column(during.from) >= legible_width
}

// Columns `left` up to `right` show spans `first` up to `end`, which is more than one span only
// where they're too brief to draw side by side.
pub data Block { left: Int, right: Int, first: Size, end: Size }

// Each block has a column and a span, and starts where the one before it ends.
pub spec fn are_side_by_side(blocks: [Block]) -> Bool {
  every at, block in blocks {
    block.left < block.right
      and block.first < block.end
      and block.left == (if at == 0 { 0 } else { blocks[at - 1].right })
      and block.first == (if at == 0 { 0 } else { blocks[at - 1].end })
  }
}

// Divides a strip among a timeline's spans. A brief block borrows a column from the next one, so
// that even a one-microsecond wakeup is seen.
pub fn Scale.blocks(self, spans: [Span]) -> List<Block> {
  proved require boundary(@whole.from, spans, spans.size) == @whole.to
    and every at, span in spans { span.during.from == boundary(@whole.from, spans, at) }

  // The blocks fill the strip with no gap and no overlap, and show each span once, in order.
  claim are_side_by_side(result)
  claim result.last() is some(last) and last.right == 1000 and last.end == spans.size

  // A block ends where its last span does, or a column later.
  claim every block in result {
    0 <= block.right - place_of(self, boundary(@whole.from, spans, block.end)) <= 1
  }

  // Each block stands for at least a column's time, so a shorter span never has one to itself.
  claim every block in result {
    (boundary(@whole.from, spans, block.end) - boundary(@whole.from, spans, block.first)) * 1000
      >= @whole.to - @whole.from
  }

  // Spans only share a block if it's too narrow to draw them side by side.
  claim every block in result {
    block.end - block.first == 1 or block.right - block.left <= 2
  }

  var blocks = List<Block>(), left = 0, first = 0
  for at, span in spans {
    spec place = place_of(self, boundary(@whole.from, spans, first))

    invariant left == (blocks.last()?.right else 0) and first == (blocks.last()?.end else 0)

    // A column is only borrowed from a span that can spare one.
    invariant left == place
      or (left == place + 1
        and first == at
        and at < spans.size
        and place_of(self, spans[at].during.to) >= place + 2)

    // A block only takes in a span of at most a column, while it has at most one itself.
    invariant first == at or place_of(self, spans[at].during.to) <= place + 2

    so_far = Interval { from: spans[first].during.from, to: span.during.to }
    is_next_brief = spans.get(at + 1) is some(next) and not @is_legible(next.during)
    if is_next_brief and not @is_legible(so_far) { continue }

    right = max(@column(so_far.to), left + 1)
    proof later_is_never_further_left(self, so_far.from, so_far.to)
    prove 0 <= right - place_of(self, boundary(@whole.from, spans, at + 1)) <= 1
    blocks.push(Block { left, right, first, end: at + 1 })
    left = right
    first = at + 1
  }

  blocks
}

// A warning mark, for `count` violations that are too close together to draw apart. It may reach
// just past the strip's right edge.
pub data Mark { left: Int, right: Int, during: Interval, count: Int }

// Whether a violation may color a column: one of its own, or one that widens it to two.
pub spec fn may_color(scale: Scale, violation: Interval, column: Int) -> Bool {
  left = place_of(scale, violation.from)
  left <= column < max(place_of(scale, violation.to), left + 2)
}

pub fn Scale.marks(self, violations: [Interval]) -> List<Mark> {
  proved require every later in 0..violations.size {
    every earlier in 0..later { violations[earlier].to <= violations[later].from }
  }

  // No violation is too brief to see.
  claim every mark in result { mark.right - mark.left >= 2 }
  claim every violation in violations {
    any mark in result {
      mark.left <= place_of(self, violation.from)
        and max(place_of(self, violation.to), place_of(self, violation.from) + 2) <= mark.right
    }
  }

  // No column is marked without a violation.
  claim every mark in result {
    every column in mark.left..mark.right {
      any violation in violations { may_color(self, violation, column) }
    }
  }

  // Marks that would touch are one mark, and between them they count each violation once.
  claim every at in 1..result.size { result[at - 1].right < result[at].left }
  claim result.sum(mark => mark.count) == violations.size

  var marks = List<Mark>()
  for at, during in violations {
    invariant if marks.last() is some(last) {
      at > 0
        and @whole.from <= violations[at - 1].from
        and last.left <= place_of(self, violations[at - 1].from)
    }

    left = @column(during.from)
    right = max(@column(during.to), left + legible_width)
    prove if marks.last() is some(last) { last.left <= left } by {
      later_is_never_further_left(self, violations[at - 1].from, during.from)
    }

    if edit marks.last() is some(last) and last.left <= left <= last.right {
      last.right = max(last.right, right)
      last.during.to = during.to
      last.count += 1
    } else {
      marks.push(Mark { left, right, during, count: 1 })
    }
  }

  marks
}

// A labeled place on the time axis. The label is the time since the trace's start.
pub data Tick { column: Int, label: Text }

const most_tick_gaps = 10

// Returns the smallest of 1, 2, 5, 10, 20, 50 and so on that doesn't crowd the axis.
fn tick_step(duration: Int) -> Int {
  var power = 1
  loop {
    for factor in [1, 2, 5] {
      if duration / (factor * power) <= most_tick_gaps { return factor * power }
    }

    power *= 10
  }
}

pub fn Scale.ticks(self) -> List<Tick> {
  step = tick_step(@whole.length())
  (unit, unit_name) = if step >= 1_000_000 {
    (1_000_000, "s")
  } else if step >= 1000 {
    (1000, "ms")
  } else {
    (1, "µs")
  }

  List.filled_by(@whole.length() / step + 1, count => {
    elapsed = count * step
    Tick { column: @column(@whole.from + elapsed), label: "{elapsed / unit} {unit_name}" }
  })
}
