// Divides a strip into blocks, each of which shows one span or a stack of brief ones.
import ../timeline { Interval, Span, Time, Timeline, boundary }
import ./scale { Scale, place_of, strip_width }

// A span of at least this many columns is drawn on its own.
const legible_width = 2

fn is_legible(scale: Scale, during: Interval) -> Bool {
  scale.column(during.to) - scale.column(during.from) >= legible_width
}

// Whether a stretch of time is shorter than a column's.
pub spec fn is_brief(scale: Scale, during: Interval) -> Bool {
  (during.to - during.from) * 1000 < scale.window.to - scale.window.from
}

// A column's time reaches the next column, and less than that reaches no further.
proof fn width_follows_time(scale: Scale, from: Int, to: Int) {
  spec duration = scale.window.to - scale.window.from
  spec width = place_of(scale, to) - place_of(scale, from)

  require scale.window.from <= from <= to

  claim if (to - from) * 1000 >= duration { width >= 1 }
  claim if (to - from) * 1000 <= duration { width <= 1 }
  claim if (to - from) * 1000 <= 2 * duration { width <= 2 }
  claim if (to - from) * 1000 <= 3 * duration { width <= 3 }
}

// Columns `left` up to `right` show the time `during`. If it has several spans, they're stacked.
pub data Block { left: Int, right: Int, during: Interval }

fn block_between(scale: Scale, from: Time, to: Time) -> Block {
  Block { left: scale.column(from), right: scale.column(to), during: Interval { from, to } }
}

// Each block has a column, is at its time's place, and starts where the one before it ends.
pub spec fn are_side_by_side(scale: Scale, blocks: [Block]) -> Bool {
  every at, block in blocks {
    block.left < block.right
      and block.left == place_of(scale, block.during.from)
      and block.right == place_of(scale, block.during.to)
      and block.during.from == (if at == 0 { scale.window.from } else { blocks[at - 1].during.to })
  }
}

// Whether one of the spans begins inside a block.
pub spec fn is_stack(block: Block, spans: [Span]) -> Bool {
  any span in spans { block.during.from < span.during.from < block.during.to }
}

// Whether a block that ended at `time` would cut a brief span in two.
pub spec fn splits_brief_span(scale: Scale, spans: [Span], time: Int) -> Bool {
  any span in spans {
    span.during.from < time < span.during.to and is_brief(scale, span.during)
  }
}

// Divides a strip among a timeline's spans. Those that are too narrow to draw side by side share a
// block, which takes time from a longer span beside it if they don't add up to a column's.
pub fn divide(scale: Scale, history: Timeline) -> List<Block> {
  proved require history.start == scale.window.from and history.end == scale.window.to

  // The blocks fill the strip with no gap and no overlap, and show each microsecond once, in order.
  claim are_side_by_side(scale, result)
  claim result.last() is some(last) and last.right == 1000 and last.during.to == scale.window.to

  // Each block stands for at least a column's time, so a shorter span never has one to itself.
  claim every block in result { not is_brief(scale, block.during) }

  // Such a span is all in one block, so that a tooltip can give its own start and end.
  claim every block in result { not splits_brief_span(scale, history.spans, block.during.to) }

  // Spans only share a block if it's too narrow to draw them side by side. The last block may have
  // taken in a column that was left over.
  claim every block in result {
    if is_stack(block, history.spans) {
      block.right - block.left <= if block.right == 1000 { 3 } else { 2 }
    }
  }

  column_time = scale.column_time()
  var blocks = List<Block>(), from = scale.window.from
  for at, span in history.spans {
    spec reached = boundary(history.start, history.spans, at)

    invariant from == (blocks.last()?.during.to else scale.window.from)
      and scale.window.from <= from <= reached
    invariant place_of(scale, reached) - place_of(scale, from) <= 1
    invariant are_side_by_side(scale, blocks)
    invariant every block in blocks { not is_brief(scale, block.during) }
    invariant every block in blocks { not splits_brief_span(scale, history.spans, block.during.to) }
    invariant every block in blocks {
      if is_stack(block, history.spans) { block.right - block.left <= 2 }
    }

    proof width_follows_time(scale, span.during.from, span.during.to)
    stands_alone = span.during.length() >= column_time and is_legible(scale, span.during)
    if stands_alone and from < span.during.from {
      cut = max(span.during.from, from + column_time)
      proof width_follows_time(scale, from, cut)
      blocks.push(block_between(scale, from, cut))
      from = cut
    }

    so_far = Interval { from, to: span.during.to }
    proof width_follows_time(scale, from, so_far.to)
    if so_far.length() >= column_time and (stands_alone or is_legible(scale, so_far)) {
      blocks.push(block_between(scale, from, so_far.to))
      from = so_far.to
    }
  }

  // What's left may be too brief for a block, and nothing comes after it. So it takes time from the
  // block before, or joins that block if it has none to spare.
  if 0 < scale.window.to - from < column_time {
    before = blocks.pop() else panic("the whole strip isn't brief")
    cut = scale.window.to - column_time
    proof width_follows_time(scale, from, scale.window.to)
    from = before.during.from
    proof width_follows_time(scale, from, scale.window.to)
    if cut - from >= column_time and history.span_at(cut).during.length() >= column_time {
      proof width_follows_time(scale, from, cut)
      proof width_follows_time(scale, cut, scale.window.to)
      blocks.push(block_between(scale, from, cut))
      from = cut
    }
  }

  proof width_follows_time(scale, from, scale.window.to)
  if from < scale.window.to { blocks.push(block_between(scale, from, scale.window.to)) }
  blocks
}
