// Places the warning marks for a child's violations.
import ../timeline { Interval }
import ./scale { Columns, Scale, later_is_never_further_left, place_of, strip_width }

// A narrower mark would be too thin to see.
const least_width = 2

// Columns `left` up to `right` stand for `count` violations that are too close together to draw
// apart, and that last `time` in all. It may reach just past the strip's right edge.
pub data Bar { left: Int, right: Int, during: Interval, count: Int, time: Int }

// The bar is drawn on both the child and the parent, and the stripes on just the parent.
pub data Mark { bar: Bar, stripes: List<Columns> }

// Whether a violation may color a column: one of its own, or one that widens it to two.
pub spec fn may_color(scale: Scale, violation: Interval, column: Int) -> Bool {
  left = place_of(scale, violation.from)
  left <= column < max(place_of(scale, violation.to), left + 2)
}

spec fn are_in_order(violations: [Interval]) -> Bool {
  every later in 0..violations.size {
    every earlier in 0..later { violations[earlier].to <= violations[later].from }
  }
}

pub fn for_violations(scale: Scale, violations: [Interval]) -> List<Mark> {
  proved require are_in_order(violations)

  // So all that's claimed of the bars is true of the marks.
  claim if bars_for(scale, violations) returns bars { result.map(mark => mark.bar) == bars }

  bars_for(scale, violations).map(bar => Mark { bar, stripes: stripes_of(scale, bar, violations) })
}

fn bars_for(scale: Scale, violations: [Interval]) -> List<Bar> {
  proved require are_in_order(violations)

  // No violation is too brief to see.
  claim every bar in result { bar.right - bar.left >= 2 }
  claim every violation in violations {
    any bar in result {
      bar.left <= place_of(scale, violation.from)
        and max(place_of(scale, violation.to), place_of(scale, violation.from) + 2) <= bar.right
    }
  }

  // No column is marked without a violation.
  claim every bar in result {
    every column in bar.left..bar.right {
      any violation in violations { may_color(scale, violation, column) }
    }
  }

  // Bars that would touch are one bar, and between them they count each violation once.
  claim every at in 1..result.size { result[at - 1].right < result[at].left }
  claim result.sum(bar => bar.count) == violations.size

  // They account for all of the time in violation.
  claim result.sum(bar => bar.time) == violations.sum(violation => violation.to - violation.from)

  var bars = List<Bar>()
  for at, during in violations {
    invariant if bars.last() is some(last) {
      at > 0
        and scale.window.from <= violations[at - 1].from
        and last.left <= place_of(scale, violations[at - 1].from)
    }

    left = scale.column(during.from)
    right = max(scale.column(during.to), left + least_width)
    prove if bars.last() is some(last) { last.left <= left } by {
      later_is_never_further_left(scale, violations[at - 1].from, during.from)
    }

    if edit bars.last() is some(last) and last.left <= left <= last.right {
      last.right = max(last.right, right)
      last.during.to = during.to
      last.count += 1
      last.time += during.length()
    } else {
      bars.push(Bar { left, right, during, count: 1, time: during.length() })
    }
  }

  bars
}

// Whether violations, which are in order, take at least half of a column's time. A column needn't
// begin on a microsecond, so this counts in thousandths of one.
fn is_half_taken(scale: Scale, column: Int, violations: [Interval]) -> Bool {
  duration = i128(scale.window.length())
  start = i128(scale.window.from) * strip_width + column * duration
  end = start + duration
  first = violations.partition_point(during => i128(during.to) * strip_width <= start)
  last = violations.partition_point(during => i128(during.from) * strip_width < end)
  if first == last { return false }

  // Only the first and the last of them can reach out of the column.
  before = max(start - i128(violations[first].from) * strip_width, 0)
  after = max(i128(violations[last - 1].to) * strip_width - end, 0)
  time = violations[first..last].sum(during => during.length())
  taken = i128(time) * strip_width - before - after
  2 * taken >= duration
}

// If a shared mark were striped throughout, brief violations would pass for one long one.
fn stripes_of(scale: Scale, bar: Bar, violations: [Interval]) -> List<Columns> {
  if bar.count == 1 { return [Columns { left: bar.left, right: bar.right }] }
  var stripes = List<Columns>()
  for column in bar.left..bar.right {
    if not is_half_taken(scale, column, violations) { continue }
    if edit stripes.last() is some(last) and last.right == column {
      last.right += 1
    } else {
      stripes.push(Columns { left: column, right: column + 1 })
    }
  }

  stripes
}
