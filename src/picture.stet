// Draws a window of a trace as an SVG: a strip for each domain that's shown, under a time axis and
// above a legend.
import markup
import unicode
import ./island { Rows }
import ./layout/axis { Tick }
import ./layout/blocks { Block }
import ./layout/marks { Mark }
import ./layout/scale { Scale, strip_width }
import ./layout/stacks { strip_height }
import ./palette { Palette }
import ./timeline { Interval, Timeline }
import ./trace { Trace }
import ./violations

// Sizes are in pixels.
const margin = 24
const rows_top = 100
const row_pitch = 46
const bar_height = 6
const pointer_height = 10
const level_indent = 18
const legend_pitch = 24
const character_width = 8  // of the monospace font, rounded up

// `marks` has each of the chip's rows' violations against its parent, if the row is shown.
type Picture {
  recorded: read Trace,
  scale: Scale,
  shown: Rows,
  colors: Palette,
  marks: List<List<Mark>>,
}
  claim @recorded.start <= @scale.window.from and @scale.window.to <= @recorded.end

fn text_width(text: Str) -> Int { unicode.display_width(text) * character_width }

fn Picture.row_top(self, row: Int) -> Int { rows_top + (row - @shown.first) * row_pitch }

fn times(during: Interval) -> Text { "{during.from}..{during.to} µs" }

pub fn svg(recorded: Trace, window: Interval, shown: Rows) -> Text {
  require recorded.whole().contains(window), shown.end <= recorded.chip.domains.size

  domains = recorded.chip.domains
  scale = Scale { window: window }
  var by_row = List.filled(domains.size, List<Mark>())
  for row in shown.first..shown.end {
    by_row[row] = marks.for_violations(scale, violations.of_child(recorded, row, window).violations)
  }

  picture = Picture { recorded, scale, shown, colors: Palette(recorded.chip.states), marks: by_row }
  var labels_width = 0
  for row in shown.first..shown.end {
    indent = shown.indent(domains, row) * level_indent
    labels_width = max(labels_width, indent + text_width(domains[row].name))
  }

  // The strips begin at x = 0, and the labels are to the left of that.
  labels_left = -labels_width - margin
  rows = List.filled_by(shown.size(), at => picture.row(shown.first + at, labels_left))
  legend = picture.legend()
  legend_top = picture.row_top(shown.end) + 8
  ticks = axis.ticks(scale, recorded.whole())
  subtitle = picture.subtitle()
  var left = labels_left - margin
  var right =
    max(max(strip_width + 2 * margin, legend.width), labels_left + text_width(subtitle)) + margin
  for tick in ticks {
    reach = axis.room_for(tick.label) / 2
    (left, right) = (min(left, tick.column - reach), max(right, tick.column + reach))
  }

  width = right - left
  height = legend_top + legend.height + margin / 2
  document: Html = """
    <svg xmlns="http://www.w3.org/2000/svg" width="{width}" height="{height}" viewBox="{left} 0 {width} {height}" font-family="monospace" font-size="13" fill="#1d2433" shape-rendering="crispEdges">
    <pattern id="unknown" width="6" height="6" patternUnits="userSpaceOnUse"><rect width="6" height="6" fill="#ffffff"/><rect x="2" y="2" width="2" height="2" fill="#b4b9c2"/></pattern>
    <pattern id="stripes" width="8" height="8" patternUnits="userSpaceOnUse" patternTransform="rotate(45)"><rect width="4" height="8" fill="{palette.warning.css()}" shape-rendering="auto"/></pattern>
    <rect x="{left}" width="{width}" height="{height}" fill="#ffffff"/>
    <text x="{labels_left}" y="34" font-size="18" font-weight="bold">Power domain residency</text>
    <text x="{labels_left}" y="54" fill="#5b6474">{subtitle}</text>
    {picture.overview()}{picture.axis(ticks)}{rows}<g transform="translate(0 {legend_top})">
    {legend.parts}</g>
    </svg>

    """
  document.xml()
}

fn Picture.subtitle(self) -> Text {
  (window, start, end) = (@scale.window, @recorded.start, @recorded.end)
  length = "{window.length().with_commas()} µs"
  if window == @recorded.whole() {
    return "{length} in all. The axis counts from timestamp {start}."
  }

  "{length}, from {window.from} to {window.to}, in a trace from {start} to {end}. "
    + "The axis counts from the trace's start."
}

// A thin bar for the whole trace, with a smaller window's part picked out.
fn Picture.overview(self) -> List<Html> {
  if @scale.window == @recorded.whole() { return [] }
  part = axis.highlight(@scale.window, @recorded.whole())
  bar: Html = """
    <rect x="0" y="63" width="{strip_width}" height="4" fill="#ccd1d9"/><rect x="{part.left}" y="62" width="{part.right - part.left}" height="6" fill="#1d2433"/>

    """
  [bar]
}

fn Picture.axis(self, ticks: [Tick]) -> List<Html> {
  height = @shown.size() * row_pitch + 2
  var parts = List<Html>()
  for tick in ticks {
    parts.push("""
      <rect x="{tick.column}" y="{rows_top - 12}" width="1" height="{height}" fill="#ccd1d9"/><text x="{tick.column}" y="{rows_top - 18}" font-size="11" text-anchor="middle" fill="#5b6474">{tick.label}</text>

      """)
  }

  parts
}

fn Picture.row(self, row: Size, labels_left: Int) -> Html {
  domain = @recorded.chip.domains[row]
  label_x = labels_left + @shown.indent(@recorded.chip.domains, row) * level_indent
  middle = strip_height / 2
  var parts = List<Html>()
  if domain.parent is some(parent) and @shown.has(parent) {
    // An elbow leads down from the parent's name.
    x = label_x - level_indent + 4
    top = @row_top(parent) - @row_top(row) + middle + 10
    parts.push("""
      <polyline points="{x},{top} {x},{middle} {label_x - 4},{middle}" fill="none" stroke="#9aa2b1"/>

      """)
  }

  history = @recorded.timeline(row, @scale.window)
  for block in blocks.divide(@scale, history) { parts.append(@block(history, block)) }
  parts.append(@warnings(row))

  """
    <g class="row" transform="translate(0 {@row_top(row)})">
    <text x="{label_x}" y="{middle + 4}">{domain.name}</text>
    {parts}</g>

    """
}

// How long a block spent in one state, or in none that's known. `during` is that very time if it
// was unbroken, and otherwise the whole block's.
data Share { state: Size?, time: Int, during: Interval }

// A block's states, with unknown time first and then from the shallowest to the deepest.
fn Picture.shares(self, history: Timeline, block: Interval) -> List<Share> {
  var slots = List<Share?>.filled(@recorded.chip.states.size + 1, none)
  for span in history.overlapping(block) {
    part = Interval { from: max(span.during.from, block.from), to: min(span.during.to, block.to) }
    edit slot = slots[if span.state is some(state) { state + 1 } else { 0 }]
    if edit slot is some(share) {
      share.time += part.length()
      share.during = block
    } else {
      slot = Share { state: span.state, time: part.length(), during: part }
    }
  }

  slots.filter_map(slot => slot)
}

// Stacks a block's states with the shallowest on top, each as tall as its share of the time. An
// average of their shades would pass for a state that the domain was never in.
fn Picture.block(self, history: Timeline, block: Block) -> List<Html> {
  shares = @shares(history, block.during)
  heights = stacks.band_heights(shares.map(share => share.time))
  var bands = List<Html>(), top = 0
  for at, share in shares {
    tip = "{@state_name(share.state)} for {share.time} µs in {times(share.during)}"
    bands.push("""
      <rect x="{block.left}" y="{top}" width="{block.right - block.left}" height="{heights[at]}" fill="{@fill(share.state)}"><title>{tip}</title></rect>

      """)
    top += heights[at]
  }

  bands
}

// A sleeping parent is striped, so that its shade shows through, and has a bar below it. The
// active child has a paler bar above it.
fn Picture.warnings(self, row: Size) -> List<Html> {
  var parts = List<Html>()
  for mark in @marks[row] {
    parts.push("""
      <rect x="{mark.bar.left}" y="{-bar_height}" width="{mark.bar.right - mark.bar.left}" height="{bar_height}" fill="{palette.warning_tint.css()}"><title>{@describe(mark, row)}</title></rect>

      """)
  }

  // A parent that isn't shown has no strip, so its triangles point down at the child's.
  if @recorded.chip.domains[row].parent is some(parent) and not @shown.has(parent) {
    for mark in @marks[row] {
      if is_thin(mark) {
        parts.push(@pointer(mark, row, tip: 0, base: -pointer_height))
      }
    }
  }

  for child, domain in @recorded.chip.domains {
    if domain.parent != row { continue }
    for mark in @marks[child] {
      for stripe in mark.stripes {
        parts.push("""
          <rect x="{stripe.left}" y="0" width="{stripe.right - stripe.left}" height="{strip_height}" fill="url(#stripes)" pointer-events="none"/>

          """)
      }

      parts.push("""
        <rect x="{mark.bar.left}" y="{strip_height}" width="{mark.bar.right - mark.bar.left}" height="{bar_height}" fill="{palette.warning.css()}"><title>{@describe(mark, child)}</title></rect>

        """)
      if is_thin(mark) {
        parts.push(@pointer(mark, child, tip: strip_height, base: strip_height + pointer_height))
      }
    }
  }

  parts
}

fn is_thin(mark: Mark) -> Bool { mark.bar.right - mark.bar.left < bar_height }

// A triangle with its tip on the edge of a strip, which draws the eye to a thin mark.
fn Picture.pointer(self, mark: Mark, child: Size, tip: Int, base: Int) -> Html {
  x = (mark.bar.left + mark.bar.right) / 2
  """
    <polygon points="{x},{tip} {x + 6},{base} {x - 6},{base}" fill="{palette.warning.css()}" shape-rendering="auto"><title>{@describe(mark, child)}</title></polygon>

    """
}

fn Picture.describe(self, mark: Mark, child: Size) -> Text {
  domains = @recorded.chip.domains
  parent = domains[child].parent else panic("only a domain with a parent has violations")
  total = if mark.bar.count > 1 { " for {mark.bar.time} µs" } else { "" }
  "{mark.bar.count.with_noun("violation", "violations")}{total} in {times(mark.bar.during)}: "
    + "{domains[parent].name} asleep, {domains[child].name} active"
}

fn Picture.state_name(self, state: Size?) -> Text {
  if state is some(known) { @recorded.chip.states[known].name } else { "(unknown)" }
}

fn Picture.fill(self, state: Size?) -> Text {
  known = state else return "url(#unknown)"
  @colors.shade(@recorded.chip.states[known].depth).css()
}

data Key { fill: Text, label: Text }

fn Picture.keys(self) -> List<Key> {
  var keys = List<Key>()
  for position, state in @recorded.chip.states {
    meaning = if state.depth == 0 { "active" } else { "depth {state.depth}" }
    keys.push(Key { fill: @fill(position), label: "{state.name} ({meaning})" })
  }

  histories = @recorded.timelines[@shown.first..@shown.end]
  if histories.any(history => history.span_at(@scale.window.from).state is none) {
    keys.push(Key { fill: @fill(none), label: @state_name(none) })
  }

  if @marks.any(marks => not marks.is_empty()) {
    keys.push(Key { fill: palette.warning.css(), label: "violation (parent)" })
    keys.push(Key { fill: palette.warning_tint.css(), label: "violation (child)" })
  }

  keys
}

data Legend { parts: List<Html>, width: Int, height: Int }

// The legend wraps to the width of the strips, and is only wider if a single key is.
fn Picture.legend(self) -> Legend {
  var parts = List<Html>(), x = 0, y = 0, widest = 0
  for key in @keys() {
    width = 20 + text_width(key.label)
    if x > 0 and x + width > strip_width {
      x = 0
      y += legend_pitch
    }

    parts.push("""
      <rect x="{x}" y="{y}" width="14" height="14" fill="{key.fill}"/><text x="{x + 20}" y="{y + 12}">{key.label}</text>

      """)
    widest = max(widest, x + width)
    x += width + margin
  }

  Legend { parts, width: widest, height: y + legend_pitch }
}
