// Draws a window of a trace as an SVG: a strip for each domain that's shown, under a time axis and
// above a legend.
import markup
import unicode
import ./island { Rows }
import ./layout/axis { Tick }
import ./layout/blocks { Block }
import ./layout/marks { Bar, Mark }
import ./layout/scale { Columns, Scale, strip_width }
import ./layout/stacks { strip_height }
import ./palette { Color, Palette }
import ./timeline { Interval, Timeline }
import ./trace { Trace }
import ./violations

// Sizes are in pixels.
const margin = 24
const row_pitch = 46
const bar_height = 6
const triangle_height = 10
const triangle_half_width = 6
const level_indent = 18
const legend_pitch = 24
const character_width = 8  // of the monospace font, rounded up

// How far down the page each part begins, or has its baseline if it's text.
const title_baseline = 34
const subtitle_baseline = 54
const overview_top = 63
const tick_label_baseline = 82
const ticks_top = 88
const rows_top = 100

// The grays, from the darkest to white.
const text_color = "#1d2433"
const faint_text_color = "#5b6474"
const elbow_color = "#9aa2b1"
const unknown_dot_color = "#b4b9c2"
const guide_color = "#ccd1d9"
const background_color = "#ffffff"

// `marks` has each of the chip's rows' violations against its parent, if the row is shown.
type Picture {
  recorded: read Trace,
  scale: Scale,
  shown: Rows,
  colors: Palette,
  marks: List<List<Mark>>,
}
  claim @recorded.start <= @scale.window.from and @scale.window.to <= @recorded.end

fn text_width(text: Str) -> Int { unicode.display_width(text) * character_width }

fn Picture.row_top(self, row: Int) -> Int { rows_top + (row - @shown.first) * row_pitch }

fn Picture.legend_top(self) -> Int { @row_top(@shown.end) + 8 }

fn times(during: Interval) -> Text { "{during.from}..{during.to} µs" }

pub fn svg(recorded: Trace, window: Interval, shown: Rows) -> Text {
  require recorded.whole().contains(window), shown.end <= recorded.chip.domains.size

  scale = Scale { window }
  var by_row = List.filled(recorded.chip.domains.size, List<Mark>())
  for row in shown.first..shown.end {
    by_row[row] = marks.for_violations(scale, violations.of_child(recorded, row, window).violations)
  }

  picture = Picture { recorded, scale, shown, colors: Palette(recorded.chip.states), marks: by_row }
  labels_left = picture.labels_left()
  rows = List.filled_by(shown.size(), at => picture.row(shown.first + at, labels_left))
  legend = picture.legend()
  ticks = axis.ticks(scale, recorded.whole())
  subtitle = picture.subtitle()
  Page { left, width, height } = picture.page(labels_left, subtitle, ticks, legend)
  document: Html = """
    <svg xmlns="http://www.w3.org/2000/svg" width="{width}" height="{height}" viewBox="{left} 0 {width} {height}" font-family="monospace" font-size="13" fill="{text_color}" shape-rendering="crispEdges">
    <pattern id="unknown" width="6" height="6" patternUnits="userSpaceOnUse"><rect width="6" height="6" fill="{background_color}"/><rect x="2" y="2" width="2" height="2" fill="{unknown_dot_color}"/></pattern>
    <pattern id="stripes" width="8" height="8" patternUnits="userSpaceOnUse" patternTransform="rotate(45)"><rect width="4" height="8" fill="{palette.warning.css()}" shape-rendering="auto"/></pattern>
    <rect x="{left}" width="{width}" height="{height}" fill="{background_color}"/>
    <text x="{labels_left}" y="{title_baseline}" font-size="18" font-weight="bold">Power domain residency</text>
    <text x="{labels_left}" y="{subtitle_baseline}" fill="{faint_text_color}">{subtitle}</text>
    {picture.overview()}{picture.axis(ticks)}{rows}<g transform="translate(0 {picture.legend_top()})">
    {legend.parts}</g>
    </svg>

    """
  document.xml()
}

// The strips begin at x = 0, and the labels are to the left of that.
fn Picture.labels_left(self) -> Int {
  domains = @recorded.chip.domains
  var widest = 0
  for row in @shown.first..@shown.end {
    indent = @shown.indent(domains, row) * level_indent
    widest = max(widest, indent + text_width(domains[row].name))
  }

  -widest - margin
}

// The picture's bounds. Its top is at y = 0.
data Page { left: Int, width: Int, height: Int }

// The page grows to fit whatever reaches furthest, so that nothing is cut off.
fn Picture.page(self, labels_left: Int, subtitle: Str, ticks: [Tick], legend: Legend) -> Page {
  var left = labels_left - margin
  var right =
    max(max(strip_width + 2 * margin, legend.width), labels_left + text_width(subtitle)) + margin
  for tick in ticks {
    reach = axis.room_for(tick.label) / 2
    (left, right) = (min(left, tick.column - reach), max(right, tick.column + reach))
  }

  Page { left, width: right - left, height: @legend_top() + legend.height + margin / 2 }
}

fn Picture.subtitle(self) -> Text {
  (window, start, end) = (@scale.window, @recorded.start, @recorded.end)
  length = "{window.length().with_commas()} µs"
  if window == @recorded.whole() {
    return "{length} in all. The axis counts from timestamp {start}."
  }

  "{length}, from {window.from} to {window.to}, in a trace from {start} to {end}. "
    + "The axis counts from the trace's start."
}

// A thin bar for the whole trace, with a smaller window's part picked out.
fn Picture.overview(self) -> List<Html> {
  if @scale.window == @recorded.whole() { return [] }
  part = axis.highlight(@scale.window, @recorded.whole())
  bar: Html = """
    <rect x="0" y="{overview_top}" width="{strip_width}" height="4" fill="{guide_color}"/><rect x="{part.left}" y="{overview_top - 1}" width="{part.right - part.left}" height="6" fill="{text_color}"/>

    """
  [bar]
}

fn Picture.axis(self, ticks: [Tick]) -> List<Html> {
  height = @shown.size() * row_pitch + 2
  var parts = List<Html>()
  for tick in ticks {
    parts.push("""
      <rect x="{tick.column}" y="{ticks_top}" width="1" height="{height}" fill="{guide_color}"/><text x="{tick.column}" y="{tick_label_baseline}" font-size="11" text-anchor="middle" fill="{faint_text_color}">{tick.label}</text>

      """)
  }

  parts
}

fn Picture.row(self, row: Size, labels_left: Int) -> Html {
  domain = @recorded.chip.domains[row]
  label_x = labels_left + @shown.indent(@recorded.chip.domains, row) * level_indent
  middle = strip_height / 2
  var parts = List<Html>()
  if domain.parent is some(parent) and @shown.has(parent) {
    // An elbow leads down from the parent's name.
    x = label_x - level_indent + 4
    top = @row_top(parent) - @row_top(row) + middle + 10
    parts.push("""
      <polyline points="{x},{top} {x},{middle} {label_x - 4},{middle}" fill="none" stroke="{elbow_color}"/>

      """)
  }

  history = @recorded.timeline(row, @scale.window)
  for block in blocks.divide(@scale, history) { parts.append(@block(history, block)) }
  parts.append(@warnings_on_child(row))
  for child, other in @recorded.chip.domains {
    if other.parent == row { parts.append(@warnings_on_parent(child)) }
  }

  """
    <g class="row" transform="translate(0 {@row_top(row)})">
    <text x="{label_x}" y="{middle + 4}">{domain.name}</text>
    {parts}</g>

    """
}

// How long a block spent in one state, or in none that's known. `during` is that very time if it
// was unbroken, and otherwise the whole block's.
data Share { state: Size?, time: Int, during: Interval }

// A block's states, with unknown time first and then from the shallowest to the deepest.
fn Picture.shares(self, history: Timeline, block: Interval) -> List<Share> {
  var slots = List<Share?>.filled(@recorded.chip.states.size + 1, none)
  for span in history.overlapping(block) {
    part = Interval { from: max(span.during.from, block.from), to: min(span.during.to, block.to) }
    edit slot = slots[if span.state is some(state) { state + 1 } else { 0 }]
    if edit slot is some(share) {
      share.time += part.length()
      share.during = block
    } else {
      slot = Share { state: span.state, time: part.length(), during: part }
    }
  }

  slots.filter_map(slot => slot)
}

// Stacks a block's states with the shallowest on top, at the heights that `band_heights` gives. An
// average of their shades would pass for a state that the domain was never in.
fn Picture.block(self, history: Timeline, block: Block) -> List<Html> {
  shares = @shares(history, block.during)
  heights = stacks.band_heights(shares.map(share => share.time))
  var bands = List<Html>(), top = 0
  for at, share in shares {
    tip = "{@state_name(share.state)} for {share.time} µs in {times(share.during)}"
    bands.push("""
      <rect x="{block.left}" y="{top}" width="{block.right - block.left}" height="{heights[at]}" fill="{@fill(share.state)}"><title>{tip}</title></rect>

      """)
    top += heights[at]
  }

  bands
}

// An active child has pale bars above its strip. If its parent isn't shown, it has the triangles
// too.
fn Picture.warnings_on_child(self, child: Size) -> List<Html> {
  var parts = @marks[child].map(mark => @bar(mark.bar, child, -bar_height, palette.warning_tint))
  if @recorded.chip.domains[child].parent is some(parent) and not @shown.has(parent) {
    for mark in @marks[child] {
      if is_thin(mark.bar) {
        parts.push(@triangle(mark.bar, child, tip: 0, base: -triangle_height))
      }
    }
  }

  parts
}

// For one child's violations, the sleeping parent has red bars and triangles below its strip. The
// strip itself is striped in the columns that each mark gives, which may be few or none.
fn Picture.warnings_on_parent(self, child: Size) -> List<Html> {
  var parts = List<Html>()
  for mark in @marks[child] {
    for columns in mark.stripes { parts.push(stripes(columns)) }
    parts.push(@bar(mark.bar, child, strip_height, palette.warning))
    if is_thin(mark.bar) {
      parts.push(
        @triangle(mark.bar, child, tip: strip_height, base: strip_height + triangle_height)
      )
    }
  }

  parts
}

// The shade shows through the stripes, and so does its tooltip.
fn stripes(columns: Columns) -> Html {
  """
    <rect x="{columns.left}" y="0" width="{columns.right - columns.left}" height="{strip_height}" fill="url(#stripes)" pointer-events="none"/>

    """
}

fn Picture.bar(self, bar: Bar, child: Size, top: Int, color: Color) -> Html {
  """
    <rect x="{bar.left}" y="{top}" width="{bar.right - bar.left}" height="{bar_height}" fill="{color.css()}"><title>{@describe(bar, child)}</title></rect>

    """
}

// A bar that's narrower than it is tall looks like a tick of the axis, so it needs a triangle.
fn is_thin(bar: Bar) -> Bool { bar.right - bar.left < bar_height }

// Its tip is on the edge of a strip, at the middle of the bar.
fn Picture.triangle(self, bar: Bar, child: Size, tip: Int, base: Int) -> Html {
  x = (bar.left + bar.right) / 2
  """
    <polygon points="{x},{tip} {x + triangle_half_width},{base} {x - triangle_half_width},{base}" fill="{palette.warning.css()}" shape-rendering="auto"><title>{@describe(bar, child)}</title></polygon>

    """
}

fn Picture.describe(self, bar: Bar, child: Size) -> Text {
  domains = @recorded.chip.domains
  parent = domains[child].parent else panic("only a domain with a parent has violations")
  total = if bar.count > 1 { " for {bar.time} µs" } else { "" }
  "{bar.count.with_noun("violation", "violations")}{total} in {times(bar.during)}: "
    + "{domains[parent].name} asleep, {domains[child].name} active"
}

fn Picture.state_name(self, state: Size?) -> Text {
  if state is some(known) { @recorded.chip.states[known].name } else { "(unknown)" }
}

fn Picture.fill(self, state: Size?) -> Text {
  known = state else return "url(#unknown)"
  @colors.shade(@recorded.chip.states[known].depth).css()
}

data Key { fill: Text, label: Text }

fn Picture.keys(self) -> List<Key> {
  var keys = List<Key>()
  for position, state in @recorded.chip.states {
    meaning = if state.depth == 0 { "active" } else { "depth {state.depth}" }
    keys.push(Key { fill: @fill(position), label: "{state.name} ({meaning})" })
  }

  histories = @recorded.timelines[@shown.first..@shown.end]
  if histories.any(history => history.span_at(@scale.window.from).state is none) {
    keys.push(Key { fill: @fill(none), label: @state_name(none) })
  }

  if @marks.any(marks => not marks.is_empty()) {
    keys.push(Key { fill: palette.warning.css(), label: "violation (parent)" })
    keys.push(Key { fill: palette.warning_tint.css(), label: "violation (child)" })
  }

  keys
}

data Legend { parts: List<Html>, width: Int, height: Int }

// The legend wraps to the width of the strips, and is only wider if a single key is.
fn Picture.legend(self) -> Legend {
  var parts = List<Html>(), x = 0, y = 0, widest = 0
  for key in @keys() {
    width = 20 + text_width(key.label)
    if x > 0 and x + width > strip_width {
      x = 0
      y += legend_pitch
    }

    parts.push("""
      <rect x="{x}" y="{y}" width="14" height="14" fill="{key.fill}"/><text x="{x + 20}" y="{y + 12}">{key.label}</text>

      """)
    widest = max(widest, x + width)
    x += width + margin
  }

  Legend { parts, width: widest, height: y + legend_pitch }
}
