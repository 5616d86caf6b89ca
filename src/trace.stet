// The trace file, which has a line `TIME DOMAIN STATE` for each change, and may close with a line
// `TIME end`.
import ./chip { Chip }
import ./lines { Mistake, mistake }
import ./timeline { Residency, Time, Timeline, time_in }

// What a chip did. There's a timeline for each of its domains, and they all cover the same time.
pub type Trace {
  pub readonly chip: Chip,
  pub readonly start: Time,
  pub readonly end: Time,
  pub readonly timelines: List<Timeline>,
}
  claim @start < @end and @timelines.size == @chip.domains.size
  claim every history in @timelines { history.start == @start and history.end == @end }

pub fn Trace.duration(self) -> Int { @end - @start }

pub fn Trace.residency(self, row: Size) -> Residency {
  require row < @timelines.size
  claim result.by_state.size == @chip.states.size
  claim every state in 0..@chip.states.size {
    result.by_state[state] == time_in(@timelines[row].spans, state)
  }

  claim result.unknown == time_in(@timelines[row].spans, none)
  claim result.by_state.sum() + result.unknown == @end - @start

  timeline.residency(@timelines[row].spans, @chip.states.size)
}

// A domain has been in `state` since the end of its `history`.
data Track { history: Timeline, state: Size? }

// Builds a trace a line at a time, so that the file needn't fit in memory.
pub type Reader {
  chip: Chip,
  rows: Map<Text, Size>,
  states: Map<Text, Size>,
  line_number: Int = 0,
  covered: Covered? = none,
  tracks: List<Track> = [],
  has_ended: Bool = false,
}
  claim if @covered is some(covered) {
    covered.start <= covered.end
      and @tracks.size == @chip.domains.size
      and every track in @tracks { track.history.start == covered.start }
  }

// The first and the latest timestamp.
data Covered { start: Time, end: Time }

pub fn Reader.new(take chip: Chip) -> Reader {
  var rows = Map<Text, Size>(), states = Map<Text, Size>()
  for row, domain in chip.domains { rows[domain.name] = row }
  for position, state in chip.states { states[state.name] = position }
  Reader { chip, rows, states }
}

fn Reader.mistake(self, message: Str) -> Mistake { mistake(@line_number, message) }

// Moves the trace's clock on to a line's timestamp, and returns it.
fn Reader.advance(edit self, digits: Str) -> Time {
  if @has_ended { fail @mistake("the trace has already ended") }
  time = lines.whole_number(digits)
    else fail @mistake("'{digits}' isn't a time in whole microseconds, from 0 to 2^63 - 1")

  if edit @covered is some(covered) {
    if time < covered.end {
      fail mistake(@line_number, "time goes backward, from {covered.end} to {time}")
    }

    covered.end = time
  } else {
    @covered = Covered { start: time, end: time }
    @tracks = List.filled(@chip.domains.size, Track { history: Timeline(time), state: none })
  }

  time
}

pub fn Reader.add_line(edit self, line: [u8]) {
  @line_number += 1
  match lines.content(line, @line_number).words().list() {
    [] => {}
    [digits, "end"] => {
      _ = @advance(digits)
      @has_ended = true
    }
    [digits, domain_name, state_name] => {
      row = @rows.get(domain_name) else fail @mistake("the chip has no domain '{domain_name}'")
      state = @states.get(state_name) else fail @mistake("the chip has no state '{state_name}'")
      time = @advance(digits)
      edit track = @tracks[row]
      track.history.extend(time, track.state)
      track.state = state
    }
    else => fail @mistake("expected TIME DOMAIN STATE, or TIME end")
  }
}

pub fn Reader.finish(take self) -> Trace {
  Covered { start, end } = @covered else fail Mistake { line_number: none, message: "it's empty" }
  if start == end {
    fail Mistake { line_number: none, message: "it covers no time; close it with a line TIME end" }
  }

  var timelines = List<Timeline>()
  for edit track in @tracks {
    track.history.extend(end, track.state)
    timelines.push(replace(edit track.history, Timeline(start)))
  }

  Trace { chip: take @chip, start, end, timelines }
}
