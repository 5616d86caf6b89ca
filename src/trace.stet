// The trace file, which has a line `TIME DOMAIN STATE` for each change, and may close with a line
// `TIME end`.
import ./chip { Chip }
import ./entries { Change, Entry, can_follow, spells, state_at, time_spent, words_of }
import ./lines { Mistake, is_readable, mistake }
import ./timeline { Interval, Residency, Time, Timeline, boundary, is_in_state, time_in }

// What a chip did. There's a timeline for each of its domains, and they all cover the same time.
// `final_states` includes the changes at `end`, which last no time and so are in no timeline.
pub type Trace {
  pub readonly chip: Chip,
  pub readonly start: Time,
  pub readonly end: Time,
  pub readonly timelines: List<Frozen<Timeline>>,
  pub readonly final_states: List<Size?>,
  pub readonly entries: ProofOnly<List<Entry>>,
}
  claim @start < @end and @timelines.size == @chip.domains.size
  claim every history in @timelines { history.start == @start and history.end == @end }
  claim runs_between(@entries, @start, @end)
  claim every row, history in @timelines { agrees_with(history, @entries, row) }
  claim @final_states.size == @chip.domains.size
  claim every row, state in @final_states { state == state_at(@entries, row, @end) }

// The first line is at `start`, and the last is at `end`.
pub spec fn runs_between(entries: [Entry], start: Int, end: Int) -> Bool {
  entries.size > 0 and entries[0].time == start and entries[entries.size - 1].time == end
}

// At each moment that it covers, a timeline has the state that the lines give, and no other.
pub spec fn agrees_with(history: Timeline, entries: [Entry], row: Int) -> Bool {
  every time: Int {
    every state: Size? {
      is_in_state(history.spans, state, time)
        == (history.start <= time < history.end and state == state_at(entries, row, time))
    }
  }
}

pub fn Trace.whole(self) -> Interval { Interval { from: @start, to: @end } }

// A domain's history in a window. The whole of it is shared, since it may have millions of spans.
pub fn Trace.timeline(self, row: Size, window: Interval) -> Frozen<Timeline> {
  require row < @timelines.size, @whole().contains(window)
  claim result.start == window.from and result.end == window.to

  // Every microsecond has the state that the lines give it, whatever the window.
  claim agrees_with(result, @entries, row)

  if window == @whole() { @timelines[row] } else { Frozen.of(@timelines[row].within(window)) }
}

pub fn Trace.residency(self, row: Size, window: Interval) -> Residency {
  require row < @timelines.size, @whole().contains(window)
  claim result.by_state.size == @chip.states.size
  claim every state in 0..@chip.states.size {
    result.by_state[state] == time_in(@timeline(row, window).spans, state)
  }

  claim result.unknown == time_in(@timeline(row, window).spans, none)
  claim result.by_state.sum() + result.unknown == window.to - window.from

  // Every microsecond is credited to the state that the lines put the domain in.
  claim every state in 0..@chip.states.size {
    result.by_state[state] == time_spent(@entries, row, state, window.from, window.to)
  }

  claim result.unknown == time_spent(@entries, row, none, window.from, window.to)

  history = @timeline(row, window)
  prove every state: Size? {
    time_in(history.spans, state) == time_spent(@entries, row, state, window.from, window.to)
  } by {
    spans_count_moments(history, @entries, row, state, history.spans.size)
  }

  timeline.residency(history.spans, @chip.states.size)
}

// Whether `earlier` ends where `later` begins, and the two make up `joined`.
pub spec fn make_up(earlier: Interval, later: Interval, joined: Interval) -> Bool {
  joined.from == earlier.from and earlier.to == later.from and later.to == joined.to
}

// The residencies of two adjoining windows add up to those of the two joined.
pub proof fn residencies_add_up(
  recorded: Trace,
  row: Size,
  earlier: Interval,
  later: Interval,
  joined: Interval,
) {
  require row < recorded.timelines.size, recorded.whole().contains(joined)
  require make_up(earlier, later, joined)
  claim if recorded.residency(row, earlier) returns first
      and recorded.residency(row, later) returns second
      and recorded.residency(row, joined) returns both {
    first.unknown + second.unknown == both.unknown and every state in 0..recorded.chip.states.size {
      first.by_state[state] + second.by_state[state] == both.by_state[state]
    }
  }

  range_list_join(joined.from, earlier.to, joined.to)
}

// Adding up the first `count` spans is the same as looking at each microsecond that they cover.
proof fn spans_count_moments(
  history: Timeline,
  entries: [Entry],
  row: Int,
  state: Size?,
  count: Int,
) {
  require agrees_with(history, entries, row), 0 <= count <= history.spans.size
  decreases count
  claim time_in(history.spans[..count], state)
    == time_spent(entries, row, state, history.start, boundary(history.start, history.spans, count))

  if count > 0 {
    spans_count_moments(history, entries, row, state, count - 1)
    span = history.spans[count - 1]
    range_list_join(history.start, span.during.from, span.during.to)
    prove every time in span.during.from..span.during.to {
      state_at(entries, row, time) == span.state
    }
  }
}

// A domain has been in `state` since the end of its `history`.
data Track { history: Timeline, state: Size? }

spec fn is_up_to_date(track: Track, entries: [Entry], row: Int) -> Bool {
  agrees_with(track.history, entries, row) and every time: Int {
    if time >= track.history.end { state_at(entries, row, time) == track.state }
  }
}

// Builds a trace a line at a time, so that the file needn't fit in memory.
pub type Reader {
  chip: Chip,
  rows: Map<Text, Size>,
  states: Map<Text, Size>,
  line_number: Int = 0,
  covered: Covered? = none,
  tracks: List<Track> = [],
  has_ended: Bool = false,
  entries: ProofOnly<List<Entry>> = proof_only([]),
}
  claim every name, row in @rows { row < @chip.domains.size and @chip.domains[row].name == name }
  claim every name, state in @states {
    state < @chip.states.size and @chip.states[state].name == name
  }
  claim (every domain in @chip.domains { @rows.has(domain.name) })
    and every state in @chip.states { @states.has(state.name) }
  claim @has_ended == (@entries.last() is some(last) and last.change is none)
  claim match @covered {
    none => @entries.size == 0
    some(covered) => covered.start <= covered.end
      and runs_between(@entries, covered.start, covered.end)
      and @tracks.size == @chip.domains.size
      and (every track in @tracks { track.history.start == covered.start })
      and every row, track in @tracks { is_up_to_date(track, @entries, row) }
  }

// The first and the latest timestamp.
data Covered { start: Time, end: Time }

pub fn Reader.new(take chip: Chip) -> Reader {
  claim identical(result.chip, old chip) and result.entries.size == 0

  var rows = Map<Text, Size>(), states = Map<Text, Size>()
  for row, domain in chip.domains { rows[domain.name] = row }
  for position, state in chip.states { states[state.name] = position }
  Reader { chip, rows, states }
}

fn Reader.mistake(self, message: Str) -> Mistake { mistake(@line_number, message) }

// Reads a line's timestamp, which has to be one that can come next.
fn Reader.next_time(self, digits: Str) -> Time {
  if @has_ended { fail @mistake("the trace has already ended") }
  time = lines.whole_number(digits)
    else fail @mistake("'{digits}' isn't a time in whole microseconds, from 0 to 2^63 - 1")

  if @covered is some(covered) and time < covered.end {
    fail @mistake("time goes backward, from {covered.end} to {time}")
  }

  time
}

fn Reader.record(edit self, entry: Entry) {
  proved require can_follow(@entries, entry)
  claim @entries == old @entries + [entry]

  if edit @covered is some(covered) {
    covered.end = entry.time
  } else {
    @covered = Covered { start: entry.time, end: entry.time }
    @tracks = List.filled(@chip.domains.size, Track { history: Timeline(entry.time), state: none })
  }

  if entry.change is some(change) {
    edit track = @tracks[change.row]
    track.history.extend(entry.time, track.state)
    track.state = change.state
  } else {
    @has_ended = true
  }

  @entries = proof_only(@entries + [entry])
}

pub fn Reader.add_line(edit self, line: [u8]) {
  spec words = words_of(line)
  claim identical(@chip, old @chip)

  // A line that's accepted adds the entry that it spells, or none if it's blank.
  claim if succeeds and words.size > 0 {
    @entries.last() is some(entry)
      and @entries == old @entries + [entry]
      and spells(words, entry, @chip)
      and can_follow(old @entries, entry)
  } else {
    @entries == old @entries
  }

  claim if succeeds { is_readable(line) }

  // A line is only refused if it has a mistake.
  claim if fails and is_readable(line) {
    words.size > 0 and every entry: Entry {
      not (spells(words, entry, @chip) and can_follow(old @entries, entry))
    }
  }

  @line_number += 1
  match lines.content(line, @line_number).words().list() {
    [] => {}
    [digits, "end"] => @record(Entry { time: @next_time(digits), change: none })
    [digits, domain_name, state_name] => {
      row = @rows.get(domain_name) else fail @mistake("the chip has no domain '{domain_name}'")
      state = @states.get(state_name) else fail @mistake("the chip has no state '{state_name}'")
      @record(Entry { time: @next_time(digits), change: Change { row, state } })
    }
    else => fail @mistake("expected TIME DOMAIN STATE, or TIME end")
  }
}

pub fn Reader.finish(take self) -> Trace {
  claim succeeds == ((old @entries).last() is some(last) and (old @entries)[0].time < last.time)
  claim if succeeds {
    identical(result.chip, old @chip) and result.entries == old @entries
  }

  Covered { start, end } = @covered else fail Mistake { line_number: none, message: "it's empty" }
  if start == end {
    fail Mistake { line_number: none, message: "it covers no time; close it with a line TIME end" }
  }

  var timelines = List<Frozen<Timeline>>()
  for edit track in @tracks {
    track.history.extend(end, track.state)
    timelines.push(Frozen.of(replace(edit track.history, Timeline(start))))
  }

  final_states = @tracks.map(track => track.state)
  Trace { chip: take @chip, start, end, timelines, final_states, entries: @entries }
}
