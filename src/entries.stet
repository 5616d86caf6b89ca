// What a trace's lines say, once their names have been looked up. The claims about timelines,
// residency and violations are all stated in these terms.
import ./chip { Chip }
import ./timeline { Time }

// `row` is a position in the chip's domains, and `state` is one in its states.
pub data Change { row: Size, state: Size }

// A line that isn't blank. The line `TIME end` has no change.
pub data Entry { time: Time, change: Change? }

// A line's words, without any comment.
pub spec fn words_of(line: [u8]) -> List<List<u8>> { line.cut('#').0.word_list() }

// Whether these words are `entry`, written as `TIME DOMAIN STATE` or as `TIME end`.
pub spec fn spells(words: [List<u8>], entry: Entry, chip: Chip) -> Bool {
  words.size > 0
    and (every c in words[0] { '0' <= c <= '9' })
    and parsed_int(words[0]) == entry.time
    and match entry.change {
      none => words.size == 2 and words[1] == "end"
      some(change) => words.size == 3
        and change.row < chip.domains.size
        and words[1] == chip.domains[change.row].name.bytes
        and change.state < chip.states.size
        and words[2] == chip.states[change.state].name.bytes
    }
}

// Time doesn't go backward, and nothing comes after `TIME end`.
pub spec fn can_follow(entries: [Entry], next: Entry) -> Bool {
  last = entries.last() else return true
  last.change is not none and last.time <= next.time
}

// The state that a domain was really in: the one on its last line at or before `time`, if any.
pub spec fn state_at(entries: [Entry], row: Int, time: Int) -> Size? {
  last = entries.last() else return none
  if last.time <= time and last.change is some(change) and change.row == row { return change.state }
  state_at(entries[..entries.size - 1], row, time)
}

// How many of the microseconds from `from` up to `to` a domain spent in `state`.
pub spec fn time_spent(entries: [Entry], row: Int, state: Size?, from: Int, to: Int) -> Int {
  range_list(from, to).count(time => state_at(entries, row, time) == state)
}
