// What the chip file and the trace have in common: lines of text, comments and whole numbers.

// A mistake in an input file. It has no line number if it's about the file as a whole.
pub data Mistake { line_number: Int?, message: Text }

pub fn mistake(line_number: Int, message: Str) -> Mistake { Mistake { line_number, message } }

// Whether a line is UTF-8 up to any comment, and has no CR that an editor would show as a break
// between two lines.
pub spec fn is_readable(line: [u8]) -> Bool {
  line.cut('#').0.utf8() is not none and not line.trim().has('\r')
}

// Returns the part of a line that comes before any comment, with its indentation.
pub fn content(line: [u8], line_number: Int) -> Str {
  claim succeeds == is_readable(line)
  claim if succeeds { result.bytes.word_list() == line.cut('#').0.word_list() }

  (before_comment, _) = line.cut('#')
  text = before_comment.utf8() else fail mistake(line_number, "this line isn't UTF-8")
  if line.trim().has('\r') {
    fail mistake(
      line_number,
      "this line has a carriage return inside it; end lines with LF or CR LF",
    )
  }

  proof trailing_space_adds_no_word(text.bytes, text.trim_end().size)
  text.trim_end()
}

proof fn trailing_space_adds_no_word(text: [u8], end: Int) {
  require 0 <= end <= text.size, every at in end..text.size { text[at].is_space() }
  decreases text.size
  claim text[..end].word_list() == text.word_list()

  start = text.word_start(0)
  if start < end {
    after = text.word_end(start + 1)
    trailing_space_adds_no_word(text[after..], end - after)
  }
}

// Reads digits, with no sign. Returns none if the number doesn't fit in an Int.
pub fn whole_number(word: Str) -> Int? { Int.of(try word.to_u64()) }

expect content("  cpu  # the big one", 1) == "  cpu"
expect content([0xff], 7) fails Mistake { line_number: 7, .. }
expect content(['a', '#', 0xff], 1) == "a"
expect content("\r5 end # done\r\r", 1).trim() == "5 end"
expect whole_number("9223372036854775807") == Int.max_value()
expect whole_number(each("9223372036854775808", "-1", "+1", "1.5", "0x10", "")) is none
