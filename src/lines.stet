// What the chip file and the trace have in common: lines of text, comments and whole numbers.

// A mistake in an input file. It has no line number if it's about the file as a whole.
pub data Mistake { line_number: Int?, message: Text }

pub fn mistake(line_number: Int, message: Str) -> Mistake { Mistake { line_number, message } }

// Returns the part of a line that comes before any comment, with its indentation.
pub fn content(line: [u8], line_number: Int) -> Str {
  (before_comment, _) = line.cut('#')
  text = before_comment.utf8() else fail mistake(line_number, "this line isn't UTF-8")
  text.trim_end()
}

// Reads digits, with no sign. Returns none if the number doesn't fit in an Int.
pub fn whole_number(word: Str) -> Int? { Int.of(try word.to_u64()) }

expect content("  cpu  # the big one", 1) == "  cpu"
expect content([0xff], 7) fails Mistake { line_number: 7, .. }
expect content(['a', '#', 0xff], 1) == "a"
expect whole_number("9223372036854775807") == Int.max_value()
expect whole_number(each("9223372036854775808", "-1", "+1", "1.5", "0x10", "")) is none
