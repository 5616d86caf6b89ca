// These tests run the command on files with comments and unusual line endings.
import server/scenarios { write_file }
import ./command { answer, refusal, with_inputs, with_sample }
import ./model { Draft }
import ./samples { small_chip, small_trace }

test "a trace may have comments, tabs, CR LF and a byte-order mark" with scenarios {
  with_inputs(small_chip, small_trace, () => {
    plain = answer()
    write_file(
      "trace",
      "\u{feff}" + small_trace.replace(" ", " \t").replace("\n", "#note\r\n\r\n "),
    )
    expect answer() == plain
  })
}

test "a comment that ends in a lone CR doesn't hide the next line" with scenarios {
  with_inputs(small_chip, "0 soc on\n0 cpu on # boot\r5 soc off\n10 end\n", () => {
    expect refusal(1)
      == "trace:2: this line has a carriage return inside it; end lines with LF or CR LF"
  })
}

table Ending | text: Str {
  lf         | "\n"
  cr_lf      | "\r\n"
  cr_cr_lf   | "\r\r\n"
  cr         | "\r"
}

// What follows the words on a line.
data Tail { comment_size: u8?, ending: Ending }

fn with_tails(file: Str, tails: [Tail]) -> Text {
  var text = ""
  for at, line in file.lines() {
    tail = tails[at % tails.size]
    comment = if tail.comment_size is some(size) { " #" + "# ".repeat(Int(size)) } else { "" }
    text.add(line + comment + tail.ending.text)
  }

  text
}

test "comments and line endings never change the report or the picture" (
  draft: Draft,
  is_chip: Bool,
  tails: [Tail; 3],
) with scenarios {
  sample = draft.sample(delays: [0, 1, 2, 3])
  (file, text) = if is_chip { ("chip", sample.chip_file()) } else { ("trace", sample.trace_file()) }
  is_cr_between_lines = tails.first_items(text.lines().size - 1).any(tail => tail.ending == :cr)
  with_sample(sample, () => {
    plain = answer()
    write_file(file, with_tails(text, tails))
    if is_cr_between_lines { _ = refusal(1) } else { expect answer() == plain }
  })
}
