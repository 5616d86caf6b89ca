// The TIME and the LENGTH that the command line takes.

// Anything from 2^63 up is past the end of every trace, so the largest u64 can stand for numbers
// that are larger still.
fn amount(digits: Str) -> u64 { digits.to_u64() else u64.max_value() }

fn is_digits(text: Str) -> Bool { not text.is_empty() and text.bytes.all(c => c.is_digit()) }

// `places` is how many digits after the point are whole microseconds. `s` is tried last, since the
// others end with it too.
table Unit | places: Size {
  us       | 0
  ms       | 3
  s        | 6
}

pub data Length { microseconds: u64 }

Length is Shown {
  fn text(self) -> Text { "{@microseconds}us" }
}

pub Length is FromText {
  misfit = "must be a length in whole microseconds, such as 58us, 1.5ms or 24.5s"

  fn read(text: Str) -> Length? {
    unit = try Unit.all.first_where(unit => text.ends_with(unit.name))
    (whole, after_point) = text.trim_suffix(unit.name).cut('.')
    fraction = after_point else "0"
    if not is_digits(whole) or not is_digits(fraction) { return none }

    padded = fraction.pad_end(unit.places, '0')
    if padded.bytes[unit.places..].any(digit => digit != '0') { return none }
    Length { microseconds: amount(whole + padded[..unit.places]) }
  }
}

// A timestamp, as in the report, or a length of time since the trace's start, as on the axis.
pub type Instant = timestamp(u64) | elapsed(Length)

Instant is Shown {
  fn text(self) -> Text {
    match self {
      :timestamp(time) => "{time}"
      :elapsed(length) => "+{length}"
    }
  }
}

pub Instant is FromText {
  misfit = "must be a timestamp, or + and a length in whole microseconds, such as +24.5s"

  fn read(text: Str) -> Instant? {
    if text.strip_prefix("+") is some(length) { return :elapsed(try Length.read(length)) }
    if is_digits(text) { :timestamp(amount(text)) } else { none }
  }
}
