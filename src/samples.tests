// Inputs that the tests of several modules share.
import ./chip
import ./layout/scale { Scale }
import ./timeline { Interval, Time }
import ./trace { Reader, Trace }

// Two of its states are active, and its depths aren't consecutive.
pub const small_chip = """
  [states]
  on    0
  boost 0
  nap   1
  off   7

  [domains]
  soc
    cpu
      core
    gpu
  """

pub const small_trace = """
  100 soc on
  100 cpu on
  100 core boost
  100 gpu off
  400 cpu nap
  450 core off
  700 soc off
  1100 end
  """

// A chip file with these domains, and the states run, ret and off.
pub fn chip_with(domains: Str) -> Text { "[states]\nrun 0\nret 1\noff 2\n[domains]\n{domains}\n" }

pub const radio_chip = chip_with("soc\n  cpu\n  radio\n    phy")

// For that chip. Its only violation is the phy's, 1200..1500.
pub const phy_trace = """
  1000 soc run
  1000 cpu run
  1000 radio run
  1000 phy run
  1200 radio off
  1500 phy off
  1600 cpu off
  2000 end
  """

pub fn read_trace(text: Str, chip_file: Str = small_chip) -> Trace {
  var reader = Reader(chip.parse(chip_file))
  for line in text.lines() { reader.add_line(line) }
  reader.finish()
}

pub fn interval(from: Time, to: Time) -> Interval { Interval { from, to } }

pub fn scale_of(from: Time, to: Time) -> Scale { Scale { window: interval(from, to) } }
