// Chooses the domains that are reported and drawn.
import ./chip { Chip, Domain }

// A chip's rows from `first` up to `end`. In tree order, an island's rows are all together.
pub data Rows { first: Size, end: Size } where first <= end

pub fn Rows.size(self) -> Size { @end - @first }

pub fn Rows.has(self, row: Int) -> Bool { @first <= row < @end }

// How far a row is indented, given that the first one isn't.
pub fn Rows.indent(self, domains: [Domain], row: Size) -> Int {
  domains[row].level - domains[@first].level
}

pub fn whole(described: Chip) -> Rows { Rows { first: 0, end: described.domains.size } }

// The domain with this name and all that's nested in it, or none if the chip has no such domain.
pub fn named(described: Chip, name: Str) -> Rows? {
  domains = described.domains
  first = try domains.find_where(domain => domain.name == name)
  var end = first + 1
  while end < domains.size and domains[end].level > domains[first].level { end += 1 }
  Rows { first, end }
}
