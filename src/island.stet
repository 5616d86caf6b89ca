// Chooses the domains that are reported and drawn.
import ./chip { Chip, Domain }

// A chip's rows from `first` up to `end`. In tree order, an island's rows are all together.
pub data Rows { first: Size, end: Size } where first <= end

pub fn Rows.size(self) -> Size { @end - @first }

pub fn Rows.has(self, row: Int) -> Bool { @first <= row < @end }

// How far a row is indented, given that the first one isn't.
pub fn Rows.indent(self, domains: [Domain], row: Size) -> Int {
  domains[row].level - domains[@first].level
}

pub fn all_rows(described: Chip) -> Rows { Rows { first: 0, end: described.domains.size } }

// Whether following a row's parents leads to `top`, or it's `top` itself.
spec fn is_within(domains: [Domain], row: Int, top: Int) -> Bool {
  decreases max(row, 0)

  if row == top { return true }
  parent = domains.get(row)?.parent else return false
  parent < row and is_within(domains, parent, top)
}

// The rows that are nested in a domain are the deeper ones that come right after it.
proof fn deeper_rows_are_nested(described: Chip, top: Int, end: Int, row: Int) {
  spec domains = described.domains

  require 0 <= top < end <= domains.size, 0 <= row < domains.size
  require every below in top + 1..end { domains[below].level > domains[top].level }
  require end == domains.size or domains[end].level <= domains[top].level
  decreases row

  claim is_within(domains, row, top) == (top <= row < end)

  if domains[row].parent is some(parent) { deeper_rows_are_nested(described, top, end, parent) }
}

// The domain with this name and all that's nested in it, or none if the chip has no such domain.
pub fn named(described: Chip, name: Str) -> Rows? {
  claim (result is none) == every domain in described.domains { domain.name != name }
  claim if result is some(rows) {
    rows.first < rows.end <= described.domains.size and described.domains[rows.first].name == name
  }

  // Nothing that's nested in it is left out, however deeply, and nothing else gets in.
  claim if result is some(rows) {
    every row in 0..described.domains.size {
      (rows.first <= row < rows.end) == is_within(described.domains, row, rows.first)
    }
  }

  // The only root's island is the whole chip.
  claim if result is some(rows)
      and every domain in described.domains { (domain.parent is none) == (domain.name == name) } {
    rows == all_rows(described)
  }

  domains = described.domains
  first = try domains.find_where(domain => domain.name == name)
  var end = first + 1
  while end < domains.size and domains[end].level > domains[first].level { end += 1 }
  prove every row in 0..domains.size { is_within(domains, row, first) == (first <= row < end) } by {
    deeper_rows_are_nested(described, first, end, row)
  }

  Rows { first, end }
}
