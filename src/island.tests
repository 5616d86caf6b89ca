import ./model { Draft }

fn two_roots() -> Chip {
  chip.parse("[states]\non 0\n[domains]\nsoc\n cpu\n  core\n   fpu\n  cache\n gpu\npmic\n ldo")
}

// Each name, after a dot for each level that it's indented.
fn outline(described: Chip, shown: Rows) -> Text {
  List
    .filled_by(shown.size(), at => {
      row = shown.first + at
      ".".repeat(shown.indent(described.domains, row)) + described.domains[row].name
    })
    .join(" ")
}

test "an island is a domain and all that's nested in it, indented from there" {
  (name, expected) = each(
    ("soc", "soc .cpu ..core ...fpu ..cache .gpu"),
    ("cpu", "cpu .core ..fpu .cache"),
    ("core", "core .fpu"),
    ("cache", "cache"),
    ("pmic", "pmic .ldo"),
    ("ldo", "ldo"),
  )
  expect named(two_roots(), name).map(shown => outline(two_roots(), shown)) == expected
}

test "the whole chip has every root" {
  expect outline(two_roots(), whole(two_roots())) == "soc .cpu ..core ...fpu ..cache .gpu pmic .ldo"
}

test "only a domain's exact name finds an island" {
  expect named(two_roots(), each("", "CPU", "cp", " cpu", "on")) is none
}

test "an island has the rows that the model finds by following parents" (draft: Draft) {
  sample = draft.sample(delays: [1])
  described = chip.parse(sample.chip_file())
  for top, domain in sample.domains {
    shown = named(described, domain.name) else panic("the chip has this domain")
    expected = sample.with_only(top)
    for row in 0..sample.domains.size { expect shown.has(row) == expected.is_shown(row) }
    for row in expected.shown() {
      expect shown.indent(described.domains, row) == expected.indent(row)
    }
  }
}
