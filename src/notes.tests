test "notes come off one at a time, whatever the spaces around them" {
  expect stems("Brownie (GF, V) [new]*† ‡") == [
    "Brownie (GF, V) [new]*† ‡",
    "Brownie (GF, V) [new]*†",
    "Brownie (GF, V) [new]*",
    "Brownie (GF, V) [new]",
    "Brownie (GF, V)",
    "Brownie",
  ]

  note = each("(GF)", "  [ crème* ]", "()", " *")
  expect stems("Pâté{note}") == ["Pâté{note}", "Pâté"]
  expect stems("*") == ["*", ""]
}

test "a bracket stays on if it's in the middle, isn't paired, or has another inside it" {
  name = each(
    "",
    "Sea (GF) bass",
    "*Pie",
    "Pie (GF",
    "Pie GF)",
    "Pie (GF]",
    "Pie [GF)",
    "Pie (V (GF))",
    "Pie [V (GF)]",
    "Pie (V] GF)",
    "Pie \{GF}",
    "Pie¹",
  )
  expect stems(name) == [name]
}

test "a note comes off even after a bracket that's never closed" {
  expect stems("Pie (V [GF]*") == ["Pie (V [GF]*", "Pie (V [GF]", "Pie (V"]
}

test "brackets pair up anywhere in a name, if they match and have no other between them" {
  expect bracket_pairs("(a) b []") == [(0, 2), (6, 7)]
  expect bracket_pairs("((a)) (b] [c") == [(1, 3)]
}
