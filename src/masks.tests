test "a mask holds the cells that were put in it" (cells: List<Cell>) {
  var mask = Mask.empty()
  for cell in cells { mask = mask.plus(cell) }
  expected = Set.of(cells).keys().sorted()
  expect mask.cells() == expected and mask.count() == expected.size
}

test "the first and the last cell both fit" {
  expect Mask.only(63).union(Mask.only(0)).cells() == [0, 63]
}
