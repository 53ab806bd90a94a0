test "each group has its positions in order" {
  expect Groups.new([2, 0, 2, 3], 5) == Groups { first: [0, 1, 1, 3, 4, 4], members: [1, 0, 2, 3] }
}
