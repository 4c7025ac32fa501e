test "a table of needs can't lack a meal or an item" {
  expect has_no_gaps([[5, 2], [0, 1]], [[0], [0, 1], [1]], item_count: 2)
  expect not has_no_gaps([[5, 2], [0]], [[0], [0, 1], [1]], item_count: 2)
  expect not has_no_gaps([[5, 2]], [[0], [0], [1]], item_count: 2)
}
