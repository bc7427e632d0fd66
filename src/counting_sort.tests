test "items are ranked by key, and a layer may be empty" {
  order = Order.new([2, 0, 2, 0, 3], layer_count: 5)
  expect order.item_by_rank == [1, 3, 0, 2, 4]
  expect order.rank_by_item == [2, 0, 3, 1, 4]
  expect order.layer_starts == [0, 2, 2, 4, 5, 5]
}
