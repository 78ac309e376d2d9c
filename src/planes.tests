test "counts add up across batches of blocks" {
  var store = Store.new()
  block = store.add(List.filled_by(block_size, index => span_of(0, i32(index % 2))))
  gauge = Gauge([Room { above: 0, below: 0 }])
  expect gauge.count_blocks(store, List.filled(batch_size + 1, block)) == [256 * (batch_size + 1)]
}
