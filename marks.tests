test "a mark that two heaps share stays until both have been cleared" {
  var marks = Marks.new()
  for heap in [1, 2, 2] { marks.add(HeapId(heap), 7) }
  marks.clear(HeapId(1))
  expect marks.has_either(7, 8) and marks.has_either(8, 7) and not marks.has(HeapId(1), 7)
  marks.clear(HeapId(2))
  expect not marks.has_either(7, 8) and not marks.has_any(HeapId(2))
}
