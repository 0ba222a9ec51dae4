test "a mark that two heaps share stays until both have been cleared" {
  var marks = Marks.new()
  (links, moves) = (field_mark(7, :link(0)), move_mark(HeapId(1)))
  for heap in [1, 2, 2] { marks.add(HeapId(heap), links) }
  marks.clear(HeapId(1))
  expect marks.unchanged(7, moves) == Unchanged { version: 2, links: false, numbers: true }
  expect not marks.has(HeapId(1), links)
  marks.clear(HeapId(2))
  expect marks.unchanged(7, moves).links and not marks.has_any(HeapId(2))

  marks.add(HeapId(1), moves)
  expect marks.unchanged(7, moves) == Unchanged { version: 3, links: false, numbers: false }
}
