import ./block { make_header }

test "objects are still found once their block is closed" {
  var heap = Heap.new(Block.new(1 << 30, 2 << 30))
  first = heap.open.allocate(make_header(0, 1))
  if edit heap.field(first, :number(0)) is some(word) { word = 7 }
  heap.reopen(Block.new(2 << 30, 3 << 30))
  second = heap.open.allocate(make_header(0, 1))
  expect heap.field(first, :number(0)) == 7 and heap.field(second, :number(0)) == 0
  expect heap.size() == 4
  expect not heap.has(3 << 30)
}

test "a closed block is found from each region that it has objects in" {
  boundary = 1 << 30
  var heap = Heap.new(Block.new(boundary - 1, 2 * boundary))
  before = heap.open.allocate(make_header(0, 0))
  after = heap.open.allocate(make_header(0, 0))
  heap.reopen(Block.new(2 * boundary, 3 * boundary))
  expect region_of(before) != region_of(after)
  expect heap.has(before) and heap.has(after)
}
