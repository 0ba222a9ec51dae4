test "objects are laid out one after another, with empty fields" {
  var block = Block.new(100, 110)
  first = block.allocate(make_header(2, 1))
  second = block.allocate(make_header(0, 0))
  expect (first, second) == (100, 104)
  expect block.words == [make_header(2, 1), 0, 0, 0, make_header(0, 0)]
  expect block.room() == 5
}

test "a block has only the addresses that it has filled" {
  var block = Block.new(100, 110)
  _ = block.allocate(make_header(1, 0))
  expect [99, 100, 101, 102].map(address => block.has(address)) == [false, true, true, false]
}

test "links come before numbers" {
  header = make_header(2, 3)
  expect [-1, 0, 1, 2].map(index => Field.link(index).offset(header)) == [none, 1, 2, none]
  expect [-1, 0, 2, 3].map(index => Field.number(index).offset(header)) == [none, 3, 5, none]
}

test "a header holds the largest counts" {
  most = (1 << 31) - 1
  expect object_size(make_header(most, most)) == 1 + 2 * most
}
