pub fn allocate_in(edit block: Block, links: FieldCount, numbers: FieldCount) -> Address {
  header = make_header(links, numbers)
  if not block.prepare_quickly(object_size(header)) { block.prepare(object_size(header)) }
  block.allocate(header)
}

test "objects are laid out one after another, with empty fields" {
  var block = Block.new(Range { start: 100, end: 110 })
  first = allocate_in(edit block, 2, 1)
  second = allocate_in(edit block, 0, 0)
  expect (first, second) == (100, 104)
  expect block.words[..block.size] == [make_header(2, 1), 0, 0, 0, make_header(0, 0)]
  expect block.room() == 5
}

test "a block has only the addresses that it has filled" {
  var block = Block.new(Range { start: 100, end: 110 })
  _ = allocate_in(edit block, 1, 0)
  expect [99, 100, 101, 102].map(address => block.find(address)) == [none, 0, 1, none]
}

test "words that are used again are zeroed, and have new addresses" {
  var block = Block.new(Range { start: 100, end: 200 })
  _ = allocate_in(edit block, 0, 20)
  block.words.fill(7)
  block.readdress(0, 0)
  numbers = each(3, 20, 60)
  expect allocate_in(edit block, 0, numbers) == 121 and block.find(100) is none
  expect block.words[1..block.size].all(word => word == 0)
  expect block.words.size <= block.size + block.room()
}

test "links come before numbers" {
  header = make_header(2, 3)
  expect [-1, 0, 1, 2].map(index => Field.link(index).offset(header)) == [none, 1, 2, none]
  expect [-1, 0, 2, 3].map(index => Field.number(index).offset(header)) == [none, 3, 5, none]
}

test "a header holds the largest counts" {
  most = (1 << 31) - 1
  expect object_size(make_header(most, most)) == 1 + 2 * most
}
