import ./addresses { Range }
import ./block { allocate_in }
import ./regions { region_of }

fn heap_at(start: Address, end: Address) -> Heap { Heap.new(Range { start, end }) }

// Checks what the proofs of a lift and a collection take for granted about a heap's blocks: that
// each region is one block's alone, and leads to it. Each is also some task's that has started.
pub fn check_blocks(heap: Heap) {
  for position in open_block..heap.closed.list.size {
    block = heap.block(position)
    expect block.size <= block.words.size and block.owner < heap.levels.next_task
    for range in block.addresses.earlier_ranges + [block.addresses.range] {
      for address in [range.start, range.end - 1] {
        expect (heap.closed.position(address) else open_block) == position
      }
    }
  }
}

// Checks a heap whose leaf has just collected. Each block that it still has must have kept objects,
// and its next collection must have no other task's blocks to go through.
pub fn check_collected(heap: Heap) {
  Level { start, first_block, .. } = heap.levels.leaf
  for position, block in heap.closed.list {
    is_leafs = block.owner >= start.task
    expect is_leafs == (position >= first_block)
    expect block.size > 0 or not is_leafs
  }
}

test "objects are still found once their block is closed" {
  var child = heap_at(2 << 30, 3 << 30), heap = heap_at(1 << 30, 2 << 30)
  first = allocate_in(edit child.open, 0, 1)
  child.field(try child.find(first), :number(0)) = 7
  heap.absorb(child)
  second = allocate_in(edit heap.open, 0, 1)
  expect heap.numbers(try heap.find(first)) == [7] and heap.numbers(try heap.find(second)) == [0]
  expect heap.size() == 4
  expect not heap.has(3 << 30)
}

test "a closed block is found from each region that it has objects in" {
  boundary = 1 << 30
  var child = heap_at(boundary - 1, 2 * boundary), heap = heap_at(5 * boundary, 6 * boundary)
  before = allocate_in(edit child.open, 0, 0)
  after = allocate_in(edit child.open, 0, 0)
  child.open.renew(Range { start: 3 * boundary, end: 4 * boundary })
  renewed = allocate_in(edit child.open, 0, 0)
  heap.absorb(child)
  expect region_of(before) != region_of(after)
  expect heap.has(before) and heap.has(after) and heap.has(renewed)
}

test "a lift to a waiting level goes to a new block if the last one is short of addresses" {
  var heap = heap_at(1 << 30, 2 << 30), next_end = 2 << 30
  heap.fork()
  _ = heap.start_child()
  for label in 0..20 {
    object = allocate_in(edit heap.open, 0, 1)
    heap.field(try heap.find(object), :number(0)) = label
    var lifted = [object]
    heap.lift(0, edit lifted, words => {
      next_end += 1 << 30
      Range { start: next_end - words, end: next_end }
    })

    expect heap.numbers(try heap.find(lifted[0])) == [label]
  }

  expect heap.closed.list.size > 1
}
