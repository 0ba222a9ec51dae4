// Says which frozen objects may have been changed. A task sets a mark before it makes a change, and
// the mark stays until the join. So a reader that finds none can use the frozen heap, and needn't
// share a lock with the writers. Objects share marks, which only makes a reader look further.
import ./addresses { Address }
import ./ancestor { HeapId }
import ./block { Field }

const group_bits = 11
const group_count = 1 << group_bits

// Stands for the objects that begin in some run of addresses, or for one frozen heap.
internal type Group = Int where 0 <= it < group_count

// Each group has three marks: for its links, for its numbers, and for an object being lifted out.
internal type Mark = Int where 0 <= it < 3 * group_count

// Each run of 512 addresses is hashed, so that the starts of all blocks aren't in one group.
internal inline fn group_of(address: Address) -> Group { group_of_number(address >> 9) }

internal inline fn group_of_number(number: Int) -> Group {
  Int((u64.wrap(number) *% 0x9e37_79b9_7f4a_7c15) >> (64 - group_bits))
}

internal inline fn field_mark(objects: Group, field: Field) -> Mark {
  match field {
    :link(_) => objects
    :number(_) => group_count + objects
  }
}

internal inline fn move_mark(heap: HeapId) -> Mark { 2 * group_count + group_of(Int(heap)) }

// Which of an object's fields have no mark. That holds until the marks' version changes.
internal data Unchanged { version: Int, links: Bool, numbers: Bool }

internal type Marks {
  // This counts the marks that have been added.
  internal readonly version: Int = 0,

  // How many frozen heaps have each mark.
  counts: List<u32>,
  by_heap: Map<HeapId, Set<Mark>> = Map(),
}

internal fn Marks.new() -> Marks { Marks { counts: List.filled(3 * group_count, 0) } }

// For a stripe that never has any.
internal fn Marks.unused() -> Marks { Marks { counts: [] } }

internal inline fn Marks.unchanged(self, objects: Group, moves: Mark) -> Unchanged {
  Unchanged {
    version: @version,
    links: (@counts[field_mark(objects, :link(0))] | @counts[moves]) == 0,
    numbers: (@counts[field_mark(objects, :number(0))] | @counts[moves]) == 0,
  }
}

internal fn Marks.has(self, heap: HeapId, mark: Mark) -> Bool {
  @by_heap.get(heap) is some(marks) and marks.has(mark)
}

internal fn Marks.has_any(self, heap: HeapId) -> Bool { @by_heap.has(heap) }

internal fn Marks.add(edit self, heap: HeapId, mark: Mark) {
  if @has(heap, mark) { return }
  @by_heap.get_or_insert(heap, Set()).add(mark)
  @counts[mark] += 1
  @version += 1
}

internal fn Marks.clear(edit self, heap: HeapId) {
  for mark in @by_heap.swap_remove(heap) else Set() { @counts[mark] -= 1 }
}
