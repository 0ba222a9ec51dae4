// A task that has forked. Its heap is frozen until its join, so all of its descendants can read it
// at once. What they write to it is kept apart, as `Changes`.
import ./heap { Heap }
import ./levels { Point }

// The first address of a heap's open block, which no other heap has had.
internal type HeapId = distinct Int

// The heap may have several levels, each of which is an ancestor. `depth` is that of level 0.
internal data Ancestor { id: HeapId, depth: Size, heap: Heap, parent: Frozen<Ancestor>? }

internal fn Ancestor.leaf_depth(self) -> Size { @depth + @heap.levels.leaf_level() }

// One level of a frozen heap. `task` is its number there (see levels.stet).
internal data Owner { heap: HeapId, depth: Size, task: Int }

internal inline fn Ancestor.owner(self, level: Size) -> Owner {
  Owner { heap: @id, depth: @depth + level, task: @heap.levels.at(level).start.task }
}

// The point from which this heap's objects are those of tasks below `depth`.
internal inline fn Ancestor.point_below(self, depth: Size) -> Point {
  if @depth > depth { Point {} } else { @heap.levels.at(depth - @depth).fork }
}

// Calls `visit` with this heap and each one above it, as long as it has a level below `depth`.
internal inline fn Ancestor.each_below(self, depth: Size, visit: fn(Ancestor)) {
  var ancestor: read Ancestor = self
  while ancestor.leaf_depth() > depth {
    visit(ancestor)
    ancestor = (ancestor.parent else return).value
  }
}
