// A task that has forked. Its heap is frozen until its join, so all of its descendants can read it
// at once. What they write to it is kept apart, as `Changes`.
import ./heap { Heap }

// The address of a task's first block, which no other task has had.
internal type TaskId = distinct Int

internal data Ancestor { id: TaskId, depth: Size, heap: Heap, parent: Frozen<Ancestor>? }

internal fn Ancestor.above(self) -> read Ancestor {
  (@parent else panic("links and lifts only lead to ancestors")).value
}
