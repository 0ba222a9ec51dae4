// Forks children that each have a heap of their own, and joins them. The parent's heap is frozen in
// between.
part of heaps

// Makes children, each with an empty heap. They may run in any order, and on any threads. Pass them
// all to `join`, even after a failure, since this task's heap is shared until then. `fork_join` and
// `fork_lend_join` do that for you.
pub fn Task.fork(edit self, count: Size) -> List<Task> fails Refusal uses Heaps {
  @enter()
  heap = @stop_being_leaf()
  depth = heap.depth_of_level(0, @depth)
  ancestor = Frozen.of(Ancestor { id: @id.heap, depth, heap, parent: @ancestry.parent })
  children =
    Heaps.new_ranges(main_lock, count).map(range => start_task(range, @depth + 1, ancestor))
  @pending = Fork { ancestor, children: count }
  children
}

// Ends the children of this task's fork, and empties the list. Their blocks become this task's, so
// their Refs are good here. Their roots are released.
pub fn Task.join(edit self, edit children: List<Task>) fails Refusal uses Heaps {
  // A Task can't be copied, so if there are enough of them, none is still running.
  if @pending?.children != children.size { fail :wrong_children }
  var are_leaves = true
  for child in children {
    if not child.is_forked_from(@id) { fail :wrong_children }
    are_leaves = are_leaves and child.is_leaf
  }

  if not are_leaves { fail :not_a_leaf }

  // The children have to let go of the frozen heap before it can be had back without a copy.
  var joined = Heap.empty()
  for child in take children.take() {
    @pace.note_join(child.pace, child.own_overhead())
    joined.absorb(take child.heap)
    joined.discard(take child.roots)
  }

  fork = @pending.take() else panic("it has children")
  var ancestor = (take fork.ancestor).into_owned()
  @heap = take ancestor.heap
  @is_leaf = true
  if Heaps.has_any_mark(marks_lock, @id.heap) { @take_changes() }
  @heap.absorb(joined)
  @ancestry.note_join()
}

// The memory that a task has freed but kept for later objects, and the room for its roots. It
// leaves out what the task's own joins have handed it, which its Pace counts.
fn Task.own_overhead(self) -> Int {
  max(@heap.open.spare_words() - @heap.open.max_ready_words(), 0) + @roots.slots_in_memory()
}

fn Task.take_changes(edit self) {
  Heaps.clear_marks(marks_lock, @id.heap)
  var main = Heaps.take_changes(main_lock, @id.heap) else return

  // The main stripe goes last, since a diverted link replaces a word of another one's.
  for _, lock in main.table_locks {
    var changes = Heaps.take_changes(lock, @id.heap) else continue
    @heap.take_changes(take changes.pages, Map(), take changes.lifted.list)
  }

  @heap.take_changes(take main.pages, take main.diverted, take main.lifted.list)
}

// Returns the heap. The inlined calls find nothing without it, and go on to ones that refuse.
fn Task.stop_being_leaf(edit self) -> Heap {
  @is_leaf = false
  @ancestry.forget_recent()
  replace(edit @heap, Heap.empty())
}

fn Task.is_forked_from(self, parent: TaskId) -> Bool {
  @id.number == 0 and @ancestry.parent?.id == parent.heap
}
