// Runs children one after another. No other task can be using their parent's heap meanwhile, so it
// needn't be frozen. The parent's own Task stands for each child in turn, with a new level on top.
part of heaps

// What a Task has to get back to be the parent again.
type Parent { id: TaskId, depth: Size, roots: Floor, pace: Pace, is_followed: Bool }

// Forks, calls `work` with each child's number and the child in turn, and joins, even if `work`
// fails. To run the children on several threads, use `fork_lend_join`.
pub fn Task.fork_join<R: Owned, E>(
  edit self,
  count: Size,
  work: fn(Int, edit Task) -> R fails Refusal | E,
) -> List<R> fails Refusal | E uses Heaps {
  @enter()
  @heap.fork()
  var parent = Parent {
    id: @id,
    depth: @depth,
    roots: @roots.fork(),
    pace: @pace,
    is_followed: @is_followed,
  }

  var results = List<R>()
  results.reserve_exact(count)
  for number in 0..count {
    child = @become_child(parent, number + 1 < count)
    result = work(number, edit self) catch problem {
      // A fork that the child has left open mustn't hide why it failed.
      @finish_child(edit parent, child) catch :not_a_leaf { fail problem }
      @heap.join()
      @become_parent(parent)
      fail problem
    }

    @finish_child(edit parent, child)
    results.push(result)
  }

  @heap.join()
  @become_parent(parent)
  results
}

inline fn Task.become_child(edit self, parent: Parent, has_next_sibling: Bool) -> TaskId {
  @id.number = @heap.start_child()
  @depth = parent.depth + 1
  @pace = Pace.new()
  @is_followed = parent.is_followed or has_next_sibling
  @id
}

inline fn Task.finish_child(edit self, edit parent: Parent, child: TaskId) fails Refusal {
  if @id != child or not @is_leaf { fail @abandon(parent, child) }
  @heap.finish_child()
  @roots.finish_child()

  // The child's own overhead is in the heap that they share, where the parent can use it.
  parent.pace.note_join(@pace, 0)
}

inline fn Task.become_parent(edit self, parent: Parent) {
  @id = parent.id
  @depth = parent.depth
  @roots.join(parent.roots)
  @pace = parent.pace
  @is_followed = parent.is_followed
}

// A child that has left a fork open can never be joined, and nor can one that `work` has swapped
// for another task. The parent's heap went with it, so the parent is left waiting for good.
fn Task.abandon(edit self, parent: Parent, child: TaskId) -> Refusal {
  is_swapped = @id != child
  if is_swapped { @roots = Roots.new() }
  _ = @stop_being_leaf()
  @pending = none
  @become_parent(parent)
  if is_swapped { :wrong_children } else { :not_a_leaf }
}
