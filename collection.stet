// Calls that free a task's garbage.
part of heaps

// Frees the objects in this task's heap that its roots don't reach, and moves the rest together.
// Other tasks can run meanwhile. A child of `fork` then has little more memory than they need.
pub fn Task.collect(edit self) fails Refusal uses Heaps {
  // All that it asks of the shared state is a range of addresses, so it can't reach a frozen heap.
  claim never uses Heaps except [Heaps.new_range]

  // Nor does it touch the tasks that `fork_join` keeps in this heap.
  claim @leaves_others_alone(old self)

  @collect_with(outlook_of(@is_followed, @ancestry.parent is none, @heap.is_all_leafs()))
}

// Collects if the heap has doubled since the last collection, and has at least `min_words`, and a
// word for each root that the task had ever held at once by then. A joined child's last collection
// counts as the last if it kept more, and the memory that the child freed but kept counts as part
// of the heap. Call it often, wherever all that you need is held. It costs a constant time for each
// word that you allocate, and one more pass over a word each time that the heap it's in has
// doubled.
pub inline fn Task.collect_if_due(edit self, min_words: Size = default_min_words) fails Refusal
    uses Heaps {
  claim never uses Heaps except [Heaps.new_range]
  claim @leaves_others_alone(old self)

  if @pace.is_due(@heap_words(), min_words) { @collect_with(:refills(min_words)) }
}

fn Task.collect_with(edit self, outlook: Outlook) fails Refusal {
  claim @leaves_others_alone(old self)

  @enter()
  @reserve_addresses(@heap.leaf_size())
  @heap.collect(edit @roots.leaf_slots(), outlook, words => Heaps.new_range(main_lock, words))
  @pace.note_collection(@heap.leaf_size(), @roots.leaf_slots().size)
  @give_back_memory(outlook)
}

// spare.stet says how much each kind of task keeps.
inline fn Task.give_back_memory(edit self, outlook: Outlook) {
  if @heap.open.has_too_much_spare(outlook) { @heap.shrink_open_block() }
  if outlook is not :waits { return }
  @heap.shrink_the_rest(block => block.has_too_much_spare(outlook))
  if @roots.slots_in_memory() > max_waiting_slots(@roots.count()) { @roots.pack() }
  if @ancestry.home_count() > max_waiting_homes { @ancestry.forget_homes() }
}

// Whether the other tasks' objects and roots are as they were in `before`. Any call first does what
// joins have put off, which changes objects, so for those this starts once that's done.
spec fn Task.leaves_others_alone(self, before: Task) -> Bool {
  identical(@ancestry.parent, before.ancestry.parent)
    and @roots.waiting_slots() == before.roots.waiting_slots()
    and (@heap.keeps_all_but_leaf(before.heap) or not before.heap.is_caught_up())
}
