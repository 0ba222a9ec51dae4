// How a task reads and sets the marks on frozen objects. The package's own marks.stet keeps them.
part of ancestry

// Finds out which of the recent object's fields are still as they were frozen.
inline fn Ancestry.look_at_marks(edit self) {
  Recent { address, header, .. } = @recent
  if not @recent.is_frozen() { return }
  unchanged = Heaps.unchanged(marks_lock, group_of(address), @recent.move_mark)
  first = @recent.run.position(address) + 1
  @recent.version = unchanged.version
  @recent.links = Fields { first, count: if unchanged.links { link_count(header) } else { 0 } }
  @recent.numbers = Fields {
    first: first + link_count(header),
    count: if unchanged.numbers { number_count(header) } else { 0 },
  }
}

// Marks the object that was visited last, before one of its fields is written. A lifted object is
// always read under a lock, and a bad index will be refused, so neither needs a mark.
inline fn Ancestry.mark_recent(edit self, field: Field) {
  mark = (@visited().id, field_mark(group_of(@recent.address), field))
  if @recent.is_frozen() and @last_mark != mark and field.offset(@recent.header) is not none {
    set_mark(mark.0, mark.1)
    @last_mark = mark
  }
}

fn Ancestry.mark_moves_below(edit self, depth: Size) {
  @lowest().each_below(depth, ancestor => set_mark(ancestor.id, move_mark(ancestor.id)))
  @marked_below = depth
}

// Adding a mark holds up every reader, so this looks first.
fn set_mark(heap: HeapId, mark: Mark) {
  if not Heaps.has_mark(marks_lock, heap, mark) { Heaps.add_mark(marks_lock, heap, mark) }
}
