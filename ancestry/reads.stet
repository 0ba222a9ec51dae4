// Reads any object of an ancestor's. One that may have changed is read under its stripe's lock.
part of ancestry

internal fn Ancestry.read(edit self, object: Address, field: Field) -> Int fails Refusal {
  is_marked = object == @recent.address and @recent.version >= 0 and @recent.position(field) is none
  if not is_marked {
    @visit(object)
    @look_at_marks()
    if @recent_field(field) is some(word) { return word }
  }

  @read_changed(field)
}

inline fn Ancestry.read_changed(self, field: Field) -> Int fails Refusal {
  :link(index) = field else return @read_and_shorten(@object_lock(), field)
  word = @read_and_shorten(@link_lock(index), field)
  if word >= 0 { return word }
  Heaps.read_diverted(main_lock, @visited(), @recent.address, index) else flip_diverted(word)
}

// Reads a field under a lock. If that took several forwarding addresses, it then writes a shorter
// way.
inline fn Ancestry.read_and_shorten(self, lock: Int, field: Field) -> Int fails Refusal {
  reading = Heaps.read(lock, @visited(), @recent.address, field)
  if reading.is_far { Heaps.shorten(lock, @visited(), @recent.address) }
  reading.word
}

internal fn Ancestry.first_numbers(edit self, object: Address, most: Size) -> List<Int>
    fails Refusal {
  @visit(object)
  @look_at_marks()
  if @recent_numbers() is some(numbers) { return copy numbers.first_items(most) }
  Heaps.first_numbers(@object_lock(), @visited(), @recent.address, most)
}

internal fn Ancestry.header(edit self, object: Address) -> Int fails Refusal {
  @visit(object)
  if @recent.is_frozen() { return @recent.header }
  Heaps.header(@object_lock(), @visited(), @recent.address)
}

// Puts a run's words in an empty list. If they're links, the task may then store them.
internal fn Ancestry.read_run(edit self, object: Address, run: FieldRun, edit words: List<Int>)
    fails Refusal {
  @visit(object)
  @look_at_marks()
  if @recent_run(run) is some(frozen) {
    words.extend(frozen)
  } else if run.first is :link(index) {
    @read_changed_links(index, run.count, edit words)
  } else {
    Heaps.read_run(@object_lock(), @visited(), @recent.address, run, edit words)
  }

  if run.first is :link(_) { @note_targets(words, @recent.depth) }
}

fn Ancestry.read_changed_links(self, first: Int, count: Int, edit links: List<Address>)
    fails Refusal {
  while links.size < count {
    index = first + links.size
    run = FieldRun { first: :link(index), count: min(count - links.size, @links_in_page(index)) }
    Heaps.read_run(@link_lock(index), @visited(), @recent.address, run, edit links)
  }

  if links.any(word => word < 0) {
    Heaps.read_all_diverted(main_lock, @visited(), @recent.address, first, edit links)
  }
}

// Notes how deep some links of an object at `depth` point. Taking them all to be that deep would be
// safe, but could send the task's later stores the slow way.
fn Ancestry.note_targets(edit self, links: [Address], depth: Size) fails Refusal {
  for link in links {
    if @deepest_from_heap >= depth { return }
    if link != no_address {
      @deepest_from_heap = max(@deepest_from_heap, @check_reach(link))
    }
  }
}

internal fn Ancestry.is_same(edit self, a: Address, b: Address) -> Bool fails Refusal {
  @visit(a)
  (a_home, a_address) = ((@homes.current else panic("it was visited")).ancestor, @recent.address)
  @visit(b)
  Heaps.is_same(main_lock, a_home, a_address, @visited(), @recent.address)
}

internal fn Ancestry.depth_of(edit self, object: Address) -> Size fails Refusal {
  @visit(object)
  Heaps.latest(@object_lock(), @visited(), @recent.address).depth
}
