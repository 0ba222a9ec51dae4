// Stores in an ancestor's object. Each marks the object, and then writes under its stripe's lock.
part of ancestry

internal fn Ancestry.set_number(edit self, object: Address, index: Int, value: Int) fails Refusal {
  @visit(object)
  @mark_recent(:number(index))
  Heaps.set_number(@object_lock(), @visited(), @recent.address, index, value)
}

internal fn Ancestry.set_numbers(edit self, object: Address, index: Int, values: [Int])
    fails Refusal {
  @visit(object)
  @mark_recent(:number(index))
  Heaps.set_numbers(@object_lock(), @visited(), @recent.address, index, values)
}

internal fn Ancestry.update_number(
  edit self,
  object: Address,
  index: Int,
  update: NumberUpdate,
) -> Int fails Refusal {
  @visit(object)
  @mark_recent(:number(index))
  Heaps.update_number(@object_lock(), @visited(), @recent.address, index, update)
}

// Stores a run of links of any length, whose indexes have been checked.
internal fn Ancestry.set_links_by_page(
  edit self,
  edit leaf: Heap,
  object: Address,
  first: Int,
  targets: [Address],
) fails Refusal {
  var done = 0
  while done < targets.size {
    @visit(object)
    addresses = targets[done..].first_items(@links_in_page(first + done))
    var page = addresses.map(address => Target { address })
    @set_links(edit leaf, object, first + done, edit page)
    done += page.size
  }
}

// Stores links in a row that have one lock. That stays so if their object moves, since a table at
// the top never does. Returns whether it stored, which it always does unless it's given `only_over`
// (see `Store`).
internal fn Ancestry.set_links(
  edit self,
  edit leaf: Heap,
  object: Address,
  index: Int,
  edit targets: [Target],
  only_over: Address? = none,
) -> ignorable Bool fails Refusal {
  @visit(object)
  @mark_recent(:link(index))
  loop {
    deepest_from_store = @survey_if_needed(edit leaf, edit targets)
    store = Store {
      object: @recent.address,
      index,
      only_over,
      deepest_from_store,
      marked_below: @marked_below,
    }

    outcome = @try_store(edit leaf, store, edit targets)
    if outcome is :needs(step) {
      @take_first_step(step, leaf, index)
      continue
    }

    // What was lifted has left forwarding addresses in the leaf's heap.
    @deepest_from_heap = max(@deepest_from_heap, @recent.depth)
    return outcome is :stored
  }
}

// Takes a store to the stripe that has its links, and on to the main one if any are diverted.
inline fn Ancestry.try_store(
  edit self,
  edit leaf: Heap,
  store: Store,
  edit targets: [Target],
) -> Outcome fails Refusal {
  lock = @link_lock(store.index)
  if lock == main_lock {
    return Heaps.set_links(main_lock, edit leaf, @lowest(), @visited(), store, edit targets)
  }

  outcome = Heaps.set_table_links(lock, edit leaf, @visited(), store, edit targets)
  if outcome is not :diverted { return outcome }
  if min(store.deepest_from_store, @marked_below) > 0 { @mark_moves_below(0) }
  Heaps.set_diverted_links(main_lock, edit leaf, @lowest(), @visited(), store, edit targets)
}

fn Ancestry.take_first_step(edit self, step: FirstStep, leaf: Heap, index: Int) fails Refusal {
  match step {
    :follow_to(address) => @visit(address)
    :mark_below(depth) => @mark_moves_below(depth)
    :add_table_block => {
      lock = @link_lock(index)
      range = Heaps.new_table_range(main_lock, @visited().id, lock, 2 * leaf.size())
      Heaps.add_table_block(lock, @visited().id, range)
    }
  }
}

// Returns how deep the targets of a store in the recent object may point. If the leaf's heap may
// point below that object, this surveys them and refreshes their links. What it finds stays true,
// since objects only rise.
inline fn Ancestry.survey_if_needed(edit self, edit leaf: Heap, edit targets: [Target]) -> Int
    fails Refusal {
  Recent { address, depth, .. } = @recent
  if @deepest_from_heap <= depth { return @deepest_from_heap }
  deepest =
    survey_and_refresh(edit leaf, edit targets, (edit link) => @refresh_link(edit link, depth))
  if @recent.address != address { @visit(address) }
  deepest
}

// Brings a link up to date if it seems to be below `depth`, since its object may have been lifted
// since it was stored, and returns how deep it points. This seldom changes the recent object, which
// would take longer than the rest.
fn Ancestry.refresh_link(edit self, edit link: Address, depth: Size) -> Size fails Refusal {
  loop {
    home = @homes.get(link) else {
      @change_home(link)
      continue
    }

    linked_depth = home.depth_of(link)
    if linked_depth <= depth { return linked_depth }
    heap = home.ancestor.heap
    if heap.find(link) is some(spot) and heap.word(spot) < 0 {
      link = -heap.word(spot)
    } else {
      latest = Heaps.latest(main_lock, home.ancestor, link)
      link = latest.address
      return latest.depth
    }
  }
}
