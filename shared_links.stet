// Stores links in ancestors' objects, under the main lock. A single link is stored as a run of one.
part of shared_heaps

// Some links in a row that a leaf is storing in an ancestor's object, from `index` on. Each step of
// the store is given this, and a Target for each link.
internal data Store {
  object: Address,
  index: Int,

  // If this is given, there's one link, and it's only stored while it has that very address.
  only_over: Address?,

  // No target, and nothing that one reaches in the leaf's heap, points to a deeper ancestor.
  deepest_from_store: Int,

  // Each of the leaf's ancestors that's deeper than this has the mark for an object moving out.
  marked_below: Int,
}

internal data Target {
  // A step that lifts the target replaces this.
  address: Address,

  // This is like `deepest_from_store`, for one target. It's left at -1 if none of them can point
  // below the object, since it's only used to tell those that do.
  deepest_from_target: Int = -1,

  // If a table's stripe has left the link for the main one, the value that it had when it was
  // diverted (see tables.stet).
  when_diverted: Address? = none,
}

// How a step of a store ends. After `needs` or `diverted`, the task has another step to take.
internal type Outcome = stored | not_wanted | needs(FirstStep) | diverted

// What a task has to do before it tries a store again.
internal type FirstStep = follow_to(Address) | mark_below(Size) | add_table_block

inline fn Store.fields(self, count: Size) -> FieldRun { FieldRun { first: :link(@index), count } }

// Only a lift that may move an object out of a frozen heap has a first step. If the holder has
// moved, the task was going by its old depth, and may find that the lift needn't.
inline fn Found.first_step(self, store: Store) -> FirstStep? {
  claim if result is none {
    min(store.deepest_from_store, store.marked_below) <= @owner.depth
  }

  if store.deepest_from_store <= @owner.depth { return none }
  if @moves > 0 { return :follow_to(@address) }
  if store.marked_below > @owner.depth { :mark_below(@owner.depth) } else { none }
}

// Stores links for a leaf, whose heap and parent are given. The lift and the store are one step, so
// no other task sees an object half moved. If the task has to do something first, this does
// nothing, and returns that.
internal fn Stripe.set_links(
  edit self,
  _lock: Int,
  edit leaf: Heap,
  parent: Ancestor,
  home: Ancestor,
  store: Store,
  edit targets: [Target],
) -> Outcome fails Refusal {
  // It gives up on a link exactly when a read wouldn't find the address that it was given.
  claim if targets.size == 1
      and (old self).read(_lock, home, store.object, :link(store.index)) returns link {
    succeeds
      and (result is :not_wanted) == (store.only_over is some(wanted) and wanted != link.word)
  }

  claim if fails or result is not :stored {
    identical(self, old self) and identical(leaf, old leaf)
  }

  holder = @resolve(home, store.object)
  first = holder.run(store.fields(targets.size))  // A bad index is refused before any lift.
  if store.only_over is some(link)
      and @changes_to(holder.owner.heap).word(home.heap, first) != link {
    return :not_wanted
  }

  if holder.first_step(store) is some(step) { return :needs(step) }

  edit changes = @lift(edit leaf, parent, holder.owner, store, edit targets)
  if targets.size == 1 {
    changes.set_word(home.heap, first, targets[0].address)  // This needs no list, so it's faster.
  } else {
    changes.set_words(home.heap, first, targets.map(target => target.address))
  }

  :stored
}

// Moves whatever the targets reach below `destination` into that task's heap. What's already that
// high stays where it is. Returns that heap's changes, which saves the caller a search for them.
inline fn Stripe.lift(
  edit self,
  edit leaf: Heap,
  parent: Ancestor,
  destination: Owner,
  store: Store,
  edit targets: [Target],
) -> edit Changes {
  var left = targets.size
  if store.deepest_from_store > destination.depth {
    for edit target in targets {
      if target.deepest_from_target <= destination.depth { continue }
      target.address = @lift_through(edit leaf, parent, destination, target.address)
      left -= 1
    }
  }

  // The rest take only from the leaf's heap, so one block has room for them all.
  edit changes = @changes.get_or_insert_by(destination.heap, Changes.new)
  if left == 0 { return changes }
  position = prepare_for_lift(edit changes.lifted, destination, leaf.size(), edit @regions)
  edit to = changes.lifted.list[position]
  for edit target in targets {
    if target.deepest_from_target > destination.depth { continue }
    target.address = leaf.give_up(target.address, edit to)
  }

  changes
}

// Lifts one target, some of which may be in frozen heaps, and returns its address.
fn Stripe.lift_through(
  edit self,
  edit leaf: Heap,
  parent: Ancestor,
  destination: Owner,
  object: Address,
) -> Address {
  depth = destination.depth
  var most = leaf.size()
  parent.each_below(depth, ancestor => {
    most += ancestor.heap.size() + @changes_to(ancestor.id).lifted.list.sum(block => block.size)
  })

  edit blocks = @changes.get_or_insert_by(destination.heap, Changes.new).lifted
  position = prepare_for_lift(edit blocks, destination, most, edit @regions)
  var to = replace(edit blocks.list[position], Block.empty())
  Range { start, end } = to.addresses.range
  for region in region_of(start)..region_of(end) { @owners[region] = destination }

  var unsettled = List<Int>()
  var lifted = lift_from(edit leaf, Point {}, object, edit to, edit unsettled, true)
  parent.each_below(depth, ancestor => {
    since = ancestor.point_below(depth)
    edit changes = @edit_changes(ancestor.id)
    var source = Changed { heap: ancestor.heap, changes: replace(edit changes, Changes.new()) }
    lifted = lift_from(edit source, since, lifted, edit to, edit unsettled, true)
    changes = take source.changes
  })

  @edit_changes(destination.heap).lifted.list[position] = to
  lifted
}

// Returns the position of the block that takes what's lifted to a task, among its heap's `lifted`.
inline fn prepare_for_lift(
  edit lifted: Blocks,
  owner: Owner,
  most: Size,
  edit regions: Regions,
) -> Int {
  usual = lifted.list.find_last_where(block => block.owner == owner.task)
  lifted.prepare_for_lift(usual, owner.task, most, words => regions.new_range(words))
}
