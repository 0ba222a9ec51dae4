// When many tasks fill one large table, a single lock would have them all waiting. So each page
// that's all links of one object at the top of a tree belongs to one of many stripes, along with
// whatever is lifted by stores to that page. Objects at the top never move, which makes that safe.
//
// But a store that lifts objects out of frozen heaps has to be one step under the main lock. It
// first *diverts* its link, by leaving a negative word in the stripe. From then until the join,
// that link's value is in the main stripe, or if it isn't there yet, it's the value that was
// diverted.
part of shared_heaps

// The stripe that has a link of a frozen object at the top.
internal inline fn lock_of_top_link(object: Spot, header: Int, index: Int) -> Int {
  if not (0 <= index < link_count(header)) { return main_lock }
  page = (object.at + 1 + index) / page_words
  if page * page_words <= object.at
      or (page + 1) * page_words > object.at + 1 + link_count(header) {
    return main_lock
  }

  // Tasks often start at even steps through a table, and hashing keeps them from moving in step.
  main_lock + 1 + group_of_number(page + object.block) % (lock_count - main_lock - 1)
}

// The word that stands for a diverted link, and the other way around.
internal fn flip_diverted(word: Int) -> Int { ~word }

// `diverted` has the value that the link had when it was diverted.
internal type TableStore = stored | not_wanted | needs_block | diverted(Address)

// Stores a link that a table's stripe has, if it can.
internal fn Stripe.set_table_link(
  edit self,
  _lock: Int,
  edit leaf: Heap,
  top: Ancestor,
  store: Store,
) -> TableStore fails Refusal {
  // Given an address, it stores or diverts only a link that has it.
  claim if store.only_over is some(wanted)
      and ((succeeds and result is :stored) or not identical(self, old self)) {
    before = (old self).changes_to(top.id)
    before.find(top.heap, store.object) is some(object)
      and before.word(top.heap, object.plus(1 + store.index)) == wanted
  }

  // Only a store lifts anything, and one that's refused or isn't wanted doesn't divert its link.
  claim if fails or result is not :stored { identical(leaf, old leaf) }
  claim if fails or result is :not_wanted | :needs_block { identical(self, old self) }

  edit changes = @changes.get(top.id) else return :needs_block
  holder = changes.find(top.heap, store.object) else panic("the task has found it here")
  offset = Field.link(store.index).offset(changes.header(top.heap, holder)) else fail :no_such_field
  field = holder.plus(offset)
  word = changes.word(top.heap, field)
  if word < 0 { return :diverted(flip_diverted(word)) }

  // This comes before diverting, since a join needs the main stripe to have each diverted link.
  if store.only_over is some(link) and word != link { return :not_wanted }
  if store.deepest_link > 0 {
    changes.set_word(top.heap, field, flip_diverted(word))
    return :diverted(word)
  }

  edit to = changes.lifted.list.last() else panic("a table's changes begin with a block")
  if to.room() < leaf.size() { return :needs_block }
  lifted = leaf.give_up(store.target, edit to)
  changes.set_word(top.heap, field, lifted)
  :stored
}

// `diverted` has the positions in the run of the links that are left for the main stripe.
internal type TableRunStore = stored | needs_block | diverted(List<Int>)

// Stores or diverts each link of a run that a table's stripe has, as `set_table_link` would.
internal fn Stripe.set_table_links(
  edit self,
  _lock: Int,
  edit leaf: Heap,
  top: Ancestor,
  store: RunStore,
) -> TableRunStore fails Refusal {
  claim if fails or result is :needs_block {
    identical(self, old self) and identical(leaf, old leaf)
  }

  edit changes = @changes.get(top.id) else return :needs_block
  holder = changes.find(top.heap, store.object) else panic("the task has found it here")
  offset = store.fields().offset(changes.header(top.heap, holder)) else fail :no_such_field
  first = holder.plus(offset)
  var words = List<Int>(), diverted = List<Int>()
  changes.read_words(top.heap, first, store.targets.size, piece => words.extend(piece))

  edit to = changes.lifted.list.last() else panic("a table's changes begin with a block")
  if to.room() < leaf.size() { return :needs_block }
  for at, edit word in words {
    if word >= 0 and store.deepest_links[at] <= 0 {
      word = leaf.give_up(store.targets[at], edit to)
    } else {
      if word >= 0 { word = flip_diverted(word) }
      diverted.push(at)
    }
  }

  changes.set_words(top.heap, first, words)
  if diverted.is_empty() { :stored } else { :diverted(diverted) }
}

// The main stripe gives out the addresses for a table's stripe, and notes who has them.
internal fn Stripe.new_table_range(
  edit self,
  _lock: Int,
  top: HeapId,
  lock: Int,
  words: Size,
) -> Range {
  range = @regions.new_range(words)
  edit changes = @changes.get_or_insert_by(top, Changes.new)
  for region in region_of(range.start)..region_of(range.end) { changes.table_locks[region] = lock }
  range
}

internal fn Stripe.add_table_block(edit self, _lock: Int, top: HeapId, range: Range) {
  @changes.get_or_insert_by(top, Changes.new).lifted.add(Block.new(range), 0)
}

internal fn Stripe.read_diverted(
  self,
  _lock: Int,
  top: Ancestor,
  object: Address,
  index: Int,
) -> Address? {
  @changes_to(top.id).diverted.get((object, index))
}

// Replaces each diverted word with its link's value. The words are the links from `first` on.
internal fn Stripe.read_all_diverted(
  self,
  lock: Int,
  top: Ancestor,
  object: Address,
  first: Int,
  edit words: List<Int>,
) {
  for later, edit word in words {
    if word < 0 {
      word = @read_diverted(lock, top, object, first + later) else flip_diverted(word)
    }
  }
}

// The leaf's ancestors have to have been marked, if the store reaches any but the top. Returns
// whether it stored.
internal fn Stripe.set_diverted_link(
  edit self,
  _lock: Int,
  edit leaf: Heap,
  parent: Ancestor,
  top: Ancestor,
  store: Store,
  when_diverted: Address,
) -> Bool {
  spec link = (old self).read_diverted(_lock, top, store.object, store.index) else when_diverted

  claim result == (store.only_over is none or store.only_over == link)
  claim if not result { identical(self, old self) and identical(leaf, old leaf) }

  if store.only_over is some(wanted)
      and (@changes_to(top.id).diverted.get((store.object, store.index)) else when_diverted)
        != wanted {
    return false
  }

  lifted = @lift(edit leaf, parent, top.owner(0), store.target, store.deepest_link)
  @edit_changes(top.id).diverted[(store.object, store.index)] = lifted
  true
}

// Does the same for the links at some positions of a run.
internal fn Stripe.set_diverted_links(
  edit self,
  _lock: Int,
  edit leaf: Heap,
  parent: Ancestor,
  top: Ancestor,
  store: RunStore,
  positions: [Int],
) {
  targets = positions.map(at => store.targets[at])
  deepest_links = positions.map(at => store.deepest_links[at])
  lifted = @lift_all(edit leaf, parent, top.owner(0), targets, deepest_links)
  edit diverted = @edit_changes(top.id).diverted
  for number, at in positions { diverted[(store.object, store.index + at)] = lifted[number] }
}
