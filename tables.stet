// When many tasks fill one large table, a single lock would have them all waiting. So each page
// that's all links of one object at the top of a tree belongs to one of many stripes, along with
// whatever is lifted by stores to that page. Objects at the top never move, which makes that safe.
//
// But a store that lifts objects out of frozen heaps has to be one step under the main lock. It
// first *diverts* its link, by leaving a negative word in the stripe. From then until the join,
// that link's value is in the main stripe, or if it isn't there yet, it's the value that was
// diverted.
part of shared_heaps

// The stripe that has a link of a frozen object at the top.
internal inline fn lock_of_top_link(object: Spot, header: Int, index: Int) -> Int {
  if not (0 <= index < link_count(header)) { return main_lock }
  page = (object.at + 1 + index) / page_words
  if page * page_words <= object.at
      or (page + 1) * page_words > object.at + 1 + link_count(header) {
    return main_lock
  }

  // Tasks often start at even steps through a table, and hashing keeps them from moving in step.
  main_lock + 1 + group_of_number(page + object.block) % (lock_count - main_lock - 1)
}

// The word that stands for a diverted link, and the other way around.
internal fn flip_diverted(word: Int) -> Int { ~word }

// Stores or diverts each of some links that a table's stripe has. They're in one page of the table,
// or in an object that a store to the table has lifted.
internal fn Stripe.set_table_links(
  edit self,
  _lock: Int,
  edit leaf: Heap,
  top: Ancestor,
  store: Store,
  edit targets: [Target],
) -> Outcome fails Refusal {
  spec before = (old self).changes_to(top.id)

  // Given an address, it stores or diverts only a link that has it.
  claim if store.only_over is some(wanted)
      and ((succeeds and result is :stored) or not identical(self, old self)) {
    before.find(top.heap, store.object) is some(object)
      and before.word(top.heap, object.plus(1 + store.index)) == wanted
  }

  // A link that isn't stored lifts nothing, and one that's refused or isn't wanted isn't diverted.
  claim if succeeds and targets.size == 1 and result is not :stored { identical(leaf, old leaf) }
  claim if fails or result is :not_wanted | :needs(_) {
    identical(self, old self) and identical(leaf, old leaf)
  }

  // Of the frozen heap's words, it changes only those links.
  claim if succeeds and result is :stored | :diverted {
    before.find(top.heap, store.object) is some(object)
      and @changes_to(top.id)
        .keeps_all_but(before, top.heap, object.plus(1 + store.index), targets.size)
  }

  edit changes = @changes.get(top.id) else return :needs(:add_table_block)
  holder = changes.find(top.heap, store.object) else panic("the task has found it here")
  header = changes.header(top.heap, holder)
  first = holder.plus(store.fields(targets.size).offset(header) else fail :no_such_field)

  // This comes before diverting, since a join needs the main stripe to have each diverted link.
  if store.only_over is some(link) {
    word = changes.words_from(top.heap, first)[0]
    if word < 0 {
      targets[0].when_diverted = flip_diverted(word)
      return :diverted
    }

    if word != link { return :not_wanted }
  }

  last = changes.lifted.list.size - 1  // A table's changes begin with a block.
  if changes.lifted.list[last].room() < leaf.size() { return :needs(:add_table_block) }

  links = changes.bookmark(top.heap, first)
  var outcome = Outcome.stored
  for later, edit target in targets {
    invariant outcome is :stored | :diverted
    invariant if later == 0 or (later == 1 and outcome is :diverted) { identical(leaf, old leaf) }
    invariant later > 0 or outcome is :stored
    invariant changes.has_at(links, first) and changes.keeps_all_but(before, top.heap, first, later)

    var word = changes.word_after(links, later)
    if word >= 0 and target.deepest_from_target <= 0 {
      target.address = leaf.give_up(target.address, edit changes.lifted.list[last])
      word = target.address
    } else {
      if word >= 0 { word = flip_diverted(word) }
      target.when_diverted = flip_diverted(word)
      outcome = :diverted
    }

    changes.word_after(links, later) = word
  }

  outcome
}

// The main stripe gives out the addresses for a table's stripe, and notes who has them.
internal fn Stripe.new_table_range(
  edit self,
  _lock: Int,
  top: HeapId,
  lock: Int,
  words: Size,
) -> Range {
  range = @regions.new_range(words)
  edit changes = @changes.get_or_insert_by(top, Changes.new)
  for region in region_of(range.start)..region_of(range.end) { changes.table_locks[region] = lock }
  range
}

internal fn Stripe.add_table_block(edit self, _lock: Int, top: HeapId, range: Range) {
  @changes.get_or_insert_by(top, Changes.new).lifted.add(Block.new(range), 0)
}

internal fn Stripe.read_diverted(
  self,
  _lock: Int,
  top: Ancestor,
  object: Address,
  index: Int,
) -> Address? {
  @changes_to(top.id).diverted.get((object, index))
}

// Replaces each diverted word with its link's value. The words are the links from `first` on.
internal fn Stripe.read_all_diverted(
  self,
  lock: Int,
  top: Ancestor,
  object: Address,
  first: Int,
  edit words: List<Int>,
) {
  for later, edit word in words {
    if word < 0 {
      word = @read_diverted(lock, top, object, first + later) else flip_diverted(word)
    }
  }
}

// Finishes a store whose links were diverted. The leaf's ancestors have to have been marked, if it
// reaches any but the top.
internal fn Stripe.set_diverted_links(
  edit self,
  lock: Int,
  edit leaf: Heap,
  parent: Ancestor,
  top: Ancestor,
  store: Store,
  edit targets: [Target],
) -> Outcome {
  spec link = (old self).read_diverted(lock, top, store.object, store.index)
    else (old targets).first()?.when_diverted

  claim if store.only_over is none or store.only_over == link {
    result is :stored
  } else {
    result is :not_wanted and identical(self, old self) and identical(leaf, old leaf)
  }

  if store.only_over is some(wanted)
      and (@read_diverted(lock, top, store.object, store.index) else targets[0].when_diverted)
        != wanted {
    return :not_wanted
  }

  // Any targets that the table's stripe has stored are at the top already, and stay where they are.
  edit diverted = @lift(edit leaf, parent, top.owner(0), store, edit targets).diverted
  for later, target in targets {
    if target.when_diverted is none { continue }
    diverted[(store.object, store.index + later)] = target.address
  }

  :stored
}
