// What tasks share. There are two stripes, each with a lock that the methods which only read can
// share, and a method's first argument picks one. The first holds the marks, which are read all the
// time and seldom written. The second holds everything else.
// The methods are all internal. The module is public only because the port `Heaps` is made from it.

pub module

import ./addresses { Address, Range }
import ./ancestor { Ancestor, TaskId }
import ./block { Block, Field, link_count, number_count }
import ./changes { Changes, Place }
import ./heap { Heap }
import ./heaps { Task }
import ./lift { lift_from_heap }
import ./marks { Mark, Marks }
import ./refusal { Refusal }
import ./regions { Regions }

internal const marks_lock = 0
internal const main_lock = 1

const no_changes = Changes.new()

pub type SharedHeaps = List<Stripe>

pub port type Stripe {
  marks: Marks = Marks.new(),
  regions: Regions,
  changes: Map<TaskId, Changes> = Map(),
  lent: Map<TaskId, Task> = Map(),
}

// Where an object lives now.
type Found { ancestor: read Ancestor, address: Address, place: Place, header: Int }

internal fn new() -> SharedHeaps { List.filled_by(2, _ => Stripe { regions: Regions.new() }) }

internal inline fn Stripe.has_either_mark(self, _lock: Int, first: Mark, second: Mark) -> Bool {
  @marks.has_either(first, second)
}

internal fn Stripe.has_mark(self, _lock: Int, heap: TaskId, mark: Mark) -> Bool {
  @marks.has(heap, mark)
}

internal fn Stripe.has_any_mark(self, _lock: Int, heap: TaskId) -> Bool { @marks.has_any(heap) }

internal fn Stripe.add_mark(edit self, _lock: Int, heap: TaskId, mark: Mark) {
  @marks.add(heap, mark)
}

internal fn Stripe.clear_marks(edit self, _lock: Int, heap: TaskId) { @marks.clear(heap) }

internal fn Stripe.new_range(edit self, _lock: Int, words: Size) -> Range {
  @regions.new_range(words)
}

internal fn Stripe.new_ranges(edit self, _lock: Int, count: Size) -> List<Range> {
  List.filled_by(count, _ => @regions.new_range(0))
}

// Hands over the changes to a heap, once its task's children have all finished.
internal fn Stripe.take_changes(edit self, _lock: Int, id: TaskId) -> Changes? {
  @changes.swap_remove(id)
}

internal fn Stripe.put_lent(edit self, _lock: Int, id: TaskId, take task: Task) { @lent[id] = task }

internal fn Stripe.take_lent(edit self, _lock: Int, id: TaskId) -> Task? { @lent.swap_remove(id) }

// Looks for an address among the objects that have been lifted to an ancestor, or to one above it.
internal fn Stripe.find_lifted(self, _lock: Int, lowest: Ancestor, address: Address) -> TaskId? {
  var ancestor: read Ancestor = lowest
  while @changes_to(ancestor).lifted.position(address) is none {
    ancestor = (try ancestor.parent).value
  }

  ancestor.id
}

// In this method and those below, `home` is the ancestor whose heap has the object's address.
internal fn Stripe.read(self, _lock: Int, home: Ancestor, object: Address, field: Field) -> Int
    fails Refusal {
  found = @resolve(home, object)
  @changes_to(found.ancestor).word(found.ancestor.heap, found.field(field))
}

internal fn Stripe.numbers(self, _lock: Int, home: Ancestor, object: Address) -> List<Int> {
  Found { ancestor, place, header, .. } = @resolve(home, object)
  var numbers = List<Int>()
  @changes_to(ancestor).read_words(
    ancestor.heap,
    place.plus(1 + link_count(header)),
    number_count(header),
    words => numbers.extend(words),
  )

  numbers
}

internal fn Stripe.set_number(
  edit self,
  _lock: Int,
  home: Ancestor,
  object: Address,
  index: Int,
  value: Int,
) fails Refusal {
  found = @resolve(home, object)
  field = found.field(:number(index))
  @edit_changes(found.ancestor).set_word(found.ancestor.heap, field, value)
}

// A link that a leaf is storing in an ancestor's object.
internal data Store {
  object: Address,
  index: Int,
  target: Address,

  // Neither the target nor the leaf's heap points to an ancestor that's deeper than this.
  deepest_link: Int,

  // Each of the leaf's ancestors that's deeper than this has the mark for an object moving out.
  marked_below: Int,
}

// Stores a link for a leaf, whose heap and parent are given. The lift and the store are one step,
// so no other task sees an object half moved. If the lift could move an object out of an ancestor
// that isn't marked, this does nothing, and returns the depth below which they have to be.
internal fn Stripe.set_link(
  edit self,
  _lock: Int,
  edit leaf: Heap,
  parent: Ancestor,
  home: Ancestor,
  store: Store,
) -> Size? fails Refusal {
  holder = @resolve(home, store.object)
  field = holder.field(:link(store.index))  // A bad index is refused before anything is lifted.
  destination = holder.ancestor
  lifted = if store.deepest_link > destination.depth {
    if store.marked_below > destination.depth { return destination.depth }
    @lift_through(edit leaf, parent, destination, store.target)
  } else {
    var unsettled = List<Int>()
    edit to = @lift_block(destination, leaf.size())
    lift_from_heap(store.target, edit to, edit unsettled, false, (object, edit block) => {
      leaf.evacuate(object, edit block)
    })
  }

  @edit_changes(destination).set_word(destination.heap, field, lifted)
  none
}

internal fn Stripe.is_same(
  self,
  _lock: Int,
  a_home: Ancestor,
  a: Address,
  b_home: Ancestor,
  b: Address,
) -> Bool {
  @resolve(a_home, a).address == @resolve(b_home, b).address
}

internal fn Stripe.depth_of(self, _lock: Int, home: Ancestor, object: Address) -> Size {
  @resolve(home, object).ancestor.depth
}

// Moves whatever an object reaches in the heaps below `destination` into that one, and returns the
// object's address. What's already that high stays where it is.
fn Stripe.lift_through(
  edit self,
  edit leaf: Heap,
  parent: Ancestor,
  destination: Ancestor,
  object: Address,
) -> Address {
  var most = leaf.size(), ancestor: read Ancestor = parent
  while ancestor.id != destination.id {
    most += ancestor.heap.size() + @changes_to(ancestor).lifted.list.sum(block => block.size)
    ancestor = ancestor.above()
  }

  var to = replace(edit @lift_block(destination, most), Block.empty()), unsettled = List<Int>()
  var lifted = lift_from_heap(object, edit to, edit unsettled, true, (address, edit block) => {
    leaf.evacuate(address, edit block)
  })

  ancestor = parent
  while ancestor.id != destination.id {
    edit changes = @edit_changes(ancestor)
    lifted = lift_from_heap(lifted, edit to, edit unsettled, true, (address, edit block) => {
      changes.evacuate(ancestor.heap, address, edit block)
    })

    ancestor = ancestor.above()
  }

  @edit_changes(destination).lifted.list[0] = to
  lifted
}

// The block that takes what's lifted to an ancestor. A lift can't change ranges midway, so this has
// addresses for the most words that could move. Twice that many leaves room for later lifts.
inline fn Stripe.lift_block(edit self, destination: Ancestor, most: Size) -> edit Block {
  edit lifted = @changes.get_or_insert_by(destination.id, Changes.new).lifted
  if lifted.list.is_empty() {
    lifted.add(Block.new(@regions.new_range(2 * most)))
  } else if lifted.list[0].room() < most {
    lifted.renew(0, @regions.new_range(2 * most))
  }

  lifted.list[0]
}

inline fn Stripe.changes_to(self, ancestor: Ancestor) -> read Changes {
  @changes.get(ancestor.id) else no_changes
}

inline fn Stripe.edit_changes(edit self, ancestor: Ancestor) -> edit Changes {
  @changes.get_or_insert_by(ancestor.id, Changes.new)
}

// Finds where an object lives now, since any task below may have lifted it.
inline fn Stripe.resolve(self, home: Ancestor, object: Address) -> Found {
  from home

  var ancestor: read Ancestor = home, address = object
  loop {
    changes = @changes_to(ancestor)
    if changes.find(ancestor.heap, address) is some(place) {
      header = changes.header(ancestor.heap, place)
      if header >= 0 { return Found { ancestor, address, place, header } }
      address = -header
    } else {
      ancestor = ancestor.above()
    }
  }
}

inline fn Found.field(self, field: Field) -> Place fails Refusal {
  @place.plus(field.offset(@header) else fail :no_such_field)
}
