// What tasks share. It's in stripes, each with a lock that the methods which only read can share,
// and a method's first argument picks one.
// - The first holds the marks, which are read all the time and seldom written.
// - The main one holds the supply of addresses, the tasks that are lent, and most changes to frozen
//   heaps. Any step that moves an object out of a frozen heap happens under this one lock.
// - The rest share out the stores to large tables at the top of a tree (see tables.stet).
// The methods are all internal. The module is public only because the port `Heaps` is made from it.

pub module

part shared_links, tables

import ./addresses { Address, Range }
import ./ancestor { Ancestor, HeapId, Owner }
import ./block { Block, Field, FieldRun, link_count, number_count }
import ./blocks { Blocks }
import ./changes { Changed, Changes, Place, page_words }
import ./heap { Heap, Spot }
import ./heaps { Task }
import ./levels { Point }
import ./lift { lift_from }
import ./marks { Group, Mark, Marks, Unchanged, group_of_number }
import ./number_update { NumberUpdate }
import ./refusal { Refusal }
import ./regions { Regions, region_of }

internal const marks_lock = 0
internal const main_lock = 1
const lock_count = 16

const no_changes = Changes.new()

pub type SharedHeaps = List<Stripe>

pub port type Stripe {
  marks: Marks,
  regions: Regions,
  changes: Map<HeapId, Changes> = Map(),

  // Who has each region that objects have been lifted to from frozen heaps.
  owners: Map<Int, Owner> = Map(),
  lent: Map<Loan, Task> = Map(),
  loan_count: Int = 0,
}

// One lending of one task.
internal type Loan = distinct Int

// Where an object lives now, and how many forwarding addresses led there. One that has moved is
// among its owner's lifted objects, so the only frozen heap that a place can be in is its home's.
type Found { owner: Owner, address: Address, place: Place, header: Int, moves: Int = 0 }

internal fn new() -> SharedHeaps {
  List.filled_by(lock_count, lock => Stripe {
    marks: if lock == marks_lock { Marks.new() } else { Marks.unused() },
    regions: Regions.new(),
  })
}

internal fn Stripe.marks_version(self, _lock: Int) -> Int { @marks.version }

internal fn Stripe.unchanged(self, _lock: Int, objects: Group, moves: Mark) -> Unchanged {
  @marks.unchanged(objects, moves)
}

internal fn Stripe.has_mark(self, _lock: Int, heap: HeapId, mark: Mark) -> Bool {
  @marks.has(heap, mark)
}

internal fn Stripe.has_any_mark(self, _lock: Int, heap: HeapId) -> Bool { @marks.has_any(heap) }

internal fn Stripe.add_mark(edit self, _lock: Int, heap: HeapId, mark: Mark) {
  @marks.add(heap, mark)
}

internal fn Stripe.clear_marks(edit self, _lock: Int, heap: HeapId) { @marks.clear(heap) }

internal fn Stripe.new_range(edit self, _lock: Int, words: Size) -> Range {
  @regions.new_range(words)
}

internal fn Stripe.new_ranges(edit self, _lock: Int, count: Size) -> List<Range> {
  List.filled_by(count, _ => @regions.new_range(0))
}

// Hands over the changes to a heap, once its task's children have all finished.
internal fn Stripe.take_changes(edit self, _lock: Int, id: HeapId) -> Changes? {
  changes = try @changes.swap_remove(id)
  for block in changes.lifted.list {
    Range { start, end } = block.addresses.range
    for region in region_of(start)..region_of(end) { @owners.swap_remove(region) }
  }

  changes
}

internal fn Stripe.new_loan(edit self, _lock: Int, take task: Task) -> Loan {
  @loan_count += 1
  @lent[Loan(@loan_count)] = task
  Loan(@loan_count)
}

internal fn Stripe.put_lent(edit self, _lock: Int, loan: Loan, take task: Task) {
  @lent[loan] = task
}

internal fn Stripe.take_lent(edit self, _lock: Int, loan: Loan) -> Task? { @lent.swap_remove(loan) }

// The depth that some objects were lifted to, and the stripe that has them.
internal data Lifted { depth: Size, lock: Int }

// Looks for an address among the objects that have been lifted to an ancestor, or to one above it.
internal fn Stripe.find_lifted(self, _lock: Int, lowest: Ancestor, address: Address) -> Lifted? {
  var ancestor: read Ancestor = lowest
  loop {
    changes = @changes_to(ancestor.id)
    if changes.table_locks.get(region_of(address)) is some(lock) {
      return Lifted { depth: 0, lock }
    }

    if changes.lifted.position(address) is some(block) {
      level = try ancestor.heap.levels.level_of(:block(changes.lifted.list[block].owner))
      return Lifted { depth: ancestor.depth + level, lock: main_lock }
    }

    ancestor = (try ancestor.parent).value
  }
}

// A field's word, and whether it took more than one forwarding address to get to it.
internal data Reading { word: Int, is_far: Bool }

// In this method and those below, `home` is the ancestor whose heap has the object's address.
internal fn Stripe.read(self, _lock: Int, home: Ancestor, object: Address, field: Field) -> Reading
    fails Refusal {
  found = @resolve(home, object)
  word = @changes_to(found.owner.heap).word(home.heap, found.field(field))
  Reading { word, is_far: found.moves > 1 }
}

// Has the old address of an object that has moved lead straight to where it is now.
internal fn Stripe.shorten(edit self, _lock: Int, home: Ancestor, object: Address) {
  Found { address, moves, .. } = @resolve(home, object)
  if moves <= 1 { return }
  edit changes = @edit_changes(home.id)
  place = changes.find(home.heap, object) else panic("the task has found it here")
  changes.set_word(home.heap, place, -address)
}

internal fn Stripe.first_numbers(
  self,
  _lock: Int,
  home: Ancestor,
  object: Address,
  most: Size,
) -> List<Int> {
  Found { owner, place, header, .. } = @resolve(home, object)
  var numbers = List<Int>()
  @changes_to(owner.heap).read_words(
    home.heap,
    place.plus(1 + link_count(header)),
    min(number_count(header), most),
    words => numbers.extend(words),
  )

  numbers
}

internal fn Stripe.header(self, _lock: Int, home: Ancestor, object: Address) -> Int {
  @resolve(home, object).header
}

// Adds a run's words to a list.
internal fn Stripe.read_run(
  self,
  _lock: Int,
  home: Ancestor,
  object: Address,
  run: FieldRun,
  edit words: List<Int>,
) fails Refusal {
  found = @resolve(home, object)
  @changes_to(found.owner.heap)
    .read_words(home.heap, found.run(run), run.count, piece => words.extend(piece))
}

internal fn Stripe.set_number(
  edit self,
  _lock: Int,
  home: Ancestor,
  object: Address,
  index: Int,
  value: Int,
) fails Refusal {
  found = @resolve(home, object)
  field = found.field(:number(index))
  @edit_changes(found.owner.heap).set_word(home.heap, field, value)
}

internal fn Stripe.set_numbers(
  edit self,
  _lock: Int,
  home: Ancestor,
  object: Address,
  index: Int,
  values: [Int],
) fails Refusal {
  found = @resolve(home, object)
  first = found.run(FieldRun { first: :number(index), count: values.size })
  @edit_changes(found.owner.heap).set_words(home.heap, first, values)
}

// Returns the number that it found.
internal fn Stripe.update_number(
  edit self,
  _lock: Int,
  home: Ancestor,
  object: Address,
  index: Int,
  update: NumberUpdate,
) -> Int fails Refusal {
  spec before = (old self).resolve(home, object)

  // It finds what a read would, and changes nothing unless it has a number to store there.
  claim if (old self).read(_lock, home, object, :number(index)) returns number {
    fails == (update.apply(number.word) fails) and if succeeds { result == number.word }
  }

  claim if succeeds and update.apply(result) is some(value) {
    @changes_to(before.owner.heap).word(home.heap, before.field(:number(index))) == value
  } else {
    identical(self, old self)
  }

  holder = @resolve(home, object)
  field = holder.field(:number(index))
  found = @changes_to(holder.owner.heap).word(home.heap, field)
  if update.apply(found) is some(value) {
    @edit_changes(holder.owner.heap).set_word(home.heap, field, value)
  }

  found
}

internal fn Stripe.is_same(
  self,
  _lock: Int,
  a_home: Ancestor,
  a: Address,
  b_home: Ancestor,
  b: Address,
) -> Bool {
  @latest_address(a_home, a) == @latest_address(b_home, b)
}

fn Stripe.latest_address(self, home: Ancestor, object: Address) -> Address {
  // An object that another stripe has is at the top, so it never moves.
  if @changes_to(home.id).table_locks.has(region_of(object)) {
    object
  } else {
    @resolve(home, object).address
  }
}

// Where an object is now.
internal data Latest { address: Address, depth: Size }

internal fn Stripe.latest(self, _lock: Int, home: Ancestor, object: Address) -> Latest {
  Found { address, owner, .. } = @resolve(home, object)
  Latest { address, depth: owner.depth }
}

inline fn Stripe.changes_to(self, heap: HeapId) -> read Changes {
  @changes.get(heap) else no_changes
}

inline fn Stripe.edit_changes(edit self, heap: HeapId) -> edit Changes {
  @changes.get_or_insert_by(heap, Changes.new)
}

// Finds where an object lives now, since any task below may have lifted it.
inline fn Stripe.resolve(self, home: Ancestor, object: Address) -> Found {
  changes = @changes_to(home.id)
  place = changes.find(home.heap, object) else panic("the task has found it here")
  header = changes.header(home.heap, place)
  if header < 0 { return @follow(-header) }
  level = home.heap.levels.level_of(changes.arrival(home.heap, place))
    else panic("the task has checked that it's in reach")
  Found { owner: home.owner(level), address: object, place, header }
}

// Goes from a forwarding address to its object, without looking in the ancestors in between.
inline fn Stripe.follow(self, first: Address) -> Found {
  var address = first, moves = 1
  loop {
    owner = @owners.get(region_of(address)) else panic("the lift noted its region")
    (place, header) =
      @changes_to(owner.heap).lifted_object(address) else panic("it was lifted there")
    if header >= 0 { return Found { owner, address, place, header, moves } }
    address = -header
    moves += 1
  }
}

inline fn Found.field(self, field: Field) -> Place fails Refusal {
  @place.plus(field.offset(@header) else fail :no_such_field)
}

inline fn Found.run(self, run: FieldRun) -> Place fails Refusal {
  @place.plus(run.offset(@header) else fail :no_such_field)
}
