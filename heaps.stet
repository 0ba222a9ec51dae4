// A tree of heaps that mirrors a parallel job's tasks.

pub module

part collection, copies, fork_join, forks, links, threads, updates

import ./addresses { Address, Range, no_address }
import ./ancestor { Ancestor, HeapId }
import ./ancestry { Ancestry }
import ./block { Field, FieldRun, make_header, max_field_count, object_size }
import ./heap { Heap, Location }
import ./number_update { NumberUpdate }
import ./pace { Pace, default_min_words }
import ./ranking { is_lower_by_first }
import ./refusal
import ./roots { Floor, Roots }
import ./shared_heaps { Loan, SharedHeaps, Stripe, Target, main_lock, marks_lock }
import ./spare { Outlook, max_waiting_homes, max_waiting_slots, outlook_of }

pub type FieldCount = block.FieldCount
pub type Refusal = refusal.Refusal

// Provide this once, around everything that uses tasks: `with Heaps = heaps.new() { … }`.
pub locked port Heaps = Stripe

pub fn new() -> SharedHeaps { shared_heaps.new() }

// Refers to an object. A collection moves a task's objects, and the Refs to them are refused from
// then on, so keep a Root for one that you'll need afterward.
pub type Ref { address: Address }

// Keeps an object alive through a task's collections, until it's released.
pub unique type Root { task: TaskId, id: Int }

// The children that `fork_join` runs share their parent's heap, so each has a number within it.
data TaskId { heap: HeapId, number: Int = 0 }

// A fork that hasn't been joined yet.
type Fork { ancestor: Frozen<Ancestor>, children: Size }

// One task of a job. A task that's running is a leaf of the tree, and owns its heap outright, so
// using it takes no lock. From a fork until its join, a task can only wait for its children.
pub unique type Task {
  id: TaskId,

  // The number of ancestors that this task has.
  pub readonly depth: Size,
  ancestry: Ancestry,

  // While there's a fork, the heap is frozen in it, and this one is empty.
  is_leaf: Bool = true,
  pending: Fork? = none,
  heap: Heap,
  roots: Roots = Roots.new(),
  pace: Pace = Pace.new(),

  // Whether `fork_join` will run another child in this heap after this one.
  is_followed: Bool = false,
}

// Starts a new tree, and returns the task at its top.
pub fn Task.new() -> Task uses Heaps { start_task(Heaps.new_range(main_lock, 0), 0, none) }

fn start_task(range: Range, depth: Size, take parent: Frozen<Ancestor>?) -> Task {
  heap = Heap.new(range)
  Task { id: TaskId { heap: HeapId(range.start) }, depth, ancestry: Ancestry.new(parent), heap }
}

// The number of 8-byte words in this task's heap, including its garbage. An object takes one for
// each field, and one more.
pub fn Task.heap_words(self) -> Size fails Refusal {
  @check_is_leaf()
  @heap.leaf_size()
}

// Makes an object in this task's heap. Its links start as none, and its numbers as 0.
pub inline fn Task.allocate(edit self, links: FieldCount = 0, numbers: FieldCount = 0) -> Ref
    fails Refusal uses Heaps {
  header = make_header(links, numbers)
  if not @heap.prepare_quickly(object_size(header)) { @prepare(object_size(header)) }
  Ref { address: @heap.allocate(links, numbers) }
}

pub inline fn Task.number(edit self, object: Ref, index: Int) -> Int fails Refusal uses Heaps {
  @read(object, :number(index))
}

// Copies all of an object's numbers. For an ancestor's object, this takes the lock once, where
// `number` would take it for each.
pub fn Task.numbers(edit self, object: Ref) -> List<Int> fails Refusal uses Heaps {
  @first_numbers(object, max_field_count)
}

// Copies up to `most` of an object's numbers, as they were at one moment.
fn Task.first_numbers(edit self, object: Ref, most: Size) -> List<Int> fails Refusal {
  match @locate(object) {
    :here(spot, _) => copy @heap.numbers(spot).first_items(most)
    :above(address) => @ancestry.first_numbers(address, most)
  }
}

pub inline fn Task.set_number(edit self, object: Ref, index: Int, value: Int) fails Refusal
    uses Heaps {
  if not @heap.set_quickly(object.address, :number(index), value) {
    @set_any_number(object, index, value)
  }
}

pub inline fn Task.link(edit self, object: Ref, index: Int) -> Ref? fails Refusal uses Heaps {
  address = @read(object, :link(index))
  if address == no_address { none } else { Ref { address } }
}

// Whether two Refs are to one object. A Ref from before a lift differs from one that's read
// afterward, which is why Refs don't have `==`.
pub fn Task.is_same(edit self, a: Ref, b: Ref) -> Bool fails Refusal uses Heaps {
  match (@locate(a), @locate(b)) {
    (:here(first, _), :here(second, _)) => first == second
    (:above(first), :above(second)) => @ancestry.is_same(first, second)
    else => {
      @check_reach(a)
      @check_reach(b)
      false
    }
  }
}

// The depth of the task whose heap an object lives in.
pub fn Task.depth_of(edit self, object: Ref) -> Size fails Refusal uses Heaps {
  match @locate(object) {
    :here(_, level) => @heap.depth_of_level(level, @depth)
    :above(address) => @ancestry.depth_of(address)
  }
}

// Keeps an object, and all that it reaches, through this task's collections.
pub fn Task.hold(edit self, object: Ref) -> Root fails Refusal uses Heaps {
  @check_reach(object)
  Root { task: @id, id: @roots.add(object.address) }
}

// Returns a Ref to the object that a root keeps.
pub fn Task.held(self, root: Root) -> Ref fails Refusal {
  Ref { address: @roots.slots[@slot_of(root)] }
}

// Has a root keep a different object.
pub fn Task.set_held(edit self, root: Root, object: Ref) fails Refusal uses Heaps {
  slot = @slot_of(root)
  @check_reach(object)
  @roots.slots[slot] = object.address
}

pub fn Task.release(edit self, take root: Root) fails Refusal {
  @roots.remove(root.id, @slot_of(root))
}

fn Task.check_is_leaf(self) fails Refusal {
  if not @is_leaf { fail :not_a_leaf }
}

fn Task.slot_of(self, root: Root) -> Int fails Refusal {
  if root.task != @id { fail :foreign_root }
  @roots.slot_of(root.id) else fail :foreign_root
}

// Gets ready to use the heap's objects.
inline fn Task.enter(edit self) fails Refusal {
  @check_is_leaf()
  @heap.catch_up()
}

// Refuses an object that's neither in this task's heap nor in an ancestor's.
fn Task.check_reach(edit self, object: Ref) fails Refusal {
  @enter()
  if not @heap.check_reach(object.address) { @ancestry.check_reach(object.address) }
}

inline fn Task.locate(edit self, object: Ref) -> Location fails Refusal {
  @enter()
  @heap.locate(object.address)
}

// Nearly every read is of one of the latest objects, or of the same ancestor's object as the last
// one, so those cases are inlined in the user's code. The functions below handle every case.
inline fn Task.read(edit self, object: Ref, field: Field) -> Int fails Refusal {
  if @heap.latest_field(object.address, field) is some(word) { return word }
  if @ancestry.read_recent(object.address, field) is some(word) { return word }
  if @heap.recent_field(object.address, field) is some(word) { return word }
  @read_near_or_any(object, field)
}

// This is a function of its own so that it needn't set up for all that `read_any` does.
fn Task.read_near_or_any(edit self, object: Ref, field: Field) -> Int fails Refusal {
  @ancestry.read_near(object.address, field) else @read_any(object, field)
}

fn Task.read_any(edit self, object: Ref, field: Field) -> Int fails Refusal {
  match @locate(object) {
    :here(spot, level) => {
      @heap.remember(object.address, spot, level)
      @heap.field(spot, field)
    }
    :above(address) => @ancestry.read(address, field)
  }
}

fn Task.set_any_number(edit self, object: Ref, index: Int, value: Int) fails Refusal {
  if edit @heap.recent_field(object.address, :number(index)) is some(word) {
    word = value
    return
  }

  match @locate(object) {
    :here(spot, level) => {
      @heap.remember(object.address, spot, level)
      @heap.field(spot, :number(index)) = value
    }
    :above(address) => @ancestry.set_number(address, index, value)
  }
}

fn Task.prepare(edit self, words: Size) fails Refusal {
  // This lets the compiler drop the guards on filling in the new object.
  claim if succeeds { @heap.open.size + words <= @heap.open.words.size }

  @enter()
  @reserve_addresses(words)
  @heap.prepare(words)
}

inline fn Task.reserve_addresses(edit self, words: Size) {
  if @heap.open.room() < words { @heap.renew(Heaps.new_range(main_lock, words)) }
}
