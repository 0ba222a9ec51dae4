// A tree of heaps that mirrors a parallel job's tasks.

pub module

import ./block { Address, Field, make_header, no_address, object_size }
import ./heap { Heap }
import ./refusal
import ./shared_heaps { SharedHeaps }

pub type FieldCount = block.FieldCount
pub type Refusal = refusal.Refusal

// Provide this once, around everything that uses tasks: `with Heaps = heaps.new() { … }`.
pub locked port Heaps = SharedHeaps

pub fn new() -> SharedHeaps { SharedHeaps.new() }

// Refers to an object.
pub type Ref { address: Address }

// A task's own heap. A running task owns it outright, so using it takes no lock.
pub unique type Task { heap: Heap }

// Starts a new tree, and returns the task at its top.
pub fn Task.new() -> Task uses Heaps { Task { heap: Heap.new(Heaps.new_block(0)) } }

// The number of 8-byte words in this task's heap, including its garbage. An object takes one for
// each field, and one more.
pub fn Task.heap_words(self) -> Size { @heap.size() }

// Makes an object in this task's heap. Its links start as none, and its numbers as 0.
pub fn Task.allocate(edit self, links: FieldCount = 0, numbers: FieldCount = 0) -> Ref uses Heaps {
  header = make_header(links, numbers)
  if object_size(header) > @heap.open.room() { @heap.reopen(Heaps.new_block(object_size(header))) }
  Ref { address: @heap.open.allocate(header) }
}

pub fn Task.number(edit self, object: Ref, index: Int) -> Int fails Refusal {
  @read(object, :number(index))
}

pub fn Task.set_number(edit self, object: Ref, index: Int, value: Int) fails Refusal {
  @write(object, :number(index), value)
}

pub fn Task.link(edit self, object: Ref, index: Int) -> Ref? fails Refusal {
  address = @read(object, :link(index))
  if address == no_address { none } else { Ref { address } }
}

pub fn Task.set_link(edit self, object: Ref, index: Int, target: Ref?) fails Refusal {
  if target is some(reached) { @check_reach(reached) }
  @write(object, :link(index), target?.address else no_address)
}

fn Task.check_reach(edit self, object: Ref) fails Refusal {
  if not @heap.has(object.address) { fail :out_of_reach }
}

fn Task.read(edit self, object: Ref, field: Field) -> Int fails Refusal {
  @heap.field(object.address, field) else fail :out_of_reach
}

fn Task.write(edit self, object: Ref, field: Field, value: Int) fails Refusal {
  edit word = @heap.field(object.address, field) else fail :out_of_reach
  word = value
}
