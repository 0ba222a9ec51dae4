// One task's way to the objects in its ancestors' frozen heaps. This file finds an object, and the
// stripe that has its changes.
part ancestry/marks, ancestry/reads, ancestry/recent, ancestry/stores

import ./addresses { Address, Run, no_address, no_run }
import ./ancestor { Ancestor, HeapId }
import ./block { Block, Field, FieldRun, link_count, number_count }
import ./changes { page_words }
import ./heap { Heap, Spot }
import ./heaps { Heaps }
import ./homes { Homes }
import ./marks { Mark, field_mark, group_of, move_mark }
import ./number_update { NumberUpdate }
import ./refusal { Refusal }
import ./shared_heaps {
  FirstStep, Outcome, Store, Target, flip_diverted, lock_of_top_link, main_lock, marks_lock,
}
import ./survey { survey_and_refresh }

internal type Ancestry {
  internal readonly parent: Frozen<Ancestor>?,

  homes: Homes = Homes.new(),
  recent: Recent = Recent {},

  // The task's heap doesn't point to an ancestor that's deeper than this.
  deepest_from_heap: Int = -1,

  // These are marks that are known to be set. Each ancestor below this depth has its `move_mark`.
  marked_below: Int = Int.max_value(),
  last_mark: (HeapId, Mark)? = none,
}
  // The recent object is in its run, which has its block's addresses, and its header is the real
  // one.
  claim if not @recent.is_frozen() {
    @recent.links.count == 0 and @recent.numbers.count == 0
  } else {
    Recent { run, address, header, .. } = @recent
    @recent_block() is some(block)
      and block.addresses.agrees_with(run, block.size)
      and run.start <= address < run.start + run.size
      and block.words.get(run.exact_position(address)) == header
      and header >= 0
  }

internal fn Ancestry.new(take parent: Frozen<Ancestor>?) -> Ancestry { Ancestry { parent } }

// Refuses an address that no ancestor has. Returns the depth of the one that has it, even if the
// object has moved on from there.
internal inline fn Ancestry.check_reach(edit self, address: Address) -> ignorable Size
    fails Refusal {
  if not @homes.is_current(address) { @change_home(address) }
  (@homes.current else panic("it has been made current")).depth_of(address)
}

// Checks an address that the task is about to store, which may also be in its own heap.
internal fn Ancestry.check_target(edit self, own: Heap, target: Address) fails Refusal {
  if not own.check_reach(target) {
    @deepest_from_heap = max(@deepest_from_heap, @check_reach(target))
  }
}

// This does the same more quickly for one that's near the recent object, or returns false.
internal inline fn Ancestry.is_near_target(self, target: Address) -> Bool {
  @recent.run.has(target) and @recent.depth <= @deepest_from_heap
}

// The heaps that a join hands over may point to any ancestor.
internal fn Ancestry.note_join(edit self) { @deepest_from_heap = @parent?.leaf_depth() else -1 }

// The stripe that has the changes to the recent object, apart from a large table's links.
inline fn Ancestry.object_lock(self) -> Int { @homes.current?.lifted?.lock else main_lock }

inline fn Ancestry.link_lock(self, index: Int) -> Int {
  if @recent.depth == 0 and @recent.is_frozen() {
    lock_of_top_link(
      Spot { block: @recent.block, at: @recent.run.position(@recent.address) },
      @recent.header,
      index,
    )
  } else {
    @object_lock()
  }
}

// How many of the recent object's links are sure to have the same lock as this one, from it on.
inline fn Ancestry.links_in_page(self, index: Int) -> Size {
  if not @recent.is_frozen() { return page_words }
  page_words - (@recent.run.position(@recent.address) + 1 + index) % page_words
}

inline fn Ancestry.lowest(self) -> read Ancestor {
  (@parent else panic("a task that has an ancestor has a parent")).value
}

inline fn Ancestry.visited(self) -> read Ancestor {
  (@homes.current else panic("an object was visited")).ancestor.value
}

// Finds the ancestor that has an object, by way of any forwarding addresses that were frozen, and
// makes it the recent one.
inline fn Ancestry.visit(edit self, object: Address) fails Refusal {
  if not @visit_near(object) { @visit_far(object) }
}

inline fn Ancestry.visit_near(edit self, address: Address) -> Bool {
  if not @recent.run.has(address) { return false }
  header = @recent_words()[@recent.run.position(address)]
  if header < 0 { return false }
  @recent.address = address
  @recent.header = header
  @recent.version = -1
  @recent.links.count = 0
  @recent.numbers.count = 0
  true
}

fn Ancestry.visit_far(edit self, object: Address) fails Refusal {
  var address = object
  loop {
    if not @homes.is_current(address) { @change_home(address) }
    home = @homes.current else panic("it has been made current")
    if home.lifted is some(lifted) {
      @recent = Recent { address, depth: lifted.depth }
      return
    }

    heap = home.ancestor.heap
    spot = heap.find(address) else fail :out_of_reach
    level = heap.level_of(spot)
    header = heap.word(spot)
    if header >= 0 {
      @recent = Recent {
        run: heap.run_around(address, spot, level),
        block: spot.block,
        depth: home.ancestor.depth + level,
        move_mark: move_mark(home.ancestor.id),
        address,
        header,
      }

      return
    }

    address = -header
  }
}

// The recent object is in the current home, so this forgets it.
fn Ancestry.change_home(edit self, address: Address) fails Refusal {
  @forget_recent()
  @homes.make_current(address, @parent)
}

internal fn Ancestry.home_count(self) -> Size { @homes.count() }

internal fn Ancestry.forget_homes(edit self) {
  @forget_recent()
  @homes = Homes.new()
}
