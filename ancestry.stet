// One task's way to its ancestors' objects.
import ./addresses { Address }
import ./ancestor { Ancestor }
import ./block { Field }
import ./heap { Heap }
import ./heaps { Heaps }
import ./refusal { Refusal }
import ./regions { region_of }
import ./shared_heaps { Store }

// The ancestor that has a region, either in its frozen heap or for lifted objects.
type Home { ancestor: Frozen<Ancestor>, is_lifted: Bool }

internal type Ancestry {
  internal readonly parent: Frozen<Ancestor>?,

  // The home of each region that this task has reached. That can't change while it lives, since
  // only a leaf collects. The one that's in use is moved to `home`, where it's quick to reach. A
  // copy would change a count that all of the cores share.
  homes: Map<Int, Home?> = Map(),
  home: Home? = none,
  home_region: Int = -1,
  home_position: Int = 0,

  // The task's heap doesn't point to an ancestor that's deeper than this.
  deepest_link: Int = -1,
}

internal fn Ancestry.new(take parent: Frozen<Ancestor>?) -> Ancestry { Ancestry { parent } }

// Refuses an address that no ancestor has.
internal fn Ancestry.check_reach(edit self, object: Address) fails Refusal { @visit(object) }

// Does the same for an address that the task is about to store.
internal fn Ancestry.check_target(edit self, target: Address) fails Refusal {
  @visit(target)
  @note_link()
}

// The heaps that a join hands over may point to any ancestor.
internal fn Ancestry.note_join(edit self) { @deepest_link = @parent?.depth else -1 }

internal fn Ancestry.read(edit self, object: Address, field: Field) -> Int fails Refusal {
  @visit(object)
  Heaps.read(@visited(), object, field)
}

internal fn Ancestry.numbers(edit self, object: Address) -> List<Int> fails Refusal {
  @visit(object)
  Heaps.numbers(@visited(), object)
}

internal fn Ancestry.set_number(edit self, object: Address, index: Int, value: Int) fails Refusal {
  @visit(object)
  Heaps.set_number(@visited(), object, index, value)
}

internal fn Ancestry.set_link(
  edit self,
  edit leaf: Heap,
  object: Address,
  index: Int,
  target: Address,
) fails Refusal {
  @visit(object)
  parent = @parent else panic("a task that has an ancestor has a parent")
  store = Store { object, index, target, deepest_link: @deepest_link }
  Heaps.set_link(edit leaf, parent, @visited(), store)

  // What was lifted has left forwarding addresses in the leaf's heap.
  @note_link()
}

internal fn Ancestry.is_same(edit self, a: Address, b: Address) -> Bool fails Refusal {
  @visit(a)
  position = @home_position
  @visit(b)
  a_home = (@homes.value_at(position) else @home else panic("b was visited")).ancestor
  Heaps.is_same(a_home, a, @visited(), b)
}

internal fn Ancestry.depth_of(edit self, object: Address) -> Size fails Refusal {
  @visit(object)
  Heaps.depth_of(@visited(), object)
}

fn Ancestry.note_link(edit self) { @deepest_link = max(@deepest_link, @visited().depth) }

inline fn Ancestry.visited(self) -> read Ancestor {
  (@home else panic("an object was visited")).ancestor.value
}

// Finds the ancestor that has an address.
fn Ancestry.visit(edit self, address: Address) fails Refusal {
  if region_of(address) != @home_region { @change_home(address) }
  home = @home else panic("there's a home for `home_region`")
  if not home.is_lifted and not home.ancestor.heap.has(address) { fail :out_of_reach }
}

fn Ancestry.change_home(edit self, address: Address) fails Refusal {
  region = region_of(address)
  if not @homes.has(region) { @homes[region] = @find_home(address) else fail :out_of_reach }
  if @home is not none { swap(edit @home, edit @homes.value_at(@home_position)) }
  @home_region = region
  @home_position = @homes.position(region) else panic("it was just added")
  swap(edit @home, edit @homes.value_at(@home_position))
}

fn Ancestry.find_home(self, address: Address) -> Home? {
  parent = try @parent
  if first_ancestor(parent, ancestor => ancestor.heap.has(address)) is some(ancestor) {
    return Home { ancestor, is_lifted: false }
  }

  id = try Heaps.find_lifted(parent, address)
  Home { ancestor: try first_ancestor(parent, ancestor => ancestor.id == id), is_lifted: true }
}

fn first_ancestor(lowest: Frozen<Ancestor>, is_wanted: fn(Ancestor) -> Bool) -> Frozen<Ancestor>? {
  var ancestor: read Frozen<Ancestor> = lowest
  while not is_wanted(ancestor) { ancestor = try ancestor.parent }
  ancestor
}
