// Remembers which ancestor has each region of addresses that a task has reached. That can't change
// while the task lives, since only a leaf collects.
import ./addresses { Address }
import ./ancestor { Ancestor }
import ./heaps { Heaps }
import ./refusal { Refusal }
import ./regions { region_of }
import ./shared_heaps { Lifted, main_lock }

// A join lets go of each home that a child has kept, so a task forgets them once it has this many.
const max_homes = 1 << 12

const no_region = -1

// The ancestor that has a region, either in its frozen heap or for lifted objects.
internal data Home { ancestor: Frozen<Ancestor>, lifted: Lifted? }

internal inline fn Home.depth_of(self, address: Address) -> Size fails Refusal {
  if @lifted is some(lifted) { return lifted.depth }
  heap = @ancestor.heap
  @ancestor.depth + heap.level_of(heap.find(address) else fail :out_of_reach)
}

internal type Homes {
  by_region: Map<Int, Home?> = Map(),

  // The one that's in use is moved here from the map, so that it's quick to reach. A copy would
  // change a count that all of the cores share.
  internal readonly current: Home? = none,
  current_region: Int = no_region,
  current_position: Int = 0,
}

internal fn Homes.new() -> Homes { Homes {} }

internal fn Homes.count(self) -> Size { @by_region.size }

internal inline fn Homes.is_current(self, address: Address) -> Bool {
  region_of(address) == @current_region
}

// An address's home, if it's known.
internal inline fn Homes.get(self, address: Address) -> read Home? {
  if @is_current(address) { try @current } else { try (try @by_region.get(region_of(address))) }
}

// Refuses an address that neither the task's parent nor a higher ancestor has.
internal inline fn Homes.make_current(edit self, address: Address, parent: Frozen<Ancestor>?)
    fails Refusal {
  region = region_of(address)
  position = @by_region.position(region) else @add(address, parent)
  if @current is not none {
    swap(edit @current, edit @by_region.value_at(@current_position))
  }

  @current_region = region
  @current_position = position
  swap(edit @current, edit @by_region.value_at(position))
}

fn Homes.add(edit self, address: Address, parent: Frozen<Ancestor>?) -> Int fails Refusal {
  home = find_home(address, parent else fail :out_of_reach) else fail :out_of_reach
  if @count() >= max_homes { self = Homes.new() }
  @by_region.position_or_insert(region_of(address), home)
}

fn find_home(address: Address, parent: Frozen<Ancestor>) -> Home? {
  if first_ancestor(parent, ancestor => ancestor.heap.has(address)) is some(ancestor) {
    return Home { ancestor, lifted: none }
  }

  lifted = try Heaps.find_lifted(main_lock, parent, address)
  Home { ancestor: try first_ancestor(parent, ancestor => ancestor.depth <= lifted.depth), lifted }
}

fn first_ancestor(lowest: Frozen<Ancestor>, is_wanted: fn(Ancestor) -> Bool) -> Frozen<Ancestor>? {
  var ancestor: read Frozen<Ancestor> = lowest
  while not is_wanted(ancestor) { ancestor = try ancestor.parent }
  ancestor
}
