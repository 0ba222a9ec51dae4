// One task's way to the objects in its ancestors' frozen heaps.
import ./addresses { Address, Run, no_address, no_run }
import ./ancestor { Ancestor, HeapId }
import ./block { Block, Field, FieldRun, link_count, number_count }
import ./changes { page_words }
import ./heap { Heap, Spot }
import ./heaps { Heaps }
import ./homes { Homes }
import ./marks { Mark, field_mark, group_of, move_mark }
import ./number_update { NumberUpdate }
import ./refusal { Refusal }
import ./shared_heaps {
  FirstStep, Outcome, Store, Target, flip_diverted, lock_of_top_link, main_lock, marks_lock,
}
import ./survey { survey }

// Where an object's links or numbers are in their block.
type Fields { first: Size = 0, count: Size = 0 }

// The object that was visited last, and the run of frozen addresses that it's in, all of which are
// at one depth. A lifted object has no run, and its header is given as 0.
type Recent {
  run: Run = no_run,
  block: Int = 0,
  depth: Size = 0,
  move_mark: Mark = 0,
  address: Address = no_address,
  header: Int = 0,

  // The fields that can be read from the frozen heap while the marks are at `version`. That's -1,
  // which they never are, until they have been looked at.
  version: Int = -1,
  links: Fields = Fields {},
  numbers: Fields = Fields {},
}
  // An object has all of its links here or none of them, and the same goes for its numbers.
  claim @links.count == 0
    or (@links.first == @run.exact_position(@address) + 1 and @links.count == link_count(@header))
  claim @numbers.count == 0
    or (@numbers.first == @run.exact_position(@address) + 1 + link_count(@header)
      and @numbers.count == number_count(@header))

inline fn Recent.position(self, field: Field) -> Int? {
  claim if result is some(at) { field.offset(@header) == at - @run.exact_position(@address) }

  (fields, index) = match field {
    :link(index) => (@links, index)
    :number(index) => (@numbers, index)
  }

  if u64.wrap(index) < u64(fields.count) { fields.first + index } else { none }
}

internal type Ancestry {
  internal readonly parent: Frozen<Ancestor>?,

  homes: Homes = Homes.new(),
  recent: Recent = Recent {},

  // The task's heap doesn't point to an ancestor that's deeper than this.
  deepest_from_heap: Int = -1,

  // These are marks that are known to be set. Each ancestor below this depth has its `move_mark`.
  marked_below: Int = Int.max_value(),
  last_mark: (HeapId, Mark)? = none,
}
  // The recent object is in its run, which has its block's addresses, and its header is the real
  // one.
  claim if @recent.run.size == 0 {
    @recent.links.count == 0 and @recent.numbers.count == 0
  } else {
    Recent { run, address, header, .. } = @recent
    @recent_block() is some(block)
      and block.addresses.agrees_with(run, block.size)
      and run.start <= address < run.start + run.size
      and block.words.get(run.exact_position(address)) == header
      and header >= 0
  }

spec fn Ancestry.recent_block(self) -> Block? {
  (try @homes.current).ancestor.heap.block_if_any(@recent.block)
}

// What a field held when it was frozen, going by the header that's really at the object's address.
// It's none if that isn't in the recent run, or if there's no such field.
spec fn Ancestry.frozen_field(self, object: Address, field: Field) -> Int? {
  block = try @recent_block()
  at = @recent.run.exact_position(object)
  header = try block.words.get(at)
  if at >= block.size or block.addresses.of(at) != object or header < 0 { return none }
  try block.words.get(at + (try field.offset(header)))
}

internal fn Ancestry.new(take parent: Frozen<Ancestor>?) -> Ancestry { Ancestry { parent } }

// Refuses an address that no ancestor has. Returns the depth of the one that has it, even if the
// object has moved on from there.
internal inline fn Ancestry.check_reach(edit self, address: Address) -> ignorable Size
    fails Refusal {
  if not @homes.is_current(address) { @change_home(address) }
  (@homes.current else panic("it has been made current")).depth_of(address)
}

// Checks an address that the task is about to store, which may also be in its own heap.
internal fn Ancestry.check_target(edit self, own: Heap, target: Address) fails Refusal {
  if not own.check_reach(target) {
    @deepest_from_heap = max(@deepest_from_heap, @check_reach(target))
  }
}

// This does the same more quickly for one that's near the recent object, or returns false.
internal inline fn Ancestry.is_near_target(self, target: Address) -> Bool {
  @recent.run.has(target) and @recent.depth <= @deepest_from_heap
}

// The heaps that a join hands over may point to any ancestor.
internal fn Ancestry.note_join(edit self) { @deepest_from_heap = @parent?.leaf_depth() else -1 }

// A task that forks has to stop using `read_recent`.
internal fn Ancestry.forget_recent(edit self) { @recent = Recent {} }

// Reads a field from the frozen heap. It misses unless the object was the last to be visited, and
// nothing has been marked since it was found to be unchanged.
internal inline fn Ancestry.read_recent(self, object: Address, field: Field) -> Int? {
  claim result is none or result == @frozen_field(object, field)

  if object != @recent.address { return none }
  at = try @recent.position(field)
  if Heaps.marks_version(marks_lock) != @recent.version { return none }
  @recent_words()[at]
}

// This is for when `read_recent` has missed. It misses too unless the object is another in the
// recent one's run, and that field is as it was frozen.
internal inline fn Ancestry.read_near(edit self, object: Address, field: Field) -> Int? {
  claim result is none or result == @frozen_field(object, field)

  if object == @recent.address or not @visit_near(object) { return none }
  @look_at_marks()
  @recent_field(field)
}

internal fn Ancestry.read(edit self, object: Address, field: Field) -> Int fails Refusal {
  is_marked = object == @recent.address and @recent.version >= 0 and @recent.position(field) is none
  if not is_marked {
    @visit(object)
    @look_at_marks()
    if @recent_field(field) is some(word) { return word }
  }

  @read_changed(field)
}

inline fn Ancestry.read_changed(self, field: Field) -> Int fails Refusal {
  :link(index) = field else return @read_locked(@object_lock(), field)
  word = @read_locked(@link_lock(index), field)
  if word >= 0 { return word }
  Heaps.read_diverted(main_lock, @visited(), @recent.address, index) else flip_diverted(word)
}

inline fn Ancestry.read_locked(self, lock: Int, field: Field) -> Int fails Refusal {
  reading = Heaps.read(lock, @visited(), @recent.address, field)
  if reading.is_far { Heaps.shorten(lock, @visited(), @recent.address) }
  reading.word
}

internal fn Ancestry.first_numbers(edit self, object: Address, most: Size) -> List<Int>
    fails Refusal {
  @visit(object)
  @look_at_marks()
  if @recent_numbers() is some(numbers) { return copy numbers.first_items(most) }
  Heaps.first_numbers(@object_lock(), @visited(), @recent.address, most)
}

// Misses if they may have been changed.
inline fn Ancestry.recent_numbers(self) -> [Int]? {
  claim if result is some(numbers) {
    numbers.size == number_count(@recent.header) and every index, number in numbers {
      number == @frozen_field(@recent.address, :number(index))
    }
  }

  Fields { first, count } = @recent.numbers
  if count == 0 { return none }
  @recent_words()[first..first + count]
}

internal fn Ancestry.header(edit self, object: Address) -> Int fails Refusal {
  @visit(object)
  if @recent.header != 0 { return @recent.header }
  Heaps.header(@object_lock(), @visited(), @recent.address)
}

// Puts a run's words in an empty list. If they're links, the task may then store them.
internal fn Ancestry.read_run(edit self, object: Address, run: FieldRun, edit words: List<Int>)
    fails Refusal {
  @visit(object)
  @look_at_marks()
  if @recent_run(run) is some(frozen) {
    words.extend(frozen)
  } else if run.first is :link(index) {
    @read_changed_links(index, run.count, edit words)
  } else {
    Heaps.read_run(@object_lock(), @visited(), @recent.address, run, edit words)
  }

  if run.first is :link(_) { @note_targets(words, @recent.depth) }
}

fn Ancestry.read_changed_links(self, first: Int, count: Int, edit links: List<Address>)
    fails Refusal {
  while links.size < count {
    index = first + links.size
    run = FieldRun { first: :link(index), count: min(count - links.size, @links_in_page(index)) }
    Heaps.read_run(@link_lock(index), @visited(), @recent.address, run, edit links)
  }

  if links.any(word => word < 0) {
    Heaps.read_all_diverted(main_lock, @visited(), @recent.address, first, edit links)
  }
}

// Notes how deep some links of an object at `depth` point. Taking them all to be that deep would be
// safe, but could send the task's later stores the slow way.
fn Ancestry.note_targets(edit self, links: [Address], depth: Size) fails Refusal {
  for link in links {
    if @deepest_from_heap >= depth { return }
    if link != no_address {
      @deepest_from_heap = max(@deepest_from_heap, @check_reach(link))
    }
  }
}

// Misses if they may have been changed.
inline fn Ancestry.recent_run(self, run: FieldRun) -> [Int]? {
  claim if result is some(words) {
    words.size == run.count and every later, word in words {
      word == @frozen_field(@recent.address, run.first.plus(later))
    }
  }

  if @recent.position(run.first) is none { return none }
  first = @recent.run.position(@recent.address) + (try run.offset(@recent.header))
  @recent_words()[first..first + run.count]
}

internal fn Ancestry.set_number(edit self, object: Address, index: Int, value: Int) fails Refusal {
  @visit(object)
  @mark_recent(:number(index))
  Heaps.set_number(@object_lock(), @visited(), @recent.address, index, value)
}

internal fn Ancestry.set_numbers(edit self, object: Address, index: Int, values: [Int])
    fails Refusal {
  @visit(object)
  @mark_recent(:number(index))
  Heaps.set_numbers(@object_lock(), @visited(), @recent.address, index, values)
}

internal fn Ancestry.update_number(
  edit self,
  object: Address,
  index: Int,
  update: NumberUpdate,
) -> Int fails Refusal {
  @visit(object)
  @mark_recent(:number(index))
  Heaps.update_number(@object_lock(), @visited(), @recent.address, index, update)
}

// Stores a run of links of any length, whose indexes have been checked.
internal fn Ancestry.set_links_by_page(
  edit self,
  edit leaf: Heap,
  object: Address,
  first: Int,
  targets: [Address],
) fails Refusal {
  var done = 0
  while done < targets.size {
    @visit(object)
    addresses = targets[done..].first_items(@links_in_page(first + done))
    var page = addresses.map(address => Target { address })
    @set_links(edit leaf, object, first + done, edit page)
    done += page.size
  }
}

// Stores links in a row that have one lock. That stays so if their object moves, since a table at
// the top never does. Returns whether it stored, which it always does unless it's given `only_over`
// (see `Store`).
internal fn Ancestry.set_links(
  edit self,
  edit leaf: Heap,
  object: Address,
  index: Int,
  edit targets: [Target],
  only_over: Address? = none,
) -> ignorable Bool fails Refusal {
  @visit(object)
  @mark_recent(:link(index))
  loop {
    deepest_from_store = @deepest_from(edit leaf, edit targets)
    store = Store {
      object: @recent.address,
      index,
      only_over,
      deepest_from_store,
      marked_below: @marked_below,
    }

    outcome = @try_store(edit leaf, store, edit targets)
    if outcome is :needs(step) {
      @take_first_step(step, leaf, index)
      continue
    }

    // What was lifted has left forwarding addresses in the leaf's heap.
    @deepest_from_heap = max(@deepest_from_heap, @recent.depth)
    return outcome is :stored
  }
}

// Takes a store to the stripe that has its links, and on to the main one if any are diverted.
inline fn Ancestry.try_store(
  edit self,
  edit leaf: Heap,
  store: Store,
  edit targets: [Target],
) -> Outcome fails Refusal {
  lock = @link_lock(store.index)
  if lock == main_lock {
    return Heaps.set_links(main_lock, edit leaf, @lowest(), @visited(), store, edit targets)
  }

  outcome = Heaps.set_table_links(lock, edit leaf, @visited(), store, edit targets)
  if outcome is not :diverted { return outcome }
  if min(store.deepest_from_store, @marked_below) > 0 { @mark_moves_below(0) }
  Heaps.set_diverted_links(main_lock, edit leaf, @lowest(), @visited(), store, edit targets)
}

fn Ancestry.take_first_step(edit self, step: FirstStep, leaf: Heap, index: Int) fails Refusal {
  match step {
    :follow_to(address) => @visit(address)
    :mark_below(depth) => @mark_moves_below(depth)
    :add_table_block => {
      lock = @link_lock(index)
      range = Heaps.new_table_range(main_lock, @visited().id, lock, 2 * leaf.size())
      Heaps.add_table_block(lock, @visited().id, range)
    }
  }
}

// Returns how deep the targets of a store in the recent object may point. If the leaf's heap may
// point below that object, this surveys them. What it finds stays true, since objects only rise.
inline fn Ancestry.deepest_from(edit self, edit leaf: Heap, edit targets: [Target]) -> Int
    fails Refusal {
  Recent { address, depth, .. } = @recent
  if @deepest_from_heap <= depth { return @deepest_from_heap }
  deepest = survey(edit leaf, edit targets, (edit link) => @look_up(edit link, depth))
  if @recent.address != address { @visit(address) }
  deepest
}

// Returns how deep a link points. One that seems to be below `depth` may have been lifted since it
// was stored, so it's brought up to date. This seldom changes the recent object, which would take
// longer than the rest.
fn Ancestry.look_up(edit self, edit link: Address, depth: Size) -> Size fails Refusal {
  loop {
    home = @homes.get(link) else {
      @change_home(link)
      continue
    }

    linked_depth = home.depth_of(link)
    if linked_depth <= depth { return linked_depth }
    heap = home.ancestor.heap
    if heap.find(link) is some(spot) and heap.word(spot) < 0 {
      link = -heap.word(spot)
    } else {
      latest = Heaps.latest(main_lock, home.ancestor, link)
      link = latest.address
      return latest.depth
    }
  }
}

// The stripe that has the changes to the recent object, apart from a large table's links.
inline fn Ancestry.object_lock(self) -> Int { @homes.current?.lifted?.lock else main_lock }

inline fn Ancestry.link_lock(self, index: Int) -> Int {
  if @recent.depth == 0 and @recent.header != 0 {
    lock_of_top_link(
      Spot { block: @recent.block, at: @recent.run.position(@recent.address) },
      @recent.header,
      index,
    )
  } else {
    @object_lock()
  }
}

// How many of the recent object's links are sure to have the same lock as this one, from it on.
inline fn Ancestry.links_in_page(self, index: Int) -> Size {
  if @recent.header == 0 { return page_words }
  page_words - (@recent.run.position(@recent.address) + 1 + index) % page_words
}

inline fn Ancestry.lowest(self) -> read Ancestor {
  (@parent else panic("a task that has an ancestor has a parent")).value
}

internal fn Ancestry.is_same(edit self, a: Address, b: Address) -> Bool fails Refusal {
  @visit(a)
  (a_home, a_address) = ((@homes.current else panic("it was visited")).ancestor, @recent.address)
  @visit(b)
  Heaps.is_same(main_lock, a_home, a_address, @visited(), @recent.address)
}

internal fn Ancestry.depth_of(edit self, object: Address) -> Size fails Refusal {
  @visit(object)
  Heaps.latest(@object_lock(), @visited(), @recent.address).depth
}

inline fn Ancestry.recent_words(self) -> [Int] { @visited().heap.block(@recent.block).words }

// Reads a field of the recent object from the frozen heap, unless it may have been changed.
inline fn Ancestry.recent_field(self, field: Field) -> Int? {
  claim result is none or result == @frozen_field(@recent.address, field)

  at = try @recent.position(field)
  @recent_words()[at]
}

// Finds out which of the recent object's fields are still as they were frozen.
inline fn Ancestry.look_at_marks(edit self) {
  Recent { address, header, .. } = @recent
  if @recent.run.size == 0 { return }
  unchanged = Heaps.unchanged(marks_lock, group_of(address), @recent.move_mark)
  first = @recent.run.position(address) + 1
  @recent.version = unchanged.version
  @recent.links = Fields { first, count: if unchanged.links { link_count(header) } else { 0 } }
  @recent.numbers = Fields {
    first: first + link_count(header),
    count: if unchanged.numbers { number_count(header) } else { 0 },
  }
}

// Marks the object that was visited last, before one of its fields is written.
inline fn Ancestry.mark_recent(edit self, field: Field) {
  mark = (@visited().id, field_mark(group_of(@recent.address), field))
  if @recent.header != 0 and @last_mark != mark {
    set_mark(mark.0, mark.1)
    @last_mark = mark
  }
}

fn Ancestry.mark_moves_below(edit self, depth: Size) {
  @lowest().each_below(depth, ancestor => set_mark(ancestor.id, move_mark(ancestor.id)))
  @marked_below = depth
}

// Adding a mark holds up every reader, so this looks first.
fn set_mark(heap: HeapId, mark: Mark) {
  if not Heaps.has_mark(marks_lock, heap, mark) { Heaps.add_mark(marks_lock, heap, mark) }
}

inline fn Ancestry.visited(self) -> read Ancestor {
  (@homes.current else panic("an object was visited")).ancestor.value
}

// Finds the ancestor that has an object, by way of any forwarding addresses that were frozen, and
// makes it the recent one.
inline fn Ancestry.visit(edit self, object: Address) fails Refusal {
  if not @visit_near(object) { @visit_far(object) }
}

inline fn Ancestry.visit_near(edit self, address: Address) -> Bool {
  if not @recent.run.has(address) { return false }
  header = @recent_words()[@recent.run.position(address)]
  if header < 0 { return false }
  @recent.address = address
  @recent.header = header
  @recent.version = -1
  @recent.links.count = 0
  @recent.numbers.count = 0
  true
}

fn Ancestry.visit_far(edit self, object: Address) fails Refusal {
  var address = object
  loop {
    if not @homes.is_current(address) { @change_home(address) }
    home = @homes.current else panic("it has been made current")
    if home.lifted is some(lifted) {
      @recent = Recent { address, depth: lifted.depth }
      return
    }

    heap = home.ancestor.heap
    spot = heap.find(address) else fail :out_of_reach
    level = heap.level_of(spot)
    header = heap.word(spot)
    if header >= 0 {
      @recent = Recent {
        run: heap.run_around(address, spot, level),
        block: spot.block,
        depth: home.ancestor.depth + level,
        move_mark: move_mark(home.ancestor.id),
        address,
        header,
      }

      return
    }

    address = -header
  }
}

// The recent object is in the current home, so this forgets it.
fn Ancestry.change_home(edit self, address: Address) fails Refusal {
  @forget_recent()
  @homes.make_current(address, @parent)
}

internal fn Ancestry.home_count(self) -> Size { @homes.count() }

internal fn Ancestry.forget_homes(edit self) {
  @forget_recent()
  @homes = Homes.new()
}
