// Runs random jobs on the package and on the model, with the leaves taking turns in any order.
import random
import ./heaps { Heaps, Ref, Root, Task }
import ./model { Model }

with Heaps = heaps.new()

const max_tasks = 9
const max_waiting = 5
const table_links = 2100
const wide_numbers = 2200
const large_numbers = 1 << 15

// A Ref that a task was given, which its descendants may use too. `object` is the model's. If
// `is_own`, its address is known to be in that task's heap.
data Known { ref: Ref, object: Int, task: Int, is_own: Bool }

type Held { root: Root, object: Int, task: Int }

type Job {
  rng: random.Rng,
  model: Model = Model {},
  tasks: Map<Int, Task> = Map(),
  known: List<Known> = [],
  held: List<Held> = [],

  // Refs that a collection has ended.
  stale: List<Ref> = [],

  // The tasks that are inside `fork_join`. Each has a stand-in in `tasks`.
  waiting: List<Int> = [],
  steps_taken: Int = 0,

  // Whether any task often makes an object whose links and numbers each take several pages.
  is_wide: Bool = false,
}

test "a random job agrees with the model" (seed: u32) {
  var job = Job { rng: random.new(seed) }
  job.tasks[0] = Task.new()
  job.run(500)
}

test "so does one that often copies long runs" (seed: u32) {
  var job = Job { rng: random.new(seed), is_wide: true }
  job.tasks[0] = Task.new()
  job.run(150)
}

fn Job.run(edit self, until: Int) {
  while @steps_taken < until {
    @steps_taken += 1
    is_check_due = @steps_taken % 30 == 0
    @step(@rng.choice(@leaves()) else panic("a tree has a leaf"))
    if is_check_due {
      for leaf in @leaves() { @check(leaf) }
    }
  }
}

// The jobs above nearly always use a heap between two joins, which does the work that the first one
// put off. Here it piles up, until some task above is the first to look.
test "what a child leaves belongs to the task that joined it, however many joins come in a row" (
  seed: u32,
) {
  var job = Job { rng: random.new(seed) }
  job.tasks[0] = Task.new()

  // Each of these desks has a higher number than the last, and may be first to look at what it
  // left.
  job.run_in_turn(0, job.rng.below(6), (edit top, desk) => {
    if top.rng.below(2) == 0 { top.check_and_collect(desk) }
    top.grow(desk, top.rng.below(7))
  })

  job.grow(0, job.rng.below(7))
  job.check_and_collect(0)
}

// Runs a task from start to end, with up to that many levels below it.
fn Job.grow(edit self, task: Int, levels: Int) {
  for _ in 0..@rng.below(3) { @allocate(task) }
  for _ in 0..@rng.below(3) { @set_link(task) }
  if @rng.below(2) == 0 { @store_in_parent(task) }
  if @rng.below(2) == 0 { @set_number(task) }
  if @rng.below(2) == 0 { @hold(task) }
  if levels == 0 { return }

  // A join puts off a child's blocks if there are many, so the last forks may be wide.
  count = if levels == 1 { 1 + @rng.below(7) } else if @rng.below(4) == 0 { 2 } else { 1 }
  if @rng.below(3) == 0 {
    @run_in_turn(task, count, (edit job, child) => job.grow(child, levels - 1))
  } else {
    @add_children(task, count)
    for child in @children(task) { @grow(child, levels - 1) }
    @join_all_below(task)
  }

  if @rng.below(6) == 0 { @check_and_collect(task) }
}

fn Job.store_in_parent(edit self, leaf: Int) {
  holder = @rng.choice(@known.filter(known => known.task == @model.parents[leaf])) else return
  index = @pick_link(holder) else return
  @allocate(leaf)
  target = @known.last() else panic("it was just made")
  @tasks[leaf].set_link(holder.ref, index, target.ref)
  @model.set_link(holder.object, index, target.object)
}

fn Job.check_and_collect(edit self, leaf: Int) {
  @check(leaf)
  @collect(leaf)
  @check(leaf)
}

fn Job.children(self, task: Int) -> List<Int> {
  @tasks.keys().filter(other => @model.parents[other] == task)
}

fn Job.leaves(self) -> List<Int> { @tasks.keys().filter(task => @children(task).is_empty()) }

// Picks a Ref that a leaf may use. Half are its own, or the few of those would seldom be picked.
fn Job.pick(edit self, leaf: Int) -> Known? {
  usable = if @rng.below(2) == 0 {
    @known.filter(known => known.task == leaf)
  } else {
    @known.filter(known => @model.sees(leaf, known.task))
  }

  try @rng.choice(usable)
}

fn Job.step(edit self, leaf: Int) {
  match @rng.below(if @is_wide { 100 } else { 71 }) {
    0..=9 => @allocate(leaf)
    10..=23 => @set_link(leaf)
    24..=26 => @read_link(leaf)
    27..=28 => @set_number(leaf)
    29..=31 => @hold(leaf)
    32 => @release(leaf)
    33..=34 => @collect(leaf)
    35..=37 => @fork(leaf)
    38..=39 => @fork_join(leaf)
    40..=41 => @join_parent(leaf)
    42..=43 => @set_held(leaf)
    44..=45 => @collect_if_due(leaf)
    46 => heaps.run_short_of_addresses(edit @tasks[leaf], 1 + @rng.below(12))
    47..=48 => @pass_bad_index(leaf)
    49..=50 => @pass_bad_ref(leaf)
    51 => @misuse_others(leaf)
    52..=55 => @update_number(leaf)
    56..=61 => @replace_link(leaf)
    62..=65 => @keep_lowest(leaf)
    else => if @rng.below(3) == 0 { @copy_numbers(leaf) } else { @copy_links(leaf) }
  }
}

// An object's first number is its position in the model, so that a wrong link shows.
fn Job.allocate(edit self, leaf: Int) {
  is_wide = @is_wide and @rng.below(2) == 0

  // A large table at the top has its links in several stripes.
  links = if is_wide or (leaf == 0 and @rng.below(8) == 0) { table_links } else { @rng.below(4) }

  // A block that has one of the large objects stays where it is in a collection.
  numbers = if is_wide {
    wide_numbers
  } else if @rng.below(100) == 0 {
    large_numbers
  } else {
    1 + @rng.below(2)
  }

  ref = @tasks[leaf].allocate(links, numbers)
  object = @model.allocate(leaf, links, numbers)
  for index in 0..if is_wide { numbers } else { 1 } {
    @tasks[leaf].set_number(ref, index, object - 1000 * index)
    @model.objects[object].numbers[index] = object - 1000 * index
  }

  @known.push(Known { ref, object, task: leaf, is_own: true })
}

fn Job.set_number(edit self, leaf: Int) {
  known = @pick(leaf) else return
  if @model.objects[known.object].numbers.size < 2 { return }
  value = @rng.below(2000) - 1000
  @tasks[leaf].set_number(known.ref, 1, value)
  @model.objects[known.object].numbers[1] = value
}

fn Job.update_number(edit self, leaf: Int) {
  Known { ref, object, .. } = @pick(leaf) else return
  number = @model.objects[object].numbers.get(1) else return
  value = [Int.min_value(), -3, 0, 2, Int.max_value()][@rng.below(5)]
  if @rng.below(2) == 0 {
    expected = if @rng.below(2) == 0 { number } else { 0 }
    outcome = @tasks[leaf].replace_number(ref, 1, expected, value)
    expect (outcome.is_stored, outcome.found) == @model.replace_number(object, 1, expected, value)
  } else if @model.add_to_number(object, 1, value) is some(before) {
    expect @tasks[leaf].add_to_number(ref, 1, value) == before
  } else {
    expect @tasks[leaf].add_to_number(ref, 1, value) fails :overflow
  }
}

fn Job.pick_link(edit self, known: Known) -> Int? {
  try @rng.choice(used_links(@model.objects[known.object].links.size))
}

// Only a few of a table's links are used, so that stores and reads often meet.
fn used_links(count: Size) -> List<Int> {
  if count == table_links {
    [0, count / 2, count / 2 + 1, count - 1]
  } else {
    List.filled_by(count, index => index)
  }
}

fn Job.set_link(edit self, leaf: Int) {
  holder = @pick(leaf) else return
  index = @pick_link(holder) else return
  target = @pick(leaf)
  @tasks[leaf].set_link(holder.ref, index, target?.ref)
  @model.set_link(holder.object, index, target?.object)
}

// Half of these expect the object that's there, by any Ref that the leaf has to it.
fn Job.replace_link(edit self, leaf: Int) {
  holder = @pick(leaf) else return
  index = @pick_link(holder) else return
  there = @model.objects[holder.object].links[index]
  matches = @known.filter(known => known.object == there and @model.sees(leaf, known.task))
  expected = if @rng.below(2) == 0 { copy @rng.choice(matches) } else { @pick(leaf) }
  target = if @rng.below(8) == 0 { none } else { @pick(leaf) }
  outcome = @tasks[leaf].replace_link(holder.ref, index, expected?.ref, target?.ref)
  (is_stored, found) = @model.replace_link(holder.object, index, expected?.object, target?.object)
  expect outcome.is_stored == is_stored and (outcome.found is none) == (found is none)
  if outcome.found is some(ref) and found is some(object) {
    @known.push(Known { ref, object, task: leaf, is_own: false })
  }
}

fn Job.keep_lowest(edit self, leaf: Int) {
  holder = @pick(leaf) else return
  index = @pick_link(holder) else return
  offer = @pick(leaf) else return
  expect @tasks[leaf].keep_lowest(holder.ref, index, offer.ref)
    == @model.keep_lowest(holder.object, index, offer.object)
}

// The first number stays as it is.
fn Job.copy_numbers(edit self, leaf: Int) {
  (source, destination) = @pick_two(leaf) else return
  sizes = [source, destination].map(known => @model.objects[known.object].numbers.size)
  (from, to, count) = @pick_runs(sizes[0], sizes[1] - 1)
  if to < 0 { return }  // That would be the first number.
  if @model.copy_numbers(source.object, from, destination.object, 1 + to, count) {
    @tasks[leaf].copy_numbers(source.ref, from, destination.ref, 1 + to, count)
  } else {
    expect @tasks[leaf].copy_numbers(
      source.ref,
      from,
      destination.ref,
      1 + to,
      count,
    ) fails :no_such_field
  }

  _ = @check_object(leaf, destination.ref, destination.object)
}

fn Job.copy_links(edit self, leaf: Int) {
  (source, destination) = @pick_two(leaf) else return
  sizes = [source, destination].map(known => @model.objects[known.object].links.size)
  (from, to, count) = @pick_runs(sizes[0], sizes[1])
  if @model.copy_links(source.object, from, destination.object, to, count) {
    @tasks[leaf].copy_links(source.ref, from, destination.ref, to, count)
  } else {
    expect @tasks[leaf].copy_links(
      source.ref, from, destination.ref, to, count,
    ) fails :no_such_field
  }

  for index, link in @model.objects[destination.object].links {
    found = @tasks[leaf].link(destination.ref, index)
    expect found.map(target => @tasks[leaf].number(target, 0)) == link
  }
}

// They're often one object, though perhaps by different Refs.
fn Job.pick_two(edit self, leaf: Int) -> (Known, Known)? {
  first = try @pick(leaf)
  if @rng.below(4) > 0 { return (first, try @pick(leaf)) }
  same = @known.filter(known => known.object == first.object and @model.sees(leaf, known.task))
  (first, try @rng.choice(same))
}

// Returns two indexes and a count. They're often as long as can be, and sometimes just too long.
fn Job.pick_runs(edit self, source_size: Size, destination_size: Size) -> (Int, Int, Int) {
  starts = [source_size, destination_size].map(size => {
    if @rng.below(20) == 0 { -1 } else { @rng.below(1 + [0, min(size, 2), size][@rng.below(3)]) }
  })

  most = min(source_size - starts[0], destination_size - starts[1])
  count = match @rng.below(12) {
    0 => -1
    1 => most + 1
    2..=4 => @rng.below(most + 1)
    else => most
  }

  (starts[0], starts[1], count)
}

fn Job.read_link(edit self, leaf: Int) {
  holder = @pick(leaf) else return
  index = @pick_link(holder) else return
  object = @model.objects[holder.object].links[index] else return
  ref = @tasks[leaf].link(holder.ref, index) else panic("the model has a link here")
  @known.push(Known { ref, object, task: leaf, is_own: false })
}

fn Job.hold(edit self, leaf: Int) {
  known = @pick(leaf) else return
  @held.push(Held { root: @tasks[leaf].hold(known.ref), object: known.object, task: leaf })
  @model.most_roots[leaf] = max(@model.most_roots[leaf], @held.count(held => held.task == leaf))
}

fn Job.release(edit self, leaf: Int) {
  held = @held.remove(@held.find_where(held => held.task == leaf) else return)
  @tasks[leaf].release(take held.root)
}

fn Job.pick_root(edit self, leaf: Int) -> Int? {
  positions = List.filled_by(@held.size, at => at).filter(at => @held[at].task == leaf)
  try @rng.choice(positions)
}

fn Job.set_held(edit self, leaf: Int) {
  at = @pick_root(leaf) else return
  known = @pick(leaf) else return
  @tasks[leaf].set_held(@held[at].root, known.ref)
  @held[at].object = known.object
}

fn Job.collect(edit self, leaf: Int) {
  @tasks[leaf].collect()
  @note_collection(leaf)
}

// The limit is often at the heap's size, with or without its unused memory, or just past it.
fn Job.collect_if_due(edit self, leaf: Int) {
  words = @model.used_words[leaf] + @rng.below(2) * @model.joined_overhead[leaf]
  min_words = if @rng.below(2) == 0 { 0 } else { words + @rng.below(2) }
  @tasks[leaf].collect_if_due(min_words)
  if @model.is_collection_due(leaf, min_words) { @note_collection(leaf) }
  @check(leaf)
}

fn Job.note_collection(edit self, leaf: Int) {
  @model.collect(leaf, @held.filter_map(held => if held.task == leaf { held.object } else { none }))
  expect @tasks[leaf].heap_words() == @model.used_words[leaf]
  heaps.check_collected(@tasks[leaf])

  for known in @known {
    if known.task == leaf and known.is_own { @stale.push(known.ref) }
  }

  @known.retain(known => known.task != leaf)
  for held in @held {
    if held.task != leaf { continue }
    ref = @tasks[leaf].held(held.root)
    is_own = @model.objects[held.object].owner == leaf
    @known.push(Known { ref, object: held.object, task: leaf, is_own })
  }
}

// The object is often the newest, which has a path of its own. A refused call changes nothing, so
// in this step and the next two, the model stays as it is.
fn Job.pass_bad_index(edit self, leaf: Int) {
  if @rng.below(3) == 0 { @allocate(leaf) }
  newest = @known.last_where(known => known.task == leaf)
  holder = (if @rng.below(2) == 0 { copy newest } else { @pick(leaf) }) else return
  target = @pick(leaf)
  object = @model.objects[holder.object]
  for index in [Int.min_value(), -1, object.numbers.size, Int.max_value()] {
    expect @tasks[leaf].set_number(holder.ref, index, -1) fails :no_such_field
    expect @tasks[leaf].number(holder.ref, index) fails :no_such_field
    expect @tasks[leaf].add_to_number(holder.ref, index, Int.max_value()) fails :no_such_field
    expect @tasks[leaf].replace_number(holder.ref, index, 0, -1) fails :no_such_field
  }

  for index in [Int.min_value(), -1, object.links.size, Int.max_value()] {
    expect @tasks[leaf].set_link(holder.ref, index, target?.ref) fails :no_such_field
    expect @tasks[leaf].link(holder.ref, index) fails :no_such_field
    expect @tasks[leaf].replace_link(holder.ref, index, none, target?.ref) fails :no_such_field
    expect @tasks[leaf].keep_lowest(
      holder.ref,
      index,
      target?.ref else holder.ref,
    ) fails :no_such_field
  }

  for known in [some(holder), target].filter_map(known => known) {
    _ = @check_object(leaf, known.ref, known.object)
  }
}

// The Refs that a collection has ended, and those into heaps that the leaf can't see.
fn Job.bad_refs(self, leaf: Int) -> List<Ref> {
  foreign = @known.filter(known => known.is_own and not @model.sees(leaf, known.task))
  @stale + foreign.map(known => known.ref)
}

fn Job.pass_bad_ref(edit self, leaf: Int) {
  bad = @rng.choice(@bad_refs(leaf)) else return
  good = @pick(leaf) else return
  if @pick_link(good) is some(index) {
    // The leaf has just read this object, so it tries the addresses around it first.
    _ = @tasks[leaf].link(good.ref, index)
    expect @tasks[leaf].set_link(good.ref, index, bad) fails :out_of_reach
    for at in [index, -1] {
      expect @tasks[leaf].replace_link(good.ref, at, good.ref, bad) fails :out_of_reach
      expect @tasks[leaf].replace_link(good.ref, at, bad, none) fails :out_of_reach
      expect @tasks[leaf].keep_lowest(good.ref, at, bad) fails :out_of_reach
    }
  }

  if @pick_root(leaf) is some(at) {
    expect @tasks[leaf].set_held(@held[at].root, bad) fails :out_of_reach
  }

  edit task = @tasks[leaf]
  expect task.set_link(bad, 0, good.ref) fails :out_of_reach
  expect task.set_number(bad, 0, -1) fails :out_of_reach
  expect task.add_to_number(bad, -1, 1) fails :out_of_reach
  expect task.replace_number(bad, -1, 0, 1) fails :out_of_reach
  expect task.replace_link(bad, -1, none, good.ref) fails :out_of_reach
  expect task.keep_lowest(bad, -1, good.ref) fails :out_of_reach
  for (source, destination) in [(bad, good.ref), (good.ref, bad)] {
    expect task.copy_numbers(source, -1, destination, -1, 0) fails :out_of_reach
    expect task.copy_links(source, 0, destination, 0, 0) fails :out_of_reach
  }

  expect task.link(bad, 0) fails :out_of_reach
  expect task.numbers(bad) fails :out_of_reach
  expect task.hold(bad) fails :out_of_reach
  expect task.depth_of(bad) fails :out_of_reach
  expect task.is_same(bad, good.ref) fails :out_of_reach
  expect task.is_same(good.ref, bad) fails :out_of_reach
  _ = @check_object(leaf, good.ref, good.object)
}

// Tries the other tasks' roots in a leaf, and the calls that a task can't make while it waits.
fn Job.misuse_others(edit self, leaf: Int) {
  known = @pick(leaf) else return
  for held in @held {
    if held.task == leaf { continue }
    expect @tasks[leaf].held(held.root) fails :foreign_root
    expect @tasks[leaf].set_held(held.root, known.ref) fails :foreign_root
  }

  parent = @model.parents[leaf] else return
  if @waiting.has(parent) { return }
  edit task = @tasks[parent]
  expect task.allocate() fails :not_a_leaf
  expect task.number(known.ref, 0) fails :not_a_leaf
  expect task.set_number(known.ref, 0, -1) fails :not_a_leaf
  expect task.set_link(known.ref, 0, none) fails :not_a_leaf
  expect task.add_to_number(known.ref, -1, 1) fails :not_a_leaf
  expect task.replace_number(known.ref, -1, 0, 1) fails :not_a_leaf
  expect task.replace_link(known.ref, -1, known.ref, known.ref) fails :not_a_leaf
  expect task.keep_lowest(known.ref, -1, known.ref) fails :not_a_leaf
  expect task.copy_numbers(known.ref, 0, known.ref, 0, 0) fails :not_a_leaf
  expect task.copy_links(known.ref, -1, known.ref, -1, -1) fails :not_a_leaf
  expect task.hold(known.ref) fails :not_a_leaf
  expect task.collect_if_due(0) fails :not_a_leaf
  expect task.fork_join(1, (_, edit _child) => {}) fails :not_a_leaf
}

fn Job.fork(edit self, leaf: Int) {
  count = 1 + @rng.below(3)
  if @tasks.size + count <= max_tasks { @add_children(leaf, count) }
}

fn Job.add_children(edit self, leaf: Int, count: Size) {
  children = @tasks[leaf].fork(count)
  for child in take children { _ = @tasks.put(@model.add_child(leaf), child) }
}

// Each child runs for a few of the job's steps, which any leaf may take.
fn Job.fork_join(edit self, leaf: Int) {
  if @waiting.size >= max_waiting { return }
  @run_in_turn(leaf, @rng.below(4), (edit job, _) => job.run(job.steps_taken + job.rng.below(40)))
}

// Calls `run` for each child of a `fork_join`, which is in `tasks` meanwhile.
fn Job.run_in_turn<E>(edit self, leaf: Int, count: Size, run: fn(edit Job, Int) fails E) {
  var parent = replace(edit @tasks[leaf], Task.new()), ids = List<Int>()
  @waiting.push(leaf)
  _ = parent.fork_join(count, (_, edit child) => {
    id = @model.add_child(leaf)
    ids.push(id)
    _ = @tasks.put(id, replace(edit child, Task.new()))
    run(edit self, id)
    @join_all_below(id)
    child = @tasks.swap_remove(id) else panic("only `fork_join` joins it")
    @held.retain(held => held.task != id)
  })

  @waiting.pop()
  @tasks[leaf] = parent
  @note_join(leaf, ids, 0)
}

fn Job.join_all_below(edit self, task: Int) {
  ids = @children(task)
  for id in ids { @join_all_below(id) }
  if ids.first() is some(child) { @join_parent(child) }
}

fn Job.join_parent(edit self, leaf: Int) {
  parent = @model.parents[leaf] else return
  ids = @children(parent)
  if @waiting.has(parent) or ids.any(id => not @children(id).is_empty()) { return }

  var children = ids.filter_map(id => @tasks.swap_remove(id))
  childrens_overhead = children.sum(heaps.own_overhead_of)
  @tasks[parent].join(edit children)
  @note_join(parent, ids, childrens_overhead)
}

fn Job.note_join(edit self, parent: Int, ids: [Int], childrens_overhead: Int) {
  @model.join(parent, childrens_overhead)
  @held.retain(held => not ids.has(held.task))
  for edit known in @known {
    if ids.has(known.task) { known.task = parent }
  }
}

// Compares all that a leaf can reach with the model, and tries the Refs that it has no right to.
fn Job.check(edit self, leaf: Int) {
  expect @tasks[leaf].depth == @model.depth(leaf)
  expect @tasks[leaf].heap_words() == @model.used_words[leaf]
  for ref in @bad_refs(leaf) { expect @tasks[leaf].number(ref, 0) fails :out_of_reach }

  var waiting = List<(Ref, Int)>()
  for known in @known {
    if @model.sees(leaf, known.task) { waiting.push((known.ref, known.object)) }
  }

  for held in @held {
    if held.task == leaf { waiting.push((@tasks[leaf].held(held.root), held.object)) }
  }

  var first_refs = Map<Int, Ref>(), previous: (Ref, Int)? = none
  while waiting.pop() is some((ref, id)) {
    if previous is some((other_ref, other_id)) {
      expect @tasks[leaf].is_same(ref, other_ref) == (id == other_id)
    }

    previous = (ref, id)
    if first_refs.get(id) is some(first) {
      expect @tasks[leaf].is_same(ref, first)
      continue
    }

    first_refs[id] = ref
    waiting.append(@check_object(leaf, ref, id))
  }

  heaps.check_blocks(edit @tasks[leaf])
}

// Compares one object with the model's, and returns those that it links to.
fn Job.check_object(edit self, leaf: Int, ref: Ref, id: Int) -> List<(Ref, Int)> {
  object = @model.objects[id]
  expect not object.is_freed
  expect @tasks[leaf].depth_of(ref) == @model.depth(object.owner)
  expect @tasks[leaf].numbers(ref) == object.numbers
  for index, number in object.numbers.first_items(2) {
    expect @tasks[leaf].number(ref, index) == number
  }

  var targets = List<(Ref, Int)>()
  used = used_links(object.links.size)
  for index, link in object.links {
    // A copy may have set any link.
    if link is none and not used.has(index) { continue }
    found = @tasks[leaf].link(ref, index)
    expect (found is none) == (link is none)
    if found is some(target) and link is some(target_id) {
      expect heaps.depth_pointed_to(edit @tasks[leaf], target) <= @model.depth(object.owner)
      targets.push((target, target_id))
    }
  }

  targets
}
