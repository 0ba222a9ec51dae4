// Counts the steps of the same calls in a shallow tree and in a deep one.
import runtime
import ./heaps { Heaps, Ref, Refusal, Task }
import ./test/helpers { follow, fork_down_to, fork_down_with_books }

with Heaps = heaps.new()

// A lookup in a Map takes more steps if its key collides, which moves these counts by a third or
// so. One step for each fork would multiply them. A failure's rerun is traced, and prints higher
// counts.
fn expect_same_at_any_depth(steps: fn(Int) -> Int fails Refusal) {
  expect 0 < steps(50) <= 2 * steps(3)
}

fn steps_of(work: fn() fails Refusal) -> Int {
  before = runtime.read(:test_steps) else panic("this is a test")
  work()
  (runtime.read(:test_steps) else panic("this is a test")) - before
}

// What a leaf has done before it publishes its results.
type History = nothing | joined | linked_to_its_parents | stored_in_its_parents

// None of these reaches an object that would have to leave an ancestor's heap.
type Result = no_object | plain | ring | linked_to_its_own | high | linked_to_high

// `risen` is the parent's, by its old Ref, once a sibling has lifted it to the top.
type Whose = the_tops | the_desks | risen
type Store = set_link | copy_links | replace_link | keep_lowest

// This many links cover a page that has its own stripe, and some that don't.
const half = 1500

fn Result.make(self, edit leaf: Task, high: Ref, own: Ref) -> Ref? {
  if self is :no_object { return none }
  if self is :high { return high }
  result = leaf.allocate(links: 1)
  if self is :ring { leaf.set_link(result, 0, result) }
  if self is :linked_to_high { leaf.set_link(result, 0, high) }
  if self is :linked_to_its_own { leaf.set_link(result, 0, own) }
  result
}

fn Store.run(self, edit leaf: Task, results: Ref, table: Ref, first: Int) {
  if self is :copy_links { return leaf.copy_links(results, first, table, first, half) }
  for index in first..first + half {
    result = leaf.link(results, index)
    if self is :set_link {
      leaf.set_link(table, index, result)
    } else if self is :keep_lowest and result is some(offer) {
      leaf.keep_lowest(table, index, offer)
    } else {
      _ = leaf.replace_link(table, index, none, result)
    }
  }
}

// The table and the high object are the same task's. The first half of the results pays for
// whatever is paid for only once.
fn publishing_steps(
  depth: Int,
  history: History,
  result: Result,
  whose: Whose,
  store: Store,
) -> Int {
  var path: List<Task> = [Task.new()]
  book = path[0].allocate(links: 2)
  fork_down_to(edit path, [0, 1, depth - 1][Int(whose)])
  (table, high) = (path[path.size - 1].allocate(links: 2 * half), path[path.size - 1].allocate())
  fork_down_to(edit path, depth - 1)
  parents = path[depth - 1].allocate(links: 1)
  var leaves = path[depth - 1].fork(2)
  if whose is :risen {
    for index, object in [table, high] { leaves[1].set_link(book, index, object) }
  }

  edit leaf = leaves[0]
  (own, results) = (leaf.allocate(), leaf.allocate(links: 2 * half))
  for index in 0..2 * half {
    leaf.set_link(results, index, result.make(edit leaf, high, own))
  }

  match history {
    :nothing => {}
    :joined => leaf.fork_lend_join(2, _ => {})
    :linked_to_its_parents => leaf.set_link(leaf.allocate(links: 1), 0, parents)
    :stored_in_its_parents => leaf.set_link(parents, 0, leaf.allocate())
  }

  store.run(edit leaf, results, table, 0)
  steps_of(() => store.run(edit leaf, results, table, half))
}

test "a store that takes nothing from an ancestor's heap costs the same at any depth" {
  (history, result) = (each(History.all), each(Result.all))
  (whose, store) = (each(Whose.all), each(Store.all))
  expect_same_at_any_depth(depth => publishing_steps(depth, history, result, whose, store))
}

// Where an object is when a leaf gets a Ref to it.
type Origin = its_parents | its_own_stored_in_its_parents

// How a sibling then lifts it to the top.
type Rise = at_once | a_fork_at_a_time

type Use =
  | number
  | numbers
  | link
  | set_number
  | add_to_number
  | copy_numbers
  | depth_of
  | is_same
  | hold

fn Use.run(self, edit leaf: Task, object: Ref) {
  match self {
    :number => { expect leaf.number(object, 0) == 0 }
    :numbers => { expect leaf.numbers(object) == [0] }
    :link => { expect leaf.link(object, 0) is none }
    :set_number => leaf.set_number(object, 0, 1)
    :add_to_number => { expect leaf.add_to_number(object, 0, 1) == 0 }
    :copy_numbers => leaf.copy_numbers(object, 0, object, 0, 1)
    :depth_of => { expect leaf.depth_of(object) == 0 }
    :is_same => { expect leaf.is_same(object, object) }
    :hold => { _ = leaf.hold(object) }
  }
}

// The first object pays for whatever is paid for only once, and the rest are counted.
fn old_ref_steps(depth: Int, origin: Origin, rise: Rise, use: Use) -> Int {
  var path: List<Task> = [Task.new()]
  books = fork_down_with_books(edit path, depth)
  var objects = List.filled_by(10, _ => path[depth - 1].allocate(links: 1, numbers: 1))
  var leaves = path[depth - 1].fork(2)
  for edit object in objects {
    if origin is :its_own_stored_in_its_parents {
      object = leaves[0].allocate(links: 1, numbers: 1)
      leaves[0].set_link(books[depth - 1], 0, object)
    }

    var ref = if origin is :its_parents {
      object
    } else {
      follow(edit leaves[1], books[depth - 1], 0)
    }

    for book in reverse books.first_items(if rise is :at_once { 1 } else { depth }) {
      leaves[1].set_link(book, 0, ref)
      ref = follow(edit leaves[1], book, 0)
    }

    // One read goes through each of an object's moves.
    if rise is :a_fork_at_a_time { _ = leaves[0].number(object, 0) }
  }

  use.run(edit leaves[0], objects[0])
  steps_of(() => {
    for object in objects[1..] { use.run(edit leaves[0], object) }
  })
}

test "using a lifted object by its old Ref costs the same at any depth" {
  (origin, rise, use) = (each(Origin.all), each(Rise.all), each(Use.all))
  expect_same_at_any_depth(depth => old_ref_steps(depth, origin, rise, use))
}
