// Counts the steps of the same calls in a shallow tree and in a deep one.
import runtime
import ./heaps { Heaps, Ref, Refusal, Task }

with Heaps = heaps.new()

const shallow = 3
const deep = 50

fn steps_of(work: fn() fails Refusal) -> Int {
  before = runtime.read(:test_steps) else panic("this is a test")
  work()
  (runtime.read(:test_steps) else panic("this is a test")) - before
}

// Forks until the last task is that deep.
fn go_down(edit path: List<Task>, depth: Int) {
  while path.size <= depth { path.append(path[path.size - 1].fork(1)) }
}

// What a leaf has done before it publishes its results.
type History = nothing | joined | linked_to_its_parents | stored_in_its_parents

// None of these reaches an object that would have to leave an ancestor's heap.
type Result = no_object | plain | ring | linked_to_the_tops | linked_to_its_own | the_tops

type Table = the_tops | the_desks
type Store = set_link | copy_links | replace_link | keep_lowest

// This many links cover a page that has its own stripe, and some that don't.
const half = 1500

fn Result.make(self, edit leaf: Task, tops: Ref, own: Ref) -> Ref? {
  if self is :no_object { return none }
  if self is :the_tops { return tops }
  result = leaf.allocate(links: 1)
  if self is :ring { leaf.set_link(result, 0, result) }
  if self is :linked_to_the_tops { leaf.set_link(result, 0, tops) }
  if self is :linked_to_its_own { leaf.set_link(result, 0, own) }
  result
}

fn Store.run(self, edit leaf: Task, results: Ref, table: Ref, first: Int) {
  if self is :copy_links { return leaf.copy_links(results, first, table, first, half) }
  for index in first..first + half {
    result = leaf.link(results, index)
    if self is :set_link {
      leaf.set_link(table, index, result)
    } else if self is :keep_lowest and result is some(offer) {
      leaf.keep_lowest(table, index, offer)
    } else {
      _ = leaf.replace_link(table, index, none, result)
    }
  }
}

// The first half of the results pays for whatever is paid for only once.
fn publishing_steps(depth: Int, history: History, result: Result, to: Table, store: Store) -> Int {
  var path: List<Task> = [Task.new()]
  tops = path[0].allocate()
  if to is :the_desks { go_down(edit path, 1) }
  table = path[path.size - 1].allocate(links: 2 * half)
  go_down(edit path, depth - 1)
  parents = path[depth - 1].allocate(links: 1)
  go_down(edit path, depth)
  edit leaf = path[depth]
  (own, results) = (leaf.allocate(), leaf.allocate(links: 2 * half))
  for index in 0..2 * half {
    leaf.set_link(results, index, result.make(edit leaf, tops, own))
  }

  match history {
    :nothing => {}
    :joined => leaf.fork_lend_join(2, _ => {})
    :linked_to_its_parents => leaf.set_link(leaf.allocate(links: 1), 0, parents)
    :stored_in_its_parents => leaf.set_link(parents, 0, leaf.allocate())
  }

  store.run(edit leaf, results, table, 0)
  steps_of(() => store.run(edit leaf, results, table, half))
}

test "a store that takes nothing from an ancestor's heap costs the same at any depth" {
  (history, result) = (each(History.all), each(Result.all))
  (to, store) = (each(Table.all), each(Store.all))
  steps = [shallow, deep].map(depth => publishing_steps(depth, history, result, to, store))
  expect 0 < steps[1] <= steps[0] * 5 / 4
}
