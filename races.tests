// Siblings race on one object, and some order of their calls has to explain all that they saw.
import cores
import random
import ./heaps { Heaps, Ref, Task }
import ./model { Model }
import ./test/helpers { collect_and_join_up, follow, fork_down_to, fork_down_with_books }

with Heaps = heaps.new()

const leaf_count = 3
const calls_each = 3

// These are positions in the model. The leaves come after the desk.
const the_top = 0
const the_desk = 1

// Every object has these numbers, and the leaves only change `total`. It's after `id`, so it never
// decides how two objects rank.
const rank = 0
const id = 1
const total = 2

// Where the object that they race on is when they start. Each has a path or a lock of its own.
type Start = in_top | top_table | lifted_to_table | in_desk | lifted_to_desk

// Objects are given by their positions in the model. `lift` stores one in the top's ledger.
type Call =
  | add_to_number(Int)
  | replace_number(Int, Int)
  | set_number(Int)
  | number
  | replace_link(Int?, Int?)
  | keep_lowest(Int)
  | set_link(Int?)
  | link
  | lift(Int)
  | depth_of(Int)

// Whether a call said that it stored, and the number or the object that it gave back.
type Answer = (Bool, Int?)

data Record { call: Call, answer: Answer, started: Int, ended: Int }

port type Counter { count: Int = 0 }

fn Counter.next(edit self) -> Int {
  @count += 1
  @count
}

locked port Ticks = Counter { next }

// The race is on `holder`'s total, and on its link at `index`.
type Race {
  model: Model = Model {},
  refs: List<Ref> = [],
  ledger: Int = 0,
  holder: Int = 0,
  index: Int = 0,
}

test "racing calls each act as if they ran alone at one moment, and the joins keep what they did" (
  seed: u32,
) {
  simulate(only: [], () => {
    with Ticks = Counter {} { run_race(seed) }
  })
}

fn run_race(seed: Int) {
  var rng = random.new(seed), race = Race {}, top = Task.new()
  start = Start.all[rng.below(Start.all.size)]
  race.ledger = race.make(edit top, the_top, 1, rng.below(4))
  table = race.make(edit top, the_top, 3000, 0)
  in_top = race.make(edit top, the_top, 1, 0)
  var desks = top.fork(1)
  _ = race.model.add_child(the_top)
  in_desk = race.make(edit desks[0], the_desk, 1, rng.below(4))
  hedge = race.make(edit desks[0], the_desk, 1, rng.below(4))
  var leaves = desks[0].fork(leaf_count), own = List<List<Int>>()
  for edit leaf in leaves {
    task = race.model.add_child(the_desk)
    own.push(List.filled_by(2, _ => race.make(edit leaf, task, 1, rng.below(4))))
  }

  race.holder = match start {
    :in_top => in_top
    :top_table => table
    :in_desk => in_desk
    :lifted_to_table | :lifted_to_desk => {
      lifted = race.make(edit leaves[0], the_desk + 1, 1, 0)
      (object, index) = if start is :lifted_to_table { (table, 1501) } else { (in_desk, 0) }
      race.set_link(edit leaves[0], object, index, lifted)
      race.refs[lifted] = follow(edit leaves[0], race.refs[object], index)
      lifted
    }
  }

  if start is :top_table { race.index = 1500 }
  if rng.below(2) == 0 {
    race.set_link(edit leaves[0], race.holder, race.index, race.ledger)
  }

  // A table's link is diverted by a leaf that points to its desk's heap.
  for position, edit leaf in leaves {
    if rng.below(3) == 0 { race.set_link(edit leaf, own[position][0], 0, hedge) }
  }

  is_on_number = rng.below(3) == 0
  plans = own.map(objects => List.filled_by(calls_each, _ => {
    if is_on_number { race.number_call(edit rng) } else { race.link_call(edit rng, objects, hedge) }
  }))

  var records = heaps
    .lend(edit leaves, tickets => cores.map(tickets, ticket => ticket.run(leaf => {
      plans[ticket.position].map(call => race.record(edit leaf, call))
    })))
    .flat_map(list => list)

  for position, edit leaf in leaves {
    for object in own[position] + [hedge] {
      records.push(race.record(edit leaf, :depth_of(object)))
    }
  }

  desks[0].join(edit leaves)
  top.join(edit desks)
  records.append([race.record(edit top, :number), race.record(edit top, :link)])
  expect race.is_explained(race.model, records, top.heap_words())
}

// Makes an object in a task and in the model.
fn Race.make(
  edit self,
  edit task: Task,
  owner: Int,
  links: heaps.FieldCount,
  its_rank: Int,
) -> Int {
  ref = task.allocate(links, numbers: 3)
  object = @model.allocate(owner, links, 3)
  @model.objects[object].numbers = [its_rank, object, 0]
  task.set_number(ref, rank, its_rank)
  task.set_number(ref, id, object)
  @refs.push(ref)
  object
}

fn Race.set_link(edit self, edit task: Task, object: Int, index: Int, target: Int) {
  task.set_link(@refs[object], index, @refs[target])
  @model.set_link(object, index, target)
}

fn Race.number_call(self, edit rng: random.Rng) -> Call {
  match rng.below(8) {
    0..=2 => :add_to_number(rng.below(3) - 1)
    3..=4 => :replace_number(rng.below(2), rng.below(3))
    5 => :set_number(rng.below(3))
    6 => :number
    else => :lift(@holder)
  }
}

fn Race.link_call(self, edit rng: random.Rng, own: [Int], hedge: Int) -> Call {
  objects = [own[0], own[0], own[1], own[1], hedge, @ledger]
  object = objects[rng.below(objects.size)]
  target = if rng.below(6) == 0 { none } else { some(object) }
  match rng.below(13) {
    0..=3 => :replace_link(
      [none, none, some(@ledger), some(@ledger), some(hedge), some(own[0])][rng.below(6)],
      target,
    )
    4..=7 => :keep_lowest(object)
    8 => :set_link(target)
    9 => :link
    10 => :lift(@holder)
    11 => :lift(hedge)
    else => :depth_of(hedge)
  }
}

fn Race.record(self, edit task: Task, call: Call) -> Record {
  started = Ticks.next()
  answer = @ask(edit task, call)
  Record { call, answer, started, ended: Ticks.next() }
}

fn Race.ref(self, object: Int?) -> Ref? { @refs[try object] }

fn Race.ask(self, edit task: Task, call: Call) -> Answer {
  holder = @refs[@holder]
  match call {
    :add_to_number(amount) => return (true, task.add_to_number(holder, total, amount))
    :replace_number(expected, value) => {
      outcome = task.replace_number(holder, total, expected, value)
      return (outcome.is_stored, outcome.found)
    }
    :set_number(value) => task.set_number(holder, total, value)
    :number => return (false, task.number(holder, total))
    :replace_link(expected, target) => {
      outcome = task.replace_link(holder, @index, @ref(expected), @ref(target))
      return (outcome.is_stored, outcome.found.map(found => task.number(found, id)))
    }
    :keep_lowest(offer) => return (task.keep_lowest(holder, @index, @refs[offer]), none)
    :set_link(target) => task.set_link(holder, @index, @ref(target))
    :link => return (false, task.link(holder, @index).map(found => task.number(found, id)))
    :lift(object) => task.set_link(@refs[@ledger], 0, @refs[object])
    :depth_of(object) => return (false, task.depth_of(@refs[object]))
  }

  (true, none)
}

fn Race.ask_model(self, edit model: Model, call: Call) -> Answer {
  match call {
    :add_to_number(amount) => return (true, model.add_to_number(@holder, total, amount))
    :replace_number(expected, value) => {
      (is_stored, found) = model.replace_number(@holder, total, expected, value)
      return (is_stored, found)
    }
    :set_number(value) => model.objects[@holder].numbers[total] = value
    :number => return (false, model.objects[@holder].numbers[total])
    :replace_link(expected, target) => return model.replace_link(@holder, @index, expected, target)
    :keep_lowest(offer) => return (model.keep_lowest(@holder, @index, offer), none)
    :set_link(target) => model.set_link(@holder, @index, target)
    :link => return (false, model.objects[@holder].links[@index])
    :lift(object) => model.set_link(@ledger, 0, object)
    :depth_of(object) => return (false, model.depth(model.objects[object].owner))
  }

  (true, none)
}

// Whether the model gives these answers in some order, and ends with that many words in its heaps,
// which counts each lift. A call that ended before another started has to come first.
fn Race.is_explained(self, model: Model, records: [Record], words: Int) -> Bool {
  if records.is_empty() { return model.used_words.sum() == words }
  for at, record in records {
    if records.any(other => other.ended < record.started) { continue }
    var after = copy model
    if @ask_model(edit after, record.call) == record.answer
        and @is_explained(after, records[..at] + records[at + 1..], words) {
      return true
    }
  }

  false
}

test "an object isn't lower than itself, even while a sibling lowers and raises its numbers" {
  simulate(only: [], () => {
    var top = Task.new()
    (book, worst) = (top.allocate(links: 1), top.allocate(numbers: 1))
    top.set_link(book, 0, worst)
    _ = top.fork_lend_join(2, tickets => cores.map(tickets, ticket => ticket.run(desk => {
      for amount in [1, -1, 1, -1] {
        if ticket.position == 0 {
          desk.add_to_number(worst, 0, amount)
        } else {
          expect not desk.keep_lowest(book, 0, worst)
        }
      }
    })))
  })
}

test "an offer is ranked by numbers that the other object had at one moment" {
  simulate(only: [], () => {
    var top = Task.new()
    (book, worst) = (top.allocate(links: 1), top.allocate(numbers: 20))
    top.set_number(worst, 19, -1)
    top.set_link(book, 0, worst)
    _ = top.fork_lend_join(2, tickets => cores.map(tickets, ticket => ticket.run(desk => {
      if ticket.position == 0 {
        // It's always lower than zeros, but the start of one version with the end of the other
        // isn't.
        for round in 0..100 {
          atomic Heaps {
            desk.set_number(worst, 0, round % 2 - 1)
            desk.set_number(worst, 19, 1 - 2 * (round % 2))
          }
        }
      } else {
        for _ in 0..10 {
          expect not desk.keep_lowest(book, 0, desk.allocate(numbers: 20))
        }
      }
    })))
  })
}

test "the updates work while a caller holds all of the heaps, and are then one step together" {
  simulate(only: [], () => {
    var top = Task.new()
    book = top.allocate(links: 3000, numbers: 2)
    _ = top.fork_lend_join(3, tickets => cores.map(tickets, ticket => ticket.run(desk => {
      atomic Heaps {
        count = desk.add_to_number(book, 0, 1)
        expect desk.replace_number(book, 1, count, count + 1).is_stored
        entry = desk.allocate(numbers: 1)
        desk.set_number(entry, 0, -count)
        expect desk.replace_link(book, 1500, desk.link(book, 0), entry).is_stored
        expect desk.keep_lowest(book, 0, entry)
      }
    })))

    expect top.numbers(book) == [3, 3] and top.numbers(try top.link(book, 1500)) == [-2]
  })
}

// The readers' way to the curve is shortened, and their links to it are replaced, while it rises.
test "siblings that use a curve by its old Ref lose nothing while another lifts it a fork at a time" {
  simulate(only: [], () => {
    var path: List<Task> = [Task.new()]
    books = fork_down_with_books(edit path, 4)
    fork_down_to(edit path, 4)
    curve = path[4].allocate(links: 1, numbers: 1)
    _ = path[4].fork_lend_join(
      leaf_count,
      tickets => cores.map(tickets, ticket => ticket.run(leaf => {
        for depth in reverse 0..4 {
          if ticket.position == 0 {
            leaf.set_link(books[depth], 0, curve)
          } else {
            expect leaf.add_to_number(curve, 0, 1) < leaf.number(curve, 0)
            result = leaf.allocate(links: 1)
            leaf.set_link(result, 0, curve)
            leaf.set_link(if depth % 2 == 0 { books[depth] } else { curve }, 0, result)

            // Either may rise between these two calls, so the one that has to be higher comes last.
            result_depth = leaf.depth_of(result)
            expect leaf.depth_of(curve) <= result_depth <= 4
            leaf.collect()
          }
        }
      })),
    )

    collect_and_join_up(edit path)

    // The book has the curve or a result, and each links to the other.
    edit top = path[0]
    first = follow(edit top, books[0], 0)
    second = follow(edit top, first, 0)
    expect top.numbers(first) + top.numbers(second) == [4 * (leaf_count - 1)]
  })
}
