# Reviews

## 2027-01-09, of c30f36a
I found two bugs, both in speed, and no wrong answer or lost data. Times are from `stet build` on
four cores.

**What I tried,** from a program that adds the package, and in a scratch copy:
- README's examples, on four threads.
- The random jobs, for 300,000 runs, with pages of 2 words, pieces of 3, 2 homes and a mark for each
  address, so that small objects meet every edge.
- 30,000 random copies of each kind, of up to 6,000 fields and often overlapping, among four heaps.
  They agreed with a model after the joins and a collection.
- 2.4 million racing steps on real threads: copies, stores, replaces, adds, lifts and collections,
  some in `atomic Heaps`, on tables in three ancestors.
- Timing one job while changing the tree's depth and shape, or the number of blocks.
- The gaps below.

### Bug 1: once a task has joined, each link that it stores in the top costs a step for each fork
**Input.** The top makes a `table` of a million links. Go down `depth` times by `fork(1)`. Then:

```stet
own = leaf.allocate(links: 1_000_000)
for index in 0..1_000_000 { leaf.set_link(own, index, leaf.allocate(numbers: 1)) }
var children = leaf.fork(2)  // They do nothing.
leaf.join(edit children)
leaf.copy_links(own, 0, table, 0, 1_000_000)  // Time this, or a loop of `link` and `set_link`.
```

**The right answer** is about the same time at any depth, with the copy ahead of the loop. Nothing
here is lifted out of a frozen heap. README says that a task pays for the forks in between "the first
time that it uses a block, and for each link of what it lifts out of frozen heaps", and that this
"only shows in a tree that's thousands of forks deep". NOTES.md says that a long run of links has to
be faster than a loop, and README says 3 to 20 times as fast.

**What it did.** It's about 30 times as slow at 20 forks, the depth of a tree that halves a million
trades, and from there on the copy is no faster than the loop.

| Forks deep | The copy, without the fork and join | The copy | The loop |
|-:|-:|-:|-:|
| 20 | 39 ms | 1.0 to 1.4 s | 1.0 to 1.4 s |
| 200 | 38 ms | 9 to 15 s | 8 to 14 s |
| 1,000 | 28 ms | 69 s | 54 s |

The same happens if the leaf doesn't fork, but has once stored a link to its parent's object in an
unrelated object of its own. It also happens when all of the links are none.

### Bug 2: in a lopsided tree, `collect_if_due` takes time in the square of the depth
**Input.** Each task gives a batch of 1,000 trades to one child, and the rest to the other.

```stet
fn price(edit task: Task, batches: Int) -> Ref fails Refusal {
  if batches == 0 { return task.allocate() }
  parts = task.fork_join(2, (half, edit child) => {
    if half == 1 { return price(edit child, batches - 1) }
    var head: Ref? = none
    for _ in 0..1000 {
      trade = child.allocate(links: 1, numbers: 1)
      child.set_link(trade, 0, head)
      head = trade
    }

    head else panic("a batch has trades")
  })

  node = task.allocate(links: 2)
  for half, part in parts { task.set_link(node, half, part) }
  root = task.hold(node)
  task.collect_if_due()
  task.held(root)
}
```

**The right answer** is about a second for 8,000 batches, which allocate 24 million words. The comment
on `collect_if_due` says "Call it often, wherever all that you need is held, and it costs a constant
time for each word that you allocate." README's warning about deep trees is only for `fork`, and for
reaching an ancestor. This job does neither.

**What it did.** 1,000 batches took 4 s, 2,000 took 15 s, 4,000 took 53 s, and 8,000 took 249 s.
Without that one call, 8,000 take 0.06 s, and end with the same `heap_words()`. A tree that's only 500
deep, with batches of 10,000, took 11 s against 0.04 s.

### Known gaps, for the owner to decide
README names each of these, and NOTES.md allows most. I tried each, and each could hurt a user.
- **A panic can't be kept to one desk.** I put each `ticket.run` in `tasks.isolated`, and had one desk
  divide by zero. That was caught, but `fork_lend_join` then panicked with "a ticket's run has to end
  before `lend` does", which ended the night.
- **In `tasks.isolated`, a store of a link in an ancestor copies the task's heap.** With the
  `with Heaps` outside it, a `set_link` from a heap of 8 MB took 1.1 ms, against 0.5 µs. One
  `copy_links` of a million links took 21 s, against 34 ms. With the `with Heaps` inside, `set_link`
  was as fast as ever, which README doesn't say.
- **A Ref from another `with Heaps` silently reads the wrong object.** Mine read 2, where its object
  had 1.
- **A failure between `fork` and `join` loses the night.** The top caught the failure, and was then
  refused its own book with `not_a_leaf`, for good.
- **What's lifted and then replaced can't be freed before the join.** Four desks each stored a new
  curve in one link 100,000 times. The top then had 1.2 GB, for one live curve.
- **A half-copied run is common.** While one desk kept copying 3,000 numbers to the top, 58% of a
  sibling's calls of `numbers` saw parts of two copies. With the copy in `atomic Heaps`, none did.

## 2027-01-09, a second review, of deef37e
I looked where the review above didn't, and chiefly at memory. I found two bugs in memory and a small
one in speed, and no wrong answer or lost data. Its two bugs are still open, so these are numbered
from 3. Figures are from `stet build` on four cores, and memory is the process's peak resident size.

**What I tried,** from a program that adds the package:
- Real memory against `heap_words()`, over many rounds of forks, and with very many children.
- The largest object, of 2^31 − 1 numbers. Four desks added to its last fields and copied them, and
  the top then collected it.
- Two trees lent at once, with each other's Refs, a ticket run twice, and tasks swapped between them.
- Desks that sleep in `tasks.map` and `cores.map`, past a deadline from `tasks.within`.
- Forks, joins and large collections in `atomic Heaps`. `cores.map` in there doesn't compile.
- `fork_join` 100,000 deep, on each thread. A million deep runs out of stack, and says so.
- Timing reads while changing the depth, the number of blocks, and what was written or lifted nearby.

Bugs 3 and 4 use this job. Each child makes some garbage, and keeps an answer of two words.

```stet
var night = Task.new()
for _ in 0..rounds {
  _ = night.fork_lend_join(width, tickets => cores.map(tickets, ticket => ticket.run(desk => {
    answer = desk.hold(desk.allocate(numbers: 1))
    for _ in 0..flows { _ = desk.allocate(links: 1, numbers: 1) }
    desk.collect_if_due()  // Bug 4 has `desk.collect()` here.
    desk.held(answer)
  })))

  night.collect_if_due()
}
```

### Bug 3: a job that calls `collect_if_due` everywhere keeps over 1 MB for each child that has ended
**Input.** A `width` of 4, and 50,000 `flows`.

**The right answer** is 10 to 20 MB for any number of rounds. Only four children exist at once, each
has collected its garbage, and the night holds nothing. NOTES.md lets a collection keep freed memory
only "for the task's later objects, or for the next child of a `fork_join`". These tasks have been
joined, and have neither.

**What it did.** Memory grew by 4.7 MB a round, which `heap_words()` doesn't show. The job needs far
less if the children don't collect at all.

| Rounds | The night's `heap_words()` | Memory | Without the child's call | With `collect()` for it |
|-:|-:|-:|-:|-:|
| 250 | 2,000 | 1.2 GB | 11 MB | 15 MB |
| 1,000 | 8,000 | 4.7 GB | 11 MB | 17 MB |
| 2,000 | 16,000 | 9.4 GB | 11 MB | 21 MB |

I stopped there. At that rate it would take 77 GB before the night's collection was due. It happens
with 44,000 and 85,000 flows too, and not with 40,000 or 90,000, so a job that passed its trial can
run out of memory when its input changes a little.

### Bug 4: children that `collect()` as they finish each keep up to 250 KB until the join
**Input.** One round, with a `width` of 20,000, and `desk.collect()`. That's README's advice: "If there
are many children, have each collect as it finishes."

**The right answer** is about 60 MB, as it is with 10 flows or with 400,000, since the children keep
only 320 KB between them. NOTES.md does let a task keep "some of the memory that it frees", so the
owner may accept this. But it grows with the garbage of all the children, which the advice is meant
to prevent, and README doesn't warn of it.

**What it did.** It took 1.1 GB with 50,000 flows, and 5.1 GB with 300,000. With 80,000 children of
50,000 flows, it took 4.4 GB.

### Bug 5: once an ancestor's object is lifted, each read by its old Ref costs a step for each fork
**Input.** The top makes a `book` with one link. Go down by `fork(1)`, to a `parent` whose children
will be `depth` deep. Then:

```stet
curve = parent.allocate(numbers: 365)
var children = parent.fork(2)
children[0].set_link(book, 0, curve)
for day in 0..10_000_000 { _ = children[1].number(curve, day % 365) }  // Time this.
```

**The right answer** is about 0.5 s at any depth, which is README's 48 ns for an object that was lifted,
and is what a Ref read from `book` takes. README says that a task pays for the forks in between "the
first time that it uses a block, and for each link of what it lifts". This one uses one block and lifts
nothing, and can't tell that its sibling has. Unlike bug 1, it neither joins nor stores.

**What it did.** It took 0.35 s at 2 forks deep, 1.6 s at 20, 16 s at 200, and 80 s at 1,000.

### Gaps, for the owner to decide
- **A shared total slows the reads of the object that was made just before it.** The top made a curve
  of 365 numbers and then `totals`. Four desks each summed the curve by `number` 20,000 times, adding
  each sum to `totals`. That took 1.1 to 1.7 s, against 0.35 s with 1,000 unused words between the two.
  A comment in marks.stet allows it, but README doesn't say so.
- **A night that's dropped without its join slows the later ones.** README names only its cost in
  memory. After one whose child had written to a million trades, four desks of a new night read their
  own top's curve in 0.7 to 0.8 s, against 0.4 to 0.5 s before it.
