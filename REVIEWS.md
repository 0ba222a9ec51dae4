# Reviews

## 2027-01-09, of c30f36a
I found two bugs, both in speed, and no wrong answer or lost data. Times are from `stet build` on
four cores.

**What I tried,** from a program that adds the package, and in a scratch copy:
- README's examples, on four threads.
- The random jobs, for 300,000 runs, with pages of 2 words, pieces of 3, 2 homes and a mark for each
  address, so that small objects meet every edge.
- 30,000 random copies of each kind, of up to 6,000 fields and often overlapping, among four heaps.
  They agreed with a model after the joins and a collection.
- 2.4 million racing steps on real threads: copies, stores, replaces, adds, lifts and collections,
  some in `atomic Heaps`, on tables in three ancestors.
- Timing one job while changing the tree's depth and shape, or the number of blocks.
- The gaps below.

### Bug 1: once a task has joined, each link that it stores in the top costs a step for each fork
**Input.** The top makes a `table` of a million links. Go down `depth` times by `fork(1)`. Then:

```stet
own = leaf.allocate(links: 1_000_000)
for index in 0..1_000_000 { leaf.set_link(own, index, leaf.allocate(numbers: 1)) }
var children = leaf.fork(2)  // They do nothing.
leaf.join(edit children)
leaf.copy_links(own, 0, table, 0, 1_000_000)  // Time this, or a loop of `link` and `set_link`.
```

**The right answer** is about the same time at any depth, with the copy ahead of the loop. Nothing
here is lifted out of a frozen heap. README says that a task pays for the forks in between "the first
time that it uses a block, and for each link of what it lifts out of frozen heaps", and that this
"only shows in a tree that's thousands of forks deep". NOTES.md says that a long run of links has to
be faster than a loop, and README says 3 to 20 times as fast.

**What it did.** It's about 30 times as slow at 20 forks, the depth of a tree that halves a million
trades, and from there on the copy is no faster than the loop.

| Forks deep | The copy, without the fork and join | The copy | The loop |
|-:|-:|-:|-:|
| 20 | 39 ms | 1.0 to 1.4 s | 1.0 to 1.4 s |
| 200 | 38 ms | 9 to 15 s | 8 to 14 s |
| 1,000 | 28 ms | 69 s | 54 s |

The same happens if the leaf doesn't fork, but has once stored a link to its parent's object in an
unrelated object of its own. It also happens when all of the links are none.

### Bug 2: in a lopsided tree, `collect_if_due` takes time in the square of the depth
**Input.** Each task gives a batch of 1,000 trades to one child, and the rest to the other.

```stet
fn price(edit task: Task, batches: Int) -> Ref fails Refusal {
  if batches == 0 { return task.allocate() }
  parts = task.fork_join(2, (half, edit child) => {
    if half == 1 { return price(edit child, batches - 1) }
    var head: Ref? = none
    for _ in 0..1000 {
      trade = child.allocate(links: 1, numbers: 1)
      child.set_link(trade, 0, head)
      head = trade
    }

    head else panic("a batch has trades")
  })

  node = task.allocate(links: 2)
  for half, part in parts { task.set_link(node, half, part) }
  root = task.hold(node)
  task.collect_if_due()
  task.held(root)
}
```

**The right answer** is about a second for 8,000 batches, which allocate 24 million words. The comment
on `collect_if_due` says "Call it often, wherever all that you need is held, and it costs a constant
time for each word that you allocate." README's warning about deep trees is only for `fork`, and for
reaching an ancestor. This job does neither.

**What it did.** 1,000 batches took 4 s, 2,000 took 15 s, 4,000 took 53 s, and 8,000 took 249 s.
Without that one call, 8,000 take 0.06 s, and end with the same `heap_words()`. A tree that's only 500
deep, with batches of 10,000, took 11 s against 0.04 s.

### Known gaps, for the owner to decide
README names each of these, and NOTES.md allows most. I tried each, and each could hurt a user.
- **A panic can't be kept to one desk.** I put each `ticket.run` in `tasks.isolated`, and had one desk
  divide by zero. That was caught, but `fork_lend_join` then panicked with "a ticket's run has to end
  before `lend` does", which ended the night.
- **In `tasks.isolated`, a store of a link in an ancestor copies the task's heap.** With the
  `with Heaps` outside it, a `set_link` from a heap of 8 MB took 1.1 ms, against 0.5 µs. One
  `copy_links` of a million links took 21 s, against 34 ms. With the `with Heaps` inside, `set_link`
  was as fast as ever, which README doesn't say.
- **A Ref from another `with Heaps` silently reads the wrong object.** Mine read 2, where its object
  had 1.
- **A failure between `fork` and `join` loses the night.** The top caught the failure, and was then
  refused its own book with `not_a_leaf`, for good.
- **What's lifted and then replaced can't be freed before the join.** Four desks each stored a new
  curve in one link 100,000 times. The top then had 1.2 GB, for one live curve.
- **A half-copied run is common.** While one desk kept copying 3,000 numbers to the top, 58% of a
  sibling's calls of `numbers` saw parts of two copies. With the copy in `atomic Heaps`, none did.
