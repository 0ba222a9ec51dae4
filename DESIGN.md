# How it works
This page is for someone who changes the package. It uses the words that README.md explains.

A running task owns its heap, so allocating and using its own objects takes no lock. A collection
marks what's reachable and slides it together in place, under new addresses. Addresses are never
reused, so a stale Ref finds nothing. A lift copies, and leaves forwarding addresses, which keep an
object's identity.

## Where things are
| Files | What they do |
|-|-|
| heaps.stet and its parts | These have the public calls. Each finds out whose an object is, and passes the work on. |
| heap.stet and heap/ | These are a running task's own heap, with its shortcuts, joins, collection and lifts. |
| ancestry.stet, ancestry/ and homes.stet | These are a task's way to its frozen ancestors' objects. |
| shared_heaps.stet and its parts | These have what tasks share, behind the locks of the `Heaps` port. |
| block.stet, addresses.stet and regions.stet | These lay out objects, and give them addresses. |
| collector.stet, marking.stet and lift.stet | These are the two algorithms that move objects. |
| pace.stet and spare.stet | These say when a collection is due, and how much memory a task keeps after one. |
| `*_rules.stet` and proofs/ | These have the claims' terms, and their lemmas. |
| test/helpers.stet | This has the helpers that any test may use. Those that need a Task's private fields, or are methods of it, are in heaps.tests. |

## Forks and joins
- **`fork_join` runs each child on top of its parent's heap,** as a call runs on its caller's stack,
  so forking and joining only move a boundary (levels.stet).
- **`fork` freezes the heap,** and its descendants read it side by side. What they write or lift to it
  is kept behind the `Heaps` port, a page at a time (changes.stet).
- **A join hands over blocks and written pages as they are.** The next call that uses the heap lists
  those blocks, copies the pages into place, and frees any large list that a child has left
  (heap/joins.stet).

## Frozen objects
- **Reaching an ancestor takes a step for each `fork` in between.** A task pays that the first time
  that it uses a block, and then remembers the block's home. It keeps up to 4,096 of those (homes.stet).
- **A writer marks an object first** (marks.stet). Each read of a frozen heap checks the marks, under a
  lock that's hardly ever written, so it sees a sibling's store at once. Objects that begin within one
  run of 512 addresses share their marks.
- **Other writes share one lock,** apart from stores to a large table in the top task's heap, which
  are spread over 14 (tables.stet).
- **An update of a number reads and stores under one lock.** One of a link reads it and decides with
  no lock held, and then stores only if the link hasn't changed, or else starts again (updates.stet).
- **A copy reads up to 1,024 fields and then stores them,** so it takes a lock for each such piece or
  page, and not for each field (copies.stet).
- **A lifted object's old Ref leads straight to the ancestor that has it now.** If it has risen several
  times, that can take a step for each. `number` and `link` cut short the steps that a task's siblings
  have added.

## Storing a link in a frozen object
A single link is stored as a run of one. `Ancestry.set_links` takes these steps.
1. It finds the object, and marks it.
2. If the task's heap may point to an ancestor below the object, it surveys what the store would lift
   (survey.stet). A target that takes nothing out of a frozen heap then needn't go through those heaps.
   A copy may still pay for links that share objects, if one in the same piece does take from them.
3. It goes to the stripe that has the links, which lifts and stores as one step (shared_links.stet). A
   table's stripe can't lift out of a frozen heap, so it diverts such links to the main one.
4. If the stripe needs something done first, such as more marks, the task does that and goes back to 2.

## Times
bench/nightly.stet is a whole night's run, of 2 million trades and half a million forks. On a shared
machine with four cores, a night takes about 0.9 s on all four and 1.3 s on one, and 260 MB. These
times are from bench/main.stet on that machine, with objects of up to four words.

| | On one core | On each of four at once |
|-|-:|-:|
| Make a temporary object, with its share of collecting | 6 ns | 8 ns |
| Read a field of one's own | 2 ns | |
| Read a field of a frozen ancestor's, along a chain | 13 ns | 40 ns |
| Read a field of an object that was lifted to one | 48 ns | |
| Collect 10 million live objects, for each | 11 ns | |
| Lift 10 million objects, for each | 47 ns | |
| Make one object and lift it to a small one | 90 ns | 700 ns |
| `fork_join` two children | 40 ns | 90 ns |
| Join two children, of 10 or of 10 million objects each | 1 to 13 µs | |

Four desks add to one total about eight times as fast by `add_to_number` as by a read and a store in
`atomic Heaps`.

bench/copies.stet times copies against loops over single fields, on four desks at once. Copying the
top's curve of 365 numbers is about 45 times as fast, and writing years to the top's sheet about 20
times. A long run of links is from 3 to 20 times as fast, depending on whose the two objects are.
