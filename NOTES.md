# Notes

## Open questions
- **Must a Task or a Ref from another `with Heaps` be refused?** We assume that a program has just one.
  Each hands out the same addresses, so if a task is kept from one night's `with` to the next, its
  Refs can silently find a child's objects. Telling them apart takes a random number, and so a grant,
  and a wider Ref.
- **Should a fork that's never joined be a compile error?** We assume not, so that a failure can pass
  straight up, as in the README's example. But what was written or lifted to that heap then stays
  until the `with` ends, which adds up in a program that carries on. And if a child of `fork_join`
  fails with a fork still open, the caller gets `not_a_leaf` in place of that failure. Making a fork
  `must finish` would have every caller catch, join and fail again.
- **Must it work without copying in a server's request, or in `tasks.isolated`?** We assume not. Stet
  copies a value to freeze it there, so `fork` and `join` each copy the parent's heap, and rule 6
  doesn't hold. For 10 million objects they take about 140 and 35 ms.
- **May a join put off work that grows with the objects?** We assume so. A join takes a step for each
  child, and for each 512 MiB of addresses in a child's own block or in what was lifted. It leaves the
  rest until the heap is next used: listing the blocks that the children had been handed or had lifted,
  copying in what they wrote, and freeing a long list of roots or a large emptied block. After a tree
  of a million `fork`s with no use in between, that next call takes about 0.15 s.
- **Must a task see a sibling's store at once?** We assume so, since the two may signal each other in
  some way of their own. That costs a shared lock for each read of a frozen heap, which is over half
  of the nightly run's time on four cores. If a store only had to show by the join, or if a program
  could declare an object read-only, those reads would need no lock.
- **Should this package schedule the tasks too?** We assume not. It keeps their heaps, and a program
  may run them in any order and on any thread. Stet lets only a trusted package start threads.

## What must always hold
1. No heap ever points into a descendant's or a sibling's heap.
2. A lifted object rises only as far as the store requires.
3. An object keeps one identity. Every reference to it sees the same fields, wherever it has moved.
4. Collecting a leaf never moves or frees anything outside that leaf.
5. A collection keeps everything that the task's roots reach, unchanged, and frees the rest.
6. A join copies no object, and its time doesn't depend on how many there are.
7. A reference that a task has no right to, or that a collection has ended, is refused, and never
   finds some other object.

## Other rules
- A program provides `Heaps` once, and rule 7 holds only within that `with`.
- Between its fork and its join, a task refuses everything but `join`, `held` and `release`.
- A call that's refused changes nothing, though `release` still uses up the Root that it was given.
- A root that's never released keeps its object until its task is joined.
- If a task is dropped between its fork and its join, its heap goes with its last descendant, but what
  was written or lifted to it stays until the `with` ends.
- `fork_join` stops at a child that ends with a fork still open, or that `work` has swapped for
  another task. It's refused, and the parent waits for good. After a swap, its roots are refused too.
- A collection may keep some of the memory that it frees for the task's later objects, or for the next
  child of a `fork_join`. A task also keeps room for the most roots that it has held at once, and
  `collect_if_due` lets its heap grow to a word for each.
- A ticket is good only until its own `lend` ends, even if the task is lent again.
- Each call is one step as siblings see it, but two calls aren't, so adding to a shared number can race.
  A caller can put several in `atomic Heaps { … }`, so the package mustn't use `atomic` itself.
- An object that's lifted stays until the heap that it rose to is a leaf again, and collects.
- An object has fewer than 2^31 links, and fewer than 2^31 numbers.
- There are 2^37 ranges of addresses, and the program panics if they run out. One goes to each task
  from `Task.new` or `fork`, to each block of lifted objects, to each large joined block that's
  collected, and to each 512 MiB that a task allocates or keeps.
