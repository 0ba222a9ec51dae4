# Notes

## Open questions
- **Does "independent of object count" let a join depend on the number of tasks?** We assume so.
  A task fills one block with up to 512 MiB of objects, and a join does a little work for each block
  that it hands over.
- **Should this package schedule the tasks too?** We assume not. It keeps their heaps, and a program
  may run them in any order and on any thread. Stet lets only a trusted package start threads.

## What must always hold
1. No heap ever points into a descendant's or a sibling's heap.
2. A lifted object rises only as far as the store requires.
3. An object keeps one identity. Every reference to it sees the same fields, wherever it has moved.
4. Collecting a leaf never moves or frees anything outside that leaf.
5. A collection keeps everything that the task's roots reach, unchanged, and frees the rest.
6. A join copies no object, and its time doesn't depend on how many there are.
7. A reference that a task has no right to, or that a collection has ended, is refused, and never
   finds some other object.

## Other rules
- A program provides `Heaps` once. Tasks, Refs and roots from one `with` mean nothing under another,
  and aren't always refused there, so rule 7 holds only within one.
- Between its fork and its join, a task refuses everything but `join`, `held` and `release`.
- A call that's refused changes nothing, though `release` still uses up the Root that it was given.
- A root that's never released keeps its object until its task is joined.
- A task that's dropped between its fork and its join keeps its heap until the `with` ends.
- Each call is one step as siblings see it, but two calls aren't, so adding to a shared number can race.
- An object that's lifted stays until the heap that it rose to is a leaf again, and collects.
- An object has fewer than 2^31 links, and fewer than 2^31 numbers.
- Each task and each collection uses up at least one of 2^37 ranges of addresses. The program panics
  if they run out.
