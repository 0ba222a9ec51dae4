# Notes

## Open questions
- **Does "independent of object count" let a join depend on the number of tasks?** We assume so.
  A task fills one block however many objects it makes, and a join does a little work for each block.
- **Should this package schedule the tasks too?** We assume not. It keeps their heaps, and a program
  may run them in any order and on any thread.

## What must always hold
1. No heap ever points into a descendant's or a sibling's heap.
2. A lifted object rises only as far as the store requires.
3. An object keeps one identity. Every reference to it sees the same fields, wherever it has moved.
4. Collecting a leaf never moves or frees anything outside that leaf.
5. A collection keeps everything that the task's roots reach, unchanged, and frees the rest.
6. A join copies no object, and its time doesn't depend on how many there are.
7. A reference that a task has no right to, or that a collection has ended, is refused, and never
   finds some other object.
