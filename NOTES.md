# Notes

## What must always hold
1. No heap ever points into a descendant's or a sibling's heap.
2. A lifted object rises only as far as the store requires.
3. An object keeps one identity. Every reference to it sees the same fields, wherever it has moved.
4. Collecting a leaf never moves or frees anything outside that leaf.
5. A collection keeps everything that the task's roots reach, unchanged, and frees the rest.
6. A join copies no object, and its time doesn't depend on how many there are. It may put off work
   until the heap is next used, so long as README says so. The rule doesn't hold in a server's
   request or in `tasks.isolated`, where `fork` and `join` may copy.
7. Within one `with Heaps`, a reference that a task has no right to, or that a collection has ended, is
   refused, and never finds some other object.
8. A task sees a sibling's store at once.
9. If children are run as README shows, then whichever of them fail, the caller gets a failure that one
   of them raised, and their parent goes on with everything that was stored.
10. What a joined child leaves belongs to the task that joined it, and to no higher one, however many
    joins came in a row.
11. No update is lost. However the threads interleave, each of `add_to_number`, `replace_number`,
    `replace_link` and `keep_lowest` acts as if it ran alone at one moment, and joins keep what it
    stored, after a failure too. The one exception is that if another task changes either object's
    numbers during `keep_lowest`, it may go by each one's old or new value, and README has to say so.
12. A call that's refused, or an update that doesn't store, changes nothing and lifts nothing. But
    `release` still uses up the Root that it was given.
13. When no other task is storing, `copy_numbers` and `copy_links` leave the destination's run as the
    source's was, even if the two overlap, and change no other field.
14. If a task calls `collect_if_due` after each join, neither its children's garbage nor the memory
    that they freed piles up from round to round.
15. A child of `fork` that ends with `collect()` waits for its join in little more memory than its
    survivors need.

## Other rules
These are the rules that neither SPEC.md nor README.md gives.

**Tasks**
- `fork_join` and `fork_lend_join` can't join a child that ends with a fork still open, or that the work
  has swapped for another task, and the parent then waits for good. The caller gets the work's failure
  if there is one, and otherwise the call is refused. `fork_join` stops at that child, and after a swap
  it's refused even if the work failed, as are the parent's roots from then on.
- A ticket is good only until its own `lend` ends, even if the task is lent again.
- The package mustn't use `atomic` itself, since its callers put its calls in `atomic Heaps`.
- A program whose own failure type has a case `overflow` has to name the type to catch it around this
  package's calls, as in `catch Problem.overflow`.

**Updates and copies**
- A replace that finds what was expected always stores, and says so even if the new value is the same.
- The Ref that `replace_link` gives back is as good as one that's read from that link, even if the one
  that was expected is from before a lift.
- An object that's offered to a link that already has it isn't stored, even while its numbers change.
- The source of `copy_links` rises only if one of the copied links reaches it.

**Memory**
- A root that's never released keeps its object until its task is joined.
- Apart from rule 15, a collection may keep some of the memory that it frees for the task's later
  objects, and a task may keep room for the most roots that it has held at once. A child of `fork_join`
  has no memory of its own, so even its `collect()` may keep some for the next child, or for its parent.
- Under rule 15, each of the child's blocks keeps at most a quarter over its objects, and 100 words.
- There are 2^37 ranges of addresses, and the program panics if they run out. One goes to each task
  from `Task.new` or `fork`, to each block of lifted objects, to each large joined block that's
  collected, and to each 512 MiB that a task allocates or keeps.

**Speed**
- A store that takes nothing out of an ancestor's heap has to take about as long at any depth, whatever
  the task did before. So does a read of a lifted object, by its old Ref as by a new one.
- Four desks that add to one total have to be faster than if they held all of the heaps for each add.
- Copying a year of numbers from or to the top has to be several times as fast as a loop over its
  fields, and a long run of links has to be faster than one.
