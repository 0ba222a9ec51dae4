# Notes

## What must always hold
1. No heap ever points into a descendant's or a sibling's heap.
2. A lifted object rises only as far as the store requires.
3. An object keeps one identity. Every reference to it sees the same fields, wherever it has moved.
4. Collecting a leaf never moves or frees anything outside that leaf.
5. A collection keeps everything that the task's roots reach, unchanged, and frees the rest.
6. A join copies no object, and its time doesn't depend on how many there are. It may put off work
   until the heap is next used, so long as README says so. The rule doesn't hold in a server's
   request or in `tasks.isolated`, where `fork` and `join` may copy.
7. A reference that a task has no right to, or that a collection has ended, is refused, and never
   finds some other object.
8. A task sees a sibling's store at once.
9. If children are run as README shows, then whichever of them fail, the caller gets a failure that one
   of them raised, and their parent goes on with everything that was stored.
10. What a joined child leaves belongs to the task that joined it, and to no higher one, however many
    joins came in a row.
11. No update is lost. However the threads interleave, each of `add_to_number`, `replace_number`,
    `replace_link` and `keep_lowest` acts as if it ran alone at one moment, and joins keep what it
    stored, after a failure too. The one exception is that if another task changes either object's
    numbers during `keep_lowest`, it may go by each one's old or new value, and README has to say so.
12. One of those calls that doesn't store, or is refused, changes nothing and lifts nothing.
13. When no other task is storing, `copy_numbers` and `copy_links` leave the destination's run as the
    source's was, even if the two overlap, and change no other field.
14. A copy that's refused changes nothing.
15. If a task calls `collect_if_due` after each join, neither its children's garbage nor the memory
    that they freed piles up from round to round.
16. A child that ends with `collect()` waits for its join in little more memory than its survivors need.

## Other rules
- A program has one `with Heaps`, and rule 7 holds only within it. A Task or a Ref from another
  needn't be refused, but README has to warn of that.
- The package doesn't schedule tasks. A program may run them in any order, and on any thread.
- A `fork` that's never joined isn't a compile error. README has to say that its caller must join
  even after a failure, and what it costs if they don't.
- Between its fork and its join, a task refuses everything but `join`, `held` and `release`.
- A call that's refused changes nothing, though `release` still uses up the Root that it was given.
- A root that's never released keeps its object until its task is joined.
- `fork_join` stops at a child that ends with a fork still open, or that `work` has swapped for
  another task, and the parent waits for good. If the child failed with its fork open, the caller gets
  that failure. Otherwise the call is refused. After a swap, the parent's roots are refused too.
- `fork_lend_join` can't join such a child either, and the parent waits for good. The caller gets the
  body's failure if there is one, and otherwise the call is refused.
- Apart from rule 16, a collection may keep some of the memory that it frees for the task's later
  objects, and a task may keep room for the most roots that it has held at once. A child of `fork_join`
  has no memory of its own, so even its `collect()` may keep some for the next child, or for its parent.
- A task that has joined may fall due by any one simple rule, which README has to give with its cost.
  That may be no more than a constant time for each word allocated, whatever the tree's shape, and a
  pass over a word each time that the heap it's in has doubled.
- A store that takes nothing out of an ancestor's heap has to take about as long at any depth, whatever
  the task did before. So does a read of a lifted object, by its old Ref as by a new one.
- A ticket is good only until its own `lend` ends, even if the task is lent again.
- Each call but a copy is one step as siblings see it. Two calls aren't, so a read and then a store can
  race. A caller can put several in `atomic Heaps { … }`, so the package mustn't use `atomic` itself.
- A copy needn't be one step, and README has to say so. Each field is copied whole, with a value that
  its source had during the call.
- Links that are copied to an ancestor's object lift their targets, as `set_link` does. The source
  rises only if one of them reaches it.
- A copy is refused with `no_such_field` unless both runs lie inside their objects' numbers, or links,
  and so for a negative index or count. With a count of 0, an index may be just past the last field,
  and both Refs are still checked. It gives the first of `not_a_leaf`, `out_of_reach` and
  `no_such_field`.
- Copying a year of numbers from or to the top has to be several times as fast as a loop over its
  fields, and a long run of links has to be faster than one.
- The four updates refuse a bad Ref wherever it's passed, even if they wouldn't have stored. Where
  several refusals apply, they give the first of `not_a_leaf`, `out_of_reach`, `no_such_field` and
  `overflow`.
- A program whose own failure type has a case `overflow` has to name the type to catch it around this
  package's calls, as in `catch Problem.overflow`.
- A replace that finds what was expected always stores, and says so even if the new value is the same.
- The Ref that `replace_link` gives back is as good as one that's read from that link, even if the one
  that was expected is from before a lift.
- An object that's offered to a link that already has it isn't stored, even while its numbers change.
- Four desks that add to one total have to be faster than if they held all of the heaps for each add.
- An object that's lifted stays until the heap that it rose to is a leaf again, and collects.
- An object has fewer than 2^31 links, and fewer than 2^31 numbers.
- There are 2^37 ranges of addresses, and the program panics if they run out. One goes to each task
  from `Task.new` or `fork`, to each block of lifted objects, to each large joined block that's
  collected, and to each 512 MiB that a task allocates or keeps.
