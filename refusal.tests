test "each refusal is shown in words" {
  expect Refusal.all.map(refusal => "{refusal.name}: {refusal}") == [
    "out_of_reach: the reference is another task's, or is from before a collection",
    "no_such_field: the object has no field with that index",
    "foreign_root: the root is another task's",
    "not_a_leaf: the task has forked, and hasn't joined its children yet",
    "wrong_children: a join takes exactly the children of the task's fork",
    "not_available: the task is already running, or is no longer lent",
    "overflow: the sum wouldn't fit in a number",
  ]
}
