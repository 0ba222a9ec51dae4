// Counts the bytes that the package really holds, which `heap_words` doesn't show.
import runtime
import tasks
import ./heaps { Heaps, Task }

// The runtime counts a unit of work's bytes exactly, if it has a limit.
const counted = tasks.Limits { memory: 1 << 40 }

fn bytes_in_use() -> Int {
  counted.memory - (runtime.read(:memory_left) else panic("this runs under `counted`"))
}

// Hands the task a block from each of some children.
fn join_blocks(edit task: Task, count: Size, numbers: heaps.FieldCount = 0) {
  var children = task.fork(count)
  for edit child in children { _ = child.allocate(numbers: numbers) }
  task.join(edit children)
}

test "a collection gives back the memory of its garbage, even after a join" {
  tasks.isolated(limits: counted, () => {
    with Heaps = heaps.new() {
      var task = Task.new()
      before = bytes_in_use()
      join_blocks(edit task, 1)
      _ = task.allocate(numbers: 1_000_000)
      task.collect()
      expect bytes_in_use() - before < 1 << 20
      expect task.heap_words() == 0
    }
  })
}
