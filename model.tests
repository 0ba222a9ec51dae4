// The rules of SPEC.md, as plainly as they can be written. An object is a position in a list, and
// never moves. Its `owner` says which task's heap it's in.

pub data Object { owner: Int, links: List<Int?>, numbers: List<Int>, is_freed: Bool = false }

// A task is a position in `parents`. Task 0 is the top.
pub data Model { parents: List<Int?> = [none], objects: List<Object> = [] }

pub fn Model.depth(self, task: Int) -> Int {
  if @parents[task] is some(parent) { @depth(parent) + 1 } else { 0 }
}

// Whether `other` is the task itself or one of its ancestors.
pub fn Model.sees(self, task: Int, other: Int) -> Bool {
  task == other or (@parents[task] is some(parent) and @sees(parent, other))
}

pub fn Model.allocate(edit self, task: Int, links: Size, numbers: Size) -> Int {
  @objects.push(Object {
    owner: task,
    links: List.filled(links, none),
    numbers: List.filled(numbers, 0),
  })

  @objects.size - 1
}

pub fn Model.set_link(edit self, object: Int, index: Int, target: Int?) {
  home = @objects[object].owner
  if target is some(start) {
    for reached in @reachable([start]) {
      if @depth(@objects[reached].owner) > @depth(home) { @objects[reached].owner = home }
    }
  }

  @objects[object].links[index] = target
}

pub fn Model.add_child(edit self, parent: Int) -> Int {
  @parents.push(parent)
  @parents.size - 1
}

pub fn Model.join(edit self, parent: Int) {
  for edit object in @objects {
    if @parents[object.owner] == parent { object.owner = parent }
  }
}

pub fn Model.collect(edit self, task: Int, roots: [Int]) {
  kept = @reachable(roots)
  for id, edit object in @objects {
    if object.owner == task and not kept.has(id) { object.is_freed = true }
  }
}

// The words that a task's objects take up.
pub fn Model.words(self, task: Int) -> Int {
  @objects
    .filter(object => object.owner == task and not object.is_freed)
    .sum(object => 1 + object.links.size + object.numbers.size)
}

fn Model.reachable(self, starts: [Int]) -> Set<Int> {
  var found = Set<Int>(), waiting = starts.list()
  while waiting.pop() is some(object) {
    if found.has(object) { continue }
    found.add(object)
    waiting.extend(@objects[object].links.filter_map(link => link))
  }

  found
}
