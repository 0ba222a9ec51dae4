// The rules of SPEC.md, as plainly as they can be written. An object is a position in a list, and
// never moves. Its `owner` says which task's heap it's in.

pub data Object { owner: Int, links: List<Int?>, numbers: List<Int>, is_freed: Bool = false }

// A task is a position in `parents`. Task 0 is the top.
pub data Model {
  parents: List<Int?> = [none],
  objects: List<Object> = [],

  // For each task, the words that its heap has with its garbage, and the most that were kept by its
  // last collection, or by the last of a task that has been joined to it since.
  used_words: List<Int> = [0],
  kept_words: List<Int> = [0],

  // For each task, the most roots that it has held at once, and what that was when it collected.
  most_roots: List<Int> = [0],
  collected_roots: List<Int> = [0],

  // For each task, the unused memory that joins have handed it since it collected.
  joined_overhead: List<Int> = [0],
}

fn Object.words(self) -> Int { 1 + @links.size + @numbers.size }

fn Object.ranks_lower(self, other: Object) -> Bool {
  for index, theirs in other.numbers {
    ours = @numbers.get(index) else return true
    if ours != theirs { return ours < theirs }
  }

  false
}

pub fn Model.depth(self, task: Int) -> Int {
  if @parents[task] is some(parent) { @depth(parent) + 1 } else { 0 }
}

// Whether `other` is the task itself or one of its ancestors.
pub fn Model.sees(self, task: Int, other: Int) -> Bool {
  task == other or (@parents[task] is some(parent) and @sees(parent, other))
}

pub fn Model.allocate(edit self, task: Int, links: Size, numbers: Size) -> Int {
  @objects.push(Object {
    owner: task,
    links: List.filled(links, none),
    numbers: List.filled(numbers, 0),
  })

  @used_words[task] += 1 + links + numbers
  @objects.size - 1
}

pub fn Model.set_link(edit self, object: Int, index: Int, target: Int?) {
  home = @objects[object].owner
  if target is some(start) {
    for reached in @reachable([start]) {
      if @depth(@objects[reached].owner) <= @depth(home) { continue }
      @objects[reached].owner = home
      @used_words[home] += @objects[reached].words()
    }
  }

  @objects[object].links[index] = target
}

// Returns the number as it was, or none if the sum wouldn't fit.
pub fn Model.add_to_number(edit self, object: Int, index: Int, amount: Int) -> Int? {
  before = @objects[object].numbers[index]
  @objects[object].numbers[index] = try Int.of(i128(before) + amount)
  before
}

// Each replace returns whether it stored, and what it found.
pub fn Model.replace_number(
  edit self,
  object: Int,
  index: Int,
  expected: Int,
  value: Int,
) -> (Bool, Int) {
  found = @objects[object].numbers[index]
  if found != expected { return (false, found) }
  @objects[object].numbers[index] = value
  (true, found)
}

pub fn Model.replace_link(
  edit self,
  object: Int,
  index: Int,
  expected: Int?,
  target: Int?,
) -> (Bool, Int?) {
  found = @objects[object].links[index]
  if found != expected { return (false, found) }
  @set_link(object, index, target)
  (true, found)
}

pub fn Model.keep_lowest(edit self, object: Int, index: Int, offer: Int) -> Bool {
  kept = @objects[object].links[index]
  if kept is some(other) and not @objects[offer].ranks_lower(@objects[other]) { return false }
  @set_link(object, index, offer)
  true
}

// Each copy reads its whole run first. It returns false if it's refused.
pub fn Model.copy_numbers(
  edit self,
  source: Int,
  from: Int,
  destination: Int,
  to: Int,
  count: Int,
) -> Bool {
  if not is_inside(@objects[source].numbers.size, from, count) { return false }
  if not is_inside(@objects[destination].numbers.size, to, count) { return false }
  numbers = copy @objects[source].numbers[from..from + count]
  for later, number in numbers { @objects[destination].numbers[to + later] = number }
  true
}

pub fn Model.copy_links(
  edit self,
  source: Int,
  from: Int,
  destination: Int,
  to: Int,
  count: Int,
) -> Bool {
  if not is_inside(@objects[source].links.size, from, count) { return false }
  if not is_inside(@objects[destination].links.size, to, count) { return false }
  links = copy @objects[source].links[from..from + count]
  for later, link in links { @set_link(destination, to + later, link) }
  true
}

fn is_inside(fields: Size, first: Int, count: Int) -> Bool {
  first >= 0 and count >= 0 and i128(first) + count <= fields
}

pub fn Model.add_child(edit self, parent: Int) -> Int {
  @parents.push(parent)
  @used_words.push(0)
  @kept_words.push(0)
  @most_roots.push(0)
  @collected_roots.push(0)
  @joined_overhead.push(0)
  @parents.size - 1
}

// The model has no memory, so it's told how much the children had of their own and weren't using.
pub fn Model.join(edit self, parent: Int, childrens_overhead: Int) {
  for edit object in @objects {
    if @parents[object.owner] == parent { object.owner = parent }
  }

  for task, above in @parents {
    if above != parent { continue }
    @used_words[parent] += replace(edit @used_words[task], 0)
    @joined_overhead[parent] += replace(edit @joined_overhead[task], 0)
    @kept_words[parent] = max(@kept_words[parent], replace(edit @kept_words[task], 0))
  }

  @joined_overhead[parent] += childrens_overhead
}

pub fn Model.collect(edit self, task: Int, roots: [Int]) {
  kept = @reachable(roots)
  for id, edit object in @objects {
    if object.owner == task and not kept.has(id) { object.is_freed = true }
  }

  @used_words[task] =
    @objects.filter(object => object.owner == task and not object.is_freed).sum(Object.words)
  @kept_words[task] = @used_words[task]
  @collected_roots[task] = @most_roots[task]
  @joined_overhead[task] = 0
}

pub fn Model.is_collection_due(self, task: Int, min_words: Int) -> Bool {
  words = @used_words[task] + @joined_overhead[task]
  words >= min_words and words >= 2 * @kept_words[task] and words >= @collected_roots[task]
}

fn Model.reachable(self, starts: [Int]) -> Set<Int> {
  var found = Set<Int>(), waiting = starts.list()
  while waiting.pop() is some(object) {
    if found.has(object) { continue }
    found.add(object)
    waiting.extend(@objects[object].links.filter_map(link => link))
  }

  found
}
