// The quick reads, which go straight to a frozen heap. They find the object that was visited last,
// or one near it, while no mark says that it may have changed.
part of ancestry

// Where an object's links or numbers are in their block.
type Fields { first: Size = 0, count: Size = 0 }

// The object that was visited last, and the run of frozen addresses that it's in, all of which are
// at one depth. Of an object that isn't frozen, only the address and the depth are known.
type Recent {
  run: Run = no_run,
  block: Int = 0,
  depth: Size = 0,
  move_mark: Mark = 0,
  address: Address = no_address,
  header: Int = 0,

  // The fields that can be read from the frozen heap while the marks are at `version`. That's -1,
  // which they never are, until they have been looked at.
  version: Int = -1,
  links: Fields = Fields {},
  numbers: Fields = Fields {},
}
  // An object has all of its links here or none of them, and the same goes for its numbers.
  claim @links.count == 0
    or (@links.first == @run.exact_position(@address) + 1 and @links.count == link_count(@header))
  claim @numbers.count == 0
    or (@numbers.first == @run.exact_position(@address) + 1 + link_count(@header)
      and @numbers.count == number_count(@header))

// Whether the object was found in a frozen heap, and not among those that have been lifted to one.
// Its header can't tell, since that's 0 for an object with no fields.
inline fn Recent.is_frozen(self) -> Bool { @run.size > 0 }

inline fn Recent.position(self, field: Field) -> Int? {
  claim if result is some(at) { field.offset(@header) == at - @run.exact_position(@address) }

  (fields, index) = match field {
    :link(index) => (@links, index)
    :number(index) => (@numbers, index)
  }

  if u64.wrap(index) < u64(fields.count) { fields.first + index } else { none }
}

spec fn Ancestry.recent_block(self) -> Block? {
  (try @homes.current).ancestor.heap.block_if_any(@recent.block)
}

// What a field held when it was frozen, going by the header that's really at the object's address.
// It's none if that isn't in the recent run, or if there's no such field.
spec fn Ancestry.frozen_field(self, object: Address, field: Field) -> Int? {
  block = try @recent_block()
  at = @recent.run.exact_position(object)
  header = try block.words.get(at)
  if at >= block.size or block.addresses.of(at) != object or header < 0 { return none }
  try block.words.get(at + (try field.offset(header)))
}

// A task that forks has to stop using `read_recent`.
internal fn Ancestry.forget_recent(edit self) { @recent = Recent {} }

// Reads a field from the frozen heap. It misses unless the object was the last to be visited, and
// nothing has been marked since it was found to be unchanged.
internal inline fn Ancestry.read_recent(self, object: Address, field: Field) -> Int? {
  claim result is none or result == @frozen_field(object, field)

  if object != @recent.address { return none }
  at = try @recent.position(field)
  if Heaps.marks_version(marks_lock) != @recent.version { return none }
  @recent_words()[at]
}

// This is for when `read_recent` has missed. It misses too unless the object is another in the
// recent one's run, and that field is as it was frozen.
internal inline fn Ancestry.read_near(edit self, object: Address, field: Field) -> Int? {
  claim result is none or result == @frozen_field(object, field)

  if object == @recent.address or not @visit_near(object) { return none }
  @look_at_marks()
  @recent_field(field)
}

// Misses if they may have been changed.
inline fn Ancestry.recent_numbers(self) -> [Int]? {
  claim if result is some(numbers) {
    numbers.size == number_count(@recent.header) and every index, number in numbers {
      number == @frozen_field(@recent.address, :number(index))
    }
  }

  Fields { first, count } = @recent.numbers
  if count == 0 { return none }
  @recent_words()[first..first + count]
}

// Misses if they may have been changed.
inline fn Ancestry.recent_run(self, run: FieldRun) -> [Int]? {
  claim if result is some(words) {
    words.size == run.count and every later, word in words {
      word == @frozen_field(@recent.address, run.first.plus(later))
    }
  }

  if @recent.position(run.first) is none { return none }
  first = @recent.run.position(@recent.address) + (try run.offset(@recent.header))
  @recent_words()[first..first + run.count]
}

inline fn Ancestry.recent_words(self) -> [Int] { @visited().heap.block(@recent.block).words }

// Reads a field of the recent object from the frozen heap, unless it may have been changed.
inline fn Ancestry.recent_field(self, field: Field) -> Int? {
  claim result is none or result == @frozen_field(@recent.address, field)

  at = try @recent.position(field)
  @recent_words()[at]
}
