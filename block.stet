// A block is a run of objects that are allocated one after another.
//
// An object is a header word, then its links, and then its numbers. A link is an address, or 0 for
// none. Once an object has moved, its header is replaced by its new address, negated.

// Addresses count words, in one space for all heaps. An object's address doesn't depend on which
// heap has its block, which is why a block can change hands without being read.
internal type Address = Int

internal const no_address = 0

// For an object this small, a loop is faster than a call that fills memory.
const max_small_fields = 8

// How many links or numbers an object has. A header has 31 bits for each count.
pub type FieldCount = Int where 0 <= it < 1 << 31

// The number of words that an object takes up.
internal fn object_size(header: Int) -> Int { 1 + link_count(header) + number_count(header) }

internal fn make_header(links: FieldCount, numbers: FieldCount) -> Int {
  // A header can't be mistaken for a forwarding address, and gives back both counts.
  claim result >= 0 and link_count(result) == links and number_count(result) == numbers

  (numbers << 31) + links
}

internal fn link_count(header: Int) -> FieldCount { header & 0x7fff_ffff }

internal fn number_count(header: Int) -> FieldCount { (header >> 31) & 0x7fff_ffff }

// One of an object's fields.
internal type Field = link(Int) | number(Int)

// Returns how many words a field is from its object's header, or none if there's no such field.
internal inline fn Field.offset(self, header: Int) -> Int? {
  claim (result is not none) == match self {
    :link(index) => 0 <= index < link_count(header)
    :number(index) => 0 <= index < number_count(header)
  }

  // No index reaches a header or another object, and a number never overlaps a link.
  claim if result is some(offset) { 0 < offset < object_size(header) }
  claim if result is some(offset) { (self is :link(_)) == (offset <= link_count(header)) }

  match self {
    :link(index) if 0 <= index < link_count(header) => 1 + index
    :number(index) if 0 <= index < number_count(header) => 1 + link_count(header) + index
    else => none
  }
}

// The addresses from `start` up to `end` are this block's alone, and its words grow into them.
internal type Block {
  internal readonly start: Address,
  internal readonly end: Address,
  internal words: List<Int> = [],
}

internal fn Block.new(start: Address, end: Address) -> Block { Block { start, end } }

internal fn Block.empty() -> Block { Block.new(no_address, no_address) }

// An address below `start` wraps around to a huge offset, so one comparison tests both ends.
internal fn Block.has(self, address: Address) -> Bool {
  u64.wrap(address -% @start) < u64(@words.size)
}

internal fn Block.word(self, address: Address) -> edit Int { @words[address - @start] }

// Finds the word that holds a field. It misses unless the object lives here and has that field.
internal fn Block.field(self, address: Address, field: Field) -> edit Int? {
  if not @has(address) { return none }
  at = address - @start
  header = @words[at]
  if header < 0 { return none }
  @words[at + (try field.offset(header))]
}

// All the numbers of an object that lives here.
internal fn Block.numbers(self, address: Address) -> [Int] {
  at = address - @start
  header = @words[at]
  @words[at + 1 + link_count(header)..at + object_size(header)]
}

internal fn Block.next_address(self) -> Address { @start + @words.size }

// How many more words there are addresses for.
internal fn Block.room(self) -> Int { @end - @next_address() }

// Adds an object whose links are none and whose numbers are 0.
internal inline fn Block.allocate(edit self, header: Int) -> Address {
  require object_size(header) <= @room()

  address = @next_address()
  @words.push(header)
  fields = object_size(header) - 1
  if fields > max_small_fields {
    @words.grow_by(fields, 0)
  } else {
    for _ in 0..fields { @words.push(0) }
  }

  address
}

// Copies an object to the end of another block, and leaves its new address behind.
internal fn Block.move_object(edit self, address: Address, edit to: Block) -> Address {
  at = address - @start
  moved = to.next_address()
  to.words.extend(@words[at..at + object_size(@words[at])])
  @words[at] = -moved
  moved
}
