// A block is a run of objects that are allocated one after another.
//
// An object is a header word, then its links, and then its numbers. A link is an address, or 0 for
// none. A header has these bits, so it's 0 for an object with no fields:
//
//     | 63: 0 | 62: `seen_bit` | 61 to 31: the count of numbers | 30 to 0: the count of links |
//
// Once an object has moved, its header is replaced by its new address, negated, which sets bit 63.
import ./addresses { Address, Addresses, Range }
import ./spare { Outlook, max_spare_words_apart }

// For an object this small, a loop is faster than a call that fills memory.
const max_small_fields = 8

// A block makes at most this many words ready at a time, so they're in the cache when they're used.
const max_growth = 1024

internal const max_field_count = (1 << 31) - 1

// This is set in the objects that a survey has seen, until that survey ends (see survey.stet).
internal const seen_bit = 1 << 62

// How many links or numbers an object has.
pub type FieldCount = Int where 0 <= it <= max_field_count

// The number of words that an object takes up.
internal fn object_size(header: Int) -> Int { 1 + link_count(header) + number_count(header) }

internal fn make_header(links: FieldCount, numbers: FieldCount) -> Int {
  // A header can't be mistaken for a forwarding address, and gives back both counts.
  claim result >= 0 and link_count(result) == links and number_count(result) == numbers

  (numbers << 31) + links
}

internal fn link_count(header: Int) -> FieldCount { header & 0x7fff_ffff }

internal fn number_count(header: Int) -> FieldCount { (header >> 31) & 0x7fff_ffff }

// One of an object's fields.
internal type Field = link(Int) | number(Int)

internal inline fn Field.index(self) -> Int {
  match self {
    :link(index) | :number(index) => index
  }
}

internal inline fn Field.plus(self, fields: Size) -> Field {
  match self {
    :link(index) => :link(index + fields)
    :number(index) => :number(index + fields)
  }
}

// Returns how many words a field is from its object's header, or none if there's no such field.
internal inline fn Field.offset(self, header: Int) -> Int? {
  claim if result is some(offset) { 0 < offset < object_size(header) }

  @offset_among(link_count(header), number_count(header))
}

internal inline fn Field.offset_among(self, links: FieldCount, numbers: FieldCount) -> Int? {
  claim (result is not none) == match self {
    :link(index) => 0 <= index < links
    :number(index) => 0 <= index < numbers
  }

  // No index reaches a header or another object, and a number never overlaps a link.
  claim if result is some(offset) { 0 < offset <= links + numbers }
  claim if result is some(offset) { (self is :link(_)) == (offset <= links) }

  match self {
    :link(index) if 0 <= index < links => 1 + index
    :number(index) if 0 <= index < numbers => 1 + links + index
    else => none
  }
}

// Two fields never share a word.
internal proof fn fields_are_apart(a: Field, b: Field, links: FieldCount, numbers: FieldCount) {
  claim if a != b and a.offset_among(links, numbers) is some(offset) {
    b.offset_among(links, numbers) != offset
  }
}

// Some links in a row, or some numbers. A caller may have given any index and count.
internal data FieldRun { first: Field, count: Int }

// Returns how many words a run is from its object's header, or none unless it's all inside the
// object's links, or its numbers. An empty run may be just past the last of those.
internal inline fn FieldRun.offset(self, header: Int) -> Int? {
  claim (result is not none) == match @first {
    :link(index) => index >= 0 and @count >= 0 and index + @count <= link_count(header)
    :number(index) => index >= 0 and @count >= 0 and index + @count <= number_count(header)
  }

  // Its words are the ones that its fields have singly, and are all inside the object.
  claim if result is some(offset) {
    offset > 0
      and offset + @count <= object_size(header)
      and every later in 0..@count { @first.plus(later).offset(header) == offset + later }
  }

  (index, earlier, fields) = match @first {
    :link(index) => (index, 0, link_count(header))
    :number(index) => (index, link_count(header), number_count(header))
  }

  if 0 <= index <= fields and 0 <= @count <= fields - index { 1 + earlier + index } else { none }
}

// Objects fill `words` up to `size`. The rest is spare, and in a block that's still being filled,
// never has more words than there are addresses left.
internal type Block {
  internal words: List<Int> = [],
  internal readonly size: Size = 0,
  internal readonly addresses: Addresses,

  // Once it's closed, the number of the task that it was given to (see levels.stet).
  internal owner: Int = 0,

  // The most that `words` had before it was cut. A list keeps its memory, and doesn't say so.
  uncut_words: Size = 0,
}
  // It only gives out the addresses of its own range.
  claim @addresses.range.start
    <= @addresses.start
    <= @addresses.base + @size
    <= @addresses.range.end

  // It never reuses an address. A word keeps the one that it had, or gets one that no word has had.
  claim every method {
    unused = old @addresses.base + old @size
    @addresses.base + @size >= unused and every at in 0..@size {
      @addresses.of(at) >= unused
        or (at < old @size and @addresses.of(at) == (old @addresses).of(at))
    }
  }

internal fn Block.new(range: Range) -> Block { Block { addresses: Addresses.new(range) } }

// A block whose objects fill `words` up to `size`. It keeps the rest only if that's little.
internal fn Block.of(take words: List<Int>, size: Size, range: Range) -> Block {
  require size <= range.end - range.start
  claim result.size == size
    and result.addresses.start == range.start
    and result.addresses.base == range.start
  claim result.words.first_items(size) == words.first_items(size)

  var block = Block { words, size, addresses: Addresses.new(range) }
  if block.spare_words() > max_spare_words_apart(size) { block.shrink() }
  block
}

internal fn Block.empty() -> Block { Block.new(Range { start: 0, end: 0 }) }

// The position of an object in `words`, if it's in this block.
internal inline fn Block.find(self, address: Address) -> Size? {
  claim result == @position(address)

  // So an address that hasn't been given out yet finds nothing, and nor does one that has ended.
  claim if result is some(at) {
    @addresses.of(at) == address and address < @addresses.base + @size
  }

  @addresses.find(address, @size)
}

internal spec fn Block.position(self, address: Int) -> Int? { @addresses.position(address, @size) }

internal fn Block.next_address(self) -> Address { @addresses.base + @size }

// How many more words there are addresses for.
internal inline fn Block.room(self) -> Int { @addresses.range.end - @next_address() }

// Gives later objects their addresses from a new range.
internal fn Block.renew(edit self, range: Range) {
  @addresses.renew(range, @size)
  @drop_spare_without_addresses()
}

// Ends the addresses of the words from `first` on. Those up to `size` stay, under new ones that
// begin where the next object's would have.
internal fn Block.readdress(edit self, first: Size, size: Size) {
  require first <= @size and first <= size <= first + @room()
  claim @size == size
  claim every at in 0..first { @addresses.of(at) == (old self).addresses.of(at) }
  claim every at in first..size {
    @addresses.of(at) == (old self).next_address() + (at - first)
  }

  @addresses.restart(first, @next_address())
  @size = size
  @drop_spare_without_addresses()
}

fn Block.drop_spare_without_addresses(edit self) {
  @uncut_words = @words_in_memory()
  @words.truncate(@size + @room())
}

// How many words it has the memory for, to within a list's doubling.
internal inline fn Block.words_in_memory(self) -> Size { max(@uncut_words, @words.size) }

// The words of memory that no object is using.
internal inline fn Block.spare_words(self) -> Int { @words_in_memory() - @size }

internal inline fn Block.has_too_much_spare(self, outlook: Outlook) -> Bool {
  @spare_words() > outlook.max_spare_words(@size)
}

// `prepare` may make this many spare words ready. If there are more, a collection has freed them.
internal fn Block.max_ready_words(self) -> Size { min(@size, max_growth) }

// Gives back the memory of the spare words, and of the spans that they had.
internal fn Block.shrink(edit self) {
  claim identical(@addresses, old @addresses) and @size == old @size and @owner == old @owner
  claim @words.first_items(@size) == (old @words).first_items(@size)

  @words.truncate(@size)
  @words.shrink_to_fit()
  @uncut_words = 0
  @addresses.shrink()
}

// Zeroes the fields of the next object, if that's quick. Otherwise `prepare` has to.
internal inline fn Block.prepare_quickly(edit self, words: Size) -> Bool {
  if words > 1 + max_small_fields or words > @words.size - @size { return false }
  for edit field in @words[@size + 1..@size + words] { field = 0 }
  true
}

internal fn Block.prepare(edit self, words: Size) {
  require words <= @room()
  claim @size == old @size and @size + words <= @words.size

  end = @size + words
  @words[@size..min(end, @words.size)].fill(0)
  if end > @words.size {
    @words.grow_to(min(end + min(end, max_growth), @size + @room()), 0)
  }
}

// Adds an object whose words have been prepared, so its links are none and its numbers are 0.
internal inline fn Block.allocate(edit self, header: Int) -> Address {
  proved require @addresses.base + @size + object_size(header) <= @addresses.range.end
  claim result == (old self).next_address()

  address = @next_address()
  @words[@size] = header
  @size += object_size(header)
  address
}

// Whether this is `before` with words added after its last object.
internal spec fn Block.extends(self, before: Block) -> Bool {
  identical(@addresses, before.addresses)
    and @owner == before.owner
    and @size >= before.size
    and if @size == before.size {
      @words == before.words
    } else {
      @words.size == @size and shares_start(@words, before.words, before.size)
    }
}

// Whether `words` still has what `before` had in its first `count` positions.
internal spec fn shares_start(words: [Int], before: [Int], count: Int) -> Bool {
  count <= words.size and count <= before.size and every at in 0..count { words[at] == before[at] }
}

// Adds words after the last object.
internal inline fn Block.append(edit self, words: [Int]) {
  require words.size <= @room() and @size <= @words.size
  claim @size == old @size + words.size and @words == (old @words)[..old @size] + words

  @words.truncate(@size)
  @words.extend(words)
  @size += words.size
}

// Copies the object at a position to the end of another block, and leaves its new address behind.
internal fn Block.move_object(edit self, at: Size, edit to: Block) -> Address {
  spec header = (old @words).get(at) else 0

  claim to.extends(old to) and result == to.addresses.of(old to.size)
  claim to.size == old to.size + object_size(header)
  claim every field in 0..object_size(header) {
    to.words.get(old to.size + field) == (old @words).get(at + field)
  }

  claim at < old @words.size and @words == (old @words).with_item_at(at, -result)

  moved = to.next_address()
  to.append(@words[at..at + object_size(@words[at])])
  @words[at] = -moved
  moved
}
