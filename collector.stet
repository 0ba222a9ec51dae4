// Collects the objects of some blocks in place. It marks the words of those that are reachable, and
// slides them together. An object's new position is the number of marked words before it.
import ./addresses { Address, no_address }
import ./block { link_count, object_size }

// Scratch space for more words than this isn't kept for the next collection.
const max_kept_words = 1 << 20

// The words of one block, of which those from `first` up to `end` are being collected. The parts'
// words are numbered one after another, and a word's number is `offset` plus its position.
internal data Part { words: List<Int>, first: Size, end: Size, offset: Int }

// `size` consecutive addresses from `start`, which belong to the words of a part from `first` on.
internal data Window { start: Address, size: Size, part: Int, first: Size }

// The positions of some links that are still to be followed.
type Links { part: Int, first: Size, end: Size }

// This is only scratch space, which is kept so that a small collection allocates nothing.
internal type Collector {
  // The last part holds the roots.
  parts: List<Part> = [],
  spare_roots: List<Address> = [],
  word_count: Size = 0,

  // One bit for each word, and for each item of those, how many are set in the items before it.
  marks: List<u64> = [],
  marked_before: List<Int> = [],
  waiting: List<Links> = [],
}

internal fn Collector.new() -> Collector { Collector {} }

// Adds some of a block's words to the next collection, and returns the number of that part.
internal inline fn Collector.add_part(
  edit self,
  take words: List<Int>,
  first: Size,
  end: Size,
) -> ignorable Int {
  @parts.push(Part { words, first, end, offset: @word_count - first })
  @word_count += end - first
  @parts.size - 1
}

// Keeps the objects that the roots reach. Returns part 0's words, where those objects now follow
// its `first`, and the position of their end. Their new addresses begin at `start`, and as many
// addresses as the parts have words have to be unused from there on.
//
// `find` gives a window that has an old address, or none for one that isn't being collected. Links
// to those are left as they are. `usual` is a window to try first.
internal inline fn Collector.collect(
  edit self,
  edit roots: [Address],
  start: Address,
  usual: Window,
  find: fn(Address) -> Window?,
) -> (List<Int>, Size) {
  @marks.clear()
  @marks.grow_by((@word_count >> 6) + 1, 0)
  var addresses = @spare_roots.take()
  for root in roots { addresses.push(root) }
  @parts.push(Part { words: addresses, first: 0, end: 0, offset: 0 })
  kept = mark(edit @parts, edit @marks, edit @waiting, start, usual, find)
  @finish(edit roots, start, kept)
}

// Marks what the last part's links reach, and returns how many words that is. It gives each link
// the address that its target will have if nothing before that is freed.
inline fn mark(
  edit parts: [Part],
  edit marks: [u64],
  edit waiting: List<Links>,
  start: Address,
  usual: Window,
  find: fn(Address) -> Window?,
) -> Size {
  var links = Links { part: parts.size - 1, first: 0, end: parts[parts.size - 1].words.size }
  var recent = usual, kept: Size = 0
  loop {
    if links.first == links.end { links = waiting.pop() else return kept }
    link = links.first
    address = parts[links.part].words[link]
    links.first += 1
    if address == no_address { continue }

    var part = usual.part, at = address -% usual.start
    if 0 <= at < usual.size {
      at += usual.first
    } else {
      if not (0 <= address -% recent.start < recent.size) { recent = find(address) else continue }
      (part, at) = (recent.part, address - recent.start + recent.first)
    }

    header = parts[part].words[at]
    if header < 0 {
      parts[links.part].words[link] = -header
      links.first = link
      continue
    }

    number = parts[part].offset + at
    parts[links.part].words[link] = start + number
    if (marks[number >> 6] >> (number & 63)) & 1 == 1 { continue }
    set_bits(edit marks, number, object_size(header))
    kept += object_size(header)
    if link_count(header) > 0 {
      if links.first < links.end { waiting.push(links) }
      links = Links { part, first: at + 1, end: at + 1 + link_count(header) }
    }
  }
}

inline fn set_bits(edit bits: [u64], first: Int, count: Int) {
  if (first & 63) + count < 64 {
    bits[first >> 6] |= ((u64(1) <<% (count & 63)) -% 1) <<% (first & 63)
  } else {
    set_bits_across_items(edit bits, first, first + count)
  }
}

fn set_bits_across_items(edit bits: [u64], first: Int, end: Int) {
  bits[first >> 6] |= ~bits_below(first)
  bits[(first >> 6) + 1..end >> 6].fill(u64.max_value())
  bits[end >> 6] |= bits_below(end)
}

// The bits of its item that come before a bit.
inline fn bits_below(bit: Int) -> u64 { (u64(1) <<% (bit & 63)) -% 1 }

// Slides each part's marked words together, and adds them to part 0, freeing the others as it goes.
fn Collector.finish(
  edit self,
  edit roots: [Address],
  start: Address,
  kept: Size,
) -> (List<Int>, Size) {
  @spare_roots = (@parts.pop() else panic("it has the roots")).words
  roots.copy_from(@spare_roots)
  @spare_roots.clear()
  if kept == 0 {
    for edit part in @parts { part.end = part.first }
  } else if kept < @word_count {
    @slide(edit roots, start)
  }

  var words = @parts[0].words.take()
  end = @parts[0].first + kept
  if @parts.size > 1 {
    words.truncate(@parts[0].end)
    words.reserve(end - words.size)
    for edit part in @parts[1..] { words.extend(part.words.take()[part.first..part.end]) }
  }

  @parts.clear()
  if replace(edit @word_count, 0) > max_kept_words { self = Collector.new() }
  (words, end)
}

fn Collector.slide(edit self, edit roots: [Address], start: Address) {
  var marked = 0
  @marked_before.clear()
  for bits in @marks {
    @marked_before.push(marked)
    if bits != 0 { marked += bits.count_ones() }
  }

  ranks = Ranks { marks: @marks, marked_before: @marked_before, start, word_count: @word_count }
  for edit root in roots { root = ranks.new_address(root) }
  for edit part in @parts {
    part.end = ranks.slide(edit part.words, part.first, part.end, part.offset)
  }
}

type Ranks { marks: [u64], marked_before: [Int], start: Address, word_count: Size }

// Returns where the part ends afterward.
inline fn Ranks.slide(self, edit words: [Int], first: Size, end: Size, offset: Int) -> Size {
  new_end = first + (@rank(offset + end) - @rank(offset + first))
  var from = first, to = first
  while to < new_end {
    from = @next_marked(offset + from) - offset
    header = words[from]
    links_end = 1 + link_count(header)
    words[to] = header
    for field in 1..links_end { words[to + field] = @new_address(words[from + field]) }
    for field in links_end..object_size(header) { words[to + field] = words[from + field] }
    from += object_size(header)
    to += object_size(header)
  }

  new_end
}

// How many marked words come before a word.
inline fn Ranks.rank(self, number: Int) -> Int {
  @marked_before[number >> 6] + (@marks[number >> 6] & bits_below(number)).count_ones()
}

inline fn Ranks.new_address(self, address: Address) -> Address {
  if 0 <= address -% @start < @word_count { @start + @rank(address - @start) } else { address }
}

inline fn Ranks.next_marked(self, number: Int) -> Int {
  var item = number >> 6, bits = @marks[number >> 6] & ~bits_below(number)
  while bits == 0 {
    item += 1
    bits = @marks[item]
  }

  (item << 6) + bits.trailing_zeros()
}
