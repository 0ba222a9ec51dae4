// Collects a run of objects in place. It marks the words of those that are reachable, and slides
// them together. An object's new position is the number of marked words before it.
import ./addresses { Address, no_address }
import ./block { link_count, object_size }

// Following a few of a large object's links at a time keeps the stack short, and in the cache.
const links_at_a_time = 64

// The positions of some links that are still to be followed.
type Links { first: Int, end: Int }

// This is only scratch space, which is kept so that a small collection allocates nothing.
internal type Collector {
  // One bit for each word.
  marks: List<u64> = [],

  // For each item of `marks`, how many bits are set in those before it.
  marked_before: List<Int> = [],
  waiting: List<Links> = [],
}

internal fn Collector.new() -> Collector { Collector {} }

// Moves the objects that the roots reach to the front of `words`, and returns how many words they
// fill. Their new addresses begin at `start`, and as many addresses as there are words have to be
// unused from there on. `find` gives the position of an old address, or none for another heap's,
// and links to those are left as they are.
internal inline fn Collector.collect(
  edit self,
  edit words: [Int],
  edit roots: [Address],
  start: Address,
  find: fn(Address) -> Int?,
) -> Size {
  @marks.clear()
  for _ in 0..=words.size >> 6 { @marks.push(0) }
  for edit root in roots { root = @mark(words, root, start, find) }
  while @waiting.pop() is some(links) {
    end = min(links.end, links.first + links_at_a_time)
    if end < links.end { @waiting.push(Links { first: end, end: links.end }) }
    for at in links.first..end {
      if words[at] != no_address { words[at] = @mark(words, words[at], start, find) }
    }
  }

  @slide(edit words, edit roots, start)
}

// Marks an object, and returns the address that it will have if nothing before it is freed.
inline fn Collector.mark(
  edit self,
  words: [Int],
  object: Address,
  start: Address,
  find: fn(Address) -> Int?,
) -> Address {
  var address = object
  loop {
    at = find(address) else return address
    header = words[at]
    if header < 0 {
      address = -header
      continue
    }

    if (@marks[at >> 6] >> (at & 63)) & 1 == 0 {
      set_bits(edit @marks, at, object_size(header))
      if link_count(header) > 0 {
        @waiting.push(Links { first: at + 1, end: at + 1 + link_count(header) })
      }
    }

    return start + at
  }
}

inline fn set_bits(edit bits: [u64], first: Int, count: Int) {
  last = first + count - 1
  from_first = u64.max_value() <<% (first & 63)
  up_to_last = u64.max_value() >> (63 - (last & 63))
  if first >> 6 == last >> 6 {
    bits[first >> 6] |= from_first & up_to_last
  } else {
    bits[first >> 6] |= from_first
    for at in (first >> 6) + 1..last >> 6 { bits[at] = u64.max_value() }
    bits[last >> 6] |= up_to_last
  }
}

fn Collector.slide(edit self, edit words: [Int], edit roots: [Address], start: Address) -> Size {
  var kept = 0
  @marked_before.clear()
  for bits in @marks {
    @marked_before.push(kept)
    if bits != 0 { kept += bits.count_ones() }
  }

  if kept == words.size { return kept }
  addresses = words.size
  for edit root in roots { root = @new_address(root, start, addresses) }

  var from = 0, to = 0
  while to < kept {
    from = @next_marked(from)
    header = words[from]
    links_end = 1 + link_count(header)
    words[to] = header
    for field in 1..links_end {
      words[to + field] = @new_address(words[from + field], start, addresses)
    }

    for field in links_end..object_size(header) { words[to + field] = words[from + field] }
    from += object_size(header)
    to += object_size(header)
  }

  kept
}

inline fn Collector.new_address(
  self,
  address: Address,
  start: Address,
  addresses: Size,
) -> Address {
  at = address - start
  if not (0 <= at < addresses) { return address }
  earlier_bits = @marks[at >> 6] & ~(u64.max_value() <<% (at & 63))
  start + @marked_before[at >> 6] + earlier_bits.count_ones()
}

inline fn Collector.next_marked(self, from: Int) -> Int {
  var item = from >> 6, bits = @marks[from >> 6] & (u64.max_value() <<% (from & 63))
  while bits == 0 {
    item += 1
    bits = @marks[item]
  }

  (item << 6) + bits.trailing_zeros()
}
