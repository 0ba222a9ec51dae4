// A row of bits, kept 64 to an item.
part proofs/bits

internal spec fn is_set(bits: [u64], number: Int) -> Bool {
  opaque
  number >= 0 and has_bit(bits.get(number / 64) else 0, number % 64)
}

spec fn has_bit(item: u64, bit: Int) -> Bool { 0 <= bit < 64 and (item >> bit) & 1 == 1 }

// How many bits are set before one.
internal spec fn count_before(bits: [u64], number: Int) -> Int {
  decreases max(number, 0)

  if number <= 0 {
    0
  } else {
    count_before(bits, number - 1) + Int(is_set(bits, number - 1))
  }
}

internal inline fn test_bit(bits: [u64], number: Int) -> Bool {
  claim result == is_set(bits, number) and 0 <= number < 64 * bits.size

  (bits[number >> 6] >> (number & 63)) & 1 == 1
}

internal inline fn set_bits(edit bits: [u64], first: Int, count: Int) {
  proved require first >= 0 and count > 0
  claim first + count <= 64 * bits.size
  claim every number in 0..64 * bits.size {
    is_set(bits, number) == (is_set(old bits, number) or first <= number < first + count)
  }

  if (first & 63) + count < 64 {
    bits[first >> 6] |= ((u64(1) <<% (count & 63)) -% 1) <<% (first & 63)
  } else {
    set_bits_across_items(edit bits, first, first + count)
  }
}

fn set_bits_across_items(edit bits: [u64], first: Int, end: Int) {
  claim first >= 0 and end < 64 * bits.size
  claim every number in 0..64 * bits.size {
    is_set(bits, number) == (is_set(old bits, number) or first <= number < end)
  }

  bits[first >> 6] |= ~bits_below(first)
  bits[(first >> 6) + 1..end >> 6].fill(u64.max_value())
  bits[end >> 6] |= bits_below(end)
}

// The bits of its item that come before a bit.
inline fn bits_below(bit: Int) -> u64 { (u64(1) <<% (bit & 63)) -% 1 }

// For each item, how many bits are set in the items before it.
internal inline fn count_items(bits: [u64], edit counts: List<Int>) {
  claim has_counts(bits, counts)

  var count = 0
  counts.clear()
  for index, item in bits {
    invariant counts.size == index
      and has_counts(bits, counts)
      and count == count_before(bits, 64 * index)

    counts.push(count)
    proof counts_item(bits, index, 64)
    if item != 0 { count += item.count_ones() }
  }
}

internal spec fn has_counts(bits: [u64], counts: [Int]) -> Bool {
  every index, count in counts { count == count_before(bits, 64 * index) }
}

internal inline fn rank(bits: [u64], counts: [Int], number: Int) -> Int {
  proved require has_counts(bits, counts)
  claim result == count_before(bits, number)

  ones = counts[number >> 6] + (bits[number >> 6] & bits_below(number)).count_ones()
  proof counts_item(bits, number >> 6, number & 63)
  ones
}

// The first bit that's set from one on. There has to be one.
internal inline fn next_set(bits: [u64], number: Int) -> Int {
  claim 0 <= number <= result and is_set(bits, result)
  claim every before in number..result { not is_set(bits, before) }

  var index = number >> 6, item = bits[number >> 6] & ~bits_below(number)
  prove every bit in 0..64 {
    has_bit(item, bit) == (has_bit(bits[index], bit) and bit >= number & 63)
  }

  while item == 0 {
    index += 1
    item = bits[index]
  }

  (index << 6) + item.trailing_zeros()
}
