// What masks and counts do to one item's bits.
part of bits

spec fn low_bits(count: Int) -> u64 {
  require 0 <= count < 64

  (u64(1) <<% count) -% 1
}

proof fn counts_bit(item: u64, bit: Int) {
  require 0 <= bit < 64
  claim (if bit == 63 { item } else { item & low_bits(bit + 1) }).count_ones()
    == (item & low_bits(bit)).count_ones() + Int(has_bit(item, bit))
}

proof fn counts_item(bits: [u64], index: Int, count: Int) {
  require 0 <= index < bits.size, 0 <= count <= 64
  decreases count
  claim count_before(bits, 64 * index + count)
    == count_before(bits, 64 * index)
      + (if count == 64 { bits[index] } else { bits[index] & low_bits(count) }).count_ones()

  if count > 0 {
    counts_item(bits, index, count - 1)
    counts_bit(bits[index], count - 1)
  }
}

// A count rises by one at each bit that's set.
internal proof fn counts_between(bits: [u64], first: Int, end: Int) {
  spec count = count_before(bits, end) - count_before(bits, first)

  require 0 <= first <= end
  decreases end

  claim 0 <= count <= end - first
  claim (count == 0) == (every number in first..end { not is_set(bits, number) })
  claim (count == end - first) == (every number in first..end { is_set(bits, number) })
  claim every number in first..end {
    count_before(bits, first) <= count_before(bits, number)
      and count_before(bits, number) + Int(is_set(bits, number)) <= count_before(bits, end)
  }

  if first < end { counts_between(bits, first, end - 1) }
}

internal proof fn counts_run(bits: [u64], first: Int, end: Int) {
  require 0 <= first <= end, every number in first..end { is_set(bits, number) }
  claim every number in first..end + 1 {
    count_before(bits, number) == count_before(bits, first) + (number - first)
  }
}

// Setting a run of bits that were clear adds as many to the count.
internal proof fn counts_more(before: [u64], bits: [u64], first: Int, end: Int, limit: Int) {
  require 0 <= first <= end, limit >= 0
  require every number in first..end { not is_set(before, number) }
  require every number in 0..limit {
    is_set(bits, number) == (is_set(before, number) or first <= number < end)
  }

  decreases limit
  claim count_before(bits, limit)
    == count_before(before, limit) + (min(end, limit) - min(first, limit))

  if limit > 0 { counts_more(before, bits, first, end, limit - 1) }
}
