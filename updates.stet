// Calls that look at a field and store in it as one step, so that no sibling's update is lost.
part of heaps

// How many of each object's numbers `keep_lowest` reads at first.
const numbers_ranked_first = 8

// What a replace found in a field, and whether that was what it expected.
pub data Replaced<T> { is_stored: Bool, found: T }

// Adds to a number, and returns what it was before. It's refused if the sum wouldn't fit.
pub fn Task.add_to_number(edit self, object: Ref, index: Int, amount: Int) -> ignorable Int
    fails Refusal uses Heaps {
  @update_number(object, index, :add(amount))
}

// Stores `value` only if the number is `expected`.
pub fn Task.replace_number(
  edit self,
  object: Ref,
  index: Int,
  expected: Int,
  value: Int,
) -> Replaced<Int> fails Refusal uses Heaps {
  found = @update_number(object, index, :replace(expected, value))
  Replaced { is_stored: found == expected, found }
}

// Stores `target` only if the link is to the object `expected`, or if both are none. It then lifts
// the target as `set_link` does, and otherwise lifts nothing.
pub fn Task.replace_link(
  edit self,
  object: Ref,
  index: Int,
  expected: Ref?,
  target: Ref?,
) -> Replaced<Ref?> fails Refusal uses Heaps {
  if expected is some(ref) { @check_reach(ref) }
  @set_link_if(object, index, target, (edit task, found) => {
    found == expected or (found is some(a) and expected is some(b) and task.is_same(a, b))
  })
}

// Stores `offer` if the link is none, or if it ranks lower than the object there, and returns
// whether it did. Only then does it lift the offer. Objects rank by their numbers, in order, and if
// one runs out first, it's the lower. A tie keeps the one that's there. If another task changes
// either object's numbers during this call, it may go by each one's old or new value.
pub fn Task.keep_lowest(edit self, object: Ref, index: Int, offer: Ref) -> ignorable Bool
    fails Refusal uses Heaps {
  outcome = @set_link_if(object, index, offer, (edit task, found) => {
    kept = found else return true

    // An object could seem lower than itself, if its numbers changed between the two reads.
    task.ranks_lower(offer, kept) and not task.is_same(offer, kept)
  })

  outcome.is_stored
}

// Each try starts again from the first number, so that it goes by one moment of each object.
fn Task.ranks_lower(edit self, a: Ref, b: Ref) -> Bool fails Refusal {
  var most: Size = numbers_ranked_first
  loop {
    (first, second) = (@first_numbers(a, most), @first_numbers(b, most))
    if is_lower_by_first(first, second, most) is some(is_lower) { return is_lower }
    most *= 8
  }
}

// Returns the number that it found.
fn Task.update_number(edit self, object: Ref, index: Int, update: NumberUpdate) -> Int
    fails Refusal {
  // It reads and stores an ancestor's number in one call, which holds one lock throughout.
  claim Heaps.update_number.calls.size <= 1
  claim never uses Heaps except [
    Heaps.update_number,
    Heaps.find_lifted,
    Heaps.has_mark,
    Heaps.add_mark,
  ]

  match @locate(object) {
    // No other task that's running can reach this heap.
    :here(spot, _) => {
      edit number = @heap.field(spot, :number(index))
      found = number
      if update.apply(found) is some(value) { number = value }
      found
    }
    :above(address) => @ancestry.update_number(address, index, update)
  }
}

// Stores a link if `is_wanted` says so of the one that's there. That may have to look in other
// stripes, so it's asked with no lock held, and asked again if the link has changed by the store.
// No address is used twice, so a link that has changed back is to the object that was judged.
fn Task.set_link_if(
  edit self,
  object: Ref,
  index: Int,
  target: Ref?,
  is_wanted: fn(edit Task, Ref?) -> Bool fails Refusal,
) -> Replaced<Ref?> fails Refusal {
  if target is some(ref) { @check_reach(ref) }
  loop {
    found = @link(object, index)
    if not is_wanted(edit self, found) { return Replaced { is_stored: false, found } }
    if @set_link_over(object, index, found, target) { return Replaced { is_stored: true, found } }
  }
}

// Stores a link, unless it has changed since `found` was read from it.
fn Task.set_link_over(edit self, object: Ref, index: Int, found: Ref?, target: Ref?) -> Bool
    fails Refusal {
  :above(address) = @locate(object) else {
    // No other task that's running can reach this heap.
    @set_link(object, index, target)
    return true
  }

  if target is some(ref) { @ancestry.check_target(@heap, ref.address) }
  var targets = [Target { address: target?.address else no_address }]
  @ancestry.set_links(edit @heap, address, index, edit targets, found?.address else no_address)
}
