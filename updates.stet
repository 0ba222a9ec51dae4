// Calls that look at a field and store in it as one step, so that no sibling's update is lost.
part of heaps

// What a replace found in a field, and whether that was what it expected.
pub data Replaced<T> { is_stored: Bool, found: T }

// Adds to a number, and returns what it was before. It's refused if the sum wouldn't fit.
pub fn Task.add_to_number(edit self, object: Ref, index: Int, amount: Int) -> ignorable Int
    fails Refusal uses Heaps {
  @update_number(object, index, :add(amount))
}

// Stores `value` only if the number is `expected`.
pub fn Task.replace_number(
  edit self,
  object: Ref,
  index: Int,
  expected: Int,
  value: Int,
) -> Replaced<Int> fails Refusal uses Heaps {
  found = @update_number(object, index, :replace(expected, value))
  Replaced { is_stored: found == expected, found }
}

// Returns the number that it found.
fn Task.update_number(edit self, object: Ref, index: Int, update: NumberUpdate) -> Int
    fails Refusal {
  match @locate(object) {
    // No other task that's running can reach this heap.
    :here(spot, _) => {
      edit number = @heap.field(spot, :number(index))
      found = number
      if update.apply(found) is some(value) { number = value }
      found
    }
    :above(address) => @ancestry.update_number(address, index, update)
  }
}
