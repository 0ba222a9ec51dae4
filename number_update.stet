// A change to a number that depends on what the number is, and so has to be made in one step.
import ./refusal { Refusal }

internal type NumberUpdate = add(Int) | replace(Int, Int)

// Returns the number to store in place of `found`, or none if there's nothing to store.
internal inline fn NumberUpdate.apply(self, found: Int) -> Int? fails Refusal {
  claim match self {
    :add(amount) => if Int.min_value() <= found + amount <= Int.max_value() {
      succeeds and result == found + amount
    } else {
      fails :overflow
    }
    :replace(expected, value) => succeeds
      and if found == expected { result == value } else { result is none }
  }

  match self {
    :add(amount) => found.checked_add(amount) else fail :overflow
    :replace(expected, value) => if found == expected { value } else { none }
  }
}
