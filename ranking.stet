// Objects rank by their numbers. An object may have very many, and the first few nearly always
// decide.

// The first difference decides, and if one runs out first, it's the lower.
spec fn is_lower(a: [Int], b: [Int]) -> Bool {
  any at in 0..b.size {
    at <= a.size and a[..at] == b[..at] and (at == a.size or a[at] < b[at])
  }
}

// Says whether one object ranks lower than another, from up to `most` of each one's first numbers.
// Returns none if it needs more of them.
internal fn is_lower_by_first(a: [Int], b: [Int], most: Size) -> Bool? {
  claim every whole_a: [Int] {
    every whole_b: [Int] {
      if a == whole_a.first_items(most) and b == whole_b.first_items(most) {
        if result is some(answer) {
          answer == is_lower(whole_a, whole_b)
        } else {
          whole_a.size >= most and whole_b.size >= most
        }
      }
    }
  }

  if a.size >= most and a == b { none } else { a < b }
}
