// Moves an object, and all that it reaches in some heaps, to the end of an ancestor's block.
import ./addresses { Address, no_address }
import ./block { Block, link_count, object_size }

// Has one heap give up its part of a lift. Links only point upward, so if each heap does this once,
// from the leaf up, none of them is left with a part.
//
// `evacuate` moves an object if that heap has to give it up, and returns the address to use from
// now on. `unsettled` has the positions in `to` of links that the heaps so far couldn't settle, and
// is only kept up if more heaps will follow.
internal inline fn lift_from_heap(
  object: Address,
  edit to: Block,
  edit unsettled: List<Int>,
  will_more_follow: Bool,
  evacuate: fn(Address, edit Block) -> Address,
) -> Address {
  var scanned = to.size
  lifted = evacuate(object, edit to)
  if not unsettled.is_empty() {
    for at in unsettled { to.words[at] = evacuate(to.words[at], edit to) }
    unsettled.retain(at => not to.addresses.range.has(to.words[at]))
  }

  // This is Cheney's algorithm. The objects that it moves are their own queue, so it needs no
  // stack, however long a chain of them is.
  while scanned < to.size {
    header = to.words[scanned]
    for at in scanned + 1..scanned + 1 + link_count(header) {
      if to.words[at] == no_address { continue }
      target = evacuate(to.words[at], edit to)
      to.words[at] = target
      if will_more_follow and not to.addresses.range.has(target) { unsettled.push(at) }
    }

    scanned += object_size(header)
  }

  lifted
}
