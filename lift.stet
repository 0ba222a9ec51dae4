// Moves an object, and all that it reaches in some heaps, to the end of an ancestor's block.
part lift_rules, proofs/lift

import ./addresses { Address, no_address }
import ./block { Block, link_count, object_size }
import ./levels { Point }

// A heap that a lift takes objects from. It gives up those that arrived from the point `since` on.
internal trait Source {
  spec has_since(self, since: Point, address: Int) -> Bool

  // The word that's `later` words after an address.
  spec word_at(self, address: Int, later: Int) -> Int?

  // Moves an object out if it has to, and returns the address to use from now on. It sets `from` to
  // where the object's forwarding addresses had led.
  evacuate(
    edit self,
    since: Point,
    object: Address,
    edit to: Block,
    edit from: ProofOnly<Address>,
  ) -> Address
    claim leads_to(old self, since, object, from)
    claim is_evacuation(self, old self, since, from, result, to, old to)
}

// Has one heap give up its part of a lift. Links only point upward, so if each heap does this once,
// from the leaf up, none of them is left with a part.
//
// `unsettled` has the positions in `to` of links that the heaps so far couldn't settle, and is only
// kept up if more heaps will follow.
internal inline fn lift_from<S: Source>(
  edit heap: S,
  since: Point,
  object: Address,
  edit to: Block,
  edit unsettled: List<Int>,
  will_more_follow: Bool,
) -> Address {
  require to.addresses.start > no_address
  proved require are_positions(unsettled, to.size)
  claim if will_more_follow { are_positions(unsettled, to.size) }

  // It moves nothing that's high enough, and the address that it returns is the same object's.
  claim keeps_the_rest(heap, old heap, since, to, old to)
  claim leads_to(heap, since, object, result) and is_high(heap, since, to, result)
  claim if (old heap).has_since(since, object) and forwarding(old heap, since, object) is none {
    result == to.addresses.of(old to.size) and to.size > old to.size
  }

  // It copies just the objects that are too low and that it reaches, each once and whole. Each link
  // of theirs is then to the same object as before, and doesn't point too low in this heap.
  claim Lift { old_heap: old heap, heap, since, old_to: old to, to, lifted: result }.is_whole(
    old unsettled,
    if will_more_follow { some(unsettled) } else { none },
  )

  var scanned = to.size, from: ProofOnly<Address> = proof_only(object)
  spec start = Lift { old_heap: heap, heap, since, old_to: to, to, lifted: object }
  lifted = heap.evacuate(since, object, edit to, edit from)
  spec var done = Progress.new(start, object, heap, to, from, lifted)
  spec first = done
  if not unsettled.is_empty() {
    for number, at in unsettled {
      invariant done.follows(first, heap, to) and done.settles(unsettled[..number], 0)

      target = heap.evacuate(since, to.words[at], edit to, edit from)
      spec grown = to
      to.words[at] = target
      spec done = done.after(heap, grown, to, at, from, target)
    }

    unsettled.retain(at => not to.addresses.range.has(to.words[at]))
    prove every at in old unsettled {
      to.addresses.range.has(to.words.get(at) else 0) or unsettled.has(at)
    }
  }

  proof done.lift.has_no_gaps(done.record, done.record.moves.size)
  prove every at in old to.size..to.size { not done.record.links.has(at) }

  // This is Cheney's algorithm. The objects that it moves are their own queue, so it needs no
  // stack, however long a chain of them is.
  spec var number = 0
  while scanned < to.size {
    invariant done.follows(first, heap, to) and done.settles(old unsettled, scanned)
    invariant done.has_object_at(number, scanned) and are_positions(unsettled, scanned)
    invariant not will_more_follow or done.lift.passes_on(done.record, unsettled)

    header = to.words[scanned]
    for at in scanned + 1..scanned + 1 + link_count(header) {
      invariant done.follows(first, heap, to) and done.settles(old unsettled, at)
      invariant done.has_object_at(number, scanned) and are_positions(unsettled, at)
      invariant not will_more_follow or done.lift.passes_on(done.record, unsettled)
      invariant scanned < to.size and to.words.get(scanned) == header

      if to.words[at] == no_address { continue }
      target = heap.evacuate(since, to.words[at], edit to, edit from)
      spec grown = to
      to.words[at] = target
      spec done = done.after(heap, grown, to, at, from, target)
      if will_more_follow and not to.addresses.range.has(target) { unsettled.push(at) }
    }

    scanned += object_size(header)
    spec number += 1
  }

  proof done.finish(old unsettled, if will_more_follow { some(unsettled) } else { none })
  lifted
}
