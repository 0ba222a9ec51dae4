// Looks over what a lift would take from a leaf's heap, to see which ancestors it points to. If
// they're all high enough, the lift needn't go through the heaps in between. On the way, it
// rewrites each link to an object that has risen, so that the link no longer seems too deep.
import ./addresses { Address, no_address }
import ./block { link_count, seen_bit }
import ./heap { Heap, Spot }
import ./refusal { Refusal }
import ./shared_heaps { Target }

// The objects with links that have been seen, and the deepest that the targets so far point.
type Survey { seen: List<Spot> = [], deepest: Int = -1 }

// For each target, gives a depth such that neither it nor what it reaches in the heap points to an
// ancestor that's deeper, and returns the deepest. Each is exact, except that an object is only
// looked at once, so a target that comes to one again is taken to point as deep as any before it.
//
// `refresh` gives the depth of an address in an ancestor's heap. It may replace that with a later
// address of the same object, which then replaces the target or the link.
internal fn survey_and_refresh(
  edit heap: Heap,
  edit targets: [Target],
  refresh: fn(edit Address) -> Size fails Refusal,
) -> Int {
  var state = Survey {}
  for edit target in targets {
    target.deepest_from_target = state.follow(edit heap, edit target.address, refresh) catch _ {
      panic("each link was checked when it was stored")
    }
  }

  for object in state.seen { heap.word(object) &= ~seen_bit }
  state.deepest
}

inline fn Survey.follow(
  edit self,
  edit heap: Heap,
  edit target: Address,
  refresh: fn(edit Address) -> Size fails Refusal,
) -> Int fails Refusal {
  var next = @seen.size
  var deepest = @arrive(edit heap, edit target, refresh)
  while next < @seen.size {
    object = @seen[next]
    for at in object.at + 1..object.at + 1 + link_count(heap.word(object)) {
      var link = heap.word(Spot { ..object, at })
      deepest = max(deepest, @arrive(edit heap, edit link, refresh))
      heap.word(Spot { ..object, at }) = link
    }

    next += 1
  }

  @deepest = max(@deepest, deepest)
  deepest
}

// Returns how deep a link points, or -1 if it's none or its object is left for `follow`.
inline fn Survey.arrive(
  edit self,
  edit heap: Heap,
  edit link: Address,
  refresh: fn(edit Address) -> Size fails Refusal,
) -> Int fails Refusal {
  if link == no_address { return -1 }
  match heap.locate(link) {
    :above(address) => {
      link = address
      refresh(edit link)
    }
    :here(object, _) => {
      edit header = heap.word(object)
      if header & seen_bit != 0 { return @deepest }
      if link_count(header) > 0 {
        header |= seen_bit
        @seen.push(object)
      }

      -1
    }
  }
}
