// What a frozen heap's descendants have done to it. Each method is given that heap.
import ./addresses { Address }
import ./block { Block, object_size }
import ./blocks { Blocks }
import ./heap { Heap, Links, Page, Pages, Spot }
import ./levels { Arrival, Point }

// The first write to a page copies it.
internal const page_words = 1024

// Where a word is, either in the frozen heap or among the blocks of lifted objects.
internal data Place { spot: Spot, is_lifted: Bool }

internal fn Place.plus(self, words: Size) -> Place {
  Place { ..self, spot: Spot { ..@spot, at: @spot.at + words } }
}

internal type Changes {
  internal pages: Pages = Map(),

  // The objects that have been lifted into the heap.
  internal lifted: Blocks = Blocks.new(),

  // Whether an object has been lifted out of the frozen heap, which changes its header.
  has_moves: Bool = false,

  // Only the main stripe has these, for a heap at the top (see tables.stet). They're the stripe
  // that has each region of lifted objects, and the links that have been diverted.
  internal table_locks: Map<Int, Int> = Map(),
  internal diverted: Links = Map(),
}

internal fn Changes.new() -> Changes { Changes {} }

internal inline fn Changes.find(self, heap: Heap, address: Address) -> Place? {
  if heap.find(address) is some(spot) { return Place { spot, is_lifted: false } }
  block = try @lifted.position(address)
  Place { spot: Spot { block, at: try @lifted.list[block].find(address) }, is_lifted: true }
}

internal inline fn Changes.arrival(self, heap: Heap, place: Place) -> Arrival {
  if place.is_lifted {
    :block(@lifted.list[place.spot.block].owner)
  } else {
    heap.arrival(place.spot)
  }
}

// The words from a place to the end of its page or block.
inline fn Changes.words_from(self, heap: Heap, place: Place) -> [Int] {
  Spot { block, at } = place.spot
  if place.is_lifted { return @lifted.list[block].words[at..] }
  if @pages.get((block, at / page_words)) is some(page) { return page.words[at % page_words..] }
  heap.block(block).words[at..].first_items(page_words - at % page_words)
}

internal fn Changes.word(self, heap: Heap, place: Place) -> Int { @words_from(heap, place)[0] }

internal inline fn Changes.header(self, heap: Heap, object: Place) -> Int {
  if object.is_lifted or @has_moves { @word(heap, object) } else { heap.word(object.spot) }
}

// Passes `count` words to `add`, in one or more pieces.
internal fn Changes.read_words(self, heap: Heap, first: Place, count: Size, add: fn([Int])) {
  var done = 0
  while done < count {
    piece = @words_from(heap, first.plus(done)).first_items(count - done)
    add(piece)
    done += piece.size
  }
}

internal inline fn Changes.set_word(edit self, heap: Heap, place: Place, value: Int) {
  Spot { block, at } = place.spot
  if place.is_lifted {
    @lifted.list[block].words[at] = value
  } else {
    edit page = @pages.get_or_insert_by(
      (block, at / page_words),
      () => Page.copy_of(heap.block(block), at - at % page_words, page_words),
    )

    page.words[at % page_words] = value
  }
}

// Moves an object out if it lives in this heap and arrived after `since`, and returns the address
// to use from now on.
internal fn Changes.evacuate(
  edit self,
  heap: Heap,
  object: Address,
  since: Point,
  edit to: Block,
) -> Address {
  var address = object
  loop {
    place = @find(heap, address) else return address
    if not since.is_before(@arrival(heap, place)) { return address }
    header = @header(heap, place)
    if header >= 0 {
      moved = to.next_address()
      @read_words(heap, place, object_size(header), words => to.append(words))
      @set_word(heap, place, -moved)
      @has_moves = true
      return moved
    }

    address = -header
  }
}
