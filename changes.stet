// What a frozen heap's descendants have done to it. Each method is given that heap.
import ./addresses { Address }
import ./block { Block, object_size }
import ./blocks { Blocks }
import ./heap { Heap, Links, Page, Pages, Spot }
import ./levels { Arrival, Point }
import ./lift { Source, leads_on, leads_to, leads_to_itself }

// The first write to a page copies it.
internal const page_words = 1024

// Where a word is, either in the frozen heap or among the blocks of lifted objects.
internal data Place { spot: Spot, is_lifted: Bool }

internal inline fn Place.plus(self, words: Size) -> Place {
  Place { ..self, spot: Spot { ..@spot, at: @spot.at + words } }
}

internal type Changes {
  internal pages: Pages = Map(),

  // The objects that have been lifted into the heap.
  internal lifted: Blocks = Blocks.new(),

  // Whether an object has been lifted out of the frozen heap, which changes its header.
  has_moves: Bool = false,

  // Only the main stripe has these, for a heap at the top (see tables.stet). They're the stripe
  // that has each region of lifted objects, and the links that have been diverted.
  internal table_locks: Map<Int, Int> = Map(),
  internal diverted: Links = Map(),
}

internal fn Changes.new() -> Changes { Changes {} }

internal inline fn Changes.find(self, heap: Heap, address: Address) -> Place? {
  if heap.find(address) is some(spot) { return Place { spot, is_lifted: false } }
  block = try @lifted.position(address)
  Place { spot: Spot { block, at: try @lifted.list[block].find(address) }, is_lifted: true }
}

// Finds an object that was lifted into the heap, and its header.
internal inline fn Changes.lifted_object(self, address: Address) -> (Place, Int)? {
  block = try @lifted.position(address)
  at = try @lifted.list[block].find(address)
  (Place { spot: Spot { block, at }, is_lifted: true }, @lifted.list[block].words[at])
}

internal inline fn Changes.arrival(self, heap: Heap, place: Place) -> Arrival {
  if place.is_lifted {
    :block(@lifted.list[place.spot.block].owner)
  } else {
    heap.arrival(place.spot)
  }
}

// A word of the frozen heap, as it has last been written.
spec fn Changes.frozen_word(self, heap: Heap, block: Int, at: Int) -> Int? {
  if @pages.get((block, at / page_words)) is some(page) {
    return try page.words.get(at % page_words)
  }

  frozen = try heap.block_if_any(block)
  if at < frozen.size { try frozen.words.get(at) } else { none }
}

spec fn Changes.word_in(self, heap: Heap, place: Place, later: Int) -> Int? {
  Spot { block, at } = place.spot
  if place.is_lifted {
    try (try @lifted.list.get(block)).words.get(at + later)
  } else {
    @frozen_word(heap, block, at + later)
  }
}

// The words from a place to the end of its page or block.
internal inline fn Changes.words_from(self, heap: Heap, place: Place) -> [Int] {
  claim every later, word in result { @word_in(heap, place, later) == word }

  Spot { block, at } = place.spot
  if place.is_lifted { return @lifted.list[block].words[at..] }
  if @pages.get((block, at / page_words)) is some(page) {
    return page.words[at % page_words..].first_items(page_words - at % page_words)
  }

  heap.block(block).words[at..heap.block(block).size].first_items(page_words - at % page_words)
}

internal fn Changes.word(self, heap: Heap, place: Place) -> Int { @words_from(heap, place)[0] }

internal inline fn Changes.header(self, heap: Heap, object: Place) -> Int {
  if object.is_lifted or @has_moves { @word(heap, object) } else { heap.word(object.spot) }
}

// Passes `count` words to `add`, in one or more pieces.
internal fn Changes.read_words(self, heap: Heap, first: Place, count: Size, add: fn([Int])) {
  var done = 0
  while done < count {
    piece = @words_from(heap, first.plus(done)).first_items(count - done)
    add(piece)
    done += piece.size
  }
}

// Adds them to a block.
fn Changes.copy_words(self, heap: Heap, first: Place, count: Size, edit to: Block) {
  require count > 0
  claim to.extends(old to) and to.size == old to.size + count
  claim every later in 0..count {
    to.words.get(old to.size + later) == @word_in(heap, first, later)
  }

  @read_words(heap, first, count, words => to.append(words))
}

internal inline fn Changes.set_word(edit self, heap: Heap, place: Place, value: Int) {
  claim if not place.is_lifted {
    every block: Int {
      every at in 0..Int.max_value() {
        is_place = block == place.spot.block and at == place.spot.at
        @frozen_word(heap, block, at)
          == if is_place { some(value) } else { (old self).frozen_word(heap, block, at) }
      }
    }
  }

  Spot { block, at } = place.spot
  if place.is_lifted {
    @lifted.list[block].words[at] = value
  } else {
    @edit_page(heap, block, at).words[at % page_words] = value
  }
}

// Stores words in a row, a page at a time.
internal fn Changes.set_words(edit self, heap: Heap, first: Place, values: [Int]) {
  claim if not first.is_lifted {
    every block: Int {
      every at in 0..Int.max_value() {
        is_in_run = block == first.spot.block and 0 <= at - first.spot.at < values.size
        @frozen_word(heap, block, at)
          == if is_in_run {
            some(values[at - first.spot.at])
          } else {
            (old self).frozen_word(heap, block, at)
          }
      }
    }
  }

  Spot { block, at } = first.spot
  if first.is_lifted {
    @lifted.list[block].words[at..at + values.size].copy_from(values)
    return
  }

  var done = 0
  while done < values.size {
    in_page = (at + done) % page_words
    piece = values[done..].first_items(page_words - in_page)
    @edit_page(heap, block, at + done).words[in_page..in_page + piece.size].copy_from(piece)
    done += piece.size
  }
}

// The page that has a word of the frozen heap.
inline fn Changes.edit_page(edit self, heap: Heap, block: Int, at: Size) -> edit Page {
  @pages.get_or_insert_by((block, at / page_words), () => copy_page(heap, block, at))
}

fn copy_page(heap: Heap, block: Int, at: Size) -> Page {
  Page.copy_of(heap.block(block), at - at % page_words, page_words)
}

// A place that can be got back to with no search. `position` is its page's, or its lifted block's.
internal data Bookmark { position: Int, at: Size, is_lifted: Bool }

internal spec fn Changes.has_at(self, bookmark: Bookmark, place: Place) -> Bool {
  Spot { block, at } = place.spot
  bookmark.is_lifted == place.is_lifted
    and (place.is_lifted
      or (@pages.position((block, at / page_words)) == bookmark.position
        and bookmark.at == at % page_words))
}

// Whether the frozen heap's words are as they were in `before`, apart from some in a row.
internal spec fn Changes.keeps_all_but(
  self,
  before: Changes,
  heap: Heap,
  first: Place,
  count: Int,
) -> Bool {
  every block: Int {
    every at in 0..Int.max_value() {
      (block == first.spot.block and 0 <= at - first.spot.at < count)
        or @frozen_word(heap, block, at) == before.frozen_word(heap, block, at)
    }
  }
}

// Gets ready to write the words from a place to the end of its page or block.
internal inline fn Changes.bookmark(edit self, heap: Heap, place: Place) -> Bookmark {
  claim @has_at(result, place) and @keeps_all_but(old self, heap, place, 0)

  Spot { block, at } = place.spot
  if place.is_lifted { return Bookmark { position: block, at, is_lifted: true } }
  page = (block, at / page_words)
  position = @pages.position(page) else @pages.position_or_insert(page, copy_page(heap, block, at))
  Bookmark { position, at: at % page_words, is_lifted: false }
}

internal inline fn Changes.word_after(self, bookmark: Bookmark, later: Size) -> edit Int {
  Bookmark { position, at, is_lifted } = bookmark
  if is_lifted {
    @lifted.list[position].words[at + later]
  } else {
    @pages.value_at(position).words[at + later]
  }
}

// A frozen heap as its descendants see it.
internal data Changed { heap: read Heap, changes: Changes }

pub Changed is Source {
  spec fn has_since(self, since: Point, address: Int) -> Bool {
    if @heap.place_of(address) is not none { return @heap.has_since(since, address) }
    (block, _) = @changes.lifted.place_of(address) else return false
    @changes.lifted.list.get(block) is some(lifted) and since.task <= lifted.owner
  }

  spec fn word_at(self, address: Int, later: Int) -> Int? {
    if @heap.place_of(address) is some((block, at)) {
      return @changes.frozen_word(@heap, block, at + later)
    }

    (block, at) = try @changes.lifted.place_of(address)
    try (try @changes.lifted.list.get(block)).words.get(at + later)
  }

  fn evacuate(
    edit self,
    since: Point,
    object: Address,
    edit to: Block,
    edit from: ProofOnly<Address>,
  ) -> Address {
    var address = object
    proof leads_to_itself(self, since, object)
    loop {
      invariant leads_to(old self, since, object, address)

      from = proof_only(address)
      place = @changes.find(@heap, address) else return address
      if not since.is_before(@changes.arrival(@heap, place)) { return address }
      header = @changes.word(@heap, place)
      if header >= 0 {
        moved = to.next_address()
        @changes.copy_words(@heap, place, object_size(header), edit to)
        @changes.set_word(@heap, place, -moved)
        @changes.has_moves = true
        return moved
      }

      proof leads_on(self, since, object, address, -header)
      address = -header
    }
  }
}
