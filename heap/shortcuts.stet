// Finds the objects that are used most, with no search.
part of heap

// The last object in the open block, as long as it's the leaf's and hasn't moved. Most stores fill
// in a new object, and this saves them from finding it and reading its header.
type Newest { address: Address = no_address, links: FieldCount = 0, numbers: FieldCount = 0 }

// Ways to an object that need no search. They start afresh whenever addresses or levels change.
type Shortcuts {
  // The open block's objects from this address on are the leaf's.
  quick_from: Address,
  newest: Newest = Newest {},

  // The last other run of one level's objects that was used, and its block.
  recent: Run = no_run,
  recent_block: Int = open_block,
}

const no_shortcuts = Shortcuts { quick_from: Int.max_value() }

inline fn Shortcuts.new(open: Block, leaf: Level, backlog: [Chore]) -> Shortcuts {
  if not backlog.is_empty() { return no_shortcuts }
  Shortcuts { quick_from: max(open.addresses.start, open.addresses.base + leaf.start.words) }
}

// Changes the open block's addresses or the levels, and starts the shortcuts afresh. They're stale
// in between, and a Heap's claims have to hold at each call, so `change` gets only those two
// fields.
inline fn Heap.rearrange(edit self, change: fn(edit Block, edit Levels)) {
  change(edit @open, edit @levels)
  @shortcuts = Shortcuts.new(@open, @levels.leaf, @backlog)
}

spec fn Newest.ends(self, open: Block, leaf: Level) -> Bool {
  @address >= open.addresses.start
    and @address >= open.addresses.base + leaf.start.words
    and @address + 1 + @links + @numbers == open.addresses.base + open.size
}

// Stores a field of the newest object or of one of the latest, or returns false.
internal inline fn Heap.set_quickly(edit self, address: Address, field: Field, value: Int) -> Bool {
  // It writes one word, which is a field of the object at that address, and the object is the
  // leaf's. The newest has the fields that it was made with, and another has those in its header.
  claim if result {
    at = address - @open.addresses.base
    newest = @shortcuts.newest
    offset = if address == newest.address {
      field.offset_among(newest.links, newest.numbers)
    } else {
      field.offset((old @open.words).get(at) else 0)
    }

    at >= @levels.leaf.start.words
      and @open.addresses.of(at) == address
      and offset is some(words)
      and at + words < old @open.words.size
      and @open.words == (old @open.words).with_item_at(at + words, value)
  } else {
    @open.words == old @open.words
  }

  Newest { address: newest, links, numbers } = @shortcuts.newest
  if address == newest {
    offset = field.offset_among(links, numbers) else return false
    @open.words[@open.size - 1 - links - numbers + offset] = value
  } else {
    edit word = @latest_field(address, field) else return false
    word = value
  }

  true
}

// The position of an object that's among the latest, which are the quickest to find.
internal inline fn Heap.latest(self, address: Address) -> Int? {
  claim if result is some(at) {
    at >= @levels.leaf.start.words and @open.addresses.of(at) == address
  }

  at = address -% @open.addresses.base
  if address >= @shortcuts.quick_from and 0 <= at < @open.words.size { at } else { none }
}

// Finds the word that holds a field of one of the latest objects. It misses if the object has
// moved, or has no such field.
internal inline fn Heap.latest_field(self, address: Address, field: Field) -> edit Int? {
  at = try @latest(address)
  header = @open.words[at]
  if header < 0 { return none }
  @open.words[at + (try field.offset(header))]
}

// Does the same for an object in the run that was used last.
internal inline fn Heap.recent_field(self, address: Address, field: Field) -> edit Int? {
  if not @shortcuts.recent.has(address) { return none }
  at = @shortcuts.recent.position(address)
  edit words = @edit_block(@shortcuts.recent_block).words
  if words[at] < 0 { return none }
  words[at + (try field.offset(words[at]))]
}

// Has `recent_field` find an object from now on, and those around it.
internal inline fn Heap.remember(edit self, address: Address, object: Spot, level: Size) {
  @shortcuts.recent = @run_around(address, object, level)
  @shortcuts.recent_block = object.block
}
