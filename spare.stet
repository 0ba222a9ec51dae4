// Says how much spare memory each kind of task keeps after a collection, and why. It takes time to
// give memory back and to get it again, so a task keeps what's likely to be used soon.
import ./pace { default_min_words }

// What's likely to happen next to a heap that has been collected.
internal type Outlook =
  // It will be filled again, to at least this many words. That's so after `collect_if_due`, or if
  // `fork_join` has another child to run in it. It keeps room for that, and its collector.
  | refills(Size)

  // It's the top's heap. It keeps less room, since its task asked to collect. But a tree has only
  // one such heap, so it can afford to keep its collector.
  | stays_alone

  // It's from a `fork`, and the leaf is a last child of `fork_join` in it. It may soon wait, so it
  // drops its collector. It keeps its room, since shrinking may copy the waiting tasks' objects.
  | waits_soon

  // It's from a `fork`, and is all the leaf's. It may now wait for its join beside very many
  // others, so it keeps little more than its survivors need.
  | waits

// The outlook after `collect()`. `has_own_heap` is false for a child of `fork_join`.
internal table outlook_of(is_followed: Bool, is_in_top_heap: Bool, has_own_heap: Bool) -> Outlook {
  true | _    | _     => :refills(default_min_words)
  _    | true | _     => :stays_alone
  _    | _    | false => :waits_soon
  _    | _    | true  => :waits
}

// It isn't worth giving back fewer words than this.
const few_words = 100

// A heap is next due when it has doubled, and may grow some way past that before it's collected. So
// a block that will be filled again keeps this many times the words that it's using.
const room_to_grow = 2

// Shrinking may copy a block, so even one that waits keeps one spare word for this many used.
const used_per_spare_word = 4

// The most spare words that a block keeps, if its objects take `used` words.
internal inline fn Outlook.max_spare_words(self, used: Size) -> Int {
  match self {
    :refills(min_words) => room_to_grow * (used + min_words)
    :stays_alone | :waits_soon => room_to_grow * used + few_words
    :waits => used / used_per_spare_word + few_words
  }
}

// A large joined block is collected where it is, and is never filled again. Whatever the outlook,
// it's worth copying once less than half of it is used.
internal fn max_spare_words_apart(used: Size) -> Int { used }

// The collector is scratch space, which lets a small collection allocate nothing. One that has had
// more than this is large, and making it again is little of a collection's time.
const max_collector_words = 1 << 20
const max_collector_roots_and_blocks = 1 << 10

internal inline fn Outlook.keeps_collector(self, words: Size, roots_and_blocks: Int) -> Bool {
  self is :refills(_) | :stays_alone
    and words <= max_collector_words
    and roots_and_blocks <= max_collector_roots_and_blocks
}

// A task that waits also packs its roots. Each then takes an entry in a Map as well as a slot, so
// that only pays if there were more than this many slots for each.
const slots_per_packed_root = 4

internal fn max_waiting_slots(roots: Size) -> Int { slots_per_packed_root * roots + few_words }

// It forgets where its ancestors' blocks are too, unless it knows no more than this. So few take
// little memory, and are enough for all of a table's stripes.
internal const max_waiting_homes = 32
