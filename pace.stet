// Decides when a task's next collection is due.

// A heap of 1 MiB fits in a core's cache, so collecting a smaller one gains little.
internal const default_min_words = 1 << 17

internal type Pace {
  // The words that the last collection kept, or a joined child's last, if that kept more. A sum
  // would never be reached by children that keep all they make, and are then dropped.
  kept_words: Size = 0,

  // The most roots that the task had held at once by its own last collection.
  roots: Size = 0,

  // The words of overhead that joins have handed over since then (see `Task.own_overhead`). Only a
  // collection gives those back, so they count as garbage does.
  joined_overhead: Int = 0,
}

internal inline fn Pace.new() -> Pace { Pace {} }

internal inline fn Pace.is_due(self, heap_words: Size, min_words: Size) -> Bool {
  heap_words + @joined_overhead >= max(min_words, max(2 * @kept_words, @roots))
}

internal inline fn Pace.note_collection(edit self, kept_words: Size, roots: Size) {
  self = Pace { kept_words, roots: max(@roots, roots) }
}

internal inline fn Pace.note_join(edit self, child: Pace, childs_own_overhead: Int) {
  @kept_words = max(@kept_words, child.kept_words)
  @joined_overhead += child.joined_overhead + childs_own_overhead
}
