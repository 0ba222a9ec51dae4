// Calls that copy a run of fields. They read a piece of it, store that, and go on to the next. So a
// copy needs little memory, and holds one lock at a time, for no more than a piece.
part of heaps

// A piece of this many words stays in a core's nearest cache.
const max_piece = 1024

// Copies `count` numbers from one object's index `from` on, to another's index `to` on. If the runs
// overlap, it's as if all of them were read first. This isn't one step as siblings see it, but each
// number is one that its source had during the call.
pub fn Task.copy_numbers(edit self, source: Ref, from: Int, destination: Ref, to: Int, count: Int)
    fails Refusal uses Heaps {
  @copy_fields(source, :number(from), destination, :number(to), count)
}

// Does the same for links. If `destination` is in an ancestor's heap, this lifts their targets as
// `set_link` does.
pub fn Task.copy_links(edit self, source: Ref, from: Int, destination: Ref, to: Int, count: Int)
    fails Refusal uses Heaps {
  @copy_fields(source, :link(from), destination, :link(to), count)
}

fn Task.copy_fields(edit self, source: Ref, from: Field, destination: Ref, to: Field, count: Int)
    fails Refusal {
  // Nothing is stored, marked or lifted until both Refs and both runs have passed.
  claim before Task.set_numbers() { Task.check_runs returned _ }
  claim before Task.set_links() { Task.check_runs returned _ }

  @check_runs(source, FieldRun { first: from, count }, destination, FieldRun { first: to, count })

  var words = List<Int>(), done = 0
  while done < count {
    Piece { skipped, size } = next_piece(from.index(), to.index(), count, done)
    words.clear()
    @read_run(source, FieldRun { first: from.plus(skipped), count: size }, edit words)
    match to.plus(skipped) {
      :number(index) => @set_numbers(destination, index, words)
      :link(index) => @set_links(destination, index, edit words)
    }

    done += size
  }
}

fn Task.check_runs(edit self, source: Ref, from: FieldRun, destination: Ref, to: FieldRun)
    fails Refusal {
  claim never uses Heaps except [Heaps.find_lifted, Heaps.header]

  // A bad Ref comes before a bad index, whichever object each is for.
  (source_header, destination_header) = (@header(source), @header(destination))
  if from.offset(source_header) is none or to.offset(destination_header) is none {
    fail :no_such_field
  }
}

fn Task.header(edit self, object: Ref) -> Int fails Refusal {
  match @locate(object) {
    :here(spot, _) => @heap.word(spot)
    :above(address) => @ancestry.header(address)
  }
}

// The `size` fields of a run that come after the first `skipped`.
data Piece { skipped: Size, size: Size }

// Returns the piece to copy once `done` fields have been. The two Refs may be to one object, so a
// copy to a higher index starts at the end.
fn next_piece(from: Int, to: Int, count: Size, done: Size) -> Piece {
  require done < count

  // The pieces work in from one end, with no gap, so each field is copied once.
  claim 0 < result.size <= count - done
  claim result.skipped == if to > from { count - done - result.size } else { done }

  size = min(count - done, max_piece)
  Piece { skipped: if to > from { count - done - size } else { done }, size }
}

// If both runs are in one object, no piece stores in a field that a later piece reads.
internal proof fn pieces_spare_the_source(
  from: Int,
  to: Int,
  count: Size,
  done: Size,
  later: Size,
) {
  require done < later < count

  (stored, unread) = (next_piece(from, to, count, done), next_piece(from, to, count, later))
  claim if later >= done + stored.size {
    to + stored.skipped + stored.size <= from + unread.skipped
      or from + unread.skipped + unread.size <= to + stored.skipped
  }
}

// Puts a run's words in an empty list. This and the stores look for their object for each piece,
// since it may have been lifted since the last.
fn Task.read_run(edit self, object: Ref, run: FieldRun, edit words: List<Int>) fails Refusal {
  match @locate(object) {
    :here(spot, _) => words.extend(@heap.fields(spot, run))
    :above(address) => @ancestry.read_run(address, run, edit words)
  }
}

fn Task.set_numbers(edit self, object: Ref, index: Int, values: [Int]) fails Refusal {
  run = FieldRun { first: :number(index), count: values.size }
  match @locate(object) {
    :here(spot, _) => @heap.fields(spot, run).copy_from(values)
    :above(address) => @ancestry.set_numbers(address, index, values)
  }
}
