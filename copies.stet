// Calls that copy a run of fields. They read a piece of it, store that, and go on to the next. So a
// copy needs little memory, and holds one lock at a time, for no more than a piece.
part of heaps

// A piece of this many words stays in a core's nearest cache.
const max_piece = 1024

// Copies `count` numbers from one object's index `from` on, to another's index `to` on. If the runs
// overlap, it's as if all of them were read first. This isn't one step as siblings see it, but each
// number is one that its source had during the call.
pub fn Task.copy_numbers(edit self, source: Ref, from: Int, destination: Ref, to: Int, count: Int)
    fails Refusal uses Heaps {
  @copy_fields(source, :number(from), destination, :number(to), count)
}

// Does the same for links. If `destination` is in an ancestor's heap, this lifts their targets as
// `set_link` does.
pub fn Task.copy_links(edit self, source: Ref, from: Int, destination: Ref, to: Int, count: Int)
    fails Refusal uses Heaps {
  @copy_fields(source, :link(from), destination, :link(to), count)
}

fn Task.copy_fields(edit self, source: Ref, from: Field, destination: Ref, to: Field, count: Int)
    fails Refusal {
  @check_runs(source, FieldRun { first: from, count }, destination, FieldRun { first: to, count })

  var words = List<Int>(), done = 0
  while done < count {
    (skipped, size) = next_piece(from.index(), to.index(), count, done)
    words.clear()
    @read_run(source, FieldRun { first: from.plus(skipped), count: size }, edit words)
    match to.plus(skipped) {
      :number(index) => @set_numbers(destination, index, words)
      :link(index) => @set_links(destination, index, edit words)
    }

    done += size
  }
}

fn Task.check_runs(edit self, source: Ref, from: FieldRun, destination: Ref, to: FieldRun)
    fails Refusal {
  // A bad Ref comes before a bad index, whichever object each is for.
  (source_header, destination_header) = (@header(source), @header(destination))
  if from.offset(source_header) is none or to.offset(destination_header) is none {
    fail :no_such_field
  }
}

fn Task.header(edit self, object: Ref) -> Int fails Refusal {
  match @locate(object) {
    :here(spot, _) => @heap.word(spot)
    :above(address) => @ancestry.header(address)
  }
}

// Returns how far into the run the next piece is, and its size, once `done` fields are copied. The
// two Refs may be to one object, so a copy to a higher index starts at the end.
fn next_piece(from: Int, to: Int, count: Size, done: Size) -> (Size, Size) {
  require done < count

  size = min(count - done, max_piece)
  (if to > from { count - done - size } else { done }, size)
}

// Puts a run's words in an empty list. This and the stores look for their object for each piece,
// since it may have been lifted since the last.
fn Task.read_run(edit self, object: Ref, run: FieldRun, edit words: List<Int>) fails Refusal {
  match @locate(object) {
    :here(spot, _) => words.extend(@heap.fields(spot, run))
    :above(address) => @ancestry.read_run(address, run, edit words)
  }
}

fn Task.set_numbers(edit self, object: Ref, index: Int, values: [Int]) fails Refusal {
  run = FieldRun { first: :number(index), count: values.size }
  match @locate(object) {
    :here(spot, _) => @heap.fields(spot, run).copy_from(values)
    :above(address) => @ancestry.set_numbers(address, index, values)
  }
}

// The targets have to have come from `read_run`, which does what `check_target` would. Lifting
// may change their addresses.
fn Task.set_links(edit self, object: Ref, index: Int, edit targets: [Address]) fails Refusal {
  match @locate(object) {
    :here(spot, level) => {
      if level < @heap.levels.waiting.size {
        @heap.lift_all(level, edit targets, words => Heaps.new_range(main_lock, words))
      }

      @heap.fields(spot, FieldRun { first: :link(index), count: targets.size }).copy_from(targets)
    }
    :above(address) => @ancestry.set_links(edit @heap, address, index, targets)
  }
}
