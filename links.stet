// Stores links. A store in an ancestor's object first lifts its target.
part of heaps

// If `object` is in an ancestor's heap, this first lifts the target and everything that it reaches
// into that heap, apart from what's already as high. Their Refs and roots stay good.
pub inline fn Task.set_link(edit self, object: Ref, index: Int, target: Ref?) fails Refusal
    uses Heaps {
  address = target?.address else no_address
  if target is not none
      and @heap.latest(address) is none
      and not @ancestry.is_near_target(address) {
    @check_and_set_link(object, index, address)
  } else if not @heap.set_quickly(object.address, :link(index), address) {
    @set_any_link(object, index, address)
  }
}

fn Task.check_and_set_link(edit self, object: Ref, index: Int, target: Address) fails Refusal {
  @enter()
  @ancestry.check_target(@heap, target)
  if not @heap.set_quickly(object.address, :link(index), target) {
    @set_any_link(object, index, target)
  }
}

// A single link has this way in of its own for speed, since it needs no list. From here on it takes
// the same steps as a run does from `set_links`.
fn Task.set_any_link(edit self, object: Ref, index: Int, target: Address) fails Refusal {
  match @locate(object) {
    :here(spot, level) if @heap.is_leafs_level(level) => @heap.field(spot, :link(index)) = target
    :here(spot, level) => {
      var targets = [target]
      @heap.set_links(spot, level, index, edit targets, words => Heaps.new_range(main_lock, words))
    }
    :above(address) => {
      var targets = [Target { address: target }]
      @ancestry.set_links(edit @heap, address, index, edit targets)
    }
  }
}

// The targets have to have come from `read_run`, which does what `check_target` would. Lifting
// may change their addresses.
fn Task.set_links(edit self, object: Ref, index: Int, edit targets: [Address]) fails Refusal {
  match @locate(object) {
    :here(spot, level) if @heap.is_leafs_level(level) =>
      @heap.fields(spot, FieldRun { first: :link(index), count: targets.size }).copy_from(targets)
    :here(spot, level) =>
      @heap.set_links(spot, level, index, edit targets, words => Heaps.new_range(main_lock, words))
    :above(address) => @ancestry.set_links_by_page(edit @heap, address, index, targets)
  }
}
