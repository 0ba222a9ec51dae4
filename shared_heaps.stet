// What tasks share. Each method runs under one lock, which the methods that only read can share.
// Its methods are all internal. The module is public only because the port `Heaps` is made from it.

pub module

import ./block { Block }
import ./regions { Regions }

pub port type SharedHeaps { regions: Regions }

internal fn SharedHeaps.new() -> SharedHeaps { SharedHeaps { regions: Regions.new() } }

internal fn SharedHeaps.new_block(edit self, words: Size) -> Block { @regions.new_block(words) }
