// A tree of heaps that mirrors a parallel job's tasks.

pub module
