// Work that both the benchmarks and the tests use.

import usage { Profile }

// It leaks 2, or needs a large scratch area and leaks 1.
pub fn tradeoff(scratch: Int) -> Profile { Profile.of([2]).or(Profile.of([scratch, 1 - scratch])) }
