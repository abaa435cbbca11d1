// Times a call, for main.stet, which only measures, and the programs in checks/, which can fail.

import usage { TooLarge }

// Prints how long the work takes, and returns its answer. It panics if that's over the limit.
pub fn timed<T>(title: Str, limit: Duration?, work: fn() -> T fails TooLarge) -> T {
  start = Clock.monotonic()
  answer = work()
  taken = Clock.monotonic() - start
  Console.print("{title}: {taken.ms()} ms")
  if limit is some(most) and taken > most { panic("{title} took {taken}") }
  answer
}
