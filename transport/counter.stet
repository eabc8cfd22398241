// Advances the numbers of a session's packets, cells and labels, and its counts of retries.
import ./wire { Counter }

pub inline fn advance(counter: Counter, step: Size) -> Counter {
  claim result == counter + step

  Counter.of(counter + step) else counter_is_full()
}

// Wrapping around would make old packets look new. This is the only panic that the package allows.
pub fn counter_is_full() -> never { panic("a counter has run out of numbers") }
