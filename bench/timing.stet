// Measures time and memory for the scripts that check speed.

import unix { Process }

// Unlike the clock's time, the processor's hardly depends on what else is running.
pub fn time_of<E>(work: fn() fails E) -> Duration {
  start = usage().time
  work()
  usage().time - start
}

// Returns the most bytes that the program has had at once.
pub fn peak_memory() -> Int { usage().peak_memory }

data Usage { time: Duration, peak_memory: Int }

fn usage() -> Usage {
  :ok(user, system, peak) = Process.resource_usage() else panic("can't read what's been used")
  Usage { time: 1us * (user + system), peak_memory: peak }
}

// Prints what was measured, and stops unless that's as it should be.
pub fn report(measured: Str, is_right: Bool) {
  Console.print(measured)
  if not is_right { panic("that's wrong, or too slow") }
}
