// Times work for the scripts that check speed.

import unix { Process }

// Unlike the clock's time, the processor's hardly depends on what else is running.
pub fn time_of<E>(work: fn() fails E) -> Duration {
  start = time_used()
  work()
  time_used() - start
}

fn time_used() -> Duration {
  :ok(user, system, _) = Process.resource_usage() else panic("can't read the time used")
  1us * (user + system)
}

// Prints what was measured, and stops unless that's as it should be.
pub fn report(measured: Str, is_right: Bool) {
  Console.print(measured)
  if not is_right { panic("that's wrong, or too slow") }
}
