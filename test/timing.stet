// Times are the processor's, so that scripts that run side by side don't count against one another.
import unix { Process }

pub fn time_used() -> Duration { Duration.from_ms(Process.read_clock(:thread) / 1_000_000) }

data TooSlow { name: Text, time: Duration, limit: Duration }

// Prints the time, and fails if it's over the limit.
pub fn check_time(name: Str, time: Duration, limit: Duration) {
  Console.print("{name}: {time}, of at most {limit}")
  if time > limit { fail TooSlow { name, time, limit } }
}
