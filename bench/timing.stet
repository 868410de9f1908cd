// Times are the processor's, so that scripts that run side by side don't count against one another.
import unix { Process }
import ./layouts { Layout }

pub fn time_used() -> Duration { Duration.from_ms(Process.read_clock(:thread) / 1_000_000) }

data TooSlow { name: Text, time: Duration, limit: Duration }

// Prints the time, and fails if it's over the limit.
pub fn check_time(name: Str, time: Duration, limit: Duration) {
  Console.print("{name}: {time}, of at most {limit}")
  if time > limit { fail TooSlow { name, time, limit } }
}

pub data Counts { off: Size = 0, patches: Size = 0 }

data WrongAnswer { floor: Text, found: Counts }

// Lights the floor, and checks the answer and the time.
pub fn light_within(name: Str, layout: Layout, limit: Duration, expected: Counts) {
  start = time_used()
  lighting = layout.lighting()
  time = time_used() - start
  found = Counts { off: lighting.left_off.size, patches: lighting.dark_patches.size }
  if found != expected { fail WrongAnswer { floor: name, found } }
  check_time(name, time, limit)
}
