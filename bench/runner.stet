// Lights large floors, and checks their answers and their times.
//
// Times are the processor's, so that scripts that run side by side don't count against one another.
import unix { Process }
import visibility { Lighting, Room }
import ./layouts { Layout }

pub fn time_used() -> Duration { Duration.from_ms(Process.read_clock(:thread) / 1_000_000) }

data TooSlow { name: Text, time: Duration, limit: Duration }

// Prints the time, and fails if it's over the limit.
pub fn check_time(name: Str, time: Duration, limit: Duration) {
  Console.print("{name}: {time}, of at most {limit}")
  if time > limit { fail TooSlow { name, time, limit } }
}

pub data Counts { off: Size = 0, patches: Size = 0 }

data WrongAnswer { floor: Text, found: Counts }

// Lights the floor, checks the answer and prints the time. A time limit is only fair in an
// optimized build.
pub fn check_floor(name: Str, layout: Layout, expected: Counts, limit: Duration? = none) {
  start = time_used()
  lighting = layout.lighting()
  time = time_used() - start
  found = Counts { off: lighting.left_off.size, patches: lighting.dark_patches.size }
  if found != expected
      or not areas_add_up(layout.room, lighting)
      or not are_just_spares_off(layout, lighting) {
    fail WrongAnswer { floor: name, found }
  }

  if limit is some(most) { check_time(name, time, most) } else { Console.print("{name}: {time}") }
}

fn areas_add_up(room: Room, lighting: Lighting) -> Bool {
  whole = F64(room.right - room.left) * F64(room.top - room.bottom)
  in_patches = lighting.dark_patches.sum(patch => patch.area)
  (lighting.lit_area + lighting.dark_area - whole).abs() <= whole * 1e-15
    and (in_patches - lighting.dark_area).abs() <= whole * 1e-12
}

// Whether an optional lamp is on just if it lights some floor alone. One can also stay on for a
// face that the others see edge-on, but no large floor has such a face.
fn are_just_spares_off(layout: Layout, lighting: Lighting) -> Bool {
  spare = lighting.lit_alone.filter(
    alone => layout.lamps[alone.lamp.index].is_optional and alone.area == 0.0
  )
  lighting.left_off == spare.map(alone => alone.lamp)
}
