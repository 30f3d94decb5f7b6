// A simulated stenotype, for trying firmware without the hardware. Its keys land and lift a little
// apart, its contacts chatter as they close and open, and now and then one of them glitches.

pub module

import masks
import random

// A glitch needs a clean scan on each side, or it could join up with some chatter.
pub type SteadyScans = Size where it >= 2

// The defaults suit one scan a millisecond.
//
// Each stroke makes exactly its chord if the settling time is more than both `bounce_scans` and
// `glitch_scans`, and at most half of both `hold_scans` and `rest_scans`.
pub data Timing {
  // A chord's keys land up to this far apart, and lift up to this far apart.
  roll_scans: Size = 12,
  // After a contact first closes or opens, it reads at random, and is steady within this long.
  bounce_scans: Size = 4,
  // How long the whole chord stays down, not counting a glitch.
  hold_scans: SteadyScans = 60,
  // How long all keys stay up afterward, not counting a glitch.
  rest_scans: SteadyScans = 80,
  // In half of all holds and rests, some contact reads wrongly for up to this long.
  glitch_scans: Size = 3,
}

pub type Stenotype { timing: Timing, rng: random.Rng }

// The same seed and strokes always give the same scans.
pub fn Stenotype.new(seed: u64, timing: Timing = Timing {}) -> Stenotype {
  Stenotype { timing, rng: random.new(seed) }
}

// Presses a chord, holds it, releases it and rests, and passes each scan of that to `on_scan`.
pub fn Stenotype.strike<E>(edit self, chord: u64, on_scan: fn(u64) fails E) fails E {
  @move_keys(0, chord, on_scan)
  @keep_still(chord, @timing.hold_scans, on_scan)
  @move_keys(chord, 0, on_scan)
  @keep_still(0, @timing.rest_scans, on_scan)
}

fn Stenotype.move_keys<E>(edit self, from: u64, to: u64, on_scan: fn(u64) fails E) fails E {
  var starts = [0; 64], ends = [0; 64]
  for_each_key(from ^ to, key => {
    starts[key] = @rng.between(0, @timing.roll_scans)
    ends[key] = starts[key] + @rng.between(0, @timing.bounce_scans)
  })

  for now in 0..@timing.roll_scans + @timing.bounce_scans {
    chatter = @rng.next()
    var moved: u64 = 0
    for_each_key(from ^ to, key => {
      bit = u64(1) << key
      if now == starts[key] or now >= ends[key] {
        moved |= bit
      } else if now > starts[key] {
        moved |= bit & chatter
      }
    })

    on_scan(from ^ moved)
  }
}

fn Stenotype.keep_still<E>(edit self, contacts: u64, scans: SteadyScans, on_scan: fn(u64) fails E)
    fails E {
  glitch_at = @rng.between(1, scans - 1)
  for _ in 0..glitch_at { on_scan(contacts) }

  if @timing.glitch_scans > 0 and @rng.chance(0.5) {
    glitched = contacts ^ (u64(1) << @rng.below(64))
    for _ in 0..@rng.between(1, @timing.glitch_scans) { on_scan(glitched) }
  }

  for _ in glitch_at..scans { on_scan(contacts) }
}

fn for_each_key(keys: u64, visit: fn(masks.Lane64)) {
  var left = keys
  while left != 0 {
    decreases left

    visit(masks.first_set_bit(left))
    left = masks.clear_first_set_bit(left)
  }
}
