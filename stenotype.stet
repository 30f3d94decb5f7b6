// A simulated stenotype, for trying firmware without the hardware. Its keys land and lift a little
// apart, its contacts chatter as they close and open, and now and then one of them glitches.

pub module

import masks
import random

// A glitch needs a clean scan on each side, or it could join up with some chatter.
pub type SteadyScans = Size where it >= 2

// The defaults suit one scan a millisecond.
//
// Each stroke makes exactly its chord if the settling time is more than both `bounce_scans` and
// `glitch_scans`, and at most half of both `hold_scans` and `rest_scans`.
pub data Timing {
  // A chord's keys land up to this far apart, and lift up to this far apart.
  roll_scans: Size = 12,
  // After a contact first closes or opens, it reads at random, and is steady within this long.
  bounce_scans: Size = 4,
  // How long the whole chord stays down, not counting a glitch.
  hold_scans: SteadyScans = 60,
  // How long the keys that lifted stay up afterward, not counting a glitch.
  rest_scans: SteadyScans = 80,
  // In half of all holds and rests, some contact reads wrongly for up to this long.
  glitch_scans: Size = 3,
}

pub type Stenotype { timing: Timing, rng: random.Rng }

// The same seed and strokes always give the same scans.
pub fn Stenotype.new(seed: u64, timing: Timing = Timing {}) -> Stenotype {
  Stenotype { timing, rng: random.new(seed) }
}

// Presses a chord, holds it, releases it and rests, and passes each scan of that to `on_scan`.
pub fn Stenotype.strike<E>(edit self, chord: u64, on_scan: fn(u64) fails E) fails E {
  @move_keys(0, chord, on_scan)
  @keep_still(chord, @timing.hold_scans, on_scan)
  @move_keys(chord, 0, on_scan)
  @keep_still(0, @timing.rest_scans, on_scan)
}

// Writes a passage in which each stroke overlaps the next, and passes each scan to `on_scan`.
//
// After its hold, a stroke lifts only some of its keys. A rest later, the next stroke's keys land,
// and the others lift `overlap_scans` after that. If the next stroke has any of those, they land
// again after one more rest. A stroke of just one key doesn't overlap the next, which would join
// it.
//
// First-up sending gives back exactly the passage under the same timings as `Timing` gives for
// strokes, whatever the overlap and the holdable keys. A chord of 0 is a pause, and gives nothing.
pub fn Stenotype.roll<E>(
  edit self,
  passage: [u64],
  overlap_scans: SteadyScans,
  on_scan: fn(u64) fails E,
) fails E {
  var lingering: u64 = 0
  for at, chord in passage {
    @move_keys(lingering, lingering | chord, on_scan)
    if lingering != 0 {
      landed = chord & ~lingering
      @keep_still(lingering | landed, overlap_scans, on_scan)
      @move_keys(lingering | landed, landed, on_scan)
      if landed != chord {
        @keep_still(landed, @timing.rest_scans, on_scan)
        @move_keys(landed, chord, on_scan)
      }
    }

    @keep_still(chord, @timing.hold_scans, on_scan)
    lingering = @choose_lingering(chord, passage.get(at + 1) else 0)
    @move_keys(chord, lingering, on_scan)
    @keep_still(lingering, @timing.rest_scans, on_scan)
  }
}

// Chooses the keys of a chord that stay down until the next one has begun.
fn Stenotype.choose_lingering(edit self, chord: u64, next: u64) -> u64 {
  // An overlap takes a key to begin the next stroke, one to linger and one to end this stroke.
  first_to_land = @choose_key(next) else return 0
  last_to_lift = @choose_key(chord & ~first_to_land) else return 0
  first_to_lift = @choose_key(chord & ~last_to_lift) else return 0
  last_to_lift | (chord & ~first_to_land & ~first_to_lift & @rng.next())
}

fn Stenotype.choose_key(edit self, keys: u64) -> u64? {
  if keys == 0 { return none }
  var left = keys
  for _ in 0..@rng.below(keys.count_ones()) { left = masks.clear_first_set_bit(left) }
  left ^ masks.clear_first_set_bit(left)
}

fn Stenotype.move_keys<E>(edit self, from: u64, to: u64, on_scan: fn(u64) fails E) fails E {
  var starts = [0; 64], ends = [0; 64]
  for_each_key(from ^ to, key => {
    starts[key] = @rng.between(0, @timing.roll_scans)
    ends[key] = starts[key] + @rng.between(0, @timing.bounce_scans)
  })

  for now in 0..@timing.roll_scans + @timing.bounce_scans {
    chatter = @rng.next()
    var moved: u64 = 0
    for_each_key(from ^ to, key => {
      bit = u64(1) << key
      if now == starts[key] or now >= ends[key] {
        moved |= bit
      } else if now > starts[key] {
        moved |= bit & chatter
      }
    })

    on_scan(from ^ moved)
  }
}

fn Stenotype.keep_still<E>(edit self, contacts: u64, scans: SteadyScans, on_scan: fn(u64) fails E)
    fails E {
  glitch_at = @rng.between(1, scans - 1)
  for _ in 0..glitch_at { on_scan(contacts) }

  if @timing.glitch_scans > 0 and @rng.chance(0.5) {
    glitched = contacts ^ (u64(1) << @rng.below(64))
    for _ in 0..@rng.between(1, @timing.glitch_scans) { on_scan(glitched) }
  }

  for _ in glitch_at..scans { on_scan(contacts) }
}

fn for_each_key(keys: u64, visit: fn(masks.Lane64)) {
  var left = keys
  while left != 0 {
    decreases left

    visit(masks.first_set_bit(left))
    left = masks.clear_first_set_bit(left)
  }
}
