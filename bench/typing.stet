// Replays a recording of a million scans of fast typing into one keyboard, a thousand times.
//
// The chords go to standard output and the time to standard error, so that `stet profile` can check
// that two builds agree.
import random
import steno { Keyboard, Sending }
import steno/stenotype { Stenotype, Timing }

const recording_size = 1_000_000
const replays = 1000

type ScansPerMs = Int where 1 <= it <= 1000

// The simulator's usual timing is nearly six strokes a second, with up to 4 ms of chatter.
fn timing_at(scans_per_ms: ScansPerMs) -> Timing {
  usual = Timing {}
  Timing {
    roll_scans: usual.roll_scans * scans_per_ms,
    bounce_scans: usual.bounce_scans * scans_per_ms,
    hold_scans: usual.hold_scans * scans_per_ms,
    rest_scans: usual.rest_scans * scans_per_ms,
    glitch_scans: usual.glitch_scans * scans_per_ms,
  }
}

fn any_chord(edit rng: random.Rng) -> u64 {
  keys = rng.between(2, 10)
  var chord: u64 = 0
  while chord.count_ones() < keys { chord |= u64(1) << rng.below(64) }
  chord
}

fn record(timing: Timing) -> List<u64> {
  var rng = random.new(1), machine = Stenotype.new(2, timing), scans = List<u64>()
  scans.reserve(recording_size)
  while scans.size < recording_size {
    machine.strike(any_chord(edit rng), contacts => {
      if scans.size < recording_size { scans.push(contacts) }
    })
  }

  scans
}

fn replay<bits>(recording: [u64], settle_scans: Int, sending: Sending) {
  var keyboard = Keyboard<bits>.new(settle_scans), chords = 0, checksum: u64 = 0
  keyboard.set_sending(sending)
  start = Clock.monotonic()
  for _ in 0..replays {
    for contacts in recording {
      if keyboard.scan(contacts) is some(chord) {
        chords += 1
        checksum = checksum *% 31 +% chord
      }
    }
  }

  Log.line("{Clock.monotonic() - start}")
  Console.print("{chords} chords, with the checksum {checksum}")
}

fn usage() -> u8 {
  Log.line(
    "usage: typing SCANS_PER_MS SETTLE_SCANS BITS [all_up|first_up], where BITS is 3, 6 or 8"
  )
  2
}

fn main() -> u8 {
  // The settings are read at run time, so that the compiler can't fold them into the loop.
  arguments = Env.args()
  if arguments.size > 4 { return usage() }
  [some(rate), some(settle_scans), some(bits)] =
    arguments.first_items(3).map(argument => argument.to_int()) else return usage()
  scans_per_ms = ScansPerMs.of(rate) else return usage()
  sending = Sending.from_name(arguments.get(3) else "all_up") else return usage()

  recording = record(timing_at(scans_per_ms))
  match bits {
    3 => replay<3>(recording, settle_scans, sending)
    6 => replay<6>(recording, settle_scans, sending)
    8 => replay<8>(recording, settle_scans, sending)
    else => return usage()
  }

  0
}
