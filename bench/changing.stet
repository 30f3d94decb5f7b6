// Times ten million scans of noise, by themselves and with the settling time changed before each.
import random
import steno { Keyboard }

const recording_size = 1_000_000
const replays = 10

fn time<bits>(recording: [u64], is_changing: Bool) {
  var keyboard = Keyboard<bits>.new(1 << bits), chords = 0
  keyboard.set_sending(:first_up)
  start = Clock.monotonic()
  for _ in 0..replays {
    for contacts in recording {
      if is_changing {
        keyboard.set_settle_scans(1 + Int(contacts % u64(1 << bits)))
      }

      if keyboard.scan(contacts) is not none { chords += 1 }
    }
  }

  each_ns = (Clock.monotonic() - start).float_seconds() * 1e9 / F64(replays * recording_size)
  work = if is_changing { "a change and a scan" } else { "a scan" }
  Console.print("{bits} bits: {each_ns.to_fixed(1)} ns for {work}, {chords} chords")
}

fn main() {
  var rng = random.new(1)
  recording = List.filled_by(recording_size, _ => rng.next())
  for is_changing in [false, true] {
    time<3>(recording, is_changing)
    time<6>(recording, is_changing)
    time<62>(recording, is_changing)
  }
}
