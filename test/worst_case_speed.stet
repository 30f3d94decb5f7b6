// Expects a hundred million scans to take seconds at most, on the input that's slowest to scan.
//
// It counts CPU time, so that a busy machine still passes. For a slow one, the limits are about ten
// times what this takes, or more.
import random
import steno { Keyboard, Sending }
import unix

const recording_size = 1_000_000
const replays = 100

data TooSlow { bits: Int, sending: Sending, took: Duration, limit: Duration }

fn cpu_time() -> Duration {
  Duration.from_ms(unix.Process.read_clock(:thread) / 1_000_000)
}

fn expect_within<bits>(limit: Duration, noisy_contacts: u64, sending: Sending) {
  var rng = random.new(1)
  recording = List.filled_by(recording_size, _ => rng.next() & noisy_contacts)

  // This is the shortest settling time that uses every word of the counters.
  var keyboard = Keyboard<bits>.new(min(9, 1 << bits)), chords = 0
  keyboard.set_sending(sending)
  keyboard.set_holdable(rng.next())
  start = cpu_time()
  for _ in 0..replays {
    for contacts in recording {
      if keyboard.scan(contacts) is not none { chords += 1 }
    }
  }

  // The chords are printed so that the compiler can't leave the scans out.
  took = cpu_time() - start
  Console.print("{bits} bits, {sending.name}: {chords} chords in {took}")
  if took > limit { fail TooSlow { bits, sending, took, limit } }
}

fn main() {
  // With every contact noisy, no scan takes the shortcut for a quiet keyboard. With just one, the
  // processor can't predict which scans will.
  for noisy_contacts in [u64.max_value(), 1] {
    for sending in Sending.all {
      expect_within<3>(10s, noisy_contacts, sending)
      expect_within<62>(40s, noisy_contacts, sending)
    }
  }
}
