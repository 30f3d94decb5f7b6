// Times a hundred million scans, for each way of sending and several widths of counter and kinds of
// input.
import random
import steno { Keyboard, Sending }
import steno/stenotype { Stenotype }

// A recording is replayed, so that making the scans isn't part of the time.
const recording_size = 1_000_000
const replays = 100

data Workload { name: Text, scans: List<u64> }

// Chords of about eight keys, with the simulator's usual chatter.
fn typing() -> Workload {
  var rng = random.new(1), machine = Stenotype.new(2), scans = List<u64>()
  while scans.size < recording_size {
    machine.strike(rng.next() & rng.next() & rng.next(), contacts => scans.push(contacts))
  }

  scans.truncate(recording_size)
  Workload { name: "typing", scans }
}

fn noise(name: Str, noisy_contacts: u64) -> Workload {
  var rng = random.new(1)
  Workload { name, scans: List.filled_by(recording_size, _ => rng.next() & noisy_contacts) }
}

fn count_chords<bits>(edit keyboard: Keyboard<bits>, scans: [u64]) -> Int {
  var chords = 0
  for contacts in scans {
    if keyboard.scan(contacts) is not none { chords += 1 }
  }

  chords
}

fn time<bits>(workload: Workload, settle_scans: Int, sending: Sending) {
  var keyboard = Keyboard<bits>.new(settle_scans), chords = 0
  keyboard.set_sending(sending)
  start = Clock.monotonic()
  for _ in 0..replays { chords += count_chords(edit keyboard, workload.scans) }
  seconds = (Clock.monotonic() - start).float_seconds()
  setup = "{workload.name.pad_end(20)} {sending.name.pad_end(8)}  {bits} bits"
  Console.print("{setup}  {seconds.to_fixed(2)} s  {chords} chords")
}

fn main() -> u8 {
  // This is read at run time, so that the compiler can't fold it into the loop.
  settle_scans = match Env.args() {
    [] => 5
    [argument] if argument.to_int() is some(scans) => scans
    else => {
      Log.line("usage: bench [SETTLE_SCANS]")
      return 2
    }
  }

  // With every contact noisy, no scan takes the shortcut for a quiet keyboard. With just one, the
  // processor can't predict which scans will.
  for workload in [typing(), noise("all contacts noisy", u64.max_value()), noise("one noisy", 1)] {
    for sending in Sending.all {
      time<3>(workload, settle_scans, sending)
      time<8>(workload, 8 * settle_scans, sending)  // A short time would use only three bits.
    }
  }

  0
}
