import ./plain
import ./stenotype { Stenotype, Timing }

// Each chord, after the index of the scan that delivered it.
fn deliveries(settle_scans: Int, scans: [u64]) -> List<(Int, u64)> {
  var keyboard = Keyboard<2>.new(settle_scans), delivered = List<(Int, u64)>()
  for now, contacts in scans {
    if keyboard.scan(contacts) is some(chord) { delivered.push((now, chord)) }
  }

  delivered
}

test deliveries {
  // A key chatters as it closes and as it opens.
  2, [1, 0, 1, 1, 0, 1, 0, 0, 1, 0, 0] => [(7, 1)]
  // A glitch makes no chord, and doesn't join one.
  2, [4, 0, 1, 5, 1, 0, 0]             => [(6, 1)]
  // A dropout doesn't split a stroke.
  2, [3, 3, 0, 3, 3, 0, 0]             => [(6, 3)]
  // A contact that hasn't settled when the stroke ends belongs to the next one.
  2, [1, 1, 0, 2, 2, 0, 0]             => [(3, 1), (6, 2)]
  // If it settles on that very scan, the stroke goes on.
  2, [1, 1, 2, 2, 0, 0]                => [(5, 3)]
  // A stuck key holds the chord back.
  2, [3, 3, 1, 1, 1, 1]                => []
  // Once it lets go, the strokes that it held back are one chord, and it's in there too.
  2, [3, 3, 1, 1, 5, 5, 1, 1, 0, 0]    => [(9, 7)]
}

test "a stroke can be watched as it builds up" {
  var keyboard = Keyboard<0>.new(1)
  expect keyboard.scan(3) is none and keyboard.scan(6) is none
  expect keyboard.keys_down() == 6 and keyboard.pending_chord() == 7
  expect keyboard.scan(0) == 7
  expect keyboard.keys_down() == 0 and keyboard.pending_chord() == 0
}

test "a bad settling time is refused" {
  expect Keyboard<2>.new(0) fails BadSettlingTime { scans: 0, max_scans: 4 }
  expect Keyboard<2>.new(5) fails BadSettlingTime { scans: 5, max_scans: 4 }
}

type SettleScans = Int where 1 <= it <= 8
type RunLength = Int where 1 <= it <= 10

// Some scans in a row that are all the same. None means that every contact is open, which has to be
// common for strokes to end.
data Run { contacts: u64?, scans: RunLength }

test "keys and chords match the plain version" (settle_scans: SettleScans, runs: List<Run>) {
  var keyboard = Keyboard<3>.new(settle_scans), counters = plain.Counters.new(settle_scans)
  var history = List<u64>()
  for run in runs {
    contacts = run.contacts else 0
    for _ in 0..run.scans {
      history.push(counters.scan(contacts))
      expect keyboard.scan(contacts) == plain.chord_due(history)
      expect keyboard.keys_down() == history.last()
    }
  }
}

fn expect_same_as_plain<bits>(settle_scans: Int, scans: [u64]) {
  var keyboard = Keyboard<bits>.new(settle_scans), counters = plain.Counters.new(settle_scans)
  var history = List<u64>()
  for contacts in scans {
    history.push(counters.scan(contacts))
    expect keyboard.scan(contacts) == plain.chord_due(history)
    expect keyboard.keys_down() == history.last()
    expect keyboard.pending_chord() == plain.stroke_so_far(history)
  }
}

fn typing(seed: u64, scans_per_ms: Size) -> List<u64> {
  timing = Timing {
    roll_scans: 12 * scans_per_ms,
    bounce_scans: 4 * scans_per_ms,
    hold_scans: 10 * scans_per_ms,
    rest_scans: 10 * scans_per_ms,
    glitch_scans: 3 * scans_per_ms,
  }

  var machine = Stenotype.new(seed, timing), scans = List<u64>()
  for chord in [0x8000_0000_0000_0001, seed] {
    machine.strike(chord, contacts => scans.push(contacts))
  }

  scans
}

// The shorter settling times let some chatter and glitches through.
test "simulated typing matches the plain version, scan for scan" (seed: u64) {
  expect_same_as_plain<3>(1 + Int(seed % 8), typing(seed, scans_per_ms: 1))
  expect_same_as_plain<6>(1 + Int(seed % 40), typing(seed, scans_per_ms: 8))
}
