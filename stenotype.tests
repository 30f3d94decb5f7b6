import ./steno { Keyboard }

fn record(seed: u64, timing: Timing, chords: [u64]) -> List<u64> {
  var machine = Stenotype.new(seed, timing), scans = List<u64>()
  for chord in chords { machine.strike(chord, contacts => scans.push(contacts)) }
  scans
}

fn chords_in(scans: [u64], settle_scans: Int) -> List<u64> {
  var keyboard = Keyboard<4>.new(settle_scans)
  scans.filter_map(contacts => keyboard.scan(contacts))
}

test "perfect contacts give a clean hold and a clean rest" {
  timing = Timing { roll_scans: 0, bounce_scans: 0, hold_scans: 3, rest_scans: 2, glitch_scans: 0 }
  expect record(1, timing, [5, 6]) == [5, 5, 5, 0, 0, 6, 6, 6, 0, 0]
}

test "a seed always gives the same scans, and another gives others" {
  expect record(1, Timing {}, [0xff]) == record(1, Timing {}, [0xff])
  expect record(1, Timing {}, [0xff]) != record(2, Timing {}, [0xff])
}

test "chatter alone, or glitches alone, spoil the chords if the settling time is too short" {
  struck = List.filled(50, u64(1))
  scans = record(1, each(Timing { glitch_scans: 0 }, Timing { bounce_scans: 0 }), struck)
  expect chords_in(scans, 1).size > struck.size
  expect chords_in(scans, 5) == struck
}

type SettleScans = Int where 1 <= it <= 16
type RollScans = Int where 0 <= it <= 20

test "each chord that's struck comes out once, under the worst timing that's promised to work" (
  seed: u64,
  settle_scans: SettleScans,
  roll_scans: RollScans,
  struck: List<u64>,
) {
  timing = Timing {
    roll_scans,
    bounce_scans: settle_scans - 1,
    hold_scans: 2 * settle_scans,
    rest_scans: 2 * settle_scans,
    glitch_scans: settle_scans - 1,
  }

  // Striking no keys gives only glitches.
  expect chords_in(record(seed, timing, struck), settle_scans) == struck.filter(chord => chord != 0)
}

data Unplugged {}

test "a stroke stops at its closure's first failure" {
  var machine = Stenotype.new(1), scans = 0
  expect machine.strike(1, _ => {
    scans += 1
    if scans == 3 { fail Unplugged {} }
  }) fails Unplugged {}

  expect scans == 3
}
