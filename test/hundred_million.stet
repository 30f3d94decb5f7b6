// Runs a hundred million simulated scans through a keyboard, and as many through one whose settling
// time keeps changing. It expects each chord that was struck to come out exactly once.
import random
import steno { Keyboard }
import steno/stenotype { Stenotype }

data WrongChords { is_changing: Bool, struck: u64, delivered: Int, last: u64 }

fn expect_every_chord<bits>(is_changing: Bool) {
  var keyboard = Keyboard<bits>.new(settle_scans: 5)
  var machine = Stenotype.new(1)
  var rng = random.new(2)
  var scans = 0, strokes = 0
  while scans < 100_000_000 {
    struck = rng.next() & rng.next() & rng.next()
    var delivered = 0, last: u64 = 0
    machine.strike(struck, contacts => {
      if is_changing and rng.chance(0.25) {
        // No scan sees the first time. The second is any that the simulator's timing allows.
        keyboard.set_settle_scans(rng.between(1, 64))
        keyboard.set_settle_scans(rng.between(5, 30))
      }

      scans += 1
      if keyboard.scan(contacts) is some(chord) { (delivered, last) = (delivered + 1, chord) }
    })

    if delivered != Int(struck != 0) or last != struck {
      fail WrongChords { is_changing, struck, delivered, last }
    }

    strokes += 1
  }

  Console.print("{strokes.with_commas()} strokes came out right, in {scans.with_commas()} scans")
}

fn main() {
  expect_every_chord<3>(is_changing: false)
  expect_every_chord<6>(is_changing: true)
}
