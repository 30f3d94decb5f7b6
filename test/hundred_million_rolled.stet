// Runs a hundred million simulated scans of rolled passages through a first-up keyboard, and
// expects each passage to come out exactly, whatever keys are holdable.
import random
import steno { Keyboard }
import steno/stenotype { Stenotype }

data WrongChords { passage: List<u64>, delivered: List<u64> }

fn main() {
  var keyboard = Keyboard<3>.new(settle_scans: 5), machine = Stenotype.new(1), rng = random.new(2)
  keyboard.set_sending(:first_up)

  var scans = 0, strokes = 0
  while scans < 100_000_000 {
    keyboard.set_holdable(rng.next())
    passage = List.filled_by(20, _ => rng.next() & rng.next() & rng.next())
    var delivered = List<u64>()
    machine.roll(passage, overlap_scans: 10, contacts => {
      scans += 1
      if keyboard.scan(contacts) is some(chord) { delivered.push(chord) }
    })

    if delivered != passage.filter(chord => chord != 0) { fail WrongChords { passage, delivered } }
    strokes += passage.size
  }

  Console.print("{strokes.with_commas()} strokes came out right, in {scans.with_commas()} scans")
}
