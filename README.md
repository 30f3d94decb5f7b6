# steno
A Stet package that debounces sixty-four contacts at once with vertical counters, and gathers a stenotype's chattering key presses into clean chords. A scan takes a few nanoseconds, and never allocates.

Add it to your project with `stet add PATH_TO_THIS_FOLDER keys/steno`. This program then prints `1011`, once:

```stet
import keys/steno { Keyboard }
import keys/steno/stenotype { Stenotype }

fn main() {
  // Counters of 3 bits allow a settling time of up to 8 scans.
  var keyboard = Keyboard<3>.new(settle_scans: 5)

  // Firmware would read its contacts here, on a timer.
  var machine = Stenotype.new(seed: 1)
  machine.strike(0b1011, contacts => {
    if keyboard.scan(contacts) is some(chord) { Console.print(chord.to_radix(2)) }
  })
}
```

Scans and chords are `u64`s with a bit for each key, in which 1 means closed. If your contacts read low when they're closed, invert them, and keep unwired bits at 0.

| Call | What it does |
|-|-|
| `Keyboard<bits>.new(settle_scans)` | Starts with every key up. It fails with `BadSettlingTime` unless `settle_scans` is from 1 to 2^bits. `bits` can be from 0 to 62, and fewer are quicker. |
| `scan(contacts)` | Takes one scan. If that ends a stroke, it returns the chord. |
| `keys_down()` | The keys that are down now, after debouncing. |
| `pending_chord()` | The keys of the stroke so far. |

A key changes state on the `settle_scans`th scan in a row that differs from it. Five scans that are 1 ms apart span 4 ms, so that setting ignores any glitch of less than 4 ms.

Three more modules can be imported by themselves:
- `steno/debounce` has the `Debouncer`, for any contacts, whether or not they make chords.
- `steno/chords` has the `Gatherer`, for keys that are already clean.
- `steno/stenotype` has the simulated machine. Its `Timing` says how far apart the fingers land, and how long contacts chatter and glitch.

## The demo
    stet build demo/main.stet -o tmp/demo && tmp/demo

It draws one stroke scan by scan, and then prints a sentence on paper tape:

    K raw    ____##_############################_##__________________________
      clean  ______________###############################___________________
    A raw    ____##############################______________________________
      clean  ___________##############################_______________________
    T raw    ____##################################_#__##____________________
      clean  ___________########################################_____________
                                                                ^ chord

## Speed
    stet build bench/main.stet -o tmp/bench && tmp/bench

These are typical times for a hundred million scans, on one core of a shared x86-64 server:

| Input | 3 bits | 8 bits |
|-|-|-|
| Simulated typing | 0.2 s | 0.3 s |
| Noise on every contact | 0.3 s | 0.7 s |
| Noise on one contact, which defeats branch prediction | 0.7 s | 0.9 s |

## What's proved
These hold for any scans and any settling time, with counters of up to 16 bits:
- Each key behaves as if it had an ordinary counter of its own, scan for scan (debounce.stet).
- A key changes state only if its contact has read the new way for the whole settling time, so a shorter glitch never registers. If it has read one way for that long, the key is in that state (proved.stet).
- A chord comes out on the scan that accepts a stroke's last release, and on no other. It has exactly the keys that were accepted during that stroke (proved.stet).
- A scan never allocates, panics or loops forever.
- A settling time is refused exactly when it's less than 1 or too long for the counters.

## What's only tested
- Counters of more than 16 bits have one test, at 62 bits.
- The simulator, and the promise on its `Timing` that each stroke makes exactly its chord. test/hundred_million.stet checks every chord in a hundred million simulated scans.
- Speed is only measured. The package hasn't been tried on a real keyboard.

The tests also compare keys and chords with sixty-four plain counters, in plain.tests.
