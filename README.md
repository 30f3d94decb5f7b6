# steno
A Stet package that debounces sixty-four contacts at once with vertical counters, and gathers a stenotype's chattering key presses into clean chords. A scan takes a few nanoseconds, and never allocates.

Add it to your project with `stet add PATH_TO_THIS_FOLDER keys/steno`. This program then prints `1011`, once:

```stet
import keys/steno { Keyboard }
import keys/steno/stenotype { Stenotype }

fn main() {
  // Counters of 3 bits allow a settling time of up to 8 scans.
  var keyboard = Keyboard<3>.new(settle_scans: 5)

  // Firmware would read its contacts here, on a timer.
  var machine = Stenotype.new(seed: 1)
  machine.strike(0b1011, contacts => {
    if keyboard.scan(contacts) is some(chord) { Console.print(chord.to_radix(2)) }
  })
}
```

Scans and chords are `u64`s with a bit for each key, in which 1 means closed. If your contacts read low when they're closed, invert them, and keep unwired bits at 0.

| Call | What it does |
|-|-|
| `Keyboard<bits>.new(settle_scans)` | Starts with every key up. It fails with `BadSettlingTime` unless `settle_scans` is from 1 to 2^bits. `bits` can be from 0 to 62. Fewer are smaller, and quicker too unless `settle_scans` is 8 or less, which uses at most 3 of them. |
| `scan(contacts)` | Takes one scan. If that ends a stroke, it returns the chord. |
| `keys_down()` | The keys that are down now, after debouncing. |
| `pending_chord()` | The keys of the stroke so far. |

A key changes state on the `settle_scans`th scan in a row that differs from it. Five scans that are 1 ms apart span 4 ms, so that setting ignores any glitch of less than 4 ms.

Three more modules can be imported by themselves:
- `steno/debounce` has the `Debouncer`, for any contacts, whether or not they make chords.
- `steno/chords` has the `Gatherer`, for keys that are already clean.
- `steno/stenotype` has the simulated machine. Its `Timing` says how far apart the fingers land, and how long contacts chatter and glitch.

## The demo
    stet build demo/main.stet -o tmp/demo && tmp/demo

It draws one stroke scan by scan, and then prints a sentence on paper tape:

    K raw    ____##_############################_##__________________________
      clean  ______________###############################___________________
    A raw    ____##############################______________________________
      clean  ___________##############################_______________________
    T raw    ____##################################_#__##____________________
      clean  ___________########################################_____________
                                                                ^ chord

## Speed
The times here are typical for one core of a shared x86-64 server, where they vary by a third from run to run.

    stet build bench/typing.stet -o tmp/typing && tmp/typing 1 5 3 && tmp/typing 8 40 6

That replays a billion scans of fast typing, one to a call:

| Scans a millisecond | Settling time | `bits` | Time | Size of the `Keyboard` |
|-|-|-|-|-|
| 1 | 5 scans | 3 | 1.6 s | 56 bytes |
| 8 | 40 scans | 6 | 1.6 s | 80 bytes |

Scans don't all take the same time. One in which every contact agrees with its key skips the counters, and most scans of typing are like that. This times a hundred million scans of other input too:

    stet build bench/main.stet -o tmp/bench && tmp/bench

| Input | 3 bits, settling in 5 | 8 bits, settling in 40 |
|-|-|-|
| Typing, at one scan a millisecond | 0.2 s | 0.5 s |
| Noise on every contact | 0.4 s | 0.8 s |
| Noise on one contact, which defeats branch prediction | 0.7 s | 1 s |

## What's proved
These hold for any scans and any settling time, at every width of counter from 0 to 62 bits:
- Each key behaves as if it had an ordinary counter of its own, scan for scan (debounce.stet, steno.stet, proved.stet).
- A key changes state only if its contact has read the new way for the whole settling time, so a shorter glitch never registers. If it has read one way for that long, the key is in that state (proved.stet).
- A chord comes out on the scan that accepts a stroke's last release, and on no other. It has exactly the keys that were accepted during that stroke (proved.stet).
- A key is in a chord exactly when, at some scan since the previous chord, its contact had been closed for the whole settling time. No chord is empty, and none is held back once every contact has been open for that long (proved.stet).
- A scan never panics or loops forever, and nor does making a keyboard.
- A settling time is refused exactly when it's less than 1 or too long for the counters. The refusal holds that time and the longest that's allowed (debounce.stet, steno.stet).

The compiler also checks, at each of those widths, that a scan never allocates.

The proofs stop at this package's calls. They say nothing about how firmware reads its contacts, or how evenly its scans are spaced. The check on allocating is of this package's own native build, and not of an importer's program or of JavaScript. To check a native program of yours, put `claim never allocates` on the function that scans. `bits` of more than 62 is a caller's mistake, and not a `BadSettlingTime`: `stet prove` and `stet release` refuse the caller's program, and any other build panics in `new`.

## What's only tested
- The simulator: that its chatter and glitches fill the ranges in its `Timing`, that its contacts don't move in step, and the promise there that each stroke makes exactly its chord. test/hundred_million.stet checks every chord in a hundred million simulated scans.
- Speed. test/worst_case_speed.stet fails if a hundred million noisy scans take more than 10 s of CPU time with 3 bits, or 40 s with 62. That's about ten times what they take, or more, so only the benchmarks would show a smaller slowdown.
- That an importer's release refuses counters that are too wide (test/too_wide.sh).
- The wording of a refusal, and the demo.

The tests also compare keys at every width, and chords at 3 and 6 bits, with the sixty-four plain counters in plain.tests. The longest settling time that they count out is 1,100,000 scans, so longer ones rest on the proofs alone.

The package hasn't been tried on a real keyboard.
