# steno
This Stet package is for people who write a stenotype's firmware. A stenotype's keys are pressed several at a time, and their contacts chatter as they close and open. You give the package each *scan*, which is one reading of up to sixty-four contacts. It filters out the chatter, and gives you one *chord* for each stroke, with all of the keys that were pressed in it. A scan takes a few nanoseconds, and never allocates.

A key goes down or comes up once its contact has read the new way for a number of scans in a row, which you choose. That number is the *settling time*. The scans in a row that have differed from a key so far are its *streak*, and a reading that ends too soon to move the key is a *glitch*. A chord is sent when every key is up, which is called *all-up*, or if you prefer as soon as one of its keys is, which is called *first-up*.

## Limits to know before you plan firmware
- **Stet has no target yet for a microcontroller, or any 32-bit processor.** The speeds given here are for native builds. The package hasn't been tried on a real keyboard.
- **There's no timeout for a stuck key.** Under all-up, all that's written meanwhile comes out as one chord when the key lifts.
- **A glitch can delay a key, and so lose, merge or split strokes.** It never presses or releases a key, but it restarts that key's streak. That can lose a very short tap, merge two strokes that nearly touch, or split one whose keys barely overlap.
- **Streaks are counted in scans, and aren't scaled when your scan rate changes.** So shortening the settling time just as the scan rate slows can let a glitch through. When you slow down, take as many slow scans as the new time before you change to it. When you speed up, lengthen the time first.
- **First-up depends on the order in which fingers move.** A finger that lifts before another lands splits the stroke. A key that lands before any of the previous stroke's has lifted joins that stroke.

## Getting started
Make a project and add the package to it, with this folder's path in place of `PATH_TO_THIS_FOLDER`:

    stet new firmware tool empty
    cd firmware
    stet add PATH_TO_THIS_FOLDER keys/steno

Replace src/main.stet with this program, and run it with `stet run`. It strikes three keys on a simulated stenotype whose contacts chatter, and prints their chord, `1011`, once.

```stet
import keys/steno { Keyboard }
import keys/steno/stenotype { Stenotype }

fn main() {
  // Counters of 3 bits allow a settling time of up to 8 scans.
  var keyboard = Keyboard<3>.new(settle_scans: 5)

  // Firmware would read its contacts here, on a timer.
  var machine = Stenotype.new(seed: 1)
  machine.strike(0b1011, contacts => {
    if keyboard.scan(contacts) is some(chord) { Console.print(chord.to_radix(2)) }
  })
}
```

Scans and chords are `u64`s with a bit for each key, in which 1 means closed. If your contacts read low when they're closed, invert them, and keep unwired bits at 0.

| Call | What it does |
|-|-|
| `Keyboard<bits>.new(settle_scans)` | It makes a keyboard with every key up, all-up sending and no holdable keys. It fails with `BadSettlingTime` unless the settling time, `settle_scans`, is from 1 to 2^bits. |
| `scan(contacts)` | It takes one scan. If that ends a stroke, it returns the chord. |
| `keys_down()` | It returns the keys that are down now, after debouncing. |
| `pending_chord()` | It returns what would come out if the next scan ended the stroke, or 0 between strokes. |
| `set_settle_scans(settle_scans)`, `settle_scans()` | They change and read the settling time. A change fails just as `new` would, and then changes nothing. |
| `set_sending(sending)`, `sending()` | They choose and read when a chord is sent, which is `:all_up` or `:first_up`. |
| `set_holdable(keys)`, `holdable()` | They choose and read the keys that can be held from one first-up chord into the next. |

`bits` is the width of each key's counter, and can be from 0 to 62. Fewer bits make a keyboard smaller. They make it quicker too, unless the settling time is 8 or less, which uses at most 3 of them. More than 62 is a caller's mistake, and not a `BadSettlingTime`: `stet prove` and `stet release` refuse the caller's program, and any other build panics in `new`.

A key changes state on the scan that brings its streak up to the settling time. Five scans that are 1 ms apart span 4 ms, so that setting ignores any glitch of less than 4 ms.

Three more modules can be imported by themselves:
- `steno/debounce` has the `Debouncer`, for any contacts, whether or not they make chords. It has the same `set_settle_scans` and `settle_scans`.
- `steno/chords` has the `Gatherer`, for keys that are already clean. It has the same `set_sending` and `set_holdable`. Give its `add` every scan, since after a change to first-up a stroke can end with no key moving.
- `steno/stenotype` has the simulated machine. Its `Timing` says how far apart the fingers land, and how long contacts chatter and glitch. It can `strike` one chord, or `roll` a passage.

## Changing the settling time
The settling time can be changed between any two scans, even in the middle of a stroke. This program prints a refusal, then `3`, and then the chord `11`:

```stet
import keys/steno { Keyboard }

fn main() {
  // Choose `bits` for the longest time that you'll ever want.
  var keyboard = Keyboard<3>.new(settle_scans: 2)
  for _ in 0..2 { _ = keyboard.scan(0b11) }

  for asked in [3, 9] {
    keyboard.set_settle_scans(asked) catch refusal { Console.print("{refusal}") }
  }

  Console.print("{keyboard.settle_scans()}")
  for _ in 0..3 {
    if keyboard.scan(0) is some(chord) { Console.print(chord.to_radix(2)) }
  }
}
```

The new time applies to every key, from the next scan. The change itself sends no chord, and leaves the keys that are down, the open stroke, the leftovers and the other settings as they are.

A key that's part-way through settling keeps its streak. If that has already reached the new time, the key changes state on the next scan, unless its contact has gone back. If your scan rate is changing too, follow the order that's given in the limits above.

## All-up or first-up
A stroke begins with a press, and its *own keys* are those pressed during it. A key that's still down after its chord was sent is a *leftover*, until it comes up.

| | All-up | First-up |
|-|-|-|
| The chord comes out | when every key is up, leftovers too | on the first scan that leaves one of the stroke's own keys up |
| It has | the stroke's own keys | those, and each holdable leftover that was down just before that scan |
| Strokes that overlap | are one chord | stay apart |
| A stuck key | stops all writing | is in one chord, and then a leftover |

This program prints `11` and then `1100`, where all-up would give `1111`:

```stet
import keys/steno { Keyboard }
import keys/steno/stenotype { Stenotype }

fn main() {
  var keyboard = Keyboard<3>.new(settle_scans: 5)
  keyboard.set_sending(:first_up)

  // For as long as this key stays down, it's in every chord.
  keyboard.set_holdable(0b1)

  var machine = Stenotype.new(seed: 1)
  machine.roll([0b0011, 0b1100], overlap_scans: 10, contacts => {
    if keyboard.scan(contacts) is some(chord) { Console.print(chord.to_radix(2)) }
  })
}
```

Either setting can be changed between any two scans, even with keys down. The change applies from the next scan, and `pending_chord()` shows it at once. Keys go on settling, and an open stroke keeps its own keys.

A held key must be let go last. If it comes up before the scan that ends a stroke, it isn't in that chord.

### Rolling on the simulator
In `roll`, a stroke is held for `hold_scans` and then lifts only some of its keys. The next stroke's keys land `rest_scans` later, and the others lift `overlap_scans` after that. If the next stroke has any of those, they land again after one more rest, so a shared key always comes up in between. A stroke of just one key doesn't overlap the next, which would join it. A chord of 0 is a pause.

First-up gives back exactly the passage, less its pauses, if the settling time is more than both `bounce_scans` and `glitch_scans`, and at most half of both `hold_scans` and `rest_scans`. That holds for any `roll_scans`, `overlap_scans` and holdable keys. The default `Timing` allows a settling time of 5 to 30 scans.

## The demo
Run this in the package's folder:

    stet build demo/main.stet -o tmp/demo && tmp/demo

It draws one stroke scan by scan, and then prints a sentence on paper tape:

    K raw    ____##_############################_##__________________________
      clean  ______________###############################___________________
    A raw    ____##############################______________________________
      clean  ___________##############################_______________________
    T raw    ____##################################_#__##____________________
      clean  ___________########################################_____________
                                                                ^ chord

Last, it rolls that sentence, and prints what each way of sending makes of the same scans:

    all-up    |                  T   |  the
    all-up    |S K    AO     PB  T   |  ?
    all-up    |   P H A          T   |  mat

    first-up  |                  T   |  the
    first-up  |  K    A          T   |  cat
    first-up  |S      A          T   |  sat
    first-up  |        O     PB      |  on
    first-up  |                  T   |  the
    first-up  |   P H A          T   |  mat

## Speed
The times here are typical for a native build on one core of a shared x86-64 server, where they vary by a third from run to run.

This command replays a billion scans of fast typing, one to a call:

    stet build bench/typing.stet -o tmp/typing && tmp/typing 1 5 3 && tmp/typing 8 40 6 first_up

| Scans a millisecond | Settling time | `bits` | All-up | First-up | Size of the `Keyboard` |
|-|-|-|-|-|-|
| 1 | 5 scans | 3 | 1.4 s | 1.4 s | 128 bytes |
| 8 | 40 scans | 6 | 1.2 s | 1.2 s | 176 bytes |

Those are the medians of 25 runs. Where your loop lands in memory can add about 0.3 ns to a scan.

Scans don't all take the same time. One in which every contact agrees with its key skips the counters, and most scans of typing are like that. This times a hundred million scans of other input too:

    stet build bench/main.stet -o tmp/bench && tmp/bench

| Input | 3 bits, settling in 5: all-up | First-up | 8 bits, settling in 40: all-up | First-up |
|-|-|-|-|-|
| Typing, at one scan a millisecond | 0.14 s | 0.17 s | 0.35 s | 0.35 s |
| Noise on every contact | 0.2 s | 0.3 s | 0.45 s | 0.5 s |
| Noise on one contact, which defeats branch prediction | 0.7 s | 0.7 s | 0.75 s | 0.75 s |

A change of settling time takes about 20 ns with 3 bits, 25 ns with 6 and 350 ns with 62. This command times it:

    stet build bench/changing.stet -o tmp/changing && tmp/changing

## What's proved
The compiler proves these rules for a `Keyboard` with counters of any width from 0 to 62 bits, whatever the scans, and however its settings are changed between them. The claims are in proved.stet, steno.stet and debounce.stet.

### Keys
- Each key behaves as if it had an ordinary counter of its own, scan for scan.
- A glitch never presses or releases a key. A key changes state only if its contact has read the new way for the whole settling time. That's the time in force for the scan, counted in scans.
- A steady contact always registers. Once it has read one way for that long, the key is in that state.

### Chords
These rules are about keys after debouncing, so they don't promise that a glitch leaves the chords unchanged.
- A chord comes out on the scan that ends its stroke, and on no other. It has exactly the keys that the table under "All-up or first-up" gives.
- The pending chord is always what would come out if the next scan ended the stroke.
- Each press goes into the next chord, and every chord has at least one new press. No press is still waiting once all keys are up.
- A key is in a later chord without a new press only if it's holdable, and was held down until just before that chord's scan.

### Settling times
- A time is refused exactly when it's less than 1 or too long for the counters, whether for a new keyboard or for a change. The refusal holds that time and the longest that's allowed.
- A refused time changes nothing, and the time read back is always the last one accepted.
- An accepted time leaves each key's state and streak, the stroke, the pending chord and the other settings as they were.

### Other guarantees, and where the proofs stop
A scan never panics or loops forever, and nor does making a keyboard or changing its settling time. The compiler also checks, at each width, that a scan never allocates.

One more rule is proved just for a keyboard that keeps the settings it was made with, and so is all-up. A key is in a chord exactly when, at some scan since the previous chord, its contact had been closed for the whole settling time. No chord is held back once every contact has been open for that long.

By themselves, a `Debouncer` and a `Gatherer` are proved to follow the same rules for counting and for sending, one call at a time (debounce.stet, chords.stet).

The proofs stop at this package's calls. They say nothing about how firmware reads its contacts, or how evenly its scans are spaced. The check on allocating is of this package's own native build, and not of an importer's program or of JavaScript. To check a native program of yours, put `claim never allocates` on the function that scans.

## What's only tested
- The simulator is only tested. Its tests check that its chatter and glitches fill the ranges in its `Timing`, that its contacts don't move in step, that rolled strokes overlap and that a seed's strokes stay the same. They also check its promises that each stroke makes exactly its chord, and that first-up gives back a rolled passage.
- Long runs on the simulator are tested by two scripts. test/hundred_million.stet checks every chord in a hundred million scans, and again while the settling time changes. test/hundred_million_rolled.stet does so for rolled passages.
- Speed is only tested. test/worst_case_speed.stet fails if a hundred million noisy scans take more than 10 s of CPU time with 3 bits, or 40 s with 62, under either way of sending. That's about ten times what they take, or more, so only the benchmarks would show a smaller slowdown.
- The safe order for slowing the scan rate is tested on two examples, since the package knows nothing of real time. The order for speeding up has no test of its own.
- test/too_wide.sh tests that an importer's release refuses counters that are too wide.
- The wording of a refusal and the demo's output are only tested.

The tests also compare the package with a slow and obvious version, in plain.tests. They compare keys at every width, and both ways of sending at a few, with and without changes to the settings. The longest settling time that they count out is 1,100,000 scans, so longer ones rest on the proofs alone.

## Working on the package
Run `stet test` as you work. A change has to pass `stet prove --thorough` and then `stet test --thorough --scripts`. NOTES.md has the rules that must always hold.

- steno.stet has the `Keyboard`, which joins the `Debouncer` in debounce.stet to the `Gatherer` in chords.stet. streaks.stet has the debouncer's arithmetic for a change of settling time.
- proved.stet states the rules over whole histories of scans, and says which claim each rests on. The lemmas are in proofs/.
- Each module's tests are in the .tests file of the same name. harness.tests explains how the keyboard's cases are written.
