# Reviews

## 2027-01-07, at 6c07b09
No bug found.

### What was tried
- From a separate project, 15 million random steps over every width from 0 to 62 bits, against a model that has no counters and looks back over the scans. The steps mixed scans, changes of sending and holdable keys, and up to three settling times in a row, among them 8, 9, 2^bits, 2^bits + 1, 0 and both ends of Int. Every chord, key, pending chord, refusal and time read back agreed. So did a `Debouncer` and a `Gatherer` joined by hand.
- A count of 300,000 scans, kept through changes to 1, 2^62 and 300,002.
- 3 million simulated strokes, struck under both ways of sending and rolled under first-up, many at the tightest timings that are promised. They had repeats, pauses, single keys, all 64 keys, any holdable keys and overlaps of 2 to 200 scans. Every passage came back exactly, as it did under the default `Timing` at each settling time from 5 to 30.
- The README's three programs, the demo and the benchmarks, which give what it says. The slowest hundred million scans, noise at 62 bits, took 3.2 s.
- Counters of 63 and 64 bits, which are refused as the README says. An allocation planted in a scratch copy, for 37 bits alone, was caught by `stet prove`.

### For the owner to decide
These follow the rules as written, but could hurt a writer. Each list gives the contacts that are closed on scans 1, 2, 3 and so on, with "-" for none. Sending is all-up unless it says otherwise.

1. **A stuck key silently stops all-up writing, and the strokes are lost.** Settling in 2: A, A, AB, AB, A, A, AC, AC, and then A for 1,000 scans sends nothing. When A comes up, there's one chord, ABC. NOTES.md says that there's no timeout. Under first-up, the first chord has A in it, and so does every later one if A is holdable.
2. **A glitch never registers, but it can change the chords,** since it restarts its key's count. SPEC.md's ordinary counters do the same, so the question is only whether rule 2 of NOTES.md ("it never ends a stroke or joins a chord") promises too much. Settling in 3, with one wrong scan:

   | Effect | Without the glitch | With it |
   |-|-|-|
   | Two strokes merge | A, A, A, -, -, -, B, B, B, B, -, -, - gives A and then B | A on scan 6 gives AB |
   | One stroke splits | A, A, A, AB, B, B, B, B, B, -, -, - gives AB | - on scan 6 gives A and then B |
   | A short tap is lost | A, A, A, A, A, -, -, - gives A | - on scan 3 gives nothing |

3. **Slowing the scan rate can let a glitch through,** since counts aren't scaled. Start at 40, scan A four times, change to 5 and scan A once more. After five open scans, the chord A comes out. Going from 8 scans a millisecond to 1, the closed scans span about 1.4 ms, though either setting alone ignores 4 ms. The ticket names a change of scan rate as a use.
4. **First-up gives a wrong chord with no warning, within the limits that the README lists.** Settling in 1: A, AB, B, BC, C, - splits into AB and C, and AB, ABC, C, - joins into ABC. With A holdable, AB, A, AC, C, - gives AB and then C, without A.

## 2027-01-07, again, at 0ff81d8
No bug found. This looked where the review above didn't, and its four items still stand.

### What was tried
- Other targets, through a wrapper in a separate project. In JavaScript and in Wasm, both built and released, 1.2 million random steps agreed with an independent model. They covered 12 widths, with keys and settling times on both sides of bits 32 and 53. A seed's struck and rolled scans were the same there as natively.
- A hundred million scans under Node, with 3 bits. Typing took 3.6 s and noise 13 s in JavaScript, and each took 0.8 s in Wasm.
- A settling time of 2^32 + 5, counted out in full from C, with three changes of time just before its end. Two keys each settled on exactly the right scan. The sizes of 128 and 176 bytes are right too.
- An importer that says `must not panic`, and claims that its scans and changes of setting never allocate. It's proved and released. `stet prove deps` passes there too, in 4 minutes.
- The demos, benchmarks and test programs from before each of the five tickets, against today's package. All compile unedited, and the demos print what they did.
- 0.8 million struck strokes and as many rolled, with the settling time and the holdable keys changed before every scan, within the promised timings. For the struck ones, so was the sending. Every passage came back exactly.
- Every choice that the simulator could make for three keys, in passages of any length, at the tightest promised timings for settling times of 1 to 4. This was on a model of the simulator and plain counters, since the real one can't be steered. No chord was wrong, though some were once the hold and rest were two scans too short.
- A passage of a million strokes (8 s), chatter of a million scans, and a simulator that's used again after its closure failed, at each of 699 scans.
- Keyboards copied in mid-stroke and restored, in eight tasks, and misuse: 1,000 bits, a write to a read-only field, and a `Timing` or an overlap that's out of range. The copies agreed with their originals, and each misuse was refused.

ARM wasn't tried, since the toolchain here couldn't build for it.

### For the owner to decide
5. **The package can't yet run on most keyboards' processors, and the README doesn't say so.** It speaks of firmware throughout, but `stet doc LOW-LEVEL` says that Stet has no target for a microcontroller, or any 32-bit processor. SPEC.md names no processor, so this isn't a bug.
