# Reviews

## 2027-01-07, at 6c07b09
No bug found.

### What was tried
- From a separate project, 15 million random steps over every width from 0 to 62 bits, against a model that has no counters and looks back over the scans. The steps mixed scans, changes of sending and holdable keys, and up to three settling times in a row, among them 8, 9, 2^bits, 2^bits + 1, 0 and both ends of Int. Every chord, key, pending chord, refusal and time read back agreed. So did a `Debouncer` and a `Gatherer` joined by hand.
- A count of 300,000 scans, kept through changes to 1, 2^62 and 300,002.
- 3 million simulated strokes, struck under both ways of sending and rolled under first-up, many at the tightest timings that are promised. They had repeats, pauses, single keys, all 64 keys, any holdable keys and overlaps of 2 to 200 scans. Every passage came back exactly, as it did under the default `Timing` at each settling time from 5 to 30.
- The README's three programs, the demo and the benchmarks, which give what it says. The slowest hundred million scans, noise at 62 bits, took 3.2 s.
- Counters of 63 and 64 bits, which are refused as the README says. An allocation planted in a scratch copy, for 37 bits alone, was caught by `stet prove`.

### For the owner to decide
These follow the rules as written, but could hurt a writer. Each list gives the contacts that are closed on scans 1, 2, 3 and so on, with "-" for none. Sending is all-up unless it says otherwise.

1. **A stuck key silently stops all-up writing, and the strokes are lost.** Settling in 2: A, A, AB, AB, A, A, AC, AC, and then A for 1,000 scans sends nothing. When A comes up, there's one chord, ABC. NOTES.md says that there's no timeout. Under first-up, the first chord has A in it, and so does every later one if A is holdable.
2. **A glitch never registers, but it can change the chords,** since it restarts its key's count. SPEC.md's ordinary counters do the same, so the question is only whether rule 2 of NOTES.md ("it never ends a stroke or joins a chord") promises too much. Settling in 3, with one wrong scan:

   | Effect | Without the glitch | With it |
   |-|-|-|
   | Two strokes merge | A, A, A, -, -, -, B, B, B, B, -, -, - gives A and then B | A on scan 6 gives AB |
   | One stroke splits | A, A, A, AB, B, B, B, B, B, -, -, - gives AB | - on scan 6 gives A and then B |
   | A short tap is lost | A, A, A, A, A, -, -, - gives A | - on scan 3 gives nothing |

3. **Slowing the scan rate can let a glitch through,** since counts aren't scaled. Start at 40, scan A four times, change to 5 and scan A once more. After five open scans, the chord A comes out. Going from 8 scans a millisecond to 1, the closed scans span about 1.4 ms, though either setting alone ignores 4 ms. The ticket names a change of scan rate as a use.
4. **First-up gives a wrong chord with no warning, within the limits that the README lists.** Settling in 1: A, AB, B, BC, C, - splits into AB and C, and AB, ABC, C, - joins into ABC. With A holdable, AB, A, AC, C, - gives AB and then C, without A.
