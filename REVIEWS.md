# Reviews

## 2027-01-09, at 2d3f186

`P(x)` stands for `x 0 0 0 0 0 1`. Everything was run on the built program, over TCP.

### Bug: a long chain that reports from its tip down stalls the broker, and samples that came in time are called `late`

**Input.** For a chain of N links:
1. A robot sends `move f1 f0 0 P(1)`, `move f2 f1 0 P(1)`, and so on up to `fN`.
2. 32 connections each send `subscribe f0`.
3. A camera sends `see p fN 5000 P(0)` 512 times. All are held.
4. In one write, the robot sends each link's next sample, `move fI fI-1 10000 P(1)`, with I going from N down to 1.

**The right answer.** Each subscriber gets `seen NUMBER p fN 5000 P(N)` for all 512, about as soon as when step 4 goes from 1 up to N. The input is within every limit, and the links may report in any order. Rule 5 in NOTES.md says that a sighting waits for a late sample, and README.md gives 3 s for the release with every limit reached.

**What it did.**

| N | Options | From 1 up to N | From N down to 1 |
|-|-|-|-|
| 32 | none | All are `seen`, in 0.05 s. | All 16,384 answers are notices, such as `missing 1 p f32 5000 late f21 f20`, in three runs of three. Every sample had been sent within 40 ms of the first sighting, and the hold is 250 ms. |
| 256 | `--hold 10m` | 0.3 s | 36 to 39 s |
| 256, with 64-byte names | `--hold 10m` | 1.5 s | 51 to 61 s |

Rides are slow in the same way: 4,096 that waited on the last of those chains took 13 s, with no subscribers. A small cell (8 links and 3 subscribers) was fine, and no pose was ever wrong.

### For the owner to decide

These follow from what README.md or NOTES.md says, so they aren't counted as bugs. Each was seen, with a subscriber in `floor`. The first five give a position that may be wrong, with no warning.

1. **A link's `maxgap` is lost without the device being told.** After `maxgap arm 10000`, anyone's `unlink arm` drops it. The arm's next `move` gets `ok` and makes a new link, and samples 100 ms apart are blended again. It can't tell that it has to send `maxgap` again.
2. **A shorter `maxgap` leaves a blended place** (the open question in NOTES.md). With belt samples at 0 and 100000, send `ride bolt belt floor 50000 P(0)` and `maxgap belt 10000`. A sighting on the belt at 50000 gets `gap`, but `where bolt 100000` is `found`.
3. **A part outlasts a reset of its carrier.** Send `move belt floor 0 P(100)`, `ride bolt belt floor 0 P(1)`, `unlink belt` and `move belt floor 1000 P(0)`, as a belt would whose encoder starts again from zero. `where bolt 1000` is `found` at `P(-99)`.
4. **A very long `maxgap` brings back the frozen belt.** After `maxgap belt 9223372036854775807` and one far-future sample, the real samples are refused, and sightings are `seen` as if the belt stood still. README.md says that they get `gap`.
5. **So does a far-future `fix`, with no `maxgap`.** Later calibrations get `out_of_order`, and sightings are `seen` with the old one.
6. **A far-future `ride` blocks its label** until `forget`. Real rides get `out_of_order` and aren't published, and `where` gets `too_early`. README.md gives the cure only for links.
7. **One camera can use up everyone's holds.** After 512 sightings in a misspelled frame, a good sighting got `late` at once, though its sample was the next line.

### What else was tried, with nothing found

- 160,000 random commands of every kind against a separate model, with two subscribers, any rotations, and times near the largest. Every reply and answer matched, and poses were within 2e-9.
- Odd options and text, lines of 1,024 and 1,025 bytes, lines cut short, an HTTP request, and silent clients.
- Two connections changing one link's `maxgap` while others sent samples, sightings and questions.
- 31 subscribers that stop reading, one that's cut off as it publishes, floods during a hold, a paused broker, 256 full links, the 4,097th part, and shutdowns with answers owed.
