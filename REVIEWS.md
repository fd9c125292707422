# Reviews

Each describes the commit that it names. The three bugs have since been fixed, and the owner has settled the other points as README.md and NOTES.md now describe them.

## 2027-01-09, at 2d3f186

`P(x)` stands for `x 0 0 0 0 0 1`. Everything was run on the built program, over TCP.

### Bug: a long chain that reports from its tip down stalls the broker, and samples that came in time are called `late`

**Input.** For a chain of N links:
1. A robot sends `move f1 f0 0 P(1)`, `move f2 f1 0 P(1)`, and so on up to `fN`.
2. 32 connections each send `subscribe f0`.
3. A camera sends `see p fN 5000 P(0)` 512 times. All are held.
4. In one write, the robot sends each link's next sample, `move fI fI-1 10000 P(1)`, with I going from N down to 1.

**The right answer.** Each subscriber gets `seen NUMBER p fN 5000 P(N)` for all 512, about as soon as when step 4 goes from 1 up to N. The input is within every limit, and the links may report in any order. Rule 5 in NOTES.md says that a sighting waits for a late sample, and README.md gives 3 s for the release with every limit reached.

**What it did.**

| N | Options | From 1 up to N | From N down to 1 |
|-|-|-|-|
| 32 | none | All are `seen`, in 0.05 s. | All 16,384 answers are notices, such as `missing 1 p f32 5000 late f21 f20`, in three runs of three. Every sample had been sent within 40 ms of the first sighting, and the hold is 250 ms. |
| 256 | `--hold 10m` | 0.3 s | 36 to 39 s |
| 256, with 64-byte names | `--hold 10m` | 1.5 s | 51 to 61 s |

Rides are slow in the same way: 4,096 that waited on the last of those chains took 13 s, with no subscribers. A small cell (8 links and 3 subscribers) was fine, and no pose was ever wrong.

### For the owner to decide

These follow from what README.md or NOTES.md says, so they aren't counted as bugs. Each was seen, with a subscriber in `floor`. The first five give a position that may be wrong, with no warning.

1. **A link's `maxgap` is lost without the device being told.** After `maxgap arm 10000`, anyone's `unlink arm` drops it. The arm's next `move` gets `ok` and makes a new link, and samples 100 ms apart are blended again. It can't tell that it has to send `maxgap` again.
2. **A shorter `maxgap` leaves a blended place** (the open question in NOTES.md). With belt samples at 0 and 100000, send `ride bolt belt floor 50000 P(0)` and `maxgap belt 10000`. A sighting on the belt at 50000 gets `gap`, but `where bolt 100000` is `found`.
3. **A part outlasts a reset of its carrier.** Send `move belt floor 0 P(100)`, `ride bolt belt floor 0 P(1)`, `unlink belt` and `move belt floor 1000 P(0)`, as a belt would whose encoder starts again from zero. `where bolt 1000` is `found` at `P(-99)`.
4. **A very long `maxgap` brings back the frozen belt.** After `maxgap belt 9223372036854775807` and one far-future sample, the real samples are refused, and sightings are `seen` as if the belt stood still. README.md says that they get `gap`.
5. **So does a far-future `fix`, with no `maxgap`.** Later calibrations get `out_of_order`, and sightings are `seen` with the old one.
6. **A far-future `ride` blocks its label** until `forget`. Real rides get `out_of_order` and aren't published, and `where` gets `too_early`. README.md gives the cure only for links.
7. **One camera can use up everyone's holds.** After 512 sightings in a misspelled frame, a good sighting got `late` at once, though its sample was the next line.

### What else was tried, with nothing found

- 160,000 random commands of every kind against a separate model, with two subscribers, any rotations, and times near the largest. Every reply and answer matched, and poses were within 2e-9.
- Odd options and text, lines of 1,024 and 1,025 bytes, lines cut short, an HTTP request, and silent clients.
- Two connections changing one link's `maxgap` while others sent samples, sightings and questions.
- 31 subscribers that stop reading, one that's cut off as it publishes, floods during a hold, a paused broker, 256 full links, the 4,097th part, and shutdowns with answers owed.

## 2027-01-09, a second look, at b81ff4d

This looked at what the review above didn't: slow readers, timeouts and long runs. Everything was run on the built program, over loopback TCP, where a socket held about 6,000 answers. `SEE` stands for `see p floor 5 0.123456789 0.123456789 0.123456789 0 0 0 1`. The code hasn't changed, so the bug above is still open.

### Bug 1: a subscriber that sends a line while it reads its last answers loses thousands of them, and its `bye`

**Input.** With `--hold 10m`:
1. A camera sends `ride bolt belt belt 0 P(1)`.
2. An arm sends `subscribe floor` and `where bolt 5`, which gets `ok 1` and is held.
3. The camera sends `SEE` 20,000 times, which cuts the arm off.
4. The arm then reads a steady 500 lines a second, and sends `where bolt 5` every 3 s. It can't yet know that it was cut off.

**The right answer.** It gets about 16,000 `seen`, then `lost 1 bolt belt 5 unlinked belt floor` and `bye too_slow`, as it does if it sends nothing in step 4. README.md says that a subscriber first gets an answer for every sighting up to its cut-off and for every question that got an `ok`, and that it's told `too_slow` whatever else ends its connection. README.md excuses a connection that breaks, but here the client never closed or stopped reading, and there was no shutdown.

**What it did.** In three runs of three, the broker reset the connection after `seen 12111`. The arm lost about 3,900 answers, the answer to question 1, and the `bye`.

- It happens with default options too, to an arm that reads 250 lines a second from the start while a camera sends 1,000, and whether it sends a `where` every 3 s or a `move` about 60 times a second. When the arm's write met the reset first, its input just ended, partway through a `seen` line.
- It doesn't take a cut-off. With 9,000 sightings in step 3, and then `where bolt soon` from the arm, it got about 7,060 answers and no `bye bad_time`.
- In the runs where the arm read 1,000 lines a second or more, it lost nothing.

### Bug 2: a subscriber that stops reading slows the others, and they get `late` for a sample that came in time

**Input.** With default options:
1. One connection sends `subscribe floor`, and never reads again.
2. A device sends 7,000 sightings like `SEE`, and `move belt floor 0 P(0)`.
3. R more connections send `subscribe floor`, and read as fast as they can.
4. In one write, the device sends `see a belt 5000 P(0)`, N sightings in `floor`, and `move belt floor 10000 P(1)`. It reads its replies as they come.

**The right answer.** Each of the R gets `seen` for `a`, about as soon as when step 1 is left out. Rule 6 in NOTES.md says that a subscriber that stops reading holds up nobody else.

**What it did.** Step 4 took about ten times as long, and each of the R got `missing` for `a` in place of its pose. Each figure is from three runs.

| R | N | Without step 1 | With step 1 |
|-|-|-|-|
| 3 | 2,000 | 0.01 s, `seen` | 0.06 s, `seen` |
| 3 | 8,000 | 0.03 s, `seen` | 0.18 to 0.37 s, `missing` in two runs |
| 8 | 4,000 | 0.02 s, `seen` | 0.28 s, `missing` in all |
| 31 | 2,000 | 0.03 s, `seen` | 0.39 to 0.49 s, `missing` in all |

It takes a burst of thousands, so a small cell at a steady pace wouldn't notice. No pose was wrong.

### For the owner to decide

1. **A subscriber that reads very slowly is dropped as if it had stopped.** After a burst of 9,000 sightings, one that read a steady 30 lines a second was reset at 64 s, with 1,929 answers and no `bye`. At 50 a second it got them all. NOTES.md drops only a client that goes 60 s without reading. It isn't counted as a bug, since the server library documents that it sees a client's reading only in large steps.

### What else was tried, with nothing found

- Runs of 0.7 to 1.5 million commands on one connection, with 64-byte names: held sightings, new parts, questions, refusals, and links made and unlinked. Also 20,000 subscribers that came and closed or reset. Memory stayed under 10 MB, and no subscriber's place was lost.
- The timeouts in real time: a stall within a line while answers flow, a split line after 70 s of silence, lines that always straddle two writes, and a hold of 70 s.
- Three six-joint arms at 1 kHz and a camera at 1,500 sightings a second, with one arm silent for 3 s. The other two got every pose.
- 6,000 turns from 1e-12 radians to just short of half a turn, at 10^6 from the axis. All were within 2e-9.
- A subscriber's own questions under a flood, 3,000 publishers at once, and an `unlink` and a release with 32 subscribers' holds full and thousands of answers unsent.
- Frame names that look like HTTP, odd spellings of numbers, IPv6, and signals and restarts on the same port while a camera publishes.
