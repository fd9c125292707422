# Notes

## Open questions
None.

## Rules that must always hold
1. A sighting reaches me in my own frame's coordinates, as every link between the two frames stood at the sighting's time.
2. No frame has two parents, and no frame is its own ancestor. A link that is refused changes nothing.
3. I'm never sent a position that was guessed from before a link's first sample, or after a moving link's last, or that was blended from two samples more than that link's longest gap apart, as it was set when they were blended.
4. For each sighting that is published while I'm subscribed, I get exactly one answer: the converted sighting, or a notice that names the missing link.
5. A sighting waits for a late sample, but never longer than the hold. Its notice is delayed for as long as the broker is busy.
6. A subscriber that stops reading doesn't slow what the others are sent. It holds up only those who need samples from that same connection.
7. I get a `gap` notice only if the link that it names is on my path and has a gap at that time, and it never waits for the hold to end.
8. A `found` pose is the ride's sighting, put on its carrier as the links stood at the ride's time, and brought to my frame as they stood at the time that I asked about. Neither step is ever guessed.
9. Each accepted question gets exactly one answer, and nobody else gets it.
10. Neither a ride nor a question waits longer than the hold. As with a sighting, no hold ends while the broker is busy.
11. Setting one link's longest gap changes no other link's, and no link's samples.
12. A `maxgap` that's refused changes nothing.
13. While I keep reading, nothing that I send costs me an answer that I'm owed, or my `bye`. README.md says how slowly I may read, and for how long.
14. The order in which different links send the same samples never stalls the broker.

## Other rules
- Only the links between the two frames are needed. One above both of them is never waited for.
- If several links are missing, a notice names one that's too old ahead of one with a gap, and that ahead of one that's late. Within a kind, it names the first that's met going up from the sighting's frame, and then from the subscriber's.
- A held sighting gets its `too_old` notice as soon as a link on its path drops the samples that it needed, and its `gap` notice as soon as one has a gap at its time, even if it was waiting for another link.
- A `maxgap` applies to the samples that its link already has, as well as to later ones. So a longer one closes old gaps. A shorter one may open some, and then whatever is waiting in one on its path gets its `gap` at once.
- A `maxgap` changes nothing that was already worked out. A part keeps its place, an unplaced ride stays unplaced, and an answer that's queued is sent as it is.
- Frames in separate trees are `unlinked`, whatever gaps their links have.
- A sighting waits for a link that doesn't exist yet, for the same hold, since that link's first sample may be on its way.
- A subscriber's 512 holds are shared by all publishers and its own questions. When they're all in use, a sighting that can't be converted gets its notice at once, and a question that would wait gets its `lost`.
- A hold is cut short, with its notice, when the subscriber's connection is ending. Closing the sending side ends a connection.
- Cutting a question's wait short doesn't end its ride's wait, so the same question may get `unplaced` and later `found`.
- A question whose ride is waiting waits too, even if the path from the carrier to the subscriber already has a gap or is too old.
- A `where` from a subscriber that has been cut off, or that has 10,000 unsent answers, isn't accepted. In place of a reply, it gets the answers that it's owed and `bye too_slow`.
- With `--hold 0s`, a ride or a question never waits, even for a sample that's sent right behind it. A sighting may still catch such a sample.
- A part that was forgotten or dropped leaves nothing behind, so its next ride may have any TIME. An unplaced ride still refuses an earlier one.
- A shutdown gives a subscriber about 3 s to read what it's owed, and then drops it with no `bye`.
- A sighting is converted with the links that the broker has at that moment. So one that arrives ahead of a new `fix` gets the old pose, even if its time is after the new one's.
- After its device's clock is set back, a link refuses samples until it's unlinked or the clock has caught up.
- A line that the broker hasn't run by the time that its subscriber is cut off is never run, even if it was sent earlier.
- A subscriber's place is free once its last answers have been written, even if it hasn't closed. If the broker is full, a connection that has had its `bye` and is idle may be closed early to make room.
- Links stay when their device disconnects. Sighting numbers start again at 1 when the broker restarts.
- A pose that's sent out never has a negative `qw`.
- A client is dropped after 60 s without starting its first line, or without finishing one that it has started. Otherwise it may stay silent.
