# Notes

## Open questions
None.

## Rules that must always hold
1. A sighting reaches me in my own frame's coordinates, as every link between the two frames stood at the sighting's time.
2. A `found` pose is the ride's sighting, put on its carrier as the links stood at the ride's time, and brought to my frame as they stood at the time that I asked about.
3. No step of either is guessed from before a link's first sample, or after a moving link's last, or blended from two samples more than that link's longest gap apart, as it was set when they were blended.
4. No frame has two parents, and no frame is its own ancestor.
5. A command that's refused changes nothing.
6. Setting one link's longest gap changes no other link's, and no link's samples.
7. I get exactly one answer for each sighting that's published while I'm subscribed, and for each of my accepted questions: a pose, or a notice that names the missing link. Nobody else gets the answer to my question.
8. A sighting, a ride or a question waits for a late sample, but never longer than the hold, except that no hold ends while the broker is busy.
9. I get a `gap` notice only if the link that it names is on my path and has a gap at that time, and it never waits for the hold to end.
10. While I keep reading, nothing that I send costs me an answer that I'm owed, or my `bye`. README.md says how slowly I may read, and for how long.
11. A subscriber that stops reading doesn't slow what the others are sent. It holds up only those who need samples from that same connection.
12. The order in which different links send the same samples never stalls the broker.

## Other rules

### Links and poses
- Only the links between the two frames are needed. One above both of them is never waited for.
- A sighting is converted with the links that the broker has at that moment. So one that arrives ahead of a new `fix` gets the old pose, even if its time is after the new one's.
- After its device's clock is set back, a link refuses samples until it's unlinked or the clock has caught up.
- Links stay when their device disconnects. Sighting numbers start again at 1 when the broker restarts.
- A pose that's sent out never has a negative `qw`.

### Notices and holds
- If several things are missing, a notice says `unlinked` ahead of `too_old`, that ahead of `gap`, and that ahead of `late`. Within a kind, it names the first link that's met going up from the sighting's frame, and then from the subscriber's.
- A wait ends as soon as any link on its path drops the samples that it needed, or has a gap at its time after a sample or a shorter `maxgap`, even if it was waiting for another link.
- With `--hold 0s`, a ride or a question never waits, even for a sample that's sent right behind it. A sighting may catch such a sample.

### Parts
- A question whose ride is waiting waits too, even if the path from the carrier to the subscriber already has a gap or is too old.
- Cutting a question's wait short doesn't end its ride's wait, so the same question may get `unplaced` and later `found`.
- A part that was forgotten or dropped leaves nothing behind, so its next ride may have any TIME.

### Connections
- A client is dropped after 60 s without starting its first line, or without finishing one that it has started. Otherwise it may stay silent.
- A hold is cut short, with its notice, when the subscriber's connection is ending. Closing the sending side ends a connection.
- A `where` from a subscriber that has 10,000 unsent answers isn't accepted, and cuts it off as a sighting would.
- A line that the broker hasn't run by the time that its subscriber is cut off is never run, even if it was sent earlier.
- A subscriber's place is free once its last answers have been written, even if it hasn't closed. If the broker is full, a connection that has had its `bye` and is idle may be closed early to make room.
