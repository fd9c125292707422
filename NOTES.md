# Notes

## Open questions
- **Who may publish?** The spec names no sign-in, so anyone who can reach the port may publish, subscribe and change links. It belongs on the cell's own network.
- **How long is "briefly"?** 250 ms, unless `--hold` says otherwise.
- **Does a sighting wait for a link that doesn't exist yet?** Yes, for the same hold, since that link's first sample may be on its way.
- **May a link be fixed?** The spec speaks of "the moving links", so others stand still. A fixed link's pose holds from its timestamp until its next one. That is taken as what its device declared, and not as extrapolation. So a sighting that arrives ahead of a new `fix` gets the old pose, even if its time is after the new one's. The alternative is for every link to keep sending samples.
- **How far apart may two samples be?** The spec gives no limit, so the broker interpolates across any gap, even one in which a device was offline. **One sample with a wrong, far-future time therefore freezes its link:** the real samples are refused, and subscribers get `seen` with a stale pose, and no notice. The alternative is a longest gap, beyond which they get a notice.
- **May one camera use up the holds?** A subscriber holds at most 512 sightings, whoever published them, and one more that can't be converted gets its notice at once. So 512 sightings in a misspelled frame leave other cameras' with no hold until those expire. The alternative is a share for each publisher.
- **Should a device's samples be read while it isn't reading?** They aren't. If a belt publishes and subscribes on one connection and stops reading, others get `late` for the belt's link. The alternative is to keep reading, and queue its replies. Today such a device should use two connections.

## Rules that must always hold
1. A sighting reaches me in my own frame's coordinates, as every link between the two frames stood at the sighting's time.
2. No frame has two parents, and no frame is its own ancestor. A link that is refused changes nothing.
3. I'm never sent a position that was guessed from before a link's first sample, or after a moving link's last.
4. For each sighting that is published while I'm subscribed, I get exactly one answer: the converted sighting, or a notice that names the missing link.
5. A sighting waits for a late sample, but never longer than the hold. Its notice is delayed for as long as the broker is busy.
6. A subscriber that stops reading holds up nobody else, except those who need samples from that same connection.

## Other rules
- Only the links between the two frames are needed. One above both of them is never waited for.
- If several links are missing, a notice names one that's too old ahead of one that's late, and otherwise the first that's met going up from the sighting's frame, and then from the subscriber's.
- A held sighting gets its `too_old` notice as soon as a link on its path drops the samples that it needed.
- A hold is cut short, with its notice, when the subscriber's connection is ending. Closing the sending side ends a connection.
- A shutdown gives a subscriber about 3 s to read what it's owed, and then drops it with no `bye`.
- A sighting is converted with the links that the broker has at that moment. So send a new `fix` before the sightings that it should apply to.
- After a sample with a wrong, far-future time, or a clock that was set back, a link refuses samples until it's unlinked.
- Links stay when their device disconnects. Sighting numbers start again at 1 when the broker restarts.
- A pose that's sent out never has a negative `qw`.
- A client is dropped after 60 s without starting its first line, finishing one that it has started, or reading what it's sent. Otherwise it may stay silent.
