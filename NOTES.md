# Notes

## Open questions
- **Who may publish?** The spec names no sign-in, so anyone who can reach the port may publish, subscribe and change links. It belongs on the cell's own network.
- **How long is "briefly"?** 250 ms, unless `--hold` says otherwise.
- **May a link be fixed?** The spec speaks of "the moving links", so others stand still. A fixed link's pose holds from its timestamp until its next one. That is taken as what its device declared, and not as extrapolation.
- **How far apart may two samples be?** The spec gives no limit, so the broker interpolates across any gap, even one in which a device was offline.

## Rules that must always hold
1. A sighting reaches me in my own frame's coordinates, as every link between the two frames stood at the sighting's time.
2. No frame has two parents, and no frame is its own ancestor. A link that is refused changes nothing.
3. I'm never sent a position that was guessed from before a link's first sample, or after a moving link's last.
4. For each sighting that is published while I'm subscribed, I get exactly one answer: the converted sighting, or a notice that names the missing link.
5. A sighting waits for a late sample, but never longer than the hold.
6. A subscriber that stops reading holds up nobody else.
