# Notes

## Open questions
- **Which gives way when the rematch rule and the bye rule collide?** Sometimes every pairing without a rematch gives someone a second bye. The spec's rematch rule has no exception, and its bye rule says "could take", so the desk reads that as "could take without forcing a rematch". It gives the second bye, and says so before the round is confirmed. If a rematch can't be avoided anyway, the bye rule holds with no exception.
- **May the organizer overrule those two rules by swapping?** The spec says "nobody", so no. A swap that breaks one is shown, since it may be a step toward a good pairing, but the round can't be confirmed like that.

## Rules that must always hold
1. Nobody gets a rematch while a complete pairing without one exists. If none exists, the desk says so before I confirm.
2. Every active player appears exactly once in a round, and nobody else does.
3. Nobody gets a second bye while someone else could take a first.
4. A result that the screen shows is already saved.
5. Correcting an old result updates the standings, and never changes who played whom.
6. The reasons that the desk gives for a pairing are the ones it had at the time.
