# Notes

## Open questions
- **Does "face" mean "survive"?** Here it means "be played against". A revision that still loses to an old attack is ranked with that loss, and may rise if it's harder to break than before.
- **Who is in the working group?** The spec doesn't say how members are admitted, so anyone who can reach the server may join.
- **When does a contest end?** The spec gives no end, so a challenge is played every night for good.

## What must always hold
1. Each side of my design acts only on its own state, its own timers and the notes that reach it.
2. My design passes only if the parcels really arrived as the challenge asks, and fails only if they didn't.
3. No schedule that's played against me goes over the challenge's mischief budget, not even the service's own.
4. A shortened trace still produces the failure that it's published for.
5. Nobody's revised design takes a place in the ranking until it has faced every attack that beat its earlier versions.
6. Nobody sees my attack before the night that it's played, and nobody can submit, change or erase anything in my name.
7. A crash loses nothing that I submitted, and never leaves half a ranking published.
