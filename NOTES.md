# Notes

## Open questions
There are none.

## What must always hold
1. Each side of a design acts only on its own state, its own timers and the notes that reach it.
2. A design passes only if the parcels really arrived as the challenge asks, and fails only if they didn't or it committed a foul.
3. No schedule that's played goes over the challenge's budget, not even the house's.
4. A shortened trace still produces the failure that it's published for.
5. No revision takes a place in a ranking until it has faced every attack that beat its earlier versions.
6. In every new ranking, two designs with the same tables have the same `tricks_to_break`, whoever entered them and whatever they entered before. The one exception is a break that was saved before this rule, which stands until a cheaper one is found or the design is resubmitted.
7. In every new ranking, no smaller part of the shortened tricks of a design's cheapest break also breaks it.
8. No schedule within the terms, of `safe_up_to` tricks or fewer, breaks that design, and no new final ranking places it above a design with a higher `safe_up_to`.
9. A final ranking has every design's latest accepted version, played against every accepted attack. Once it's published, nothing in that challenge changes, whatever happens to the clock or the server.
10. Nobody sees another member's attack before the night that it's played, and nobody can submit, change or erase anything in another member's name.
11. While the group has a code, nobody becomes a member without it.
12. An attack whose tricks are new to the challenge is never refused as a duplicate, and a refused attack saves nothing and counts toward no quota.
13. A crash loses nothing that was submitted, and never leaves half a ranking published.
14. No night begins while designs and attacks are being refused for lack of memory.

## Other rules
SPEC.md and README.md give the rest.

### Members and requests
- The group's code is checked before the name and the password. A `code` that isn't text counts as wrong, and one that's sent when the group has none is ignored.
- Nothing can be withdrawn, and an account can't be renamed or deleted.
- Anyone may attack, including a challenge's setter and its designers. An attack is played against its author's own design too.
- `…/close` refuses in this order: 404, 403, 400, and then 409 with the error `already_set` or `too_soon`. A `last_night` of null means none at `POST /challenges`, and gets 400 at `…/close`.
- A submission is refused in this order: as `closed`, for not fitting the challenge's terms, as a `duplicate`, and for a quota. One that was accepted, and is repeated with its `idempotency-key`, gets its first reply even after the challenge has closed.

### Games and traces
- A game stops at the deadline, so a copy that's still in the post then does no harm.
- A trick on a note that's never sent does nothing, and still costs 1.
- Several tricks may aim at one note. A loss beats a delay, the longer of two delays counts, and each repeat's copy arrives whatever happens to the original.
- A shortened schedule has the same kind of failure, for the same parcel or side. It may aim at earlier notes or be less late than the attack, and a quite different schedule may be shorter still.

### Nights
- A night plays what had been accepted when it began, so of several revisions in one day only the last is played. Whatever is accepted during a night waits for the next.
- Members' attacks become public as their night begins, even if there's no design to play, and the house's as it finds them. A night's failures and rankings appear together when it ends.
- If the clock is set back, or `NIGHT_EVERY` is shortened, a challenge misses one night at most. One whose `next_night` is later than that is moved to the coming night. The server moves up to 5,000 of those each minute.
- To "face" an attack is to be played against it. A revision that still loses to an old attack is ranked with that loss, and may rise if it's harder to break than before.
- If both an attack and its old forms beat a revision, one failure is published. It comes from the attack itself, unless the shortest of those forms shortens to fewer tricks.
- The house never opens tricks that an open attack already has, in any order.
- Old forms join the attacks one at a time, the fewest tricks first, and every design faces each before the next is chosen. One doesn't join if an earlier one has given its revision a cheaper break, or if its version was revised again before the night.
- Parts of the cheapest breaks join once no old form is left to, and that's repeated for any new cheapest break. A part that's only found after the examination takes no points away.
- Every design's part, and on a last night every design's examination, is finished before any design faces what was found. So a win joins the attacks even if another design's would have done as well, and an examination only has to better the break from the usual night.
- Every game that the examination plays counts toward its 1,000,000, including the shorter schedules that it plays again to see which notes they cause.
- A setter's turn is one short task of one challenge, so slow designs make the rankings of that setter's other challenges later, whoever entered them. Examinations take turns only with each other.

### Rankings
- A design that fails with no tricks is accepted, is ranked below the others, and earns nobody a point.
- Opponents with the same points share a place.

### Quotas and sizes
- Quotas are for each account, and one address may make 600 accounts an hour.
- A member may set 100 challenges, and make 200 attacks and 100 versions in each challenge. The rows of all their versions, in all challenges, may take 5,000 KB, with each version rounded up to a whole KB and costing at least one. A challenge takes 200 designs, and 5,000 attacks a night. Past those, a request gets 409.
- A member may have 100,000 idempotency keys, whose replies are kept in memory. As memory runs short, one who has 1,000 of them is refused sooner than the others, and no night is skipped for that.
- A table has at most 100 rows of 200 bytes, a row at most 8 actions, and a name 1 to 24 letters, digits or underscores. A timer runs for 1 to 300 ticks. A title has at most 200 bytes, and a brief 4,000. A request's body has at most 64 KiB.
