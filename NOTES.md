# Notes

## Open questions
There are none.

## What must always hold
1. Each side of my design acts only on its own state, its own timers and the notes that reach it.
2. My design passes only if the parcels really arrived as the challenge asks, and fails only if they didn't or it committed a foul.
3. No schedule that's played against me goes over the challenge's mischief budget, not even the service's own.
4. A shortened trace still produces the failure that it's published for.
5. Nobody's revised design takes a place in the ranking until it has faced every attack that beat its earlier versions.
6. Nobody sees my attack before the night that it's played, and nobody can submit, change or erase anything in my name.
7. A crash loses nothing that I submitted, and never leaves half a ranking published.
8. Two designs with the same tables have the same `tricks_to_break` in every new ranking, whoever entered them and whatever they entered before.
9. While the group has a code, nobody becomes a member without it.
10. No schedule within the terms, of `safe_up_to` tricks or fewer, breaks that design.
11. The final ranking has every design's latest accepted version, played against every accepted attack. Once it's published, nothing in that challenge changes, whatever happens to the clock or the server.
12. A refused attack saves nothing, and doesn't count toward any quota.
13. An attack whose tricks are new to the challenge is never refused as a duplicate.
14. In a new final ranking, no design is placed above one with a higher `safe_up_to`.
15. No night begins while designs and attacks are being refused for lack of memory.
16. In a new ranking, no smaller part of the shortened tricks of a design's cheapest break also breaks it.

## Other rules
The owner has decided these:
- The group is those who have its code, or anyone if there's no `JOIN_CODE`. One address may make 600 accounts an hour, and quotas are for each account.
- To "face" an attack is to be played against it. A revision that still loses to an old attack is ranked with that loss, and may rise if it's harder to break than before.
- A foul fails a design whose parcels all arrived, so a sender that never stops resending fails when its postage runs out.
- An attack is aimed at the whole challenge, so an ignored design, or a copy under a new account, faces it too.
- Results from an earlier release stand. A version keeps the break that it was given, until a cheaper one is found or it's resubmitted. That holds even against rule 8, so a version that an early release played may keep "4 tricks" while a copy breaks at 3.
- Wrong guesses at the group's code aren't limited.
- A member may have 100,000 idempotency keys, as the server library allows, though their replies are kept in memory.
- A challenge is played every night until its `last_night`, if it has one, which never changes once it's set. From the start of that night it takes no designs, revisions or attacks.
- On its last night, and no other, the house examines each design for its cheapest break, in at most 1,000,000 games. That takes no points from opponents.
- An attack gets 409 `duplicate` if its challenge has an open attack with the same tricks, whoever made it, or its sender has one sealed there. A copy of another member's sealed attack is accepted, and both are played, since secrecy comes first. Copies that were saved before this rule stay, and are opened and played.
- A challenge keeps only its latest ranking. Every failure stays in memory, at about 35 MB for each million. Once memory is short, designs and attacks are refused and nights are skipped until the server is given more.

And the rest:
- The group's code is checked before the name and the password. A `code` that isn't text counts as wrong, and one that's sent when the group has none is ignored.
- A member has one design in each challenge. Nothing can be withdrawn, and an account can't be renamed or deleted.
- If a design is revised several times in a day, only the last version is played.
- Whatever is sent once a night has begun waits for the next, unless that night is the last. After an outage there's one night, however many were missed, so an outage puts the last night off.
- Memory counts as short only if it's short for everyone. No night is skipped for one member whom the server library holds off sooner, for having 1,000 idempotency keys.
- `…/close` refuses in this order: 404, 403, 400, and then 409 with the error `already_set` or `too_soon`. A `last_night` of null means none at `POST /challenges`, and gets 400 at `…/close`.
- A challenge that isn't open answers 409 `closed` before it holds a design or an attack to its terms. `duplicate` comes after both of those, and before the quotas. A submission that was accepted, and is repeated with its `idempotency-key` within a day, still gets its first reply.
- Every design is examined before any faces the examination's wins. So "the cheapest break known" is the one from the usual night, and a win joins the attacks even if another design's would have done as well, unless they have the same tricks.
- Every game that the examination plays counts toward its 1,000,000, including the shorter schedules that it plays again to see which notes they cause.
- If the clock is set back, or `NIGHT_EVERY` is shortened, a challenge misses one night at most. One whose `next_night` is later than that is moved to the coming night, within a minute.
- Members' attacks become public as their night begins, even if there's no design to play, and the house's as it finds them. A night's failures and rankings appear together when it ends.
- Anyone may attack, including a challenge's setter and its designers. An attack is played against its author's own design too.
- A design that fails with no tricks is accepted, is ranked below the others, and earns nobody a point.
- A game stops at the deadline, so a copy that's still in the post then does no harm.
- A trick on a note that's never sent does nothing, and still costs 1.
- Several tricks may aim at one note. A loss beats a delay, the longer of two delays counts, and each repeat's copy arrives whatever happens to the original.
- A shortened schedule has the same kind of failure, for the same parcel or side. It may aim at earlier notes or be less late than the attack, and a quite different schedule may be shorter still.
- If both an attack and its old shortened forms beat a revision, one failure is published. It comes from the attack itself, unless the shortest of those forms shortens to fewer tricks.
- Old forms join the attacks one at a time, the fewest tricks first, and every design faces each before the next is chosen. One doesn't join if an earlier one has given its revision a cheaper break, or if its version was revised again before the night. An open attack with the same tricks in another order counts as having them.
- Parts of the cheapest breaks join the attacks once no old form is left to. Every design's part is chosen before any is faced, so one joins even if another design's would have done as well, unless they have the same tricks. That's repeated for any new cheapest break. A part that's only found after the last night's examination takes no points away.
- A setter's turn is one short task of one challenge, so slow designs make the rankings of that setter's other challenges later, whoever entered them. Examinations take turns only with each other.
- Opponents with the same points share a place.
- A member may set 100 challenges, and make 200 attacks and 100 versions in each challenge. The rows of all their versions, in all challenges, may take 5,000 KB, with each version rounded up to a whole KB and costing at least one. A challenge takes 200 designs, and 5,000 attacks a night. Past those, a request gets 409.
- A table has at most 100 rows of 200 bytes, a row at most 8 actions, and a name 1 to 24 letters, digits or underscores. A timer runs for 1 to 300 ticks. A title has at most 200 bytes, and a brief 4,000. A request's body has at most 64 KiB.
