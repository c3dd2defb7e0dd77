# Reviews

## 2027-01-09, of 1b7b837

**No bug found.** Five things that could hurt a member are left for the owner, below.

### What was tried
On the built server, unless it says otherwise:
- 126 drawn contests of five nights, with revisions, copied tables, repeated attacks and a kill just as each night began. They were compared with a separate model of the game, which tries every schedule. The attacks that were kept, 12,000 shortened failures, and the final `tricks_to_break`, `safe_up_to`, order and points all followed README.md.
- The largest challenge: 200 designs and 5,000 attacks, with a kill during its last night. It closed in 31 s and 24 MB, while another challenge's nights went on. The 201st design and the 5,001st attack were refused.
- Odd names, titles, numbers, rows, tricks, paths and page cursors, including another member's. Wrong group codes. One attack sent 20 times at once, and one design. A key reused by another member, in another challenge and after a restart. README.md's first contest, as written.
- A second server on the same data, a data folder behind a link, and a data file that was cut short or damaged. A cut file starts without what was cut off, and logs it. A damaged one doesn't start.
- In the simulator: the clock set back a year in the middle of a night or an examination, with and without a restart.

### For the owner to decide
1. **A design can win a challenge by sending junk.** With the default terms and `last_night` 2, Ann and Bob enter these tables, and Cyd breaks both with `lose sender 1`, `4` and `7`:

       idle | start  | send a with 1, send b with 2, send c with 3, set t 7 | s1
       s1   | ring t | send a with 1, send b with 2, send c with 3, set t 7 | s2
       s2   | ring t | send a with 1, send b with 2, send c with 3          | s3

       idle | get a | deliver | one
       one  | get b | deliver | two
       two  | get c | deliver | done

   Just before the last night, Bob revises his to begin with 14 notes that the receiver ignores. Cyd's attack now hits the junk, the examination runs out of games, and nobody has another night to attack in. In three runs of three, the final ranking had Bob first and unbroken (`safe_up_to` 2), and Ann second at 3 tricks. Yet `lose sender 15`, `18` and `21` break his. Each step is as NOTES.md and README.md say. Should a design that wasn't examined to the end count as unbroken?
2. **A copy of another member's sealed attack is accepted,** though the ticket asks for 409 whoever made it. Bob and Cyd both sent `repeat sender 1 after 3` before night 1. Both got 201, and the one weakness was published as two failures. This is the open question in NOTES.md.
3. **One member can use far more memory than their quotas suggest.** The setter of a challenge with a 4,000-byte brief sent `…/close` its existing `last_night` 50,000 times, each with a new `idempotency-key`. All got 200. In 90 s the server grew from 17 MB to 304 MB, and its data to 231 MB, and a restart freed none of it. The server library keeps each reply for a day, and allows an account 100,000. By its documentation it holds such a member off once memory is 70% full, which wasn't tried. Should that limit be lower?
4. **An `idempotency-key` only lasts a day,** which README.md and NOTES.md don't say. In the simulator, a design that was repeated with its key after 23 hours got its first reply, and after 25 hours became version 2. That gives it a later submission, which is the last tie-break.
5. **A design can be ranked tougher than a part of a public attack shows,** as NOTES.md allows. With one parcel, a sender sends `a with 1` and then seven of `b with 1`. The receiver delivers the first note, starts sending without end 9 ticks after a third `a`, and delivers a fourth. Bob's attack is `repeat sender 1 after 1` three times, and two of those are enough to run it out of postage. In one challenge of ten the house missed that, and night 1 ranked the design at 3 tricks.

## 2027-01-09, a second review, of 5e4312d

**One bug,** which only shows when memory is short. It's followed by two more things for the owner. The five above still stand, and weren't tried again.

### The bug: a challenge can close for good while nobody is able to enter it
**Input.**
1. With `NIGHT_EVERY=24h`, Ann sets a challenge with `last_night` 3, and enters README.md's first design.
2. In another challenge, 65 members each enter 100 versions of this design, which is within their quotas. Each side has 54 rows `STATE|CUE||`, padded with spaces to 200 bytes. They pair the states `idle`, `b` to `h` and `*` with the cues `start`, `ring t` and `get w` to `get z`.
3. Restart with `STET_MEMORY=256M NIGHT_EVERY=5s`. Every second, Bob sends Ann's challenge a design and a new attack.
4. After 35 s, restart with no limit on memory. Bob sends his design again.

**The right answer.** NOTES.md lists this among the owner's decisions: "Once memory is short, designs are refused and no night is published until the server is given more." So Ann's challenge should stay at night 0 while Bob is refused, and he should get 201 in step 4.

**What it did.** Nights 1, 2 and 3 were published, though Bob got 507 for every design and attack until the challenge stopped being open. The final ranking has Ann alone, and in step 4 Bob got 409 `closed`. By rule 11 that can't be undone. It happened in three runs of three, and also with 133 and 134 members at 512M.

**How much memory.** It has to be only just short. At 256M, some of Bob's requests got in with 64 members, and with 66 the nights stopped as NOTES.md says. But that's where a server ends up when it fills by itself:
- With no restart, at 512M, members entered versions until one got 507. A challenge then played from night 3 to its last, night 10, and none of Bob's requests got in after night 4.
- At 128M, the failures of four challenges with 200 designs and 5,000 attacks filled it. A small challenge's setter then got 200 from `…/close` for night 12. Nights 9 to 11 were published while all of Bob's requests got 507, and after a restart with more memory he got 409 at once. So he couldn't use any of the notice.

### What else was tried
All on the built server:
- 80 drawn contests that began on e54457c, and were upgraded through 648be1b and 691c0b4 to this release, with one step back. The server was killed as a night began before each change of release. No attack was lost, and names that aren't ASCII could still log in. For all 392 final standings, the version, the failures, `tricks_to_break` and `safe_up_to` agreed with a separate model that tries every schedule. 648be1b refuses to start on data that has a last night.
- 30,000 drawn practice games, with four timers a side, `*` rows, shuffled rows, and names such as `with` and `ring`. Every line of every trace agreed with that model.
- A last night with a million failures, once with memory running out and once with the data file unable to grow. Given room, it finished with the same results both times. Its failures didn't show early, in a list or a cursor.
- 10,000 challenges for 150 s of nights, with no steady growth in memory. After `NIGHT_EVERY` was shortened, half of them were moved a minute later than the rest, a little past what NOTES.md says.
- Practice, logins and SIGTERM during three slow examinations and three slow nights, on one core and on four. Each request took 0.05 s or less.
- Misspelled, doubled and null fields, form bodies, an `idempotency-key` at `/join` and `/login`, a logout across a restart, and odd values of `NIGHT_EVERY`.

### For the owner to decide
6. **One member can hold up everyone's results,** as NOTES.md allows. No quota limits the work that their own challenges cause. These were tried with four such challenges, and a member may set 100:
   - Each had `last_night` 1, the largest `budget`, `max_delay` and `deadline`, and one design that sends about 150 notes and rings seven timers in every tick. Another member's challenge, with one design of 12 notes, took 93 s to close in place of 3 s.
   - Each had one design that rings as many timers, and sends eight copies of its only parcel at tick 289 of 300. Each also had 200 attacks that delay all eight by 19 or 20. Another challenge's ranking of 20 designs came after 63 s in place of 1 s.
7. **`/healthz` answers 200 while every submission gets 507,** whether memory is short or the data file can't grow. So an operator who only watches that won't learn that members are being turned away. Should it fail then?
