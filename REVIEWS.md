# Reviews

## 2027-01-09, of 1b7b837

**No bug found.** Five things that could hurt a member are left for the owner, below.

### What was tried
On the built server, unless it says otherwise:
- 126 drawn contests of five nights, with revisions, copied tables, repeated attacks and a kill just as each night began. They were compared with a separate model of the game, which tries every schedule. The attacks that were kept, 12,000 shortened failures, and the final `tricks_to_break`, `safe_up_to`, order and points all followed README.md.
- The largest challenge: 200 designs and 5,000 attacks, with a kill during its last night. It closed in 31 s and 24 MB, while another challenge's nights went on. The 201st design and the 5,001st attack were refused.
- Odd names, titles, numbers, rows, tricks, paths and page cursors, including another member's. Wrong group codes. One attack sent 20 times at once, and one design. A key reused by another member, in another challenge and after a restart. README.md's first contest, as written.
- A second server on the same data, a data folder behind a link, and a data file that was cut short or damaged. A cut file starts without what was cut off, and logs it. A damaged one doesn't start.
- In the simulator: the clock set back a year in the middle of a night or an examination, with and without a restart.

### For the owner to decide
1. **A design can win a challenge by sending junk.** With the default terms and `last_night` 2, Ann and Bob enter these tables, and Cyd breaks both with `lose sender 1`, `4` and `7`:

       idle | start  | send a with 1, send b with 2, send c with 3, set t 7 | s1
       s1   | ring t | send a with 1, send b with 2, send c with 3, set t 7 | s2
       s2   | ring t | send a with 1, send b with 2, send c with 3          | s3

       idle | get a | deliver | one
       one  | get b | deliver | two
       two  | get c | deliver | done

   Just before the last night, Bob revises his to begin with 14 notes that the receiver ignores. Cyd's attack now hits the junk, the examination runs out of games, and nobody has another night to attack in. In three runs of three, the final ranking had Bob first and unbroken (`safe_up_to` 2), and Ann second at 3 tricks. Yet `lose sender 15`, `18` and `21` break his. Each step is as NOTES.md and README.md say. Should a design that wasn't examined to the end count as unbroken?
2. **A copy of another member's sealed attack is accepted,** though the ticket asks for 409 whoever made it. Bob and Cyd both sent `repeat sender 1 after 3` before night 1. Both got 201, and the one weakness was published as two failures. This is the open question in NOTES.md.
3. **One member can use far more memory than their quotas suggest.** The setter of a challenge with a 4,000-byte brief sent `…/close` its existing `last_night` 50,000 times, each with a new `idempotency-key`. All got 200. In 90 s the server grew from 17 MB to 304 MB, and its data to 231 MB, and a restart freed none of it. The server library keeps each reply for a day, and allows an account 100,000. By its documentation it holds such a member off once memory is 70% full, which wasn't tried. Should that limit be lower?
4. **An `idempotency-key` only lasts a day,** which README.md and NOTES.md don't say. In the simulator, a design that was repeated with its key after 23 hours got its first reply, and after 25 hours became version 2. That gives it a later submission, which is the last tie-break.
5. **A design can be ranked tougher than a part of a public attack shows,** as NOTES.md allows. With one parcel, a sender sends `a with 1` and then seven of `b with 1`. The receiver delivers the first note, starts sending without end 9 ticks after a third `a`, and delivers a fourth. Bob's attack is `repeat sender 1 after 1` three times, and two of those are enough to run it out of postage. In one challenge of ten the house missed that, and night 1 ranked the design at 3 tricks.
