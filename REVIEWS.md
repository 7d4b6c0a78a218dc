# Reviews

## 2027-01-07, after "Let the last truck take all"
Two small bugs, both in what the forms show. I found no wrong count, no lost entry and no panic.

### Bugs
1. **The split form can name the wrong tank**, in an ordinary window of 80 by 24.
   - Input: add the tanks `Indoor raceway 1` and `Indoor raceway 12`, each 1,000 L at 40 g/L. Stock Coho, 1,000 at 2 g, in the second. Press `s`, type `Small`, Tab and `400`, and leave the tank blank.
   - Right: the Tank column shows `Indoor raceway 12`, or shows that it has been shortened. It's how the form says where the fish will go.
   - Seen: it reads `Indoor raceway 1`, which is the other tank, with no sign of a cut. Enter records Small in Indoor raceway 12. Someone who put the fish in raceway 1 would see no reason to type it.
2. **In a narrow window, a form's hint cuts a figure short**, so that it reads as another number.
   - Input: in a tank of 20,000 L at 40 g/L, stock Coho, 139,965 at 0.45 g. Press `x` at 40 columns, or `w` at 41.
   - Right: "up to 139,965, or all" and "grams, last 0.45". README.md says that figures are shown in full from 40 columns up, and the ticket that the hint mentions `all`.
   - Seen: "up to 139,96" and "grams, last 0", with no sign of a cut. At 48 columns the first still reads "up to 139,965, or al".

### For the owner to decide
Each of these looks deliberate, or is a known gap, but could hurt someone.
1. **The report shows a weighed load as up to 99 g heavier than it was.** `all` with 101.21 kg reads 101.3 kg there, and 999.999 kg reads 1,000.0. The ticket has it go in "at exactly that weight", and you bill by it. The sum is exact, but it's then rounded up to a tenth. Only the history has the kilograms as typed, a load at a time. Should the report show grams?
2. **After `all`, the next key can act on another tank.** With Coho alone in T1 and T2 empty, ship `all`, and the selection lands on T2. Then `r` retires T2 without asking, and `n` stocks T2. The screen does say T2, and `u` takes it back. But the ticket's point is to retire or restock T1 straight away. Should the selection go to the cohort's tank?
3. **`all` is refused while a cohort's counts disagree.** With 1,000 on the books and 990 counted, it says to count again or write off the 10. That's the open question in NOTES.md. It hides nothing, and `all` works once the count is settled.
4. **A second terminal's report can be out of date, and doesn't say so.** After one terminal shipped all 500 of Chum, `o` on the other still gave 500 live and 0 shipped. It catches up only when a change is tried there.
5. **A move to a tank that doesn't exist can go to one that looks like it.** With only T1 and T12, `m`, `T2`, Enter moves the cohort to T12. The list shows T12 first, but nothing asks.
6. **Destinations that look the same can get separate totals.** `Elk River` with a Cyrillic Е, or with the unseen U+FE0F in it, has its own line in the report. The Hangul filler is accepted as a destination that looks blank.
7. **Another program that writes to the file can lose its line.** A script appended 750 lines, each timed to land during a save, and 7 were lost with no warning. Two boards lost none.

### What I tried
All of it was on the built program, in a terminal.
- The ticket's seven cases, which give the figures that it asks for, and `all` with missing fish, extra fish and none live.
- Splits into several tanks, of every fish and of 40 children. Undo down to an empty file. Odd labels, searches, numbers and pasted text. Windows of 40 to 99 columns, and five time zones.
- Files that were cut short, doubled, damaged or had a byte-order mark or CRLF. Files that were reached by a link, or moved or emptied while open.
- Two terminals racing 150 times, one through a link. 15 kills around a save. 7,000 random actions on two terminals, with resizing.
- 415,000 entries, and 10,000 cohorts in one tank. Nothing took more than about 0.6 s.
