# Reviews

## 2027-01-07, after "Let the last truck take all"
Two small bugs, both in what the forms show. I found no wrong count, no lost entry and no panic.

### Bugs
1. **The split form can name the wrong tank**, in an ordinary window of 80 by 24.
   - Input: add the tanks `Indoor raceway 1` and `Indoor raceway 12`, each 1,000 L at 40 g/L. Stock Coho, 1,000 at 2 g, in the second. Press `s`, type `Small`, Tab and `400`, and leave the tank blank.
   - Right: the Tank column shows `Indoor raceway 12`, or shows that it has been shortened. It's how the form says where the fish will go.
   - Seen: it reads `Indoor raceway 1`, which is the other tank, with no sign of a cut. Enter records Small in Indoor raceway 12. Someone who put the fish in raceway 1 would see no reason to type it.
2. **In a narrow window, a form's hint cuts a figure short**, so that it reads as another number.
   - Input: in a tank of 20,000 L at 40 g/L, stock Coho, 139,965 at 0.45 g. Press `x` at 40 columns, or `w` at 41.
   - Right: "up to 139,965, or all" and "grams, last 0.45". README.md says that figures are shown in full from 40 columns up, and the ticket that the hint mentions `all`.
   - Seen: "up to 139,96" and "grams, last 0", with no sign of a cut. At 48 columns the first still reads "up to 139,965, or al".

### For the owner to decide
Each of these looks deliberate, or is a known gap, but could hurt someone.
1. **The report shows a weighed load as up to 99 g heavier than it was.** `all` with 101.21 kg reads 101.3 kg there, and 999.999 kg reads 1,000.0. The ticket has it go in "at exactly that weight", and you bill by it. The sum is exact, but it's then rounded up to a tenth. Only the history has the kilograms as typed, a load at a time. Should the report show grams?
2. **After `all`, the next key can act on another tank.** With Coho alone in T1 and T2 empty, ship `all`, and the selection lands on T2. Then `r` retires T2 without asking, and `n` stocks T2. The screen does say T2, and `u` takes it back. But the ticket's point is to retire or restock T1 straight away. Should the selection go to the cohort's tank?
3. **`all` is refused while a cohort's counts disagree.** With 1,000 on the books and 990 counted, it says to count again or write off the 10. That's the open question in NOTES.md. It hides nothing, and `all` works once the count is settled.
4. **A second terminal's report can be out of date, and doesn't say so.** After one terminal shipped all 500 of Chum, `o` on the other still gave 500 live and 0 shipped. It catches up only when a change is tried there.
5. **A move to a tank that doesn't exist can go to one that looks like it.** With only T1 and T12, `m`, `T2`, Enter moves the cohort to T12. The list shows T12 first, but nothing asks.
6. **Destinations that look the same can get separate totals.** `Elk River` with a Cyrillic Е, or with the unseen U+FE0F in it, has its own line in the report. The Hangul filler is accepted as a destination that looks blank.
7. **Another program that writes to the file can lose its line.** A script appended 750 lines, each timed to land during a save, and 7 were lost with no warning. Two boards lost none.

### What I tried
All of it was on the built program, in a terminal.
- The ticket's seven cases, which give the figures that it asks for, and `all` with missing fish, extra fish and none live.
- Splits into several tanks, of every fish and of 40 children. Undo down to an empty file. Odd labels, searches, numbers and pasted text. Windows of 40 to 99 columns, and five time zones.
- Files that were cut short, doubled, damaged or had a byte-order mark or CRLF. Files that were reached by a link, or moved or emptied while open.
- Two terminals racing 150 times, one through a link. 15 kills around a save. 7,000 random actions on two terminals, with resizing.
- 415,000 entries, and 10,000 cohorts in one tank. Nothing took more than about 0.6 s.

## 2027-01-07, a second look at the same program
Two more small bugs, and no wrong count or panic. The first question below matters more than either, as it loses an entry. The code hasn't changed, so the findings above stand.

### Bugs
1. **A board that's out of date turns down a move to a new tank, and doesn't reload.**
   - Input: open two terminals on a file with Coho in T1. On the first, add the tank `Pond 2`. On the second, select Coho, press `m`, type `Pond 2` and press Enter.
   - Right: the board reloads and says so, as it does for a split into Pond 2. NOTES.md says that the next change "is neither made nor refused. The board is reloaded", and README.md that this holds "whatever is tried on it".
   - Seen: "Nothing matches.", and Enter does nothing, however often it's tried. Nothing says that the board is out of date, so the tank seems not to exist.
2. **In a narrow window, the split form's title cuts its figure short.** It's like bug 2 above, but here the cut is marked.
   - Input: stock `Steelhead 26`, 139,965 at 0.45 g, and press `s` at 40 columns.
   - Right: 139,965. README.md says that figures are shown in full from 40 columns up.
   - Seen: "Split Steelhead 26, which has 139,9…". With a label of 31 characters, it's cut at 60 columns too.

### For the owner to decide
Each of these follows the documented rules, or is left open by them, but could hurt someone.
1. **Typing into a form that didn't open can remove the last entry for good.** Record 35 deaths in Coho, and restart, which selects a tank. Press `x`, and type `Quarry Pond` without looking up. `x` only says "Select a cohort first", so `u` asks to undo, `y` agrees, and `o` opens the report, which clears the "Undone" message. The deaths are gone from the file, with no trace and no redo. `Buyer` does the same. Should undo be harder to confirm, or be possible to take back?
2. **An earlier mistake can only be mended by undoing everything since.** Of 1,000 fish, type 500 deaths for 50, and later count 950. The board offers to record the 450 extra as found. The report then says 500 dead and 65.5% survival, where the truth is 50 and 95.0%. Entering a morning's 35 deaths twice likewise makes 70, and the form doesn't ask. Do you want an entry that corrects losses?
3. **Grading can make biomass vanish, and so let a tank be overfilled.** T1 may hold 10 kg, and has 1,000 at 10 g. Split 500 at 5 g into T2, and leave the weight of the rest blank. They stay at 10 g, though they must average 15. So T1 reads 5.0 kg for 7.5, and takes another 5 kg. Should the form warn when a split changes the total weight?
4. **One unbalanced cohort can make tanks look the same**, at 80 columns. With 139,965 fish and 165 missing, `Indoor raceway 12` and `Indoor raceway 13` both read "Indoor raceway …", and the cohort's details don't name its tank. At 40 columns, the list for a move cuts such a label to as little as "Indo…".
5. **The board doesn't say which file it has, or that it's a new one.** A link whose target is missing opens as an empty ledger, and the first entry starts a new file there. A hard link parts from the ledger at the first save, without warning.
6. **Esc is lost if the next key arrives with it**, as it may over a slow connection. `l`, `5`, then Esc and `l` together, then `3` and Enter records 53 deaths.
7. **A tank's limit is rounded up too.** A tray of 15 L at 35 g/L may hold 0.525 kg, but with 0.55 kg it reads "0.6 / 0.6", over its limit. The density beside it is right.
8. **Case isn't ignored for the Turkish ı.** The destinations `Işık` and `IŞIK` get separate totals.

### What I tried
All of it was on the built program, in tmux.
- Clicks and the wheel. Windows of 6 to 16 rows, and long labels at 40, 60 and 80 columns. Scrolling through a split of 120 children, in the history and in the question for undo.
- Keys typed with no form open, the keypad's Enter, and pasted tabs, line breaks and invisible characters in numbers. Jumping to labels with wide, combining and punctuation characters.
- A form left open past midnight, or suspended while another terminal recorded. A backup restored while undo was asking. A write that failed partway, which left the file as it was.
- Hand-edited lines with misspelled, doubled, negative, null or too precise fields, which were all refused by line number. A folder, a missing folder, a pipe and a name of 250 characters as the file. Odd values of TZ, TERM and LANG.
- A lot 20,000 splits deep, 3,000 tanks, and a label of 21,000 characters. Nothing took more than about half a second.
- Not tried: a file shared between users, or one that the user may not write, since I had a single account that can write anything.
