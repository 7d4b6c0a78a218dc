# Fish Cohort Tank Ledger
This program is for a hatchery technician who tracks cohorts of fish as they're moved, graded and shipped. It shows a full-screen board of the tanks and the cohorts in them. It refuses a move that would overfill a tank, and it highlights any cohort whose counts don't balance.

Build it, and then run it with the name of the file that will hold your ledger. The first entry creates that file.

    stet build
    tmp/main hatchery.jsonl

## A first session
Start with no file, and type these steps in order. A letter opens a form, Tab goes to its next field, Enter records it and Esc cancels it.

| Type this | What it does |
|-|-|
| `t` `Raceway` Tab `5000` Tab `35` Enter | This adds a tank of 5,000 liters, with a limit of 35 grams of fish per liter. |
| `t` `Trough` Tab `2000` Tab `40` Enter | This adds a second tank, and selects it. |
| `n` `Coho` Tab `10000` Tab `5` Enter | This stocks the selected tank with 10,000 fish of 5 g each, and selects them. |
| `l` `12` Tab `3` Enter | This records the morning's 12 deaths and 3 culls, which leaves 9,985 fish. |
| `c` `9970` Enter | This enters a fresh count. It's 15 short, so Coho is highlighted. |
| `s` `Large` Tab `4000` Tab `6.5` Tab `Raceway` Enter | This grades 4,000 fish of 6.5 g into Raceway. The form stays open, and asks what the rest weigh. |
| `4` Enter | This says that the rest weigh 4 g each, and records the grading. |
| `/` `large` Enter | This selects the new cohort. |
| `x` `Elk River` Tab `1500` Enter | This ships 1,500 of its fish to Elk River. |
| `/` `coho` Enter | This selects Coho again. |

In a window of 80 by 24, the screen then looks like this, but with today's date.

```
Tank ledger, 2027-01-07                                     1 due   1 unbalanced
Tank / cohort   Fish   Biomass, kg      Density
Raceway        2,500  16.3 / 175.0   4 / 35 g/L  ░░░░░░░░░░
  Large        2,500          16.3   6.5 g each  losses due
Trough         5,985   24.0 / 80.0  12 / 40 g/L  ██░░░░░░░░
  Coho         5,985          24.0     4 g each  ! 15 missing, losses done










────────────────────────────────────────────────────────────────────────────────
Cohort Coho, parent of Large
Start 10,000 = 5,985 live + 12 dead + 3 culled + 4,000 split off
5,970 by count, so 15 missing. Count again, or write off under losses.
Losses were last recorded on 2027-01-07.
────────────────────────────────────────────────────────────────────────────────
l losses  c count  f found  w weigh  m move  s split  x ship  h history  o lots
n new cohort  t add tank  r retire tank  / jump  a all entries  u undo  q quit
```

Coho's 15 fish are still missing. To write them off, type `l`, Tab twice, `15` and Enter. Press `q` to quit, as every entry has already been saved.

## The books and a fresh count
The *books* are what your entries add up to. A cohort's *live count* is the number of fish that it has by the books: its starting count, less its deaths, its culls, the fish split off from it and the fish shipped.

A *fresh count* is the number of fish that you actually saw in the tank. It never overwrites the books, and is kept beside them. If it's lower, the difference is *missing*, and if it's higher, the difference is *extra*. The cohort stays highlighted until you count again and agree, write off the missing fish as dead, or record the extra ones as found.

Later deaths, culls, splits and shipments come off both counts, and can't take more fish than the smaller one has. A tank's biomass uses the larger one. A cohort is *open* until both are zero. Then it's *closed*, and leaves the board, though its entries stay in the ledger.

## Keys
The arrows select a tank or a cohort.

| Key | What it does |
|-|-|
| `l` | Records the cohort's deaths and culls, and writes off missing fish. Leave it blank for a morning with no losses. |
| `c` | Enters a fresh count. |
| `f` | Records extra fish as found, which adds them to the cohort's starting count and its live count. |
| `w` | Enters a new mean weight. |
| `m` | Moves the cohort to another tank. |
| `s` | Splits or grades the cohort. |
| `x` | Ships live fish to a destination. |
| `h` | Shows the cohort's history. |
| `n` | Stocks a new cohort in the selected tank. |
| `t`, `r` | Adds a tank, or retires an empty one once you type `yes` and press Enter. |
| `/` | Jumps to a tank or cohort by part of its label. |
| `o` | Opens the report on every lot. |
| `a` | Shows every entry. |
| `u` | Removes the last entry, once you type `yes` and press Enter. |
| `q` | Quits. |

## Grading
Each row of the split form makes a new cohort, called a child, and the other fish stay in the parent. A blank tank is the parent's. So is a blank weight, unless any weight that you type differs from the parent's. Then every child needs a weight, and so do the rest if any fish stay.

Typed weights are taken as they are, since fish grow between weighings. So a split can raise or lower the total biomass.

## Shipping
Give a shipment's number of fish or its kilograms, but not both. Its mean weight is the cohort's if you leave that blank.

For the last truck, type `all` for the fish, which closes the cohort. You may give the truck's kilograms with it, and its mean weight is worked out from them, or you may give a mean weight instead. `all` is refused while the cohort's counts disagree, since closing it would hide the difference.

## Lots
A lot is a stocked cohort and all that were split from it. The report says what became of each, even when none of it is left on the board. At the screen above, it reads like this.

```
Coho: 10,000 stocked, 0 found, 99.8% survival
  8,485 live, 12 dead, 3 culled, 1,500 shipped
  ! 15 missing, 0 extra
  To Elk River: 1,500 fish, 9.8 kg
```

The figures are by the books, so missing fish count as live until they're written off. A lot with an unbalanced cohort is highlighted, and gives its missing fish and its extra fish.

Kilograms are shown rounded up to a tenth, here and on the board, so a load of 101.21 kg reads 101.3. The history also has the kilograms that were typed.

## Labels
Labels and destinations ignore case. When you type a new one, each run of white space becomes one plain space. It's refused if it has an invisible character, meaning any of Unicode's format characters.

Letters that merely look alike still differ, such as a Latin A and a Cyrillic А. And the few characters that draw nothing but are neither white space nor format characters, such as the Hangul filler, are accepted.

## The file
The file has a line of JSON for each entry, which is saved before the board shows it. If the board says that saving failed, the change may or may not be in the file.

Several terminals can share a file. If it has changed since your board read it, your next change isn't made, and the board is reloaded and says so. An editor doesn't wait its turn as they do, so a change that it saves at the same instant as the board can be lost.

## What's proved
These rules are proved for any entry that the ledger is given.
- A cohort's starting count equals its live count plus its deaths, its culls, the fish that it passed to its children and the fish that it shipped. A split takes from the parent exactly the fish that its children start with.
- Only a fresh count, a write-off or found fish change the difference between a cohort's two counts.
- Only a fresh count or a weighing can put a tank over its limit, or further over it.
- Every open cohort is in exactly one tank, and a tank can be retired exactly when it holds none.
- A shipment is kept with its destination, its fish and its exact weight, and no later entry changes them.
- An entry is accepted exactly when the rules allow it. It then changes just the counts, weights and tanks that it should. One that's refused changes nothing, and isn't saved.

These are proved of the rest of the program.
- In the report's totals, every cohort counts in exactly one lot. A lot's stocked and found fish equal its live, dead, culled and shipped fish, and its destinations add up to what it shipped.
- The board has a row for every tank and every open cohort. A cohort's row is highlighted exactly when its counts disagree, and a tank's exactly when it's over its limit.
- A split's form that gives any fish a new weight is accepted only with a weight typed for every child, and for the rest if any fish stay.
- No key but Enter changes the file. An entry adds one line and an undo removes the last, and only if the file still holds what the board last saw. Neither is reported as done until it has been saved.

The proofs take Stet's libraries as correct. Ranges, sums and lookups that aren't proved safe are checked as the program runs. If one of those checks failed, the board would report it and drop that key, and at the start the program would stop.

## What's only tested
- The keys and the forms make the entry that you typed, and `u` and `r` need `yes`.
- The screen shows the right figures, wording, order and selection, and has its figures in full from 40 to 160 columns. Random entries are typed in, and the screen is compared with a plain model.
- Opening the file reads every line, and an undo restores the ledger that came before.
- A save outlasts a kill, a failing disk or a power cut, and a board that's out of date is reloaded.
- The right labels count as the same, and a shipment counts under the right destination.
- The date is right in several time zones, and after midnight.
- The program copes with 1,000 cohorts, a year of daily losses and 50,000 shipments. Starting or recording then took about 0.2 s when it was measured.
