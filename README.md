# Fish Cohort Tank Ledger
A full-screen board of a hatchery's tanks, and the cohorts of fish in them. It shows each tank's biomass against its limit, and highlights any cohort whose counts don't balance.

    stet build
    tmp/main hatchery.jsonl

The file is created by the first entry, and each entry is saved before the board shows it.

```
Tank ledger, 2027-01-07                                     1 due   1 unbalanced
Tank / cohort      Fish    Biomass, kg      Density
Raceway 1        25,000  312.5 / 420.0  27 / 35 g/L  ███████░░░
  Steelhead 26   25,000          312.5  12.5 g each  losses due
T2              139,965    63.0 / 80.0  32 / 40 g/L  ███████░░░
  Coho fry      139,965           63.0  0.45 g each  ! 165 missing, losses done
```

## Keys
The arrows select a row. In a form, Tab goes to the next field, Enter records it and Esc cancels.

| Key | What it does |
|-|-|
| `l` | Records the cohort's deaths and culls, and writes off fish that a count found missing. Leave it blank for a morning with no losses |
| `c` | Enters a fresh count |
| `f` | Records found fish: puts fish that a count showed to be extra on the books, by adding them to the cohort's starting count |
| `w` | Enters a new mean weight |
| `m` | Moves the cohort to another tank |
| `s` | Splits or grades the cohort. Each row is a new cohort, whose tank is the parent's if it's left blank. For its weight, see Grading |
| `x` | Ships live fish to a destination, by their number or by kilograms. Their mean weight is the cohort's if it's left blank. Type `all` for the fish to empty the cohort |
| `h` | Shows the cohort's history |
| `n` | Stocks a new cohort in the selected tank |
| `t`, `r` | Adds a tank, or retires an empty one once you type `yes` and press Enter |
| `/` | Jumps to a tank or cohort by part of its label |
| `o` | Opens the report on every lot |
| `a` | Shows every entry |
| `u` | Removes the last entry, once you type `yes` and press Enter |
| `q` | Quits |

## Grading
In a split, a blank weight is the parent's, unless any weight that you type differs from the parent's. Then every child needs a weight, and so do the rest if any fish stay.

Typed weights are taken as they are, whatever they add up to, since fish grow between weighings. So a split can raise or lower the total biomass.

## The last truck
In the shipping form, `all` takes every fish, so the cohort closes and leaves the board, and its tank is selected. Give the truck's kilograms with it, and the load weighs exactly those, and its mean weight is worked out from them. Or give a mean weight, or neither.

`all` is refused while the cohort's counts disagree, since closing it would hide the difference. First count again, write off its missing fish or record its found ones.

## Lots
A lot is a stocked cohort and all that were split from it. The report says what became of each, even when none of it is left on the board.

```
Coho: 3,000 stocked, 5 found, 95.9% survival
  1,879 live, 101 dead, 20 culled, 1,005 shipped
  To pond 2: 700 fish, 1.4 kg
  To Pond 10: 305 fish, 0.7 kg
```

The figures are by the books, so missing fish count as live until they're written off. A lot with an unbalanced cohort is highlighted, and gives its missing fish and its extra fish.

## Labels
When you type a destination, or a new tank's or cohort's label, each run of white space becomes one plain space. A label with an invisible character, meaning any of Unicode's format characters, is refused. Labels that are already in the file stay as they are.

Letters that merely look alike still differ, such as a Latin A and a Cyrillic А. And the few characters that draw nothing but are neither white space nor format characters, such as the Hangul filler, are accepted.

## What's proved
The ledger keeps these rules for every entry that it's given. Getting an entry to it is only tested: that a form makes the entry that you typed, and that opening the file reads every line. So is the ledger after an undo.

Counts:
- A cohort's starting count always equals its live count plus its deaths, its culls, the fish passed to its children and the fish that it shipped. No entry erases a cohort's record or lowers its losses.
- Only found fish change a starting count, and never by more than the latest count showed to be extra. They change no tank's biomass.
- A split takes from the parent exactly the fish that its children start with. Each child gets the label, count, weight and tank that the entry gives it.
- Only three things change the difference between a cohort's live count and its latest count: counting it again, writing off its missing fish, and recording its found fish.
- An entry of losses marks them done for its own cohort and date. Nothing else does, and no later entry takes that away.

Tanks:
- Only a fresh count or a weighing can put a tank over its limit, or further over it.
- Every live cohort is in exactly one tank, which hasn't been retired. A tank can be retired exactly when it holds no cohort.

Shipments:
- Only a shipment changes a cohort's shipped fish. It takes the same number off the live count and the latest count: at least one, and no more than the smaller of the two. It adds to no tank's biomass.
- Kilograms on their own become the nearest number of fish, with a half going up.
- A shipment of `all` takes every fish, closes the cohort and takes it out of its tank. It's allowed exactly when the cohort's two counts agree with each other and with the entry, and the mean weight is from 0.001 to 999999.999 g. With kilograms, that mean is to the nearest 0.001 g, with a half going up.
- A shipment is kept with its destination, its fish and its weight. That weight is its kilograms, or else its fish times its mean weight. No later entry changes any of them.

Any entry:
- The ledger accepts it exactly when the rules allow it, so a move or a split that fits is never refused for lack of room. It then does what it says, and changes no other cohort.
- If it's refused, the ledger stays as it was, and nothing is saved.

The report:
- Every cohort counts in exactly one lot, which is its parent's, or its own if it was stocked. A lot's found, live, dead, culled, shipped, missing and extra fish are each the total over its cohorts.
- For every lot, stocked plus found equals live plus dead, culled and shipped. Its survival is rounded down to a tenth of a percent.
- A lot's destinations add up to its shipped fish, and to the exact weight of its shipments. Which destination a shipment counts under is only tested.

The board:
- It has a row for every tank and every live cohort, and for nothing else. Each cohort's row is tied to its own tank. That each row comes once, with a cohort under its tank, is only tested.
- A cohort is highlighted exactly when its counts disagree, and a tank exactly when it's over its limit.

The forms:
- A split's form that gives any fish a new weight is accepted only with a weight typed for every child, and for the rest if any fish stay. That each weight goes to its own fish, and that no other split is refused for a blank, is only tested.

The file:
- No key but Enter changes it. That `u` and `r` also need `yes` is only tested.
- An entry or an undo is reported as done only once it has been saved. If the board says that saving failed, the change may or may not be in the file. That a save outlasts a crash is only tested.
- An entry adds one line, which reads back as the same entry. An undo removes the last line that isn't blank. Both keep every earlier line, and nothing else writes to the file.
- A save is made only if the file still holds what the board last saw. Other copies of this program wait their turn, but an editor doesn't, so a change that it saves in that same instant can be lost.

These rules are about the figures that the program keeps. Putting them on the screen is only tested, and kilograms are rounded up to a tenth there, so the report shows a load of 101.21 kg as 101.3. The history also has the kilograms that were typed.

Which labels count as the same is only tested. The proofs take Stet's libraries as correct, and don't rule out the failed checks that the next section describes.

## What's checked as it runs
- Each label and number is checked against its range as it's typed or read from the file.
- Sums, indexes and lookups that aren't proved safe are checked where they happen. If one failed, the board would report it and drop that key, and at the start the program would stop.

## What's only tested
- The keys, the forms, the figures and colors on the screen, the ledger after an undo, including one of `all`, and loading the file. Random entries are typed in, with undos, restarts and new days between them, and the board is compared with a plain model after each, and the report at the end. The ledger alone is compared with it too, on splits of up to six children.
- The date: in several time zones, with a clock that was wrong, and on a board that's left open past midnight.
- Saving an entry or an undo, with a kill, a failing disk or a power cut partway through, and two terminals at once.
- Reloading a board that's out of date, whatever change is tried on it.
- The selection, including that a cohort that leaves the board leaves its tank selected.
- That figures are shown in full, in windows of 40 to 160 columns, and that a form marks what it shortens.
- The white space and invisible characters in a new label or a destination, and that an older file's odd labels still work.
- The report's wording, order, highlight and scrolling, the spelling of its destinations, and the lot that it opens at.
- The search, the choice of a move's tank, and the history.
- Size: with 1,000 cohorts, a year of daily losses and 50,000 shipments, starting or recording takes about 0.2 s, and the report opens in less.
