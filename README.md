# Fish Cohort Tank Ledger
A full-screen board of a hatchery's tanks, and the cohorts of fish in them. It shows each tank's biomass against its limit, and highlights any cohort whose counts don't balance.

    stet build
    tmp/main hatchery.jsonl

The file is created by the first entry, and each entry is saved before the board shows it.

```
Tank ledger, 2027-01-07                                     1 due   1 unbalanced
Tank / cohort           Fish        Biomass, kg        Density
Raceway 1            25,000      312.5 / 420.0    27 / 35 g/L  ███████░░░
  Steelhead 26       25,000              312.5    12.5 g each  losses due
T2                  139,965        63.0 / 80.0    32 / 40 g/L  ███████░░░
  Coho fry          139,965               63.0    0.45 g each  ! 165 missing
```

## Keys
The arrows select a row. In a form, Tab goes to the next field, Enter records it and Esc cancels.

| Key | What it does |
|-|-|
| `l` | Records the cohort's deaths and culls, and writes off fish that a count found missing. Leave it blank for a morning with no losses |
| `c` | Enters a fresh count |
| `w` | Enters a new mean weight |
| `m` | Moves the cohort to another tank |
| `s` | Splits or grades the cohort. Each row is a new cohort, whose weight and tank are the parent's if they're left blank |
| `h` | Shows the cohort's history |
| `n` | Stocks a new cohort in the selected tank |
| `t`, `r` | Adds a tank, or retires an empty one |
| `/` | Jumps to a tank or cohort by part of its label |
| `a` | Shows every entry |
| `u` | Removes the last entry, after asking |
| `q` | Quits |

## What's proved
- A cohort's starting count always equals its live count plus its deaths, its culls and the fish passed to its children. No entry drops a cohort, changes its starting count or lowers its losses.
- A parent's children began with exactly the fish that it passed on, and a split takes just their total from it.
- After a move, a split or a stocking, every tank that has gained weight is within its limit. A live cohort's move to another tank is never refused if it fits.
- Every live cohort is in exactly one tank, which hasn't been retired. A tank can be retired exactly when it holds no cohort.
- An entry that's refused leaves the ledger as it was.

## What's only tested
- That the other valid entries are accepted and have the right effect. Random entries are compared with a plain model.
- The screen, including its figures and highlights, the forms, the search and undo.
- Saving and loading, with crashes, a failing disk, a power cut and two terminals at once.
- Size: with 1,000 cohorts and a year of daily losses, starting or recording takes about 0.2 s.
