# Notes

## Open questions
- **What does a fresh count do when it disagrees with the books?** The spec wants the counts always to balance, and also wants cohorts that don't balance to be highlighted. So a count never overwrites the live count. It's kept beside it, and the cohort is highlighted until the two agree: by another count, or by writing the missing fish off as deaths.
- **May a surplus be written into the books?** No, since that would change a starting count, and a split would no longer add up. Count the cohort at its book figure, and stock the extra fish as a new cohort.
- **Which way is "whole grams per liter" rounded?** Up, which is the safer way for the fish. A tank at 40.001 g/L is at 41, and is above a limit of 40.
- **Which count does biomass use while a cohort doesn't balance?** The larger of the two, for the same reason.

## Rules that must always hold
1. No fish goes unaccounted for: a cohort's starting count equals its live count, plus its deaths, its culls and the fish that it passed to its children.
2. The children of a split add up exactly to what left the parent.
3. No move or split pushes a tank's biomass above its limit.
4. Every live cohort is in exactly one tank, and a tank can't be retired while it holds one.
5. A count that disagrees with the books stays highlighted until someone settles it.
6. An entry that's refused changes nothing, and one that the board has accepted is never lost.
