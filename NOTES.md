# Notes

## Rules that must always hold
1. No fish goes unaccounted for: a cohort's starting count equals its live count, plus its deaths, its culls, the fish that it passed to its children and the fish that it shipped. Only found fish change a starting count, and never by more than a count showed to be extra. Only a shipment changes the fish shipped.
2. The children of a split, less the fish found in them since, add up exactly to what left the parent.
3. No move or split pushes a tank's biomass above its limit.
4. Every live cohort is in exactly one tank, and a tank can't be retired while it holds one.
5. A count that disagrees with the books stays highlighted until someone settles it.
6. An entry that's refused changes nothing, and one that the board has accepted is never lost.
7. Every file that opened before still opens, with the same counts and biomass.
8. For every lot, stocked plus found equals live plus dead, culled and shipped. Every cohort counts in exactly one lot, and a lot's destinations add up to its shipped fish.
9. A shipment never settles or hides a count that disagrees, and never adds to a tank's biomass.
10. A load that was weighed goes into the report at exactly that weight.
11. One undo of a shipment of `all` brings the cohort back just as it was.
12. `all` is refused while a cohort's counts disagree.
13. No key but Enter changes the file.
14. A split that gives any fish a new weight never guesses the weight of the others.
15. No form shows a label or a figure of its own that reads as a different one.

## Other rules
- A count never overwrites the books. It's kept beside the live count, and the cohort is highlighted until the two agree.
- Biomass uses the larger of a cohort's live count and its latest count.
- Density rounds up: a tank at 40.001 g/L is at 41, and is above a limit of 40.
- Deaths, culls, splits and shipments come off both the live count and the latest count, so they don't settle a difference between them. They can't take more fish than the smaller of the two.
- A cohort that doesn't balance shows its difference and also whether its losses are due, and its details give the date of its losses.
- Fish that are written off go down as deaths, and can't be more than are missing.
- Found fish raise the starting count and the live count, and leave the latest count and any parent alone. They can't be more than are extra, or take the starting count past 999,999,999. A tank's limit never refuses them, and they aren't an entry of losses.
- A shipment is given as a number of fish, in kilograms or as `all`, and never as both a number and kilograms. Kilograms are from 0.001 to 999999.999. On their own, they become fish at the shipment's mean weight, rounded to the nearest fish, with a half going up. A shipment of no fish is refused, and a tank's limit never refuses one.
- `all`, in any case and with any spaces around it, ships every fish of a cohort that balances, and closes it. Only the shipping form's fish take it. It's one entry, which has the number of fish, so a line in the file with any other number breaks a rule.
- `all` takes kilograms or a mean weight, and never both. With kilograms, its mean weight is those divided among its fish, to the nearest 0.001 g, with a half going up. It's refused if that's outside a mean weight's range once it's rounded.
- Otherwise a shipment's mean weight is the cohort's if it's left blank. The fish that stay keep theirs either way.
- A shipment weighs the kilograms that were typed, or else its fish times its mean weight. Later entries never change that. The history gives its fish, kilograms and destination, and also its mean weight, and any kilograms exactly as typed.
- A destination is required, and is tidied and checked as a new label is. It can be reused, and may match any label.
- Shipped fish are neither deaths nor culls, and aren't an entry of losses. A cohort's details show them once there are any.
- A lot is a stocked cohort and all that were split from it, at any depth, closed ones too. It has the stocked cohort's label.
- The report has every lot, in the board's order of labels, or says that there are none. It opens with the selected cohort's lot in view, changes nothing, and never cuts a figure short.
- The report gives a lot's fish stocked, found, live, dead, culled and shipped, by the books. Survival is live plus shipped, as a percentage of stocked plus found, rounded down to a tenth.
- A lot with an unbalanced cohort is highlighted, and gives both its missing fish and its extra fish. One never cancels the other.
- Under a lot are its destinations, in order of label, with the fish and kilograms shipped to each. They ignore case, and are spelled as in the lot's first shipment there. Kilograms are added exactly, and then rounded.
- A cohort is closed once its live count and its latest count are both zero. It leaves the board, and its entries stay in the ledger.
- When the selected cohort leaves the board, by an entry, an undo or a reload, the tank that the board had it in is selected. If that has gone too, the selection keeps its place.
- Stocking is refused above a tank's limit, as a move is. A count or a weight is never refused for that, and the tank is then marked as over its limit. Fish can still leave such a tank, or be graded in it if that adds no weight.
- A split is made whole or not at all. Fish that aren't given to a child stay in the parent, and the split can give them a new mean weight.
- In a split with a new weight, the rest need theirs if either of the parent's counts has fish left, so even if only missing or extra fish stay. The first blank weight is refused, and the cursor goes to it. The form asks this, and a line in the file isn't held to it.
- Tanks, and the cohorts within each, are in order of label, ignoring case, with numbers by value.
- A move lists every tank. The cohort's own comes last unless it's the best match, and choosing it is refused.
- The board never cuts a figure short. It shortens labels, to no fewer than 16 columns, and then wraps the row.
- From 40 columns up, a form or the list for a move shows each figure of its own in full, and the shipping form mentions `all`. A label or other wording that's shortened ends in "…". What's being typed may scroll.
- Labels ignore case. A cohort's label is never used again, but a retired tank's can be.
- A label that's read from the file, or typed to name an existing tank in a split, keeps its inner spaces and any invisible characters. So an older file's tanks and cohorts stay distinct.
- A plain label is free even if an older file has an odd one that looks like it.
- A tank's volume and limit are fixed. To change them, empty it, retire it and add it again.
- Counts, liters and limits are whole numbers up to 999,999,999, typed without commas. A mean weight is from 0.001 to 999999.999 g. Kilograms are shown rounded up to a tenth.
- An entry has the computer's local date. A cohort's losses are done if any of its entries of losses has today's date. Its details then give today's date, and otherwise that of the entry of losses that was made last. A board that's left open moves on to the new day by itself.
- The question for `u` or `r` names the entry or the tank. It takes `yes` in any case and with any spaces around it. Any other answer is cleared, and the question stays open. A tank that holds a cohort is refused with no question.
- Undo can be repeated, also after a restart, and leaves no trace in the file.
- The file has a line of JSON for each entry. If a line is damaged or breaks a rule, the program names it and exits with 1, and leaves the file alone.
- A board follows another terminal only when a change is tried, so until then it may show old figures. Enter in a move is such a try, even if no tank matches. A jump isn't.
- If the file has changed since the board read it, as from another terminal, the next change is neither made nor refused. The board is reloaded, and says so. The selection stays on its label, if that's still there. A slip that doesn't depend on the board, such as a word for a number or an answer other than `yes`, is pointed out first.
