# Notes

## Rules that must always hold
1. No fish goes unaccounted for: a cohort's starting count equals its live count, plus its deaths, its culls, the fish that it passed to its children and the fish that it shipped. Only found fish change a starting count, and never by more than a count showed to be extra. Only a shipment changes the fish shipped.
2. The children of a split, less the fish found in them since, add up exactly to what left the parent.
3. No move or split pushes a tank's biomass above its limit, and no shipment adds to it.
4. Every open cohort is in exactly one tank, and a tank can't be retired while it holds one.
5. A count that disagrees with the books stays highlighted until someone settles it. No shipment settles or hides it, so `all` is refused until then.
6. No key but Enter changes the file. An entry that's refused changes nothing, and one that the board has accepted is never lost.
7. A file that any version of the program wrote opens, with the same counts and biomass.
8. Every cohort counts in exactly one lot. A lot's stocked plus found equals its live plus dead, culled and shipped. Its destinations add up to its shipped fish, and a load that was weighed counts at exactly that weight.
9. One undo of a shipment of `all` brings the cohort back just as it was.
10. A split that gives any fish a new weight never guesses the weight of the others.
11. No form shows a label or a figure of its own that reads as a different one.

## Other rules
- **Ranges.** Counts, liters and limits are whole numbers up to 999,999,999, typed without commas. A mean weight in grams, and a shipment's kilograms, are from 0.001 to 999999.999.
- **Limits.** Density rounds up, so 40.001 g/L is above a limit of 40. A limit refuses stocking too, but never a count, a weight, found fish or a shipment. A tank that's over its limit is marked. Fish can still leave it, or be graded in it if that adds no weight.
- **Tanks.** A tank's volume and limit are fixed. To change them, empty it, retire it and add it again.
- **Settling a count.** No more fish can be written off than are missing. Found fish leave the latest count and any parent alone, and can't take a starting count past 999,999,999.
- **Losses that are due.** An entry has the computer's local date, and an open board moves on to the new day by itself. A cohort's losses are done if any of its entries of losses has today's date. Found fish and shipments aren't such entries. Its details give today's date if they're done, and otherwise that of the entry of losses that was made last.
- **Splits.** A split is made whole or not at all. If a weight is new, the rest need theirs even if only missing or extra fish stay. The cursor goes to the first blank weight. The form asks this, and a line in the file isn't held to it.
- **Shipments.** A shipment needs a destination, which can be reused and may match any label. Kilograms on their own become the nearest number of fish at the shipment's mean weight, with a half going up, and no fish at all is refused. A shipment weighs its kilograms, or else its fish times its mean weight, and neither changes the weight of the fish that stay. The history gives all of those figures, and a cohort's details show its shipped fish once there are any.
- **`all`.** Only the shipping form's fish take it, in any case and with any spaces around it. Its kilograms are divided among its fish to the nearest 0.001 g, with a half going up, and it's refused if that's out of range. Its line in the file has the number of fish, and any other number breaks a rule.
- **The report.** It has every lot, under its stocked cohort's label, or says that there are none. It opens with the selected cohort's lot in view. Survival is live plus shipped, as a percentage of stocked plus found, rounded down to a tenth. Missing and extra fish never cancel. A destination is spelled as in the lot's first shipment there, and its kilograms are added exactly before they're rounded.
- **Labels.** A cohort's label is never used again, but a retired tank's can be. A label that's read from the file, or typed to name an existing tank in a split, keeps its inner spaces and any invisible characters. So it's distinct from a plain one that looks like it.
- **Order.** Tanks, each one's cohorts, lots and destinations are in order of label, ignoring case, with numbers by value. A move lists every tank. The cohort's own comes last unless it's the best match, and choosing it is refused.
- **The selection.** It stays on its label. When the selected cohort leaves the board, by an entry, an undo or a reload, the tank that the board had it in is selected. If that has gone too, the selection keeps its place.
- **Narrow windows.** The board and the report never cut a figure short. The board shortens labels, to no fewer than 16 columns, and then wraps the row. From 40 columns up, a form or the list for a move shows each figure of its own in full, and the shipping form mentions `all`. Other wording that's shortened ends in "…", and what's being typed may scroll.
- **The question for `u` or `r`.** It names the entry or the tank, and takes `yes` in any case and with any spaces around it. Any other answer is cleared, and the question stays open. A tank that holds a cohort is refused with no question.
- **Undo.** It can be repeated, also after a restart, and leaves no trace in the file.
- **A bad file.** If a line is damaged or breaks a rule, the program names it and exits with 1, and leaves the file alone.
- **Reloading.** A board may show old figures until a change is tried, and is then reloaded even if those figures would refuse the change. Enter in a move is such a try, even if no tank matches, but a jump isn't. A slip that doesn't depend on the board, such as a word for a number or an answer other than `yes`, is pointed out first.
