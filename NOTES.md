# Notes

## Rules that must always hold
1. A recommended setting brings every return line to its pH target, at any returns within the layout's ranges.
2. Every pump is set to a whole number of steps within its range, and at any of those returns, the amine that's fed and returned together is never over the ceiling.
3. No cheaper setting would have done.
4. I'm told that a target can't be reached only when it can't. Then I'm told which line, and I get no partial dose.
5. A layout with a cycle or a stranded line gets no advice, and the message names that line.
6. No advice rests on a ratio that isn't positive, or that's outside its table's bounds.
7. A crash of the ratio module doesn't stop the advisor.
8. A running advisor's dose is the one that a fresh start would give on the same files.
9. No bad reading stops the later ones, even if a file is missing, damaged or hanging.
10. No advice rests on pressures older than the limit.
11. I'm never told to move a pump just to save less than my figure.
12. The recommended setting is the same wherever the pumps are now.
13. I'm never told to leave the pumps at a setting that breaks rule 1 or 2, however little moving them would save.
14. A last line's pressure never changes or stops the advice.
15. No advice rests on a pressure that's over 10% above that of its upstream.
16. A "Move" gives every reason why the present setting can't be left, and none that's untrue.

Rounding errs on the safe side by up to a millionth, and that qualifies rules 3, 4, 11 and 16. A setting that clears a target by less than that share of the amine needed may count as missing it. Where some amine returns, a setting that's at the ceiling, or within that share under it, may count as over it. Every setting is judged in this one way, whether it's the recommended one, the present one or the pumps' lowest.

## Other rules

### The layout
- A layout is rejected if it has an unknown field, or a name that's used twice or has a space at either end. So an amine that's fed by two pumps is listed twice, under two names, with a table for each.
- A layout's numbers have limits, which keep costs and doses exact: 100,000 steps, 10,000 g/h a step, a price from 0.01 to 10,000 a kg, flows to 10,000,000 kg/h and concentrations to 1,000 mg/kg. Prices and pH targets have up to two decimal places, and the others three.
- `returned_percent`, `deaerator_loss_percent`, `now_steps` and `min_saving_per_day` can't be null, and their numbers can't be in quotes. Like `max_steps`, `now_steps` is written with no point or exponent.
- An amine needs a way out of the loop even if its pump is off.
- If the pumps' lowest settings are over the ceiling by their feed alone, the layout is rejected. If they're over it only with the most return, that reading gives no advice and says so.

### The pressures
- One malformed row stops the advice, even if it's about a last line or a gauge that isn't in the layout. The message gives its line number, unless the fault is that the file isn't UTF-8. A well-formed row that names nothing in the layout is ignored, whatever pressure it gives.
- The 10% is judged exactly, on the pressures as a message would print them. One that's written with over 15 digits may be rounded first.
- The pressures' age is the time since their file was last written, and one that's dated ahead of the clock counts as new. A pipe is as old as its last delivery.

### The tables
- A table's numbers have to be decimal, as in 450 or 4.5e2, and its ratios are from 0.000001 to 1,000,000.
- A pressure outside an amine's table gets no advice, since ratios are never extrapolated. A table that's cut off after a whole row, with at least two left, counts as a shorter table.
- A damaged table counts even if the layout doesn't use it. A running advisor gives the file's name and what's wrong at each reading, until it's mended. Each such reading ends the ratio module, in case the fault is its own, and the next one starts it again. Standard error reports that as it would a crash.
- The ratio module gets three tries, at the start and at each reading. If they all fail, the advisor still starts, or that reading gives no advice, and the next reading tries again.
- A ratio module that takes over 30 seconds to load, or 10 to answer, is rebuilt. On Linux, so is one whose process is frozen for five seconds.

### Reading the files
- Each reading uses the files as they then are. It follows a link that has been repointed, or a folder that has been replaced, within the two limits that README.md gives for links and relative paths.
- A reading's wait for the tables is three tries of 30 seconds, each for all of them together. Tables that hang at the start don't stop it. After 30 seconds they're left to the readings.
- Any of the files may be a named pipe, which has to deliver once for each reading. A table that's a pipe isn't checked at the start.

### Which fault is reported
A table that's damaged at the start stops the start before anything else is read. A reading reports the first of these that it meets.
1. A fault in the layout. Its last two checks are for an amine with no way out, and then for a pump that lacks a `now_steps` when another has one. Each names the first such amine.
2. Pressures that are too old.
3. A fault in the pressures' rows.
4. A line that's over 10% above its upstream. The first such line in the layout is named.
5. A fault in the tables.
6. Pressures that have become too old by the time that a dose or a refusal is ready.

### What's printed
- A reading that gives no advice says why on standard output. Earlier advice is never repeated in its place.
- Without `--once`, each reading's heading says when the pressures' file was written, unless finding that out fails or takes over a second.
- Of settings that cost the same, any may be recommended, but the same files always give the same one.
- If any line's least and most return differ, a refusal says which of them it judged by.
- What returns is printed if any line's max is above 0, even if the deaerator loses it all. A range is one number if both ends print alike. Like the dose, amounts are rounded to three places, with a tie going to the even digit.
- A pH or a saving is judged exactly, and rounded only to print it. So a line that's just short can be "at pH 8.50, under its target" of 8.50, and "would save only 0.15" can be printed with a `min_saving_per_day` of 0.15. With a figure of 0, the pumps are moved to the recommended setting even from one that costs the same.
