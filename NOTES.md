# Notes

## Open questions
- Where some amine returns, may a setting that's exactly at the ceiling be called "over the ceiling"? The present setting is judged just as a recommended one is, with a millionth to spare, so the operator can be told that of one that's at the ceiling or within a millionth under it. Likewise, a line that clears its target by under a millionth of the amine needed can be called "under its target". Rule 16 holds only to within those millionths.

## Rules that must always hold
1. A recommended setting brings every return line to its pH target, at any returns within the layout's ranges.
2. Every pump is set to a whole number of steps within its range, and at any of those returns, the amine that's fed and returned together is never over the ceiling.
3. No cheaper setting would have done.
4. I'm told that a target can't be reached only when it can't. Then I'm told which line, and I get no partial dose.
5. A layout with a cycle or a stranded line gets no advice, and the message names that line.
6. No advice rests on a ratio that isn't positive, or that's outside its table's bounds.
7. A crash of the ratio module, or a bad reading, doesn't stop the advisor.
8. A running advisor's dose is the one that a fresh start would give on the same files.
9. No missing, damaged or hanging file stops the later readings.
10. No advice rests on pressures older than the limit.
11. I'm never told to move a pump just to save less than my figure.
12. The recommended setting is the same wherever the pumps are now.
13. I'm never told to leave the pumps at a setting that breaks rule 1 or 2, however little moving them would save.
14. A last line's pressure never changes or stops the advice.
15. No advice rests on a pressure that's over 10% above that of its upstream.
16. A "Move" gives every reason why the present setting can't be left, and none that's untrue.

## Other rules
- The advice is for a plant that has settled. What enters the boiler is each amine's feed plus what returns, and only the feed costs money.
- Targets are judged with every line at its least return, and the ceiling with every line at its most. A refusal says so if any line's two ends differ.
- Where some amine returns, a setting within a millionth of the ceiling may count as over it, even if it's exactly at the ceiling. That goes for refusals and for the pumps' lowest settings too.
- If the pumps' lowest settings are over the ceiling only with the most return, that reading gives no advice and says so.
- With no blowdown and every line's max at 100, an amine with no deaerator loss rejects the layout, even if its pump is off. That's checked after all but a missing `now_steps`, and the first such amine is named.
- What returns is printed if any line's max is above 0, even if the deaerator loses it all. Each range runs from the least return to the most, and is one number if both ends print alike. Like the dose, amounts are rounded to three places, with a tie going to the even digit.
- `returned_percent`, `deaerator_loss_percent`, `now_steps` and `min_saving_per_day` may be left out, but can't be null, and their numbers can't be in quotes. Like `max_steps`, `now_steps` is written with no point or exponent.
- Giving `now_steps` for only some pumps rejects the layout. That's checked last, and the first pump without it is named.
- A `now_steps` outside its pump's range doesn't reject the layout. The pump is to be moved.
- The present setting is judged just as a recommended one is: at the least return for the targets and the most for the ceiling, and with the same millionth to spare.
- A line is judged before its pH is rounded, so one that's just short can be "at pH 8.50, under its target" of 8.50.
- The saving is compared exactly, and rounded only to print it, so "would save only 0.15" can be printed with a `min_saving_per_day` of 0.15. A saving of exactly that figure is worth the trip. So with a figure of 0, the pumps are moved to the recommended setting even from one that costs the same.
- A line's only acid is its measured carbon dioxide, and its pH is that of a sample cooled to 25 °C.
- The dosage ceiling limits all the amines that enter the boiler together, fed or returned, for each kilogram of steam.
- Every line is a return line, with some condensate and a target of its own.
- Nothing is vented at the end of a line.
- A ratio is checked against its table's bounds, and not against the neighboring rows.
- Each reading uses the layout, the pressures and the tables as they then are. It follows a link that has been repointed, or a folder that has been replaced.
- The advisor doesn't start if its first load finds a damaged table. If the ratio module crashes at all three tries of that load, the advisor starts anyway, and each reading tries again.
- Once it's running, a damaged table gives "No advice:" with the file's name and what's wrong, until it's mended. As at the start, that includes a table that the layout doesn't use. Each such reading ends the ratio module, in case the fault is its own, and the next one starts it again. Standard error reports that as it would a crash.
- A table that's cut off after a whole row, with at least two left, counts as a shorter table. A pressure that it no longer covers gets no advice.
- A reading gives up after waiting 30 seconds for the layout, or for the pressures. The tables get three tries of 30 seconds, each for all of them together.
- Tables that hang at the start don't stop it. After 30 seconds they're left to the readings.
- Any of the files may be a named pipe, which has to deliver once for each reading. A table that's a pipe isn't checked at the start.
- A reading asks the ratio module up to three times. After that it gives no advice, and the next reading tries again.
- A ratio module that takes over 30 seconds to load, or 10 to answer, is rebuilt. On Linux, so is one whose process is frozen for five seconds.
- A table's numbers have to be decimal, as in 450 or 4.5e2.
- A pressure outside an amine's table gets no advice. Ratios are never extrapolated.
- A reading that gives no advice says why on standard output. Earlier advice is never repeated in its place.
- The pressures' age is the time since their file was last written, and one that's dated ahead of the clock counts as new. A pipe is as old as its last delivery.
- A fault in the layout is reported first. The age comes before any fault in the pressures' rows or the tables, and before any verdict on the targets.
- The age is checked again once the advice is ready, so pressures that pass the limit during a slow reading get none.
- A line that's over 10% above its upstream is reported after the rows' other faults, and before any fault in that reading's tables. The first such line in the layout is named. A table that's damaged at the start still stops the start, before any pressure is read.
- The 10% is judged exactly, on the pressures as a message would print them. One that's written with over 15 digits may be rounded first.
- Without `--once`, each reading's heading says when their file was written, unless finding that out fails or takes over a second.
- One malformed row of pressures stops the advice, even if it's about a last line or a gauge that isn't in the layout. The message gives its line number, unless the fault is that the file isn't UTF-8.
- Well-formed rows that name a last line, or nothing in the layout, are ignored, whatever pressure they give.
- If every line can be reached alone but not all at once, the refusal names a set of lines that conflict, with none to spare.
- Of settings that cost the same, any may be recommended, but the same files always give the same one.
- Rounding favors the line: a setting that clears a target by less than a millionth of the amine needed may be passed over.
- A reading is given up after as much processor time as the interval between readings, or a minute if that's longer.
- An amine that's fed by two pumps is listed twice, under two names, with a table for each.
- A layout is rejected if it has an unknown field, a name that's used twice or has a space at either end, or pumps whose lowest settings are over the ceiling by their feed alone.
- A layout's numbers have limits, which keep costs and doses exact: 100,000 steps, 10,000 g/h a step, a price from 0.01 to 10,000 a kg, flows to 10,000,000 kg/h and concentrations to 1,000 mg/kg. Prices, percentages and pH targets have up to two decimal places, and the others three. A table's ratios are from 0.000001 to 1,000,000.
