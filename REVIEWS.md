# Reviews

## 2027-01-07, at 4a93453
One bug: some small plants get no dose, because the search runs out of time. I saw no dose that missed a target or broke the ceiling on its own files, and no reading that stopped the advisor.

### What I tried
- The edges and odd spellings of `now_steps` and `min_saving_per_day`, and present settings that are short, over the ceiling, exactly at it or out of range.
- Odd layouts, pressures and tables: byte-order marks, CR LF, stray commas and quotes, doubled, empty and cut-off files, cycles, links, a project inside the tables' folder, a table of a million rows, and standard input.
- A running advisor with links repointed and folders replaced, pipes that deliver after a long outage, a 40-second suspension, and dates far in the past and future. Memory and open files stayed level over 48,000 readings, and over 6,000 with a damaged table. Through 1,354 kills of the module, all 21,490 readings gave the same cost.
- About 67,000 drawn plants, most with several pumps for one amine, and some with the ceiling narrowed to where the dose is lost. These looked only for panics and slow searches, and found no panic.

### Bug: four pumps of 5,000 steps get no dose in five minutes
**Input.** Take example/, and copy ratios/deae.ratios to a.ratios, b.ratios, c.ratios and d.ratios beside it. In layout.json, replace the amines with these, and run README.md's first command.

    {"name": "a", "g_per_mol": 117.19, "pka": 9.87, "price_per_kg": 4.20, "pump": {"step_g_per_h": 0.033, "max_steps": 5000}},
    {"name": "b", "g_per_mol": 117.19, "pka": 9.87, "price_per_kg": 4.20, "pump": {"step_g_per_h": 0.015, "max_steps": 5000}},
    {"name": "c", "g_per_mol": 117.19, "pka": 9.87, "price_per_kg": 4.30, "pump": {"step_g_per_h": 0.07, "max_steps": 5000}},
    {"name": "d", "g_per_mol": 117.19, "pka": 9.87, "price_per_kg": 4.21, "pump": {"step_g_per_h": 0.062, "max_steps": 5000}}

**The right answer** is a dose that costs 12.28 a day, such as 1417, 4995, 0 and 2 steps, within seconds. SPEC.md asks for the cheapest setting. The lines need 121.81 g/h in all, and a plain Python loop found that setting in about a second. With the pumps' ranges pinned to it, the program agrees that it reaches every target. The owner accepted slow plants as README.md gives them, which is "six or more pumps of 10,000 steps or more". This one has fewer pumps and fewer steps.

**The program** worked for five minutes, printed `No advice: the search took more than 300s`, and exited with 2. It did the same with 4,000 steps.

It's rare. Of the drawn plants, all outside README.md's exception, 23 ran out of time with `--every 1m`. Each had four or more pumps. They came with and without returns, and one had seven pumps of only 2,000 steps.

### For the owner to decide
These are deliberate or already named, but each could hurt a user.
1. **Where amine returns, a setting exactly at the ceiling counts as over it,** and round figures land there. Take one line of 10,000 kg/h, with 1 mg/kg of carbon dioxide, a target of 8.5 and 50% returned, no blowdown, and deae at 5.00 a kg in steps of 1 g/h. With a ceiling of 4, `now_steps` of 20 and a figure of 1, it says "Move deae from 20 to 16", which saves only 0.48. That's against the words of NOTES.md's rule 11. With a ceiling of 3.2 it says that no setting reaches the target, though 16 steps do, at exactly 3.2. Another 0.001 of ceiling changes both answers.
2. **A "Move" doesn't say when it's urgent.** On the example, "Move cyclohexylamine from 43 to 44" is for a missed target, but looks like one for pennies. This is NOTES.md's open question. A refusal says nothing about the present setting either, even at over six times the ceiling.
3. **An impossible pressure, or a mistyped ratio, gets a dose with no warning.** With heating at 3100 kPa for 310, twice the boiler's pressure, the example advises 1, 49 and 1 steps. At the true pressure that leaves the tank farm short. A ratio of 90 for 9.0 is taken too.
4. **Replacing the folder that the advisor was started in isn't noticed,** if its paths are relative. It went on advising 11.25 a day from the old folder, where the new one's tables give 11.84. That's usual for a program, but NOTES.md says that a replaced folder is followed, and rule 8 that a fresh start would agree. A replaced folder that's named in the paths is followed.
5. **A table that's a link to a file outside the tables' folder is refused,** with "access is denied", and stops the start. NOTES.md says that a repointed link is followed, and neither it nor README.md gives this limit. The layout, the pressures and the tables' folder itself can be links to elsewhere.
6. **Pressures dated ahead of the clock stay new until then,** as the owner asked. A file dated 2096 got a dose with `--max-age 1s`. So if a recorder's clock is fast, its stopping is noticed that much later.
7. **A last line's gauge can stop all advice,** though its pressure changes no answer. With the tank farm at 99 kPa, just under the tables, the example gets none.
