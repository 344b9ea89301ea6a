# Reviews

## 2027-01-07, at 4a93453
One bug: some small plants get no dose, because the search runs out of time. I saw no dose that missed a target or broke the ceiling on its own files, and no reading that stopped the advisor.

### What I tried
- The edges and odd spellings of `now_steps` and `min_saving_per_day`, and present settings that are short, over the ceiling, exactly at it or out of range.
- Odd layouts, pressures and tables: byte-order marks, CR LF, stray commas and quotes, doubled, empty and cut-off files, cycles, links, a project inside the tables' folder, a table of a million rows, and standard input.
- A running advisor with links repointed and folders replaced, pipes that deliver after a long outage, a 40-second suspension, and dates far in the past and future. Memory and open files stayed level over 48,000 readings, and over 6,000 with a damaged table. Through 1,354 kills of the module, all 21,490 readings gave the same cost.
- About 67,000 drawn plants, most with several pumps for one amine, and some with the ceiling narrowed to where the dose is lost. These looked only for panics and slow searches, and found no panic.

### Bug: four pumps of 5,000 steps get no dose in five minutes
**Input.** Take example/, and copy ratios/deae.ratios to a.ratios, b.ratios, c.ratios and d.ratios beside it. In layout.json, replace the amines with these, and run README.md's first command.

    {"name": "a", "g_per_mol": 117.19, "pka": 9.87, "price_per_kg": 4.20, "pump": {"step_g_per_h": 0.033, "max_steps": 5000}},
    {"name": "b", "g_per_mol": 117.19, "pka": 9.87, "price_per_kg": 4.20, "pump": {"step_g_per_h": 0.015, "max_steps": 5000}},
    {"name": "c", "g_per_mol": 117.19, "pka": 9.87, "price_per_kg": 4.30, "pump": {"step_g_per_h": 0.07, "max_steps": 5000}},
    {"name": "d", "g_per_mol": 117.19, "pka": 9.87, "price_per_kg": 4.21, "pump": {"step_g_per_h": 0.062, "max_steps": 5000}}

**The right answer** is a dose that costs 12.28 a day, such as 1417, 4995, 0 and 2 steps, within seconds. SPEC.md asks for the cheapest setting. The lines need 121.81 g/h in all, and a plain Python loop found that setting in about a second. With the pumps' ranges pinned to it, the program agrees that it reaches every target. The owner accepted slow plants as README.md gives them, which is "six or more pumps of 10,000 steps or more". This one has fewer pumps and fewer steps.

**The program** worked for five minutes, printed `No advice: the search took more than 300s`, and exited with 2. It did the same with 4,000 steps.

It's rare. Of the drawn plants, all outside README.md's exception, 23 ran out of time with `--every 1m`. Each had four or more pumps. They came with and without returns, and one had seven pumps of only 2,000 steps.

### For the owner to decide
These are deliberate or already named, but each could hurt a user.
1. **Where amine returns, a setting exactly at the ceiling counts as over it,** and round figures land there. Take one line of 10,000 kg/h, with 1 mg/kg of carbon dioxide, a target of 8.5 and 50% returned, no blowdown, and deae at 5.00 a kg in steps of 1 g/h. With a ceiling of 4, `now_steps` of 20 and a figure of 1, it says "Move deae from 20 to 16", which saves only 0.48. That's against the words of NOTES.md's rule 11. With a ceiling of 3.2 it says that no setting reaches the target, though 16 steps do, at exactly 3.2. Another 0.001 of ceiling changes both answers.
2. **A "Move" doesn't say when it's urgent.** On the example, "Move cyclohexylamine from 43 to 44" is for a missed target, but looks like one for pennies. This is NOTES.md's open question. A refusal says nothing about the present setting either, even at over six times the ceiling.
3. **An impossible pressure, or a mistyped ratio, gets a dose with no warning.** With heating at 3100 kPa for 310, twice the boiler's pressure, the example advises 1, 49 and 1 steps. At the true pressure that leaves the tank farm short. A ratio of 90 for 9.0 is taken too.
4. **Replacing the folder that the advisor was started in isn't noticed,** if its paths are relative. It went on advising 11.25 a day from the old folder, where the new one's tables give 11.84. That's usual for a program, but NOTES.md says that a replaced folder is followed, and rule 8 that a fresh start would agree. A replaced folder that's named in the paths is followed.
5. **A table that's a link to a file outside the tables' folder is refused,** with "access is denied", and stops the start. NOTES.md says that a repointed link is followed, and neither it nor README.md gives this limit. The layout, the pressures and the tables' folder itself can be links to elsewhere.
6. **Pressures dated ahead of the clock stay new until then,** as the owner asked. A file dated 2096 got a dose with `--max-age 1s`. So if a recorder's clock is fast, its stopping is noticed that much later.
7. **A last line's gauge can stop all advice,** though its pressure changes no answer. With the tank farm at 99 kPa, just under the tables, the example gets none.

## 2027-01-07, second review, at 30cfb01
One bug, of the same kind as the one above, which is still open: the search can also take minutes where no two pumps feed the same amine. I saw no wrong dose or refusal, and no panic from any file.

### What I tried
The review above drew plants mostly with several pumps for one amine, and checked them only for panics and speed. So every plant here has amines that all differ.
- About 300,000 readings of drawn plants, for panics and speed: chains, combs and stars of up to 300 lines, figures from end to end of the layout's limits, coarse pumps beside fine ones, and ceilings and prices narrowed to where the answer changes. Then 16 plants of 10,000 lines with their ceilings narrowed, whose slowest reading took 4.5 seconds.
- 3,100 drawn doses against a model of my own, and all were safe. An exact solver of my own checked 1,824 doses and refusals, with pumps of up to 100,000 steps. It disagreed twice, each time by one step, on a setting that clears its target by under the millionth that NOTES.md allows.
- Odd paths and file names, links within the tables' folder, Latin-1, other scripts, decimal commas, doubled fields and columns, and odd times in the options.
- Four signals while idle, waiting or searching, which left no process behind. Standard error full, closed or blocked, and standard output full or blocked. Files that appear after the start, and the program replaced or moved while it runs.
- The layout, the pressures and a table all rewritten in place, seven bytes at a time, under a running advisor. All 12,667 doses had the same cost, and the readings that met a half-written file said why they gave none.

### Bug: six different amines on five lines take four minutes
**Input.** In a new folder, save this as layout.json:

    {"boiler": {"name": "boiler", "blowdown_kg_per_h": 0}, "ceiling_mg_per_kg": 5, "amines": [
     {"name": "a", "g_per_mol": 89.14, "pka": 9.69, "price_per_kg": 4, "pump": {"step_g_per_h": 0.025, "max_steps": 1000}},
     {"name": "b", "g_per_mol": 89.14, "pka": 10.1, "price_per_kg": 4, "pump": {"step_g_per_h": 0.009, "max_steps": 10}},
     {"name": "c", "g_per_mol": 61.08, "pka": 9.5, "price_per_kg": 4, "pump": {"step_g_per_h": 0.002, "max_steps": 100000}},
     {"name": "d", "g_per_mol": 17.03, "pka": 9.25, "price_per_kg": 5, "pump": {"step_g_per_h": 0.531, "max_steps": 1000}},
     {"name": "e", "g_per_mol": 87.12, "pka": 8.49, "price_per_kg": 0.81, "pump": {"step_g_per_h": 0.001, "max_steps": 100000}},
     {"name": "f", "g_per_mol": 99.17, "pka": 10.63, "price_per_kg": 4, "pump": {"step_g_per_h": 83.233, "max_steps": 10}}
    ], "lines": [
     {"name": "p", "upstream": "boiler", "condensate_kg_per_h": 2800, "co2_mg_per_kg": 3, "target_ph": 8.8},
     {"name": "q", "upstream": "p", "condensate_kg_per_h": 3059.467, "co2_mg_per_kg": 2.39, "target_ph": 8.8},
     {"name": "r", "upstream": "q", "condensate_kg_per_h": 2311.773, "co2_mg_per_kg": 1, "target_ph": 8.8},
     {"name": "s", "upstream": "p", "condensate_kg_per_h": 6532.697, "co2_mg_per_kg": 0, "target_ph": 8.8},
     {"name": "t", "upstream": "boiler", "condensate_kg_per_h": 14300, "co2_mg_per_kg": 3, "target_ph": 8.8}
    ]}

Then make the other files, and run the program there with `--layout layout.json --pressures pressures.csv --tables ratios --once`:

    printf '%s\n' line,kpa_abs boiler,2300 p,2069 q,1736 r,1100 s,2000 t,1800 > pressures.csv
    mkdir ratios
    table() { printf '450 %s\n1500 %s\n4200 %s\n' $2 $3 $4 > ratios/$1.ratios; }
    table a 0.3 0.5 0.5; table b 1.5 2 2.5; table c 0.12 0.2 0.3
    table d 7.1 5 4.3; table e 0.7 1.2 1.3; table f 9 16 10

**The right answer** is 0, 0, 19300, 115, 45351 and 0 steps, at 11.92 a day, within seconds. A textbook branch and bound in Python finds it in 0.05 seconds. README.md's exception is for "six or more pumps of 10,000 steps or more", among plants with several pumps for one amine. This plant has two pumps that fine, and one pump for each amine.

**The program** printed that dose after 250 seconds. With `--every 1m` in place of `--once`, its readings said `No advice: the search took more than 60s`. I cut this input down from a drawn plant. With six amines and 12 lines, that one got no dose in the default 300 seconds, and the same Python took 0.08.

It's very rare. Three of the 300,000 readings ran past a minute, and two of those ran out of time. All three had eight amines. It also needs just these pressures: with 2% of noise on the gauges, 100 readings of 100 finished within five seconds. Try any fix for the first review's bug on this input too.

### For the owner to decide
These add to the seven above. They're deliberate or already named, but each could hurt a user.
1. **A line that's left out of the layout isn't mentioned, though the pressures file still lists it.** Take the tank farm out of the example's layout, and the advice is 4, 32 and 0 steps, with no warning. If that line is in use, as when it's opened again after a shutdown, it's then at pH 6.54 and the dryers are at 7.87, against targets of 8.5.
2. **A nearly closed loop gets a dose that only tops it up, and the advice doesn't say so.** Give the example no blowdown, 100% returns, 1% deaerator loss and steps of 0.01 g/h. It advises 0.048 mg/kg, which is a hundredth of what the lines need, and predicts that every target is met. From fresh water, the amine has to go round hundreds of times before that's true. Only README.md says that the plant has to have settled.
3. **Old pressures in a newly written file count as new.** A day-old file was refused, but a plain copy of it got a dose. So a job that keeps copying a stopped recorder's file defeats `--max-age`. Extra columns are ignored, so rows marked `BAD` and dated 2020 got a dose too.
4. **The module can't always be rebuilt.** If the advisor's second process is killed, the advisor exits with 101, as README.md says. If the program's folder is moved while it runs, then after the next crash every reading says "the ratio module keeps failing". It doesn't exit, so nothing would restart it. Replacing the folder with the same build does no harm.
