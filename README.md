# Condensate Amine Advisor
Tells a boiler's operator how far to set each amine pump: the cheapest setting that brings every condensate return line to its pH target. It keeps running, and reads the layout, the line pressures and the ratio tables again every five minutes. Its distribution ratios come from a C module, in legacy/, which it rebuilds whenever that crashes.

## What the chemistry assumes
Read these before you dose by it.
- **Amine that comes back with the condensate isn't counted.** The amine is taken to pass through once. In a plant that reuses its condensate, the real pH and the real amine level will both be higher than predicted, so the real level can be over the dosage ceiling.
- The only acid is carbon dioxide, at the level that's measured in each line's condensate, and nothing but it and the amines is in the water. pH is that of a sample cooled to 25 °C.
- The dosage ceiling limits the feed of all the amines together, for each kilogram of steam that the boiler makes. To limit one amine, use its pump's range.
- Every line is a return line, which condenses some steam and has a target of its own. Take one that's shut off out of the layout.
- Nothing is vented. All the steam that reaches a last line condenses there, so that line's own pressure doesn't change its pH. The pressures upstream of it do.

## Running it
Building needs a C compiler. The program needs the folder main.foreign beside it.

    stet build
    tmp/main --layout example/layout.json --pressures example/pressures.csv --tables example/ratios --once

That prints:

    Pump             Steps  Range  Feed (g/h)
    morpholine          16  0-100          32
    deae                 0  0-100           0
    cyclohexylamine     44  0-100          66
    Dose: 4.9 mg per kg of steam, with a ceiling of 15
    Cost: 11.25 a day

    Return line  Target pH  Predicted pH
    header            8.50          8.51
    dryers            8.50          8.89
    heating           8.50          8.58
    tank farm         8.50          8.54

Leave out `--once` to keep it running, and set the time between readings as in `--every 2m`. A running advisor gives no advice on pressures that were written over an hour ago, and `--max-age 20m` sets another limit. With `--once` there's no limit unless you give one, so you can study saved files.

With `--once`, it exits with 0 for a dose, 1 if a target can't be reached, 2 if it can give no advice, and 3 if its output was lost. In either mode it doesn't start if the C module's process is killed in the first few milliseconds, before any table is read. It then exits with 2, or with 101 and a panic's trace. It also exits with 101 if its own second process, which starts the module, is killed, so run it under something that restarts it.

## Its files
example/ has one of each, with made-up figures.
- **The layout** is JSON. It has the boiler, the dosage ceiling, one to eight amines with a pump each, and the lines. A line's `upstream` is another line or the boiler, and `condensate_kg_per_h` is the steam that condenses in that line itself. A pump feeds `step_g_per_h` of pure amine for each step, from `min_steps` (0 if left out) to `max_steps`. An amine's `pka` is its conjugate acid's.
- **The pressures** are CSV, with a row for the boiler and for each line, in kPa absolute. The file has to end with a newline.
- **The tables** are a folder with a file AMINE.ratios for each amine. Each row is a pressure in kPa absolute and the amine's concentration in steam divided by that in water. Pressures rise from row to row, and ratios between rows are interpolated linearly. Each file has to end with a newline.

A file that's missing or damaged, or that hangs, costs only the readings that meet it. Each says "No advice:" and why. A reading waits up to 30 seconds for the layout, 30 for the pressures and 90 for the tables. But a table that's damaged at the start stops the start.

## What's proved
Each line's pH target is turned into a whole-number rule about the pumps' steps, and the proofs about doses stop at those rules. Making the rules and wording the advice are only tested. The proofs hold whenever the search finishes.
- A recommended setting has every pump at a whole step within its range, is within the dosage ceiling, and meets every line's rule.
- If any such setting exists, one is recommended, and none of them costs less at the layout's prices.
- If some lines' rules can't be met even alone, within the ranges and the ceiling, the refusal names exactly those lines. Any other refusal names lines whose rules can't be met together, and could be without any one of them.
- An accepted layout's lines have different names, each is fed by the line or boiler that it names, and they all lead to the boiler with no cycle.
- Advice rests only on ratios that are positive and within the bounds that were found for their table, at pressures within those bounds. This relies on the check below. Finding the bounds is only tested.
- Those bounds come from tables that the same reading read. Reading them, and that the module's ratios come from the same tables, are only tested.
- When a dose or a refusal has been worded, the time that was found for the pressures' file is within the age limit, by the clock. Finding that time, and that fresh pressures aren't refused, are only tested.

## What's checked as it runs
At each reading the advisor reads the tables' files, has the C module load them, and finds each table's lowest and highest pressure and ratio itself. The module has to report those same bounds, and every ratio from it has to be positive and within them. If not, the module is rebuilt and asked again. A wrong ratio that's within the bounds isn't noticed.

## What's only tested
- The chemistry, which is in floats: the predicted pH, and that a line's rule matches its target. It's compared with textbook solutions, with a separate model that tries every setting of one to eight amines, and with that model's pH at the ends of every range. It hasn't been compared with a real plant.
- Reading the files, even ones that are cut short, the C module's interpolation, asking it about the right pressure, and printing the advice. A second model checks what the built program prints for 1,000 drawn sets of files, with one to eight amines.
- That a running advisor says what a fresh start would. The two are compared after each of 200 drawn changes to the tables, with and without crashes.
- Giving up on a file that hangs, and advising again afterward. That's tested with named pipes and on a simulated share, but not on a real one. There each call that's given up keeps a thread until the share answers.
- That every real tree is accepted, and that a rejected layout names the right line.
- Carrying on when the module's real process is killed, even during its first load, when it's frozen, and when a call hangs in it. Replacing a frozen one needs Linux, and that the advisor's own two processes aren't frozen too.
- Speed. A reading of 10,000 lines and eight amines usually takes under a second. So do nearly all plants with several pumps for one amine, but a few, with six or more pumps of 100,000 steps, take minutes or run out of time.
