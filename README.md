# Condensate Amine Advisor
Tells a boiler's operator how far to set each amine pump: the cheapest setting that brings every condensate return line to its pH target. It keeps running, and reads the layout and the line pressures again every five minutes. Its distribution ratios come from a C module, in legacy/, which it rebuilds whenever that crashes.

Read the open questions in NOTES.md before you dose by it.

## Running it
Building needs a C compiler. The program needs the folder main.foreign beside it.

    stet build
    tmp/main --layout example/layout.json --pressures example/pressures.csv --tables example/ratios --once

That prints:

    Pump             Steps  Range  Feed (g/h)
    morpholine          16  0-100          32
    deae                 0  0-100           0
    cyclohexylamine     44  0-100          66
    Dose: 4.9 mg per kg of steam, with a ceiling of 15
    Cost: 11.25 a day

    Return line  Target pH  Predicted pH
    header            8.50          8.51
    dryers            8.50          8.89
    heating           8.50          8.58
    tank farm         8.50          8.54

Leave out `--once` to keep it running, and set the time between readings as in `--every 2m`. With `--once`, it exits with 0 for a dose, 1 if a target can't be reached, 2 if it can give no advice, and 3 if its output was lost.

## Its files
example/ has one of each, with made-up figures.
- **The layout** is JSON. It has the boiler, the dosage ceiling, one to eight amines with a pump each, and the lines. A line's `upstream` is another line or the boiler, and `condensate_kg_per_h` is the steam that condenses in that line itself. A pump feeds `step_g_per_h` of pure amine for each step, from `min_steps` (0 if left out) to `max_steps`. An amine's `pka` is its conjugate acid's.
- **The pressures** are CSV, with a row for the boiler and for each line, in kPa absolute. The file has to end with a newline.
- **The tables** are a folder with a file AMINE.ratios for each amine. Each row is a pressure in kPa absolute and the amine's concentration in steam divided by that in water. Pressures rise from row to row, and ratios between rows are interpolated linearly.

## What's proved
Each line's pH target is turned into a whole-number rule about the pumps' steps, and the proofs are about those rules. They hold whenever the search finishes.
- A recommended setting has every pump at a whole step within its range, is within the dosage ceiling, and meets every line's rule.
- If any such setting exists, one is recommended, and none of them costs less.
- The lines that a refusal names really can't have their rules met within the ranges and the ceiling, each alone or all together, as it says.
- Lines that are accepted as a tree have no cycle, and all lead to the boiler.

## What's checked as it runs
Every ratio from the C module is positive, and within the least and greatest ratio that the module reports for that table. If one isn't, the module is rebuilt and asked again.

## What's only tested
- The chemistry, which is in floats: the predicted pH, and that a line's rule matches its target. It's compared with textbook solutions, and with a separate model that tries every setting. It hasn't been compared with a real plant.
- That every real tree is accepted, that a rejected layout names the right line, and that a refusal names all the lines that are out of reach.
- Reading the files, printing the advice, and the C module.
- Carrying on after a crash, by killing the module's process under the running program.
- Speed. A reading of 10,000 lines and eight amines usually takes under a second. Several amines with identical properties can make the search run out of time.
