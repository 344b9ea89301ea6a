# Condensate Amine Advisor
In a plant's steam system, condensate corrodes the return lines unless its pH stays high, so operators pump neutralizing amines into the boiler. Each amine splits between steam and water in its own way at each pressure, so a dose that protects a near line can leave a far one acidic.

This program tells the operator how far to set each amine pump. It finds the cheapest setting that brings every return line to its pH target, or says which lines can't be reached. It can keep running for weeks, and give new advice as the pressures change.

## Getting started
You need Stet and a C compiler. From the top of the project, build the program and run it on the example plant:

    stet build
    tmp/main --layout example/layout.json --pressures example/pressures.csv --tables example/ratios --once

That prints:

    Pump             Steps  Range  Feed (g/h)
    morpholine          16  0-100          32
    deae                 0  0-100           0
    cyclohexylamine     44  0-100          66
    Dose: 4.9 mg per kg of steam, with a ceiling of 15
    Cost: 11.25 a day

    Return line  Target pH  Predicted pH
    header            8.50          8.51
    dryers            8.50          8.89
    heating           8.50          8.58
    tank farm         8.50          8.54

The first table is the advice: set the morpholine pump to 16 steps and the cyclohexylamine pump to 44, and leave the deae pump off. The second gives the pH that each line should then have. If no setting reaches every target within the dosage ceiling, the advisor names the lines and recommends no dose at all.

To advise on your own plant, copy example/ and put in your own figures, as [Its files](#its-files) describes. **Read [What the chemistry assumes](#what-the-chemistry-assumes) before you dose by it.** If you copy the program elsewhere, keep the folder main.foreign beside it.

## Keeping it running
Leave out `--once`, and the advisor reads the layout, the pressures and the tables again every five minutes. You can set another interval, as in `--every 2m`. Its distribution ratios come from an older C module, which it rebuilds whenever that crashes.

A running advisor gives no advice on pressures that were written over an hour ago, and `--max-age 20m` sets another limit. With `--once` there's no limit unless you give one, so you can study saved files.

With `--once`, it exits with 0 for a dose, 1 if a target can't be reached, 2 if it can give no advice, and 3 if its output was lost. In either mode it doesn't start if the C module's process is killed in the first few milliseconds, before any table is read. It then exits with 2, or with 101 and a panic's trace. It also exits with 101 if its own second process, which starts the module, is killed, so run it under something that restarts it.

## What the chemistry assumes
Read these before you dose by it.
- **The advice is for a plant that has settled.** Amine that comes back with the condensate goes round again, so its level takes time to settle after a start or a change, and the more returns, the longer it takes. Until then a line can be under its predicted pH, or the level can still be over the ceiling from an earlier dose.
- **Only the returns that the layout gives are counted.** If more comes back than it says, the real level can be over the ceiling. If less does, a line can miss its target.
- Returning condensate carries its own line's amines, less what the deaerator loses. The pumps feed after the deaerator. Returns don't change the flows, or any line's carbon dioxide.
- The only acid is carbon dioxide, at the level that's measured in each line's condensate, and nothing but it and the amines is in the water. pH is that of a sample cooled to 25 °C.
- The dosage ceiling limits all the amines that enter the boiler together, fed or returned, for each kilogram of steam that the boiler makes. To limit one amine, use its pump's range.
- Every line is a return line, which condenses some steam and has a target of its own. Take one that's shut off out of the layout.
- **The gauges and the tables are believed.** The advisor notices a pressure that's over 10% above that of its upstream, or outside a table. Other wrong pressures, and mistyped ratios, aren't noticed, and can give a dose that leaves a line short.
- Nothing is vented. All the steam that reaches a last line condenses there, so that line's own pressure doesn't change its pH. The pressures upstream of it do.

## Its files
The advisor reads a layout, a file of pressures and a folder of tables. example/ has one of each, with made-up figures.
- **The layout** is JSON. It has the boiler, the dosage ceiling, one to eight amines with a pump each, and the lines. A line's `upstream` is another line or the boiler, and `condensate_kg_per_h` is the steam that condenses in that line itself. A pump feeds `step_g_per_h` of pure amine for each step, from `min_steps` (0 if left out) to `max_steps`. An amine's `pka` is its conjugate acid's.
  - A line's `returned_percent` has the `min` and `max` share of its own condensate that goes back to the boiler. Left out, none does.
  - An amine's `deaerator_loss_percent` is the share of what returns that's lost before the boiler, or 0 if it's left out.
  - Both are from 0 to 100, with up to two decimal places. Each amine needs a way out: some blowdown, a line whose `max` is under 100, or a deaerator loss.
  - A pump's `now_steps` is a whole number from 0 to 100,000. Give it for every pump or for none.
  - `min_saving_per_day` is from 0 to 10,000, with up to two decimal places, and 0 if it's left out. Without `now_steps` it has no effect.
- **The pressures** are CSV, with one row for the boiler and one for each line that feeds another, in kPa absolute. The file has to end with a newline.
  - A last line is one that feeds no other. Its rows are ignored, so they may give any pressure, be doubled or be missing.
  - Any other line that's more than 10% above the line or boiler that feeds it gets no advice, and the message names it. Exactly 10% passes.
- **The tables** are a folder with a file AMINE.ratios for each amine. Each row is a pressure in kPa absolute and the amine's concentration in steam divided by that in water. Pressures rise from row to row, and ratios between rows are interpolated linearly. Each file has to end with a newline.

A file that's missing or damaged, or that hangs, costs only the readings that meet it. Each says "No advice:" and why. A reading waits up to 30 seconds for the layout, 30 for the pressures and 90 for the tables. But a table that's damaged at the start stops the start.

## Plants that reuse their condensate
example/layout_with_returns.json is the same plant as before, but some of its condensate goes back to the boiler. Its lines have fields such as `"returned_percent": {"min": 75, "max": 85}`, and its amines have ones such as `"deaerator_loss_percent": 10`.

    tmp/main --layout example/layout_with_returns.json --pressures example/pressures.csv --tables example/ratios --once

That prints:

    Pump             Steps  Range  Feed (g/h)  Returned (g/h)
    morpholine           0  0-100           0               0
    deae                28  0-100          56   46.221-64.547
    cyclohexylamine      5  0-100         7.5     3.903-4.977
    Dose: 3.175 mg per kg of steam
    With what returns: 5.681-6.651 mg per kg of steam, with a ceiling of 15
    Cost: 6.65 a day

    Return line  Target pH  Predicted pH
    header            8.50     8.61-8.76
    dryers            8.50     9.09-9.24
    heating           8.50     9.04-9.16
    tank farm         8.50     8.51-8.96

Each range runs from the least return to the most, and "Returned" is what reaches the boiler. The setting is the cheapest that reaches every target with all lines at their least return, and is within the ceiling with all at their most. Only the feed costs money.

## Whether the pumps are worth moving
Noise on the gauges changes the advice often, and mostly for pennies. To be told when to bother, give each pump in the layout a `now_steps`, which is where it's set at present. Beside the ceiling, give `min_saving_per_day`, the least saving that's worth a trip to the pumps:

    "ceiling_mg_per_kg": 15,
    "min_saving_per_day": 0.25,
    ...
       "pump": {"step_g_per_h": 2, "max_steps": 100, "now_steps": 17}

The recommended setting is the same as without them. It's followed by one of three endings:

    The pumps are already set this way.

    Leave the pumps as they are: moving them would save only 0.15 a day.

    Move morpholine from 30 to 16.
    Move deae from 10 to 0.

You're told to leave the pumps only if their present setting reaches every target, is within the ceiling and the pumps' ranges, and costs less than `min_saving_per_day` more than the recommended one. **If it misses a target, or is over the ceiling or out of range, you're told to move them, whatever that saves or costs.** Such a move is urgent, and every reason for it comes just before the "Move" lines:

    As set now, morpholine is outside its pump's range.
    As set now, the dose is over the ceiling.
    As set now, tank farm is at pH 7.46, under its target.
    Move morpholine from 50 to 0.

There's a line for each such pump and each such return line, in the layout's order, and the pH is at the least return. A move with no such line is only about cost. The figures above the ending are always for the recommended setting.

**After you move a pump, update its `now_steps`.** The advisor can't see the pumps, and judges the setting that the layout gives. The next reading picks up the change, with no restart.

## Limits to know about
- **A line that's left out of the layout is neither protected nor mentioned,** even if the pressures file still lists it. Put a line back in the layout when it's opened again.
- **A fresh copy of old pressures counts as new,** since the advisor goes by when the file was written. A job that keeps copying a stopped recorder's file defeats `--max-age`.
- A table that begins with a byte order mark is refused as damaged.
- A table that's a link out of the tables' folder is refused too. The layout, the pressures and the tables' folder itself may be links to anywhere.
- With relative paths, the advisor stays with the folder that it was started in, even if that folder is replaced. Give whole paths if you replace it.
- If the program's folder is moved while it runs, the C module can't be rebuilt after its next crash. Every reading then says "the ratio module keeps failing", and the advisor doesn't exit, so nothing will restart it for you.

## What's proved
The advisor turns each line's pH target into a whole-number rule about the pumps' steps. In a plant with returns, it does the same for the ceiling. Below, "reaches a target" and "within the ceiling" mean meeting those rules. They err on the safe side by up to a millionth, so **where amine returns, a setting that's exactly at the ceiling can count as over it.** It can then be refused, or you can be told that it's over the ceiling and to move from it.

The proofs are about what the advisor decides, once it has accepted the files and if its search finishes. Making the rules from the chemistry, accepting every good file and printing the decision are only tested.

These things are proved about the dose:
- A recommended setting has every pump at a whole step within its range, is within the ceiling, and reaches every target. Its feed alone is never over the ceiling, however the rules were made.
- If any such setting exists, one is recommended, and none of them costs less at the layout's prices.
- If some lines can't be reached even alone, within the ranges and the ceiling, the refusal names exactly those lines. Any other refusal names lines that can't be reached together, but could be without any one of them.
- A reading finds that returns put the pumps' lowest settings over the ceiling only when no setting is within the ranges and the ceiling, and it never misses that. The earlier check, which rejects a layout for its lowest settings' feed alone, is only tested.

These are proved about moving the pumps:
- Given the same ratios, `now_steps` and `min_saving_per_day` never change an accepted layout's recommended setting or refusal.
- The pumps are "already set" if every one is at its recommended step. If not, they're to be left if their present setting is within the ranges and the ceiling, reaches every target, and moving them would save less than `min_saving_per_day`. In every other case they're to be moved.
- A move's reasons include a pump just if it's outside its range, the ceiling just if the present setting isn't within it, and a line just if that setting doesn't reach its target.
- Passing the present setting to these decisions, the reasons' order and pH, and listing the moves are only tested.

These are proved about the files:
- An accepted layout's lines have different names, each is fed by the line or boiler that it names, and they all lead to the boiler with no cycle.
- In an accepted layout, each amine has a way out: some blowdown, a deaerator loss or condensate that isn't returned.
- Reading the pressures gives a last line none, and every other line one. That a last line's rows can't change or stop the advice in any other way is only tested.
- Every reading checks each pressure against that of the line or boiler that feeds it, and no advice rests on one that the check finds over 10% above. The check's arithmetic, that it lets every other pressure pass, and which line it names are only tested.
- Advice rests only on ratios that are positive and within their table's bounds, at pressures that the table covers. This relies on the check in the next section. The bounds come from the tables as that same reading read them. Reading the tables, finding their bounds, and that the C module uses the same tables are only tested.
- No dose or refusal is given if the pressures are older than the limit by the time that it's ready. Finding out when their file was written is only tested.

## What's checked as it runs
At each reading the advisor reads the tables' files, has the C module load them, and finds each table's lowest and highest pressure and ratio itself. The module has to report those same bounds, and every ratio from it has to be positive and within them. If not, the module is rebuilt and asked again. A wrong ratio that's within the bounds isn't noticed.

## What's only tested
- **The chemistry** is worked out in floats. That includes the predicted pH, and whether a line's rule matches its target. It's compared with textbook solutions, with a separate model that tries every setting of one to eight amines, and with that model's pH at the ends of every range. It hasn't been compared with a real plant.
- **What returns** is worked out in floats too. The model sends each amine round the loop, and checks doses at returns drawn from within their ranges. That nothing over the ceiling is allowed, and that all that's a millionth under it is, is checked against exact fractions for loops that are nearly closed.
- **Reading the files and printing the advice** are tested, as are files that are cut short, the C module's interpolation, and asking it about the right pressure. A second model checks what the built program prints for 1,600 drawn sets of files, with one to eight amines, with and without returns. It checks 800 more that have `now_steps`, which may add the right ending and change nothing else.
- **A running advisor** is compared with a fresh start, and has to say the same after each of 200 drawn changes to the tables, with and without crashes.
- **Giving up on a file that hangs,** and advising again afterward, is tested with named pipes and on a simulated share, but not on a real one. There each call that's given up keeps a thread until the share answers.
- **Layouts** are tested to see that every real tree is accepted, and that a rejected one names the right line.
- **Recovering from the C module's faults** is tested by killing its real process, even during its first load, by freezing it, and by making a call hang in it. A frozen one is replaced only on Linux, and only if the advisor's own two processes aren't frozen too.
- **Speed** is only measured. A reading of 10,000 lines and eight amines usually takes under a second. So do plants with several pumps for one amine, amines that are nearly alike, or coarse pumps beside fine ones, even with the ceiling just where the dose is lost. Of a million such drawn readings, the slowest search took about a tenth of a second, and the tests give about 3,000 readings five seconds each.

## Which plants may run out of time
A reading is given up after as much processor time as the interval between readings, or a minute if that's longer. It then says "No advice: the search took more than…", and never gives a dose that may not be the cheapest.
- **Tens of thousands of lines that each only just miss their targets** can run out of time, since a refusal needs a search for each. The worst such plant that's known has eight pumps for two amines, and takes about 1.7 milliseconds a line, so 40,000 lines take over a minute. slow/time_limit.sh gives it 800,000 lines, which would take over twenty minutes.
- **No other plant is known to, but none is promised not to.** The search is exponential in the number of pumps at worst, and isn't proved to be quick. The slowest small plants that a hunt could find took about half a second. They had eight pumps shared between two amines, and a tight ceiling. Each try in a search looks at every line, so a plant that's as hard and has thousands of lines takes longer.

## Working on the code
A reading passes through these modules of src/, in this order.

| Modules | What they do |
|-|-|
| main, disk | They run each reading, and give up on a file that hangs. |
| plant, tree, pressures | They read the layout and the pressures, and check them. |
| table_files, lookup, ratios | They get the ratios from the C module, whose source is in legacy/, and check them. |
| steam, water, forecast | They work out the chemistry, in floats. |
| targets, ceiling, cost | They turn the plant into whole-number rules and costs. |
| advice, verdict, search/ | They find the dose, or the lines to blame. The top of search/search.stet explains the search. |
| trip, report | They decide whether the pumps are worth moving, and put the advice into words. |

`stet prove` checks the claims, and `stet test --scripts` runs the tests. A module's tests are beside it, and the ones in src/scenes/ run the whole program on a simulated machine. The scripts in test/ run the built program. Those in slow/ take minutes, so they're run by hand. NOTES.md has the rules that must always hold, and the finer points that this page leaves out.
