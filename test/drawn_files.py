#!/usr/bin/env python3
"""Draws layouts, pressures and tables, runs the built program on them, and checks all that it prints
against a model that's written from README.md and NOTES.md. Pass a seed to draw other files."""
import collections
import functools
import itertools
import json
import os
import random
import re
import subprocess
import sys
from decimal import Decimal

CASE_COUNT = 800
ALIKE_CASE_COUNT = 200
RETURNS_CASE_COUNT = 600
TRIP_CASE_COUNT = 200
GAUGE_CASE_COUNT = 200
rng = random.Random(int(sys.argv[1]) if len(sys.argv) > 1 else 1)


def draw_table():
    inner = rng.sample(range(101, 2000), rng.choice([0, 1, 3, 40]))
    typical = 10 ** rng.uniform(-1, 1.2)
    return [(kpa, round(typical * 3 ** rng.uniform(-1, 1), 4)) for kpa in sorted([100, 2000, *inner])]


def draw_amine(number, step_count, most_g_per_h):
    lowest = rng.choice([0, 0, 0, 1])
    return {
        "name": f"amine {number}",
        "g_per_mol": round(rng.uniform(17, 130), 2),
        "pka": round(rng.uniform(8.3, 10.8), 2),
        "price_per_kg": round(rng.uniform(1, 9), 2),
        "pump": {
            "step_g_per_h": max(round(most_g_per_h * rng.uniform(0.3, 1) / step_count, 3), 0.001),
            "min_steps": lowest,
            "max_steps": lowest + step_count,
        },
    }


@functools.cache
def exact(number):
    return Decimal(str(number))


def returned(line, end):
    return line.get("returned_percent", {end: 0})[end]


class Plant:
    def __init__(self, amine_count, step_count):
        self.lines = []
        for number in range(rng.randint(1, 6)):
            self.lines.append({
                "name": f"line {number}",
                "upstream": rng.choice(["drum"] + [line["name"] for line in self.lines]),
                "condensate_kg_per_h": round(rng.uniform(500, 6000), 3),
                "co2_mg_per_kg": round(rng.uniform(0, 2), 3),
                "target_ph": round(rng.uniform(6.5, 9.2), 2),
            })
        rng.shuffle(self.lines)
        self.named = {line["name"]: line for line in self.lines}
        self.steam = sum(exact(line["condensate_kg_per_h"]) for line in self.lines)
        self.blowdown = rng.choice([0, round(rng.uniform(0, 900), 3)])
        self.amines = [draw_amine(n, step_count, float(self.steam) / 40 / amine_count) for n in range(amine_count)]
        rng.shuffle(self.amines)
        self.pumps = [amine["pump"] for amine in self.amines]
        self.lowest = [pump["min_steps"] for pump in self.pumps]
        self.ceiling = round(float(self.dose(self.lowest)) + rng.uniform(0.5, 9), 3)
        self.min_saving = None
        self.tables = {amine["name"]: draw_table() for amine in self.amines}

        # Some pressures are exactly a row's, a table's end, or 10% above their upstream's.
        rows = [kpa for table in self.tables.values() for kpa, _ in table]
        self.kpa = {}
        for name in ["drum", *sorted(self.named)]:
            most = 2000 if name == "drum" else float(min(self.most_kpa(name), 2000))
            row = rng.choice([kpa for kpa in rows if kpa <= most])
            self.kpa[name] = rng.choice([row, most, round(rng.uniform(100, int(most)), 1)])

    def most_kpa(self, name):
        return exact(self.kpa[self.named[name]["upstream"]]) * exact(1.1)

    def with_returns(self):
        for line in self.lines:
            if rng.random() < 0.8:
                ends = sorted(rng.choice([0, 80, 100, round(rng.uniform(0, 100), 2)]) for _ in range(2))
                line["returned_percent"] = {"min": ends[0], "max": ends[1]}
        is_closed = self.blowdown == 0 and all(returned(line, "max") == 100 for line in self.lines)
        loss = rng.choice([10, 100, round(rng.uniform(0.01, 100), 2)])
        for amine in self.amines:
            if is_closed or rng.random() < 0.7:
                amine["deaerator_loss_percent"] = rng.choice([loss, 5])
        return self

    def has_returns(self):
        return any(returned(line, "max") > 0 for line in self.lines)

    def is_last(self, place):
        return all(line["upstream"] != place for line in self.lines)

    def readings(self, place):
        """A last line's gauge may say anything, any number of times, and something else at each run."""
        if not self.is_last(place):
            return [self.kpa[place]]
        return rng.choices([self.kpa[place], 99, 1e6, 0, -5, "1e999", "NaN", "BAD", ""], k=rng.randint(0, 2))

    def run(self, folder):
        os.makedirs(f"{folder}/ratios")
        for name, table in self.tables.items():
            with open(f"{folder}/ratios/{name}.ratios", "w") as file:
                file.write("# kPa ratio\n")
                for row in table:
                    file.write(rng.choice(["{} {}\n", " {:.4e}\t{}\r\n", "{}  +{} # 1 2\n\n"]).format(*row))
        with open(f"{folder}/pressures.csv", "w") as file:
            rows = [f"{name},{kpa}\n" for name in self.kpa for kpa in self.readings(name)] + ["yard,broken\n"]
            file.writelines(["line,kpa_abs\n", *rng.sample(rows, len(rows))])
        with open(f"{folder}/layout.json", "w") as file:
            boiler = {"name": "drum", "blowdown_kg_per_h": self.blowdown}
            layout = {"boiler": boiler, "ceiling_mg_per_kg": self.ceiling, "amines": self.amines, "lines": self.lines}
            if self.min_saving is not None:
                layout["min_saving_per_day"] = self.min_saving
            json.dump(layout, file)
        command = [os.environ["PROGRAM"], *"--layout layout.json --pressures pressures.csv --tables ratios".split()]
        return subprocess.run([*command, "--once"], cwd=folder, capture_output=True, text=True, timeout=60)

    def ratio(self, amine, place):
        kpa, table = self.kpa[place], self.tables[amine]
        (x0, y0), (x1, y1) = next(pair for pair in zip(table, table[1:]) if pair[1][0] >= kpa)
        return y0 + (y1 - y0) * (kpa - x0) / (x1 - x0)

    def water(self, place):
        return self.blowdown if place == "drum" else self.named[place]["condensate_kg_per_h"]

    def vapor(self, place):
        fed = [line["name"] for line in self.lines if line["upstream"] == place]
        return sum(self.water(name) + self.vapor(name) for name in fed)

    @functools.cache
    def shares(self, amine, place):
        """The parts of an amine's feed that leave a place in its water and in its steam."""
        water, vapor, arriving = self.water(place), self.vapor(place), 1
        if place != "drum":
            feeder = self.named[place]["upstream"]
            arriving = self.shares(amine, feeder)[1] * (water + vapor) / self.vapor(feeder)
        held = self.ratio(amine, place) * vapor
        return arriving * water / (water + held), arriving * held / (water + held)

    @functools.cache
    def gains(self, end):
        """How much of each amine enters the boiler for each gram that's fed, with every line at this end."""
        def back(amine):
            sent = sum(self.shares(amine["name"], line["name"])[0] * returned(line, end) / 100 for line in self.lines)
            return sent * (1 - amine.get("deaerator_loss_percent", 0) / 100)
        return [1 / (1 - back(amine)) for amine in self.amines]

    def net_charge(self, line, setting, ph, end="min"):
        h, k1, k2 = 10**-ph, 10**-6.35, 10**-10.33
        carbon = line["co2_mg_per_kg"] / 44010
        charge = h - 1e-14 / h - carbon * (k1 * h + 2 * k1 * k2) / (h * h + k1 * h + k1 * k2)
        for amine, steps, gain in zip(self.amines, setting, self.gains(end)):
            grams = steps * gain * amine["pump"]["step_g_per_h"] * self.shares(amine["name"], line["name"])[0]
            charge += grams / amine["g_per_mol"] / line["condensate_kg_per_h"] * h / (h + 10 ** -amine["pka"])
        return charge

    def ph(self, line, setting, end):
        ph = 0
        for digit in range(8):
            while self.net_charge(line, setting, ph + 10**-digit, end) >= 0:
                ph += 10**-digit
        return ph

    def reaches(self, lines, setting):
        return all(self.net_charge(line, setting, line["target_ph"]) >= 0 for line in lines)

    def feeds(self, setting):
        return [steps * exact(pump["step_g_per_h"]) for pump, steps in zip(self.pumps, setting)]

    def dose(self, setting):
        return sum(self.feeds(setting)) * 1000 / self.steam

    def entering(self, setting, end):
        return [feed * exact(gain) for feed, gain in zip(self.feeds(setting), self.gains(end))]

    def level(self, setting, end):
        return sum(self.entering(setting, end)) * 1000 / self.steam

    def is_within_ceiling(self, setting):
        return self.level(setting, "max") <= exact(self.ceiling)

    def daily_cost(self, setting):
        prices = [exact(amine["price_per_kg"]) for amine in self.amines]
        return sum(feed * price for feed, price in zip(self.feeds(setting), prices)) * 24 / 1000

    def allowed(self):
        ranges = [range(pump["min_steps"], pump["max_steps"] + 1) for pump in self.pumps]
        return [setting for setting in itertools.product(*ranges) if self.is_within_ceiling(setting)]


def plant_with_alike_amines(amine_count):
    """Some pumps feed the same amine as another, at the same or another price and step."""
    plant = Plant(amine_count, rng.choice([1000, 10_000]))
    originals = plant.amines[:rng.randint(1, amine_count // 2)]
    for amine in plant.amines[len(originals):]:
        original = rng.choice(originals)
        amine["g_per_mol"], amine["pka"] = original["g_per_mol"], original["pka"]
        amine["price_per_kg"] = round(original["price_per_kg"] + rng.choice([0, 0, 0.01, 0.3]), 2)
        amine["pump"]["step_g_per_h"] = rng.choice([original, amine])["pump"]["step_g_per_h"]
        plant.tables[amine["name"]] = plant.tables[original["name"]]
    return plant


def check_range(text, figure_at, tolerance):
    ends = text.split("-")
    assert len(ends) == 1 or float(ends[0]) < float(ends[1])
    assert abs(float(ends[0]) - float(figure_at("min"))) <= tolerance
    assert abs(float(ends[-1]) - float(figure_at("max"))) <= tolerance


def checked_dose(plant, text):
    """Returns the printed setting, once it's safe and every figure beside it is right."""
    column, with_returns = "", "()"
    if plant.has_returns():
        column, with_returns = r" +Returned \(g/h\)", r"\nWith what returns: (\S+) mg per kg of steam"
    pump_text, dose, levels, ceiling, cost, line_text = re.fullmatch(
        rf"Pump +Steps +Range +Feed \(g/h\){column}\n(.*)\n"
        rf"Dose: (\S+) mg per kg of steam{with_returns}, with a ceiling of (\S+)\n"
        r"Cost: (\S+) a day\n\nReturn line +Target pH +Predicted pH\n(.*)\n", text, re.S).groups()
    pump_rows, line_rows = ([re.split("  +", row) for row in rows.split("\n")] for rows in (pump_text, line_text))
    setting = [int(row[1]) for row in pump_rows]

    assert [row[0] for row in pump_rows] == [amine["name"] for amine in plant.amines]
    assert [row[2] for row in pump_rows] == ["{min_steps}-{max_steps}".format(**pump) for pump in plant.pumps]
    assert [exact(row[3]) for row in pump_rows] == plant.feeds(setting)
    assert all(pump["min_steps"] <= steps <= pump["max_steps"] for pump, steps in zip(plant.pumps, setting))
    assert plant.dose(setting) <= exact(ceiling) == exact(plant.ceiling)
    assert exact(dose) == round(plant.dose(setting), 3)
    assert abs(exact(cost) - plant.daily_cost(setting)) <= exact(0.005)

    assert plant.is_within_ceiling(setting)
    if plant.has_returns():
        check_range(levels, lambda end: plant.level(setting, end), 0.0005 + 1e-9)
        for at, feed in enumerate(plant.feeds(setting)):
            check_range(pump_rows[at][4], lambda end: plant.entering(setting, end)[at] - feed, 0.0005 + 1e-9)

    assert [row[:2] for row in line_rows] == [[line["name"], f"{line['target_ph']:.2f}"] for line in plant.lines]
    assert plant.reaches(plant.lines, setting)
    for line, (_, target, predicted) in zip(plant.lines, line_rows):
        check_range(predicted, lambda end: plant.ph(line, setting, end), 0.005 + 1e-6)
        assert float(predicted.split("-")[0]) >= float(target)
    return setting


def checked_refusal(plant, text, allowed):
    if any(returned(line, "min") != returned(line, "max") for line in plant.lines):
        text, ending = text.split("Targets ")
        assert ending == "are judged at the least return, and the ceiling at the most.\n"
    ceiling, kind, names = re.fullmatch(
        r"No dose is recommended.\nNo setting within the pumps' ranges and the dosage ceiling of (\S+) mg/kg "
        r"reaches (the target of|these targets together):\n(.*)", text, re.S).groups()
    named = [line for line in plant.lines if f"  {line['name']} (" in names]
    assert exact(ceiling) == exact(plant.ceiling)
    assert named and names == "".join(f"  {line['name']} (pH {line['target_ph']:.2f})\n" for line in named)

    def can_reach(lines):
        return any(plant.reaches(lines, setting) for setting in allowed)

    out_of_reach = [line for line in plant.lines if not can_reach([line])]
    if kind == "the target of":
        assert named == out_of_reach
        return "out of reach"
    assert not out_of_reach and not can_reach(named)
    assert all(can_reach([line for line in named if line is not spare]) for spare in named)
    return "in conflict"


def check_coarse_pumps(plant, result):
    """These have few enough settings to try them all."""
    allowed = plant.allowed()
    costs = [plant.daily_cost(setting) for setting in allowed if plant.reaches(plant.lines, setting)]
    assert result.returncode == (0 if costs else 1)
    if not costs:
        return checked_refusal(plant, result.stdout, allowed)
    assert plant.daily_cost(checked_dose(plant, result.stdout)) == min(costs)
    return "dose"


def check_fine_pumps(plant, result):
    """These have too many, but a dose still has to be safe, with no step to spare."""
    if result.returncode == 1:
        assert result.stdout.startswith("No dose is recommended.\n") and "amine" not in result.stdout
        return "fine refusal"
    assert result.returncode == 0
    setting = checked_dose(plant, result.stdout)
    for at, steps in enumerate(setting):
        lower = [*setting[:at], steps - 1, *setting[at + 1:]]
        assert steps == plant.lowest[at] or not plant.reaches(plant.lines, lower)
    return "fine dose"


def check(folder, plant, judge):
    result = plant.run(folder)
    try:
        assert result.stderr == ""
        if not plant.is_within_ceiling(plant.lowest):
            reason = "with what returns, the pumps' lowest settings are already over the dosage ceiling"
            assert (result.returncode, result.stdout) == (2, f"No advice: {reason}\n")
            return "lowest over"
        return judge(plant, result)
    except Exception:
        print(f"{folder} exited with {result.returncode}:\n{result.stdout}{result.stderr}")
        raise


def checked_warnings(plant, text, now):
    """Returns the rest of an ending, once it begins with all that's wrong with the present setting."""
    warnings = [
        f"{amine['name']} is outside its pump's range"
        for amine, pump, steps in zip(plant.amines, plant.pumps, now)
        if not pump["min_steps"] <= steps <= pump["max_steps"]
    ]
    if not plant.is_within_ceiling(now):
        warnings.append("the dose is over the ceiling")
    for line in plant.lines:
        if not plant.reaches([line], now):
            warnings.append(f"{line['name']} is at pH {plant.ph(line, now, 'min'):.2f}, under its target")
    expected = "".join(f"As set now, {warning}.\n" for warning in warnings)
    assert text.startswith(expected), expected
    return text.removeprefix(expected)


def checked_ending(plant, text, now, dose):
    """Returns the reason for the ending, once it's the right one."""
    text = checked_warnings(plant, text, now)
    saving = plant.daily_cost(now) - plant.daily_cost(dose)
    if now == dose:
        assert text == "The pumps are already set this way.\n"
        return "already set"
    if saving >= exact(plant.min_saving or 0):
        reason = "worth it"
    elif not all(pump["min_steps"] <= steps <= pump["max_steps"] for pump, steps in zip(plant.pumps, now)):
        reason = "out of range"
    elif not plant.is_within_ceiling(now):
        reason = "overdosed"
    elif not plant.reaches(plant.lines, now):
        reason = "acidic"
    else:
        said = re.fullmatch(r"Leave the pumps as they are: moving them would save only (\d+\.\d\d) a day\.\n", text)
        assert abs(exact(said[1]) - saving) <= exact(0.005)
        return "left"
    moves = [(amine["name"], old, new) for amine, old, new in zip(plant.amines, now, dose) if old != new]
    assert text == "".join("Move {} from {} to {}.\n".format(*move) for move in moves)
    return reason


def check_trips(folder, plant):
    """Sets the pumps near the dose a few times, and then far from it. That may add an ending, and nothing else."""
    plain = plant.run(folder)
    dose = checked_dose(plant, plain.stdout) if plain.returncode == 0 else plant.lowest
    reasons = []
    for trip, offsets in enumerate([[-1, 0, 0, 0, 1, 3]] * 3 + [[-100_000, -100_000, 0, 100_000]]):
        now = [min(max(steps + rng.choice(offsets), 0), 100_000) for steps in dose]
        for pump, steps in zip(plant.pumps, now):
            pump["now_steps"] = steps
        cents = min(max(int((plant.daily_cost(now) - plant.daily_cost(dose)) * 100), 0), 999_999)
        plant.min_saving = rng.choice([None, cents / 100, (cents + 1) / 100, 10_000])
        result = plant.run(f"{folder}-{trip}")
        try:
            assert (result.returncode, result.stderr) == (plain.returncode, "")
            if plain.returncode != 0:
                assert result.stdout == plain.stdout
                continue
            advice, ending = result.stdout.rsplit("\n\n", 1)
            assert advice + "\n" == plain.stdout
            reasons.append(checked_ending(plant, ending, now, dose))
        except Exception:
            print(f"{folder}-{trip} exited with {result.returncode}:\n{result.stdout}{result.stderr}")
            raise
    return reasons


def check_wrong_gauges(folder, plant):
    """Raises some pressures a little or far over their limits. Returns how many count as too high."""
    for name in sorted(plant.named):
        if rng.random() < 0.5:
            plant.kpa[name] = float(plant.most_kpa(name) + exact(rng.choice([1e-8, 0.1, 5000])))
    high = [name for name in plant.named if not plant.is_last(name) and exact(plant.kpa[name]) > plant.most_kpa(name)]
    if high:
        upstream = plant.named[high[0]]["upstream"]
        kpa, upstream_kpa = (str(plant.kpa[name]).removesuffix(".0") for name in (high[0], upstream))
        reason = f"{high[0]} is at {kpa} kPa, over 10% above the {upstream_kpa} kPa of {upstream}, which feeds it"
        result = plant.run(folder)
        assert (result.returncode, result.stdout) == (2, f"No advice: pressures.csv: {reason}\n"), (reason, result)
    return len(high)


def draw_case(case):
    amine_count = case % 8 + 1
    if case % 5 == 0:
        return Plant(amine_count, 500), check_fine_pumps
    return Plant(amine_count, [200, 20, 7, 4, 3, 2, 2, 1][amine_count - 1]), check_coarse_pumps


seen = collections.Counter()
for case in range(CASE_COUNT):
    plant, judge = draw_case(case)
    seen[check(f"case{case}", plant, judge), len(plant.amines)] += 1

for amine_count in range(1, 9):
    assert all(seen[kind, amine_count] for kind in ["dose", "out of reach", "fine dose"]), seen
assert any(seen["in conflict", amine_count] for amine_count in range(4, 9)), seen

alike = [
    check(f"alike{case}", plant_with_alike_amines(case % 7 + 2), check_fine_pumps) for case in range(ALIKE_CASE_COUNT)
]
assert alike.count("fine dose") > ALIKE_CASE_COUNT / 4, collections.Counter(alike)

returning = collections.Counter()
for case in range(RETURNS_CASE_COUNT):
    plant, judge = (plant_with_alike_amines(case % 7 + 2), check_fine_pumps) if case % 3 == 0 else draw_case(case)
    returning[check(f"returns{case}", plant.with_returns(), judge)] += 1
assert all(returning[kind] for kind in ["dose", "fine dose", "out of reach", "in conflict", "lowest over"]), returning

trips = collections.Counter()
for case in range(TRIP_CASE_COUNT):
    plant = plant_with_alike_amines(case % 7 + 2) if case % 3 == 0 else draw_case(case)[0]
    trips.update(check_trips(f"trip{case}", plant.with_returns() if rng.random() < 0.5 else plant))
assert all(trips[kind] for kind in ["already set", "worth it", "left", "out of range", "overdosed", "acidic"]), trips

too_high = collections.Counter(check_wrong_gauges(f"gauge{case}", Plant(2, 20)) for case in range(GAUGE_CASE_COUNT))
assert too_high[1] and too_high[2], too_high
