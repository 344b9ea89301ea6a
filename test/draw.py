"""Draws plants for the scripts that compare the built program with model.py. Pass any of those scripts a
seed to draw other plants."""
import random
import sys

from advisor import Plant
from model import Model, is_last, most_kpa, returned

rng = random.Random(int(sys.argv[1]) if len(sys.argv) > 1 else 1)


def draw_table():
    inner = rng.sample(range(101, 2000), rng.choice([0, 1, 3, 40]))
    typical = 10 ** rng.uniform(-1, 1.2)
    return [(kpa, round(typical * 3 ** rng.uniform(-1, 1), 4)) for kpa in sorted([100, 2000, *inner])]


def draw_amine(number, step_count, most_g_per_h):
    lowest = rng.choice([0, 0, 0, 1])
    return {
        "name": f"amine {number}",
        "g_per_mol": round(rng.uniform(17, 130), 2),
        "pka": round(rng.uniform(8.3, 10.8), 2),
        "price_per_kg": round(rng.uniform(1, 9), 2),
        "pump": {
            "step_g_per_h": max(round(most_g_per_h * rng.uniform(0.3, 1) / step_count, 3), 0.001),
            "min_steps": lowest,
            "max_steps": lowest + step_count,
        },
    }


def draw_lines():
    lines = []
    for number in range(rng.randint(1, 6)):
        lines.append({
            "name": f"line {number}",
            "upstream": rng.choice(["drum"] + [line["name"] for line in lines]),
            "condensate_kg_per_h": round(rng.uniform(500, 6000), 3),
            "co2_mg_per_kg": round(rng.uniform(0, 2), 3),
            "target_ph": round(rng.uniform(6.5, 9.2), 2),
        })
    rng.shuffle(lines)
    return lines


def in_flow_order(lines):
    """A drawn line is fed by one with a lower number."""
    return sorted(lines, key=lambda line: line["name"])


def draw_pressures(lines, tables):
    """Some pressures are exactly a row's, a table's end, or 10% above their upstream's."""
    rows = [kpa for table in tables.values() for kpa, _ in table]

    def up_to(most):
        row = rng.choice([kpa for kpa in rows if kpa <= most])
        return rng.choice([row, most, round(rng.uniform(100, int(most)), 1)])

    pressures = {"drum": up_to(2000)}
    for line in in_flow_order(lines):
        pressures[line["name"]] = up_to(float(min(most_kpa(pressures[line["upstream"]]), 2000)))
    return pressures


def draw_plant(amine_count, step_count):
    lines = draw_lines()
    steam = sum(line["condensate_kg_per_h"] for line in lines)
    blowdown = rng.choice([0, round(rng.uniform(0, 900), 3)])
    amines = [draw_amine(number, step_count, steam / 40 / amine_count) for number in range(amine_count)]
    rng.shuffle(amines)
    lowest_dose = sum(amine["pump"]["min_steps"] * amine["pump"]["step_g_per_h"] for amine in amines) * 1000 / steam
    ceiling = round(lowest_dose + rng.uniform(0.5, 9), 3)
    tables = {amine["name"]: draw_table() for amine in amines}
    return Plant(amines, lines, draw_pressures(lines, tables), tables, blowdown, ceiling, boiler="drum")


def plant_with_different_amines(case):
    """The cases go through one to eight amines. Every fifth has fine pumps, and the rest coarse ones."""
    amine_count = case % 8 + 1
    return draw_plant(amine_count, 500 if case % 5 == 0 else [200, 20, 7, 4, 3, 2, 2, 1][amine_count - 1])


def plant_with_alike_amines(case):
    """Some pumps feed the same amine as another, at the same or another price and step."""
    amine_count = case % 7 + 2
    plant = draw_plant(amine_count, rng.choice([1000, 10_000]))
    originals = plant.amines[:rng.randint(1, amine_count // 2)]
    for amine in plant.amines[len(originals):]:
        original = rng.choice(originals)
        amine["g_per_mol"], amine["pka"] = original["g_per_mol"], original["pka"]
        amine["price_per_kg"] = round(original["price_per_kg"] + rng.choice([0, 0, 0.01, 0.3]), 2)
        amine["pump"]["step_g_per_h"] = rng.choice([original, amine])["pump"]["step_g_per_h"]
        plant.tables[amine["name"]] = plant.tables[original["name"]]
    return plant


def plant_of_either_kind(case):
    return plant_with_alike_amines(case) if case % 3 == 0 else plant_with_different_amines(case)


def with_returns(plant):
    for line in plant.lines:
        if rng.random() < 0.8:
            ends = sorted(rng.choice([0, 80, 100, round(rng.uniform(0, 100), 2)]) for _ in range(2))
            line["returned_percent"] = {"min": ends[0], "max": ends[1]}
    is_closed = plant.blowdown == 0 and all(returned(line, "max") == 100 for line in plant.lines)
    loss = rng.choice([10, 100, round(rng.uniform(0.01, 100), 2)])
    for amine in plant.amines:
        if is_closed or rng.random() < 0.7:
            amine["deaerator_loss_percent"] = rng.choice([loss, 5])
    return plant


class OddSpelling:
    """Spells the same plant in another way each time that it's written."""

    def table(self, rows):
        forms = ["{} {}\n", " {:.4e}\t{}\r\n", "{}  +{} # 1 2\n\n"]
        return "# kPa ratio\n" + "".join(rng.choice(forms).format(*row) for row in rows)

    def pressure_rows(self, plant):
        rows = [(name, kpa) for name in plant.kpa for kpa in self.readings(plant, name)] + [("yard", "broken")]
        return rng.sample(rows, len(rows))

    def readings(self, plant, place):
        """A last line's gauge may say anything, any number of times."""
        if not is_last(plant, place):
            return [plant.kpa[place]]
        return rng.choices([plant.kpa[place], 99, 1e6, 0, -5, "1e999", "NaN", "BAD", ""], k=rng.randint(0, 2))
