"""Checks all that the built program prints for a drawn plant against model.py."""
import contextlib
import re

from advisor import advise
from draw import OddSpelling
from model import Model, exact, returned

# A pump with more steps than this is a fine one.
MOST_COARSE_STEPS = 200


@contextlib.contextmanager
def reading(plant):
    """Gives what the program printed, and shows it if a check fails."""
    result = advise(plant, OddSpelling())
    try:
        assert result.stderr == ""
        yield result
    except Exception:
        print(f"The program exited with {result.returncode}:\n{result.stdout}{result.stderr}")
        raise


def check_range(text, figure_at, tolerance):
    ends = text.split("-")
    assert len(ends) == 1 or float(ends[0]) < float(ends[1])
    assert abs(float(ends[0]) - float(figure_at("min"))) <= tolerance
    assert abs(float(ends[-1]) - float(figure_at("max"))) <= tolerance


def checked_dose(model, text):
    """Returns the printed setting, once it's safe and every figure beside it is right."""
    column, with_returns = "", "()"
    if model.has_returns():
        column, with_returns = r" +Returned \(g/h\)", r"\nWith what returns: (\S+) mg per kg of steam"
    pump_text, dose, levels, ceiling, cost, line_text = re.fullmatch(
        rf"Pump +Steps +Range +Feed \(g/h\){column}\n(.*)\n"
        rf"Dose: (\S+) mg per kg of steam{with_returns}, with a ceiling of (\S+)\n"
        r"Cost: (\S+) a day\n\nReturn line +Target pH +Predicted pH\n(.*)\n", text, re.S).groups()
    pump_rows, line_rows = ([re.split("  +", row) for row in rows.split("\n")] for rows in (pump_text, line_text))
    setting = [int(row[1]) for row in pump_rows]

    assert [row[0] for row in pump_rows] == [amine["name"] for amine in model.amines]
    assert [row[2] for row in pump_rows] == ["{min_steps}-{max_steps}".format(**pump) for pump in model.pumps]
    assert [exact(row[3]) for row in pump_rows] == model.feeds(setting)
    assert all(pump["min_steps"] <= steps <= pump["max_steps"] for pump, steps in zip(model.pumps, setting))
    assert model.dose(setting) <= exact(ceiling) == exact(model.plant.ceiling)
    assert exact(dose) == round(model.dose(setting), 3)
    assert abs(exact(cost) - model.daily_cost(setting)) <= exact(0.005)

    assert model.is_within_ceiling(setting)
    if model.has_returns():
        check_range(levels, lambda end: model.level(setting, end), 0.0005 + 1e-9)
        for at, feed in enumerate(model.feeds(setting)):
            check_range(pump_rows[at][4], lambda end: model.entering(setting, end)[at] - feed, 0.0005 + 1e-9)

    assert [row[:2] for row in line_rows] == [[line["name"], f"{line['target_ph']:.2f}"] for line in model.lines]
    assert model.reaches(model.lines, setting)
    for line, (_, target, predicted) in zip(model.lines, line_rows):
        check_range(predicted, lambda end: model.ph(line, setting, end), 0.005 + 1e-6)
        assert float(predicted.split("-")[0]) >= float(target)
    return setting


def checked_refusal(model, text, allowed):
    if any(returned(line, "min") != returned(line, "max") for line in model.lines):
        text, ending = text.split("Targets ")
        assert ending == "are judged at the least return, and the ceiling at the most.\n"
    ceiling, kind, names = re.fullmatch(
        r"No dose is recommended.\nNo setting within the pumps' ranges and the dosage ceiling of (\S+) mg/kg "
        r"reaches (the target of|these targets together):\n(.*)", text, re.S).groups()
    named = [line for line in model.lines if f"  {line['name']} (" in names]
    assert exact(ceiling) == exact(model.plant.ceiling)
    assert named and names == "".join(f"  {line['name']} (pH {line['target_ph']:.2f})\n" for line in named)

    def can_reach(lines):
        return any(model.reaches(lines, setting) for setting in allowed)

    out_of_reach = [line for line in model.lines if not can_reach([line])]
    if kind == "the target of":
        assert named == out_of_reach
        return "out of reach"
    assert not out_of_reach and not can_reach(named)
    assert all(can_reach([line for line in named if line is not spare]) for spare in named)
    return "in conflict"


def check_coarse_pumps(model, result):
    """These have few enough settings to try them all."""
    allowed = model.allowed()
    costs = [model.daily_cost(setting) for setting in allowed if model.reaches(model.lines, setting)]
    assert result.returncode == (0 if costs else 1)
    if not costs:
        return checked_refusal(model, result.stdout, allowed)
    assert model.daily_cost(checked_dose(model, result.stdout)) == min(costs)
    return "dose"


def check_fine_pumps(model, result):
    """These have too many, but a dose still has to be safe, with no step to spare."""
    if result.returncode == 1:
        assert result.stdout.startswith("No dose is recommended.\n") and "amine" not in result.stdout
        return "fine refusal"
    assert result.returncode == 0
    setting = checked_dose(model, result.stdout)
    for at, steps in enumerate(setting):
        lower = [*setting[:at], steps - 1, *setting[at + 1:]]
        assert steps == model.lowest[at] or not model.reaches(model.lines, lower)
    return "fine dose"


def check_advice(plant):
    """Returns the kind of answer, once it's the right one."""
    model = Model(plant)
    with reading(plant) as result:
        if not model.is_within_ceiling(model.lowest):
            reason = "with what returns, the pumps' lowest settings are already over the dosage ceiling"
            assert (result.returncode, result.stdout) == (2, f"No advice: {reason}\n")
            return "lowest over"
        if any(pump["max_steps"] - pump["min_steps"] > MOST_COARSE_STEPS for pump in model.pumps):
            return check_fine_pumps(model, result)
        return check_coarse_pumps(model, result)
