"""A slow model of the advice, which is written from README.md and NOTES.md. It shares nothing with the
program, or with the model in src/model.tests."""
import functools
import itertools
from decimal import Decimal


@functools.cache
def exact(number):
    return Decimal(str(number))


def returned(line, end):
    return line.get("returned_percent", {end: 0})[end]


def is_last(plant, place):
    return all(line["upstream"] != place for line in plant.lines)


def most_kpa(upstream_kpa):
    return exact(upstream_kpa) * exact(1.1)


class Model:
    """It remembers what it has worked out, so the plant's lines, pressures and tables mustn't change."""

    def __init__(self, plant):
        self.plant, self.lines, self.amines = plant, plant.lines, plant.amines
        self.named = {line["name"]: line for line in self.lines}
        self.steam = sum(exact(line["condensate_kg_per_h"]) for line in self.lines)
        self.pumps = [amine["pump"] for amine in self.amines]
        self.lowest = [pump["min_steps"] for pump in self.pumps]

    def has_returns(self):
        return any(returned(line, "max") > 0 for line in self.lines)

    def ratio(self, amine, place):
        kpa, table = self.plant.kpa[place], self.plant.tables[amine]
        (x0, y0), (x1, y1) = next(pair for pair in zip(table, table[1:]) if pair[1][0] >= kpa)
        return y0 + (y1 - y0) * (kpa - x0) / (x1 - x0)

    def water(self, place):
        return self.plant.blowdown if place == self.plant.boiler else self.named[place]["condensate_kg_per_h"]

    def vapor(self, place):
        fed = [line["name"] for line in self.lines if line["upstream"] == place]
        return sum(self.water(name) + self.vapor(name) for name in fed)

    @functools.cache
    def shares(self, amine, place):
        """The parts of an amine's feed that leave a place in its water and in its steam."""
        water, vapor, arriving = self.water(place), self.vapor(place), 1
        if place != self.plant.boiler:
            feeder = self.named[place]["upstream"]
            arriving = self.shares(amine, feeder)[1] * (water + vapor) / self.vapor(feeder)
        held = self.ratio(amine, place) * vapor
        return arriving * water / (water + held), arriving * held / (water + held)

    @functools.cache
    def gains(self, end):
        """How much of each amine enters the boiler for each gram that's fed, with every line at this end."""
        def back(amine):
            sent = sum(self.shares(amine["name"], line["name"])[0] * returned(line, end) / 100 for line in self.lines)
            return sent * (1 - amine.get("deaerator_loss_percent", 0) / 100)
        return [1 / (1 - back(amine)) for amine in self.amines]

    def net_charge(self, line, setting, ph, end="min"):
        h, k1, k2 = 10**-ph, 10**-6.35, 10**-10.33
        carbon = line["co2_mg_per_kg"] / 44010
        charge = h - 1e-14 / h - carbon * (k1 * h + 2 * k1 * k2) / (h * h + k1 * h + k1 * k2)
        for amine, steps, gain in zip(self.amines, setting, self.gains(end)):
            grams = steps * gain * amine["pump"]["step_g_per_h"] * self.shares(amine["name"], line["name"])[0]
            charge += grams / amine["g_per_mol"] / line["condensate_kg_per_h"] * h / (h + 10 ** -amine["pka"])
        return charge

    def ph(self, line, setting, end):
        ph = 0
        for digit in range(8):
            while self.net_charge(line, setting, ph + 10**-digit, end) >= 0:
                ph += 10**-digit
        return ph

    def reaches(self, lines, setting):
        return all(self.net_charge(line, setting, line["target_ph"]) >= 0 for line in lines)

    def feeds(self, setting):
        return [steps * exact(pump["step_g_per_h"]) for pump, steps in zip(self.pumps, setting)]

    def dose(self, setting):
        return sum(self.feeds(setting)) * 1000 / self.steam

    def entering(self, setting, end):
        return [feed * exact(gain) for feed, gain in zip(self.feeds(setting), self.gains(end))]

    def level(self, setting, end):
        return sum(self.entering(setting, end)) * 1000 / self.steam

    def is_within_ceiling(self, setting):
        return self.level(setting, "max") <= exact(self.plant.ceiling)

    def daily_cost(self, setting):
        prices = [exact(amine["price_per_kg"]) for amine in self.amines]
        return sum(feed * price for feed, price in zip(self.feeds(setting), prices)) * 24 / 1000

    def allowed(self):
        ranges = [range(pump["min_steps"], pump["max_steps"] + 1) for pump in self.pumps]
        return [setting for setting in itertools.product(*ranges) if self.is_within_ceiling(setting)]

    def reasons_against(self, now):
        """Why the pumps can't be left at a setting, each as its kind and its words."""
        reasons = [
            ("out of range", f"{amine['name']} is outside its pump's range")
            for amine, pump, steps in zip(self.amines, self.pumps, now)
            if not pump["min_steps"] <= steps <= pump["max_steps"]
        ]
        if not self.is_within_ceiling(now):
            reasons.append(("overdosed", "the dose is over the ceiling"))
        for line in self.lines:
            if not self.reaches([line], now):
                ph = self.ph(line, now, "min")
                reasons.append(("acidic", f"{line['name']} is at pH {ph:.2f}, under its target"))
        return reasons
