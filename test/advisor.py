"""How the Python scripts write a plant's files, and run the built program on them. The files go in the
current folder, so a script that fails leaves its last ones there."""
import dataclasses
import json
import os
import pathlib
import shutil
import subprocess

EXAMPLE = pathlib.Path(__file__).parent.parent / "example"
COMMAND = [os.environ["PROGRAM"], *"--layout layout.json --pressures pressures.csv --tables ratios".split()]


@dataclasses.dataclass
class Plant:
    amines: list  # as the layout gives them
    lines: list  # the same
    kpa: dict  # the pressure in the boiler and in each line, by name
    tables: dict  # each amine's rows, which are a pressure and a ratio
    blowdown: float
    ceiling: float = 0
    min_saving: float | None = None
    boiler: str = "boiler"

    def layout(self):
        layout = {
            "boiler": {"name": self.boiler, "blowdown_kg_per_h": self.blowdown},
            "ceiling_mg_per_kg": self.ceiling,
            "amines": self.amines,
            "lines": self.lines,
        }
        if self.min_saving is not None:
            layout["min_saving_per_day"] = self.min_saving
        return layout


class PlainSpelling:
    """How a plant's tables and pressures are put in their files."""

    def table(self, rows):
        return "".join(f"{kpa} {ratio}\n" for kpa, ratio in rows)

    def pressure_rows(self, plant):
        return plant.kpa.items()


def write(plant, spelling=PlainSpelling()):
    tables = pathlib.Path("ratios")
    if tables.exists():
        shutil.rmtree(tables)
    tables.mkdir()
    for amine, rows in plant.tables.items():
        (tables / f"{amine}.ratios").write_text(spelling.table(rows))
    rows = [("line", "kpa_abs"), *spelling.pressure_rows(plant)]
    pathlib.Path("pressures.csv").write_text("".join(f"{name},{kpa}\n" for name, kpa in rows))
    pathlib.Path("layout.json").write_text(json.dumps(plant.layout()))


def run_once(max_seconds=60):
    return subprocess.run([*COMMAND, "--once"], capture_output=True, text=True, timeout=max_seconds)


def advise(plant, spelling=PlainSpelling(), max_seconds=60):
    write(plant, spelling)
    return run_once(max_seconds)


def start(*options):
    """The advisor keeps running, and prints to the files out and err."""
    return subprocess.Popen([*COMMAND, *options], stdout=open("out", "w"), stderr=open("err", "w"))
