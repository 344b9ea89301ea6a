#!/usr/bin/env python3
"""Draws changes to the tables and crashes of the C module. After each, the running advisor has to say
just what a fresh start says on the same files. Pass a seed to draw other changes."""
import collections
import os
import pathlib
import random
import re
import shutil
import signal
import subprocess
import sys
import time

from advisor import EXAMPLE, run_once, start

STEP_COUNT = 200
rng = random.Random(int(sys.argv[1]) if len(sys.argv) > 1 else 1)
whole = {path.name: path.read_text() for path in sorted((EXAMPLE / "ratios").iterdir())}
tables = pathlib.Path("ratios")


def drawn_table(name):
    """Only the ratio at 450 kPa is new, so the table's size and bounds stay the same."""
    ratios = [float(row.split()[1]) for row in whole[name].splitlines()[2:]]
    ratio = rng.uniform(min(ratios), min(max(ratios), 9.9))
    return re.sub(r"(?m)^450 .*", f"450    {ratio:.1f}", whole[name])


def new_folder():
    folder = pathlib.Path(f"tables{rng.getrandbits(64)}")
    folder.mkdir()
    for name in whole:
        write(folder / name, drawn_table(name))
    return folder


def write(path, text):
    """Every file has the same time, and one that's there already is written in place."""
    path.write_text(text)
    os.utime(path, (1e9, 1e9))


def edit(name):
    write(tables / name, drawn_table(name))


def cut(name):
    write(tables / name, whole[name][:rng.randrange(len(whole[name]))])


def cut_after_row(name):
    write(tables / name, "".join(whole[name].splitlines(keepends=True)[:rng.randint(2, 5)]))


def remove(name):
    (tables / name).unlink(missing_ok=True)


def add_unused(name):
    write(tables / "unused.ratios", rng.choice([whole[name], "damaged\n"]))


def mend(_):
    remove("unused.ratios")
    for name in whole:
        edit(name)


def repoint(_):
    os.symlink(new_folder(), "link")
    os.replace("link", tables)


def replace_folder(_):
    shutil.rmtree(tables.resolve())
    new_folder().rename(tables.resolve())


def children(pid):
    return subprocess.run(["pgrep", "-P", str(pid)], capture_output=True, text=True).stdout.split()


def crash():
    for launcher in children(advisor.pid):
        for module in children(launcher):
            try:
                os.kill(int(module), signal.SIGKILL)
            except ProcessLookupError:
                pass  # The advisor has just ended it.


def next_reading():
    """Returns the text of the first reading that begins from now on."""
    printed, deadline = os.path.getsize("out"), time.monotonic() + 60
    while time.monotonic() < deadline:
        if found := re.search(r" ==\n(.*?)\n== ", pathlib.Path("out").read_text()[printed:], re.S):
            return found[1]
        time.sleep(0.01)
    raise AssertionError("the readings have stopped")


def fresh_start():
    """Where damage stops a start, a running advisor gives the same reason for having no advice."""
    result = run_once()
    return result.stdout or result.stderr.replace("amine-advisor:", "No advice:")


shutil.copy(EXAMPLE / "layout.json", ".")
shutil.copy(EXAMPLE / "pressures.csv", ".")
repoint(None)
advisor = start("--every", "20ms")
try:
    next_reading()
    seen = collections.Counter()
    for step in range(STEP_COUNT):
        change = rng.choice([edit, edit, cut, cut_after_row, remove, add_unused, mend, repoint, replace_folder])
        change(rng.choice(list(whole)))
        if rng.random() < 0.3:
            crash()
        running, fresh = next_reading(), fresh_start()
        assert running == fresh, f"step {step}, {change.__name__}:\n{running}\nbut a fresh start gives:\n{fresh}"
        seen[running] += 1
finally:
    advisor.kill()

assert sum(text.startswith("Pump") for text in seen) > 20, seen
assert sum(text.startswith("No advice") for text in seen) > 5, seen
