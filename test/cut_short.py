#!/usr/bin/env python3
"""Cuts each of the example's files short at every byte, as a copy that's still under way would.
The built program has to give the whole file's advice, or none."""
import os
import pathlib
import shutil
import subprocess

shutil.copytree(pathlib.Path(__file__).parent.parent / "example", "plant")
arguments = "--layout layout.json --pressures pressures.csv --tables ratios --once".split()


def advise():
    return subprocess.run([os.environ["PROGRAM"], *arguments], cwd="plant", capture_output=True, text=True, timeout=60)


expected = advise()
assert expected.returncode == 0, expected

files = sorted(path for path in pathlib.Path("plant").rglob("*") if path.is_file())
assert {path.suffix for path in files} == {".json", ".csv", ".ratios"}
for path in files:
    whole = path.read_bytes()
    for size in range(len(whole)):
        path.write_bytes(whole[:size])
        result = advise()
        is_same = result.returncode == 0 and result.stdout == expected.stdout
        is_refused = result.returncode == 2 and "Steps" not in result.stdout
        assert is_same or is_refused, f"{path}, cut after {whole[:size][-20:]}, gave:\n{result.stdout}"
    path.write_bytes(whole)
