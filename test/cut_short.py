#!/usr/bin/env python3
"""Cuts each of the example's files short at every byte, as a copy that's still under way would.
The built program has to give the whole file's advice, or none."""
import shutil

from advisor import EXAMPLE, run_once

shutil.copytree(EXAMPLE, ".", dirs_exist_ok=True)
expected = run_once()
assert expected.returncode == 0, expected

files = sorted(path.relative_to(EXAMPLE) for path in EXAMPLE.rglob("*") if path.is_file())
assert {path.suffix for path in files} == {".json", ".csv", ".ratios"}
for path in files:
    whole = path.read_bytes()
    for size in range(len(whole)):
        path.write_bytes(whole[:size])
        result = run_once()
        is_same = result.returncode == 0 and result.stdout == expected.stdout
        is_refused = result.returncode == 2 and "Steps" not in result.stdout
        assert is_same or is_refused, f"{path}, cut after {whole[:size][-20:]}, gave:\n{result.stdout}"
    path.write_bytes(whole)
