#!/usr/bin/env python3
"""Runs the built program on a generated game, and checks the staged folders themselves.

By hand, it takes the numbers of files and of packs as arguments.
"""
import datetime
import json
import os
import pathlib
import random
import re
import shutil
import subprocess
import sys
import time

file_count, pack_count = map(int, sys.argv[1:]) if sys.argv[1:] else (10_000, 40)
rng = random.Random(1)
today = datetime.date(2027, 1, 7)
limit = file_count * 1200 // 40
seasons = {"spring": ("2027-04-01", "2027-04-30"), "winter": ("2026-12-01", "2027-01-31")}


def make_game():
    """Returns each asset's levels, and its chance of an edit in any week."""
    needs, chances = {}, {}
    for number in range(file_count):
        path = f"folder{number % 97}/asset{number}"
        season = rng.choice([None] * 18 + list(seasons))
        needs[path] = [season] if season else [f"level{rng.randrange(200)}" for _ in range(3)]
        chances[path] = rng.choices([0, 0.01, 0.1, 0.6], [85, 10, 4, 1])[0]
        packs = {f"pack{rng.randrange(pack_count)}"}
        if number % 1000 == 0:
            packs.add(rng.choice(["pack0", "winter"]))
        contents = rng.randbytes(rng.randrange(2000))
        for pack in packs:
            file = pathlib.Path("packs", pack, path)
            file.parent.mkdir(parents=True, exist_ok=True)
            file.write_bytes(contents)
    return needs, chances


def year_of_updates(chances):
    return [{path for path, chance in chances.items() if rng.random() < chance} for _ in range(52)]


def write_lists(needs, updates):
    rows = [f"{level},{path}\n" for path, levels in needs.items() for level in levels]
    pathlib.Path("levels.csv").write_text("level,asset\n" + "".join(rows))
    rows = [
        f"{today - datetime.timedelta(weeks=week)},{path}\n"
        for week, paths in enumerate(updates)
        for path in sorted(paths)
    ]
    pathlib.Path("history.csv").write_text("date,asset\n" + "".join(rows))
    entries = [
        {"name": name, "dates": [{"from": first, "to": last}], "levels": [name]}
        for name, (first, last) in seasons.items()
    ]
    pathlib.Path("seasons.json").write_text(json.dumps(entries))


def run(command, *arguments):
    lists = "--levels levels.csv --history history.csv --seasons seasons.json".split()
    line = [os.environ["PROGRAM"], command, "--packs", "packs", "--limit", str(limit), *lists]
    started = time.monotonic()
    output = subprocess.run([*line, *arguments], check=True, stdout=subprocess.PIPE, text=True)
    print(f"{command} took {time.monotonic() - started:.1f} s")
    return output.stdout


def read_packs(top):
    return {
        pack.name: {
            str(file.relative_to(pack)): file.read_bytes()
            for file in pack.rglob("*")
            if file.is_file()
        }
        for pack in pathlib.Path(top).iterdir()
    }


def size_of(files):
    return sum(map(len, files.values()))


def all_files(packs):
    return sorted(file for files in packs.values() for file in files.items())


def cost_of(packs, updates):
    return sum(
        size_of(files) * sum(not paths.isdisjoint(files) for paths in updates)
        for files in packs.values()
    )


needs, chances = make_game()
write_lists(needs, year_of_updates(chances))
before = read_packs("packs")
preview = run("preview", "--today", str(today))
run("stage", "--approve", preview.split()[-1], "--out", "out")
after = read_packs("out/packs")

assert read_packs("packs") == before
assert all_files(after) == sorted(set(all_files(before)))
for name, files in after.items():
    assert size_of(files) <= limit, name
    season = name.split(".")[0]
    if season in seasons:
        assert all(needs[path] == [season] for path in files), name

download = sum(size_of(files) for name, files in after.items() if before.get(name) != files)
assert re.search(r"Download now\D*([\d,]+) bytes", preview)[1] == f"{download:,}"
assert json.loads(pathlib.Path("out/manifest.json").read_text())["download_bytes"] == download

# The moves have to pay, about as well as was estimated, in a year that the program didn't see.
next_year = year_of_updates(chances)
without, with_moves = cost_of(before, next_year), cost_of(after, next_year)
print(preview[preview.index("Downloads\n"):])
print(f"{len(before)} packs became {len(after)}")
print(f"another year costs {without:,} bytes without the moves, and {with_moves:,} with them")
estimate = int(re.search(r"later saving\D*([\d,]+) bytes", preview)[1].replace(",", ""))
assert without - with_moves > download
assert abs(without - with_moves - estimate) < 0.15 * without

# Those packs ship. The next release adds a small asset to each, and edits a file in every tenth.
shipped = after
shutil.rmtree("packs")
shutil.copytree("out/packs", "packs")
edited = sorted(shipped)[::10]
with open("levels.csv", "a") as levels:
    for name, files in shipped.items():
        pathlib.Path("packs", name, f"new-in-{name}").write_bytes(bytes(10))
        levels.write(f"level0,new-in-{name}\n")
        if name in edited:
            path = max(files, key=lambda path: len(files[path]))
            pathlib.Path("packs", name, path).write_bytes(bytes(len(files[path])))

current = read_packs("packs")
preview = run("preview", "--today", str(today), "--shipped", "out/packs")
run("stage", "--approve", preview.split()[-1], "--out", "release", "--shipped", "out/packs")
released = read_packs("release/packs")

# A player follows the manifest.
player, download = dict(shipped), 0
for pack in json.loads(pathlib.Path("release/manifest.json").read_text())["packs"]:
    if pack["status"] == "removed":
        del player[pack["name"]]
    elif pack["status"] != "unchanged":
        player[pack["name"]] = released[pack["name"]]
        download += size_of(released[pack["name"]])

assert player == released and read_packs("out/packs") == shipped
assert all_files(player) == all_files(current)
assert preview.endswith(f"-{download}\n")
assert download < sum(map(size_of, current.values())) / 2

# The same release again, with pins on a tenth of the shipped assets and on some added ones.
pins = {path: name for name, files in shipped.items() for path in sorted(files)[::10]}
for name in sorted(shipped)[::2]:
    if name.split(".")[0] not in seasons:
        pins[f"new-in-{name}"] = name
pathlib.Path("pins.csv").write_text("asset\n" + "".join(f"{path}\n" for path in pins))
options = ["--shipped", "out/packs", "--pins", "pins.csv"]
preview = run("preview", "--today", str(today), *options)
run("stage", "--approve", preview.split()[-1], "--out", "pinned", *options)
pinned = read_packs("pinned/packs")

assert any(path not in released.get(name, {}) for path, name in pins.items())
assert all(path in pinned[name] for path, name in pins.items())
assert pinned != current and all_files(pinned) == all_files(current)
assert f"Pinned files, left in their packs: {len(pins):,}," in preview
