#!/usr/bin/env python3
# Plans a camera several times larger than any real one, and checks what's printed and drawn.
import os
import random
import re
import subprocess
import xml.etree.ElementTree as xml

PART_COUNT = 2000
SIDES = ["top", "bottom", "front", "back", "left", "right"]

rng = random.Random(1)
notes = ["part p0", "side top"]
must_precede = []
for part in range(1, PART_COUNT):
    covered = [f"p{rng.randrange(part)}" for _ in range(2)]
    notes += [f"part p{part}", f"side {rng.choice(SIDES)}", "covers " + ", ".join(covered)]
    notes += [f"screws s{part}", "count 2", f"holds p{part}", f"side {rng.choice(SIDES)}"]
    must_precede += [(f"s{part}", f"p{part}")] + [(f"p{part}", other) for other in covered]

with open("notes", "w") as file:
    file.write("\n".join(notes))

command = [os.environ["PROGRAM"], "notes", "p0", "--remove", "--chart", "chart.svg"]
printed = subprocess.run(command, check=True, capture_output=True, encoding="utf-8").stdout
step = re.compile(r"^ *(\d+)\. (?:2 × )?(\w+)(?: (?:->|<-) tray (\d+))?$", re.MULTILINE)
apart, back = (step.findall(half) for half in printed.split("PUT BACK"))

position = {name: int(number) for number, name, _ in apart}
assert len(apart) == len(position) == 2 * PART_COUNT - 1
assert all(position[first] < position[second] for first, second in must_precede)
assert back == apart[::-1]
assert [int(tray) for _, name, tray in apart if name[0] == "s"] == list(range(1, PART_COUNT))

# No search could try every order of this job, and both summaries have to say so.
turns = printed.split("PUT BACK")[0].count("\nTurn the body")
summary = f"{len(apart)} steps, {2 * (PART_COUNT - 1)} screws, {turns} turns"
summary += " (another order may have fewer)"
assert summary in printed.splitlines()
assert summary in [element.text for element in xml.parse("chart.svg").iter()]

classes = [element.get("class") for element in xml.parse("chart.svg").iter()]
assert classes.count("compartment") == PART_COUNT - 1
assert classes.count("thread") == 2 * (PART_COUNT - 1)
assert classes.count("tick") == len(apart)

# Under each turn, there and back, are just the parts that are on and have their screws out.
freed, warnings = set(), 0
for half_is_apart, half in zip([True, False], printed.split("PUT BACK")):
    lines = half.splitlines()
    for above, below in zip(lines, lines[1:]):
        if above.startswith(("Turn ", "Set down ")):
            names = ", ".join(f"p{part}" for part in sorted(freed))
            assert below == f"      Loose, and may fall: {names}." if freed else "Loose" not in below
            warnings += bool(freed)
        if (found := step.match(below)) and found[2] != "p0":
            part = int(found[2][1:])
            (freed.add if (found[2][0] == "s") == half_is_apart else freed.remove)(part)

drawn = [element.text or "" for element in xml.parse("chart.svg").iter()]
assert sum(text.startswith("Loose, and may fall:") for text in drawn) == warnings > 0

# The same camera with every part named, in no order, and every tenth one taken off.
named = [f"p{part}" for part in range(PART_COUNT)]
taken = named[::10]
rng.shuffle(named)
command = [os.environ["PROGRAM"], "notes", *named, "--chart", "chart.svg"]
command += [f"--take={name}" for name in taken]
printed = subprocess.run(command, check=True, capture_output=True, encoding="utf-8").stdout
apart, back = printed.split("PUT BACK")

# By the name of each step, and by the words of each stop, which line it is.
moves = re.findall(r"^ *(?:\d+\. (?:2 × )?(\w+)|\* (\w+: \w+))", apart, re.MULTILINE)
line = {step or stop: at for at, (step, stop) in enumerate(moves)}
assert len(line) == len(moves) == 2 * PART_COUNT - 1 + len(named)
assert all(line[first] < line[second] for first, second in must_precede)
assert all(line[f"Removed: {name}"] == line[name] + 1 for name in taken)
assert all(line[f"Reached: {name}"] < line[name] for name in set(named) - set(taken))

covers = [(first, second) for first, second in must_precede if first[0] == "p"]
assert all(line[first] < line[f"Reached: {second}"] for first, second in covers if second not in taken)

checked = ", ".join(re.findall(r"Check first, as this hides: (.*)\.", back)).split(", ")
assert sorted(checked) == sorted({second for _, second in covers})

classes = [element.get("class") for element in xml.parse("chart.svg").iter()]
assert classes.count("ring red") == len(named)

# The same job, with every screw marked to loosen, and one set of them taken off all the same.
with open("notes", "w") as file:
    file.write("\n".join(notes).replace("count 2", "count 2\nloosens in place"))

command.append("--take=s7")
printed = subprocess.run(command, check=True, capture_output=True, encoding="utf-8").stdout
apart, back = printed.split("PUT BACK")
loosened = re.findall(r"(\d+)\. Loosen 2 × (\w+)\n", apart)
assert len(loosened) == len({name for _, name in loosened}) == PART_COUNT - 2
assert re.findall(r"(\d+)\. Tighten 2 × (\w+)\n", back) == loosened[::-1]
assert re.findall(r"\w+ .. tray \d+", printed) == ["s7 -> tray 1", "s7 <- tray 1"]
assert f"\n{2 * PART_COUNT - 1} steps, 2 screws, " in printed

classes = [element.get("class") for element in xml.parse("chart.svg").iter()]
assert classes.count("compartment") == classes.count("branch brass") == 1
