#!/usr/bin/env python3
"""Runs the built program, $PROGRAM, on a large city: 500 titles at 40 branches, over five years."""
import datetime
import os
import random
import re
import subprocess
import time

TODAY = datetime.date(2025, 12, 20)
BRANCHES = [f"b{n}" for n in range(40)]


def run(*arguments):
    command = [os.environ["PROGRAM"], "--today", str(TODAY), *arguments]
    return subprocess.run(command, check=True, stdout=subprocess.PIPE, text=True).stdout


def timed(*arguments):
    started = time.monotonic()
    output = run(*arguments)
    print(f"{time.monotonic() - started:6.2f} s  {' '.join(arguments)}")
    return output


def published(kind):
    """Yields each issue's volume, number and date. The year is the volume."""
    for year in range(2021, 2026):
        if kind == "weekly":
            mondays = (datetime.date(2021, 1, 4) + datetime.timedelta(weeks=n) for n in range(262))
            dates = [date for date in mondays if date.year == year]
        else:
            step = 2 if kind == "changed" and year == 2025 else 1
            dates = [datetime.date(year, month, 1) for month in range(1, 13, step)]
        for number, date in enumerate(dates, 1):
            yield year, number, date


rng = random.Random(1)
run("init", "--name", "City Library", "--address", "1 Main St")
for branch in BRANCHES:
    run("branch", branch, "--name", branch, "--address", "Side St")
for n in range(50):
    run("publisher", f"p{n}", "--name", f"Press {n}", "--address", "Box 1", "--claim-days", "90")

rows, held, surely_lost = ["title,issue,branch,date"], {}, set()
for n in range(500):
    title = f"t{n}"
    kind = "weekly" if n % 5 == 0 else "changed" if n % 25 == 1 else "monthly"
    issues = list(published(kind))
    branches = rng.sample(BRANCHES, rng.randint(1, 40))
    run("title", title, "--name", title, "--publisher", f"p{n % 50}")
    run("pattern", title, "--first", "2021:1", "--dated", str(issues[0][2]), "--new-volume", "jan",
        "--frequency", "weekly" if kind == "weekly" else "monthly")
    run("subscribe", title, *branches, "--from", "2021-01-01", "--to", "2025-12-31")
    for volume, number, date in issues:
        lost_at = []
        for branch in branches:
            arrived = date + datetime.timedelta(days=rng.randint(3, 6))
            if arrived > TODAY or rng.random() < 0.02:
                lost_at.append(branch)
                continue
            rows.append(f"{title},{volume}:{number},{branch},{arrived}")
            held.setdefault((title, branch), []).append(f"v.{volume}:no.{number}")
        if kind != "changed" and len(lost_at) < len(branches) and 21 <= (TODAY - date).days <= 90:
            surely_lost.update((title, branch, f"v.{volume}:no.{number}") for branch in lost_at)

with open("post.csv", "w") as file:
    file.write("\n".join(rows))
assert timed("import", "post.csv").startswith(f"Checked in: {len(rows) - 1}.")
print(f"{len(rows) - 1} arrivals, in {os.path.getsize('serials.dat') >> 20} MB")

timed("next")
timed("missing")
timed("missing", "--all")
assert timed("review").count("--frequency bimonthly") == 20

claimed = set()
for line in timed("claim").splitlines():
    if found := re.match(r"Send to (\w+),", line):
        branch = found[1]
    elif found := re.match(r"  (\w+) (\S+), dated", line):
        assert found[2] not in held[found[1], branch]
        claimed.add((found[1], branch, found[2]))
assert surely_lost and surely_lost <= claimed
assert run("claim").startswith("No claims are due.")

statements = {}
for line in timed("holdings").splitlines():
    if line.startswith("  "):
        branch, statement = line.strip().split(": ", 1)
        statements[title, branch] = statement
    else:
        title = line
assert statements.keys() == held.keys()
for key in rng.sample(sorted(held), 200):
    assert run("expand", statements[key]).split() == held[key]

timed("receive", title, "2025:12", branch)

# A weekly ceases, though all of its branches have paid for two more years.
subscribers = sorted(branch for name, branch in held if name == "t0")
run("subscribe", "t0", *subscribers, "--from", "2026-01-01", "--to", "2027-12-31")
timed("cease", "t0", "2025:52")
timed("reply", "t0", "2025:1/52", "--unavailable")
owed = timed("owed").splitlines()
assert owed[0] == "t0" and len(owed) == 1 + len(subscribers)
for branch, line in zip(subscribers, owed[1:]):
    lost = [f"v.2025:no.{n}" for n in range(1, 53) if f"v.2025:no.{n}" not in held["t0", branch]]
    unpublished = [f"v.{2026 + n // 52}:no.{n % 52 + 1}" for n in range(103)]
    assert run("expand", line.removeprefix(f"  {branch}: ")).split() == lost + unpublished

# A publisher takes claims for ten years, and all of a weekly with a double each month was skipped.
months = "jan,feb,mar,apr,may,jun,jul,aug,sep,oct,nov,dec"
run("publisher", "slow", "--name", "Slow Press", "--address", "Box 2", "--claim-days", "3650")
run("title", "twice", "--name", "twice", "--publisher", "slow")
run("pattern", "twice", "--first", "1", "--dated", "2016-01-04", "--frequency", "weekly",
    "--double", months)
run("subscribe", "twice", *BRANCHES, "--from", "2016-01-01", "--to", "2025-11-30")
run("receive", "twice", "520", BRANCHES[0], "--undated")
labels = re.findall(r"^  twice no\.(\S+), dated", timed("claim"), re.MULTILINE)
numbers = [int(number) for label in labels for number in label.split("/")]
assert numbers == list(range(1, 518)) * len(BRANCHES)
assert len(numbers) - len(labels) == 119 * len(BRANCHES)
assert run("letters").split()[-2:] == ["slow", str(len(labels))]

# A century of a continuous weekly at every branch. Half of them enter each volume's first issue in
# the volume before, and three issues a year are replacements.
run("title", "old", "--name", "old", "--publisher", "p0")
start = TODAY - datetime.timedelta(weeks=5200)
run("pattern", "old", "--first", "1:1", "--dated", str(start), "--frequency", "weekly",
    "--per-volume", "52", "--continuous")
run("subscribe", "old", *BRANCHES, "--from", str(start), "--to", str(TODAY - datetime.timedelta(1)))
rows = ["title,issue,branch,date"]
for n in range(5200):
    is_replaced = n % 52 in (20, 21, 22)
    arrived = start + datetime.timedelta(weeks=n + (9 if is_replaced else 0), days=3)
    for at, branch in enumerate(BRANCHES):
        volume = 1 + n // 52 - (n > 0 and n % 52 == 0 and at % 2)
        rows.append(f"old,{volume}:{n + 1},{branch},{arrived + datetime.timedelta(at % 2)}")
with open("post.csv", "w") as file:
    file.write("\n".join(rows))
assert timed("import", "post.csv").startswith(f"Checked in: {len(rows) - 1}.")
assert timed("missing", "old", "--all") == "Nothing is missing.\n"
assert timed("review", "old") == "No pattern keeps failing.\n"
assert "lacks" not in timed("holdings", "old")
