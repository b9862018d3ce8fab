#!/usr/bin/env python3
"""Compares the built program with a day-by-day model, on random series in real calendars.

The model is written from the spec, with Python's own dates and exact fractions.
"""
import csv
import io
import os
import random
import re
import subprocess
from datetime import date, timedelta
from fractions import Fraction
from itertools import groupby

DAY = timedelta(1)


def fiscal(first_month):
    def label(day):
        year = day.year - (day.month < first_month)
        return f"{year}/{(year + 1) % 100:02}"

    return label


# Each calendar is a function from a day to the label of its period.
CALENDARS = {
    "day": str,
    "week": lambda day: day.strftime("%G-W%V"),
    "week starting Sunday": lambda day: str(day - DAY * (day.isoweekday() % 7)),
    "week ending Friday": lambda day: str(day + DAY * ((5 - day.isoweekday()) % 7)),
    "month": lambda day: day.strftime("%Y-%m"),
    "quarter": lambda day: f"{day.year}-Q{(day.month + 2) // 3}",
    "year": lambda day: str(day.year),
    "year starting July": fiscal(7),
    "year ending March": fiscal(4),
}
ALL_DAYS = [date(2016, 1, 1) + DAY * n for n in range(12 * 366)]
PERIODS = {
    name: {label: list(days) for label, days in groupby(ALL_DAYS, label_of)}
    for name, label_of in CALENDARS.items()
}


def make_series(rng, kind):
    """Writes a file, and returns its figures as (label, days, cents)."""
    calendar = rng.choice(list(CALENDARS))
    start = date(2018, 1, 1) + DAY * rng.randrange(400)
    end = start + DAY * rng.randrange(400, 2600)
    gaps = rng.choice([0, 0, 0.05])
    chosen = [(label, days) for label, days in PERIODS[calendar].items() if start <= days[0] <= end]
    size = rng.choice([5, 10**6, 10**20])
    figures = [
        (label, days, rng.randint(-size // 4, size))
        for at, (label, days) in enumerate(chosen)
        if at == 0 or rng.random() >= gaps
    ]
    with open(f"{kind}.csv", "w") as file:
        print(f"{calendar},{kind}", file=file)
        for label, _, cents in rng.sample(figures, len(figures)):
            sign = "-" if cents < 0 else ""
            print(f"{label},{sign}{abs(cents) // 100}.{abs(cents) % 100:02}", file=file)
    return figures


def expected(kind, figures, on_day, days):
    """Returns a cell's status, its unrounded value, its rounding allowance, and what its note names."""
    if kind == "snapshot":
        before = [(own[-1], cents) for _, own, cents in figures if own[-1] <= days[-1]]
        after = [(own[-1], cents) for _, own, cents in figures if own[-1] >= days[-1]]
        if not before or not after:
            return "missing", None, 0, []
        (early, first), (late, second) = before[-1], after[0]
        if early == late:
            return "exact", first, 0, []
        value = first + (second - first) * Fraction((days[-1] - early).days, (late - early).days)
        return "estimate", value, Fraction(1, 2), [str(early), str(late)]

    if any(day not in on_day for day in days):
        return "missing", None, 0, []
    used = [on_day[day] for day in days]
    split = {label for label, own, _ in used if own[0] < days[0] or own[-1] > days[-1]}
    status = "estimate" if split else "exact"
    if kind == "average":
        return status, Fraction(sum(cents for _, _, cents in used), len(days)), Fraction(1, 2), split
    return status, sum(Fraction(cents, len(own)) for _, own, cents in used), 1 if split else 0, split


def days_of(row):
    first, last = date.fromisoformat(row["first day"]), date.fromisoformat(row["last day"])
    return [first + DAY * n for n in range((last - first).days + 1)]


def cents_of(text):
    return Fraction(text) * 100


def check_column(kind, figures, rows):
    on_day = {day: figure for figure in figures for day in figure[1]}
    for row in rows:
        days = days_of(row)
        status, value, allowance, names = expected(kind, figures, on_day, days)
        assert row[f"{kind} status"] == status, row
        assert (row[f"{kind} note"] == "") == (status == "exact"), row
        assert all(name in row[f"{kind} note"] for name in names), row
        if value is None:
            assert row[kind] == "", row
            continue
        assert abs(cents_of(row[kind]) - value) <= allowance, (row, value)
        if kind == "total":
            whole = sum(cents for _, own, cents in figures if days[0] <= own[0] and own[-1] <= days[-1])
            assert cents_of(row["total exact part"]) == whole, row
            assert cents_of(row["total apportioned part"]) == cents_of(row[kind]) - whole, row


def check_sums(figures, rows):
    """Between any two dates that both tables have as boundaries, the totals agree to the cent."""
    starts = {str(own[0]): at for at, (_, own, _) in enumerate(figures)}
    ends = {str(own[-1]): at for at, (_, own, _) in enumerate(figures)}
    first, running = None, 0
    for row in rows:
        if row["first day"] in starts and first is None:
            first, running = starts[row["first day"]], 0
        if row["total"] == "":
            first = None
        if first is not None:
            running += cents_of(row["total"])
            if row["last day"] in ends:
                assert running == sum(f[2] for f in figures[first : ends[row["last day"]] + 1]), row
                first = None


def check_text(text, kinds, rows):
    """The text table has the same values, a ~ on each estimate, and a footnote for each mark."""
    table, notes = text.split("\n\n", 1)
    footnotes = set(re.findall(r"^  (\[\d+\]) ", notes, re.MULTILINE))
    lines = table.splitlines()[1:]
    assert len(lines) == len(rows)
    for line, row in zip(lines, rows):
        words = line.replace(",", "").split()[1:]
        for kind in kinds:
            status = row[f"{kind} status"]
            shown = {"exact": row[kind], "estimate": "~" + row[kind], "missing": "n/a"}[status]
            assert words.pop(0) == shown, line
            assert status == "exact" or words.pop(0) in footnotes, line
        assert not words, line


def shared_periods(series):
    """Returns the spans between the days after which every series can be cut."""
    cuts = None
    for kind, figures in series.items():
        opening = figures[:1] if kind == "snapshot" else figures
        own_cuts = {own[-1] for _, own, _ in figures} | {own[0] - DAY for _, own, _ in opening}
        cuts = own_cuts if cuts is None else cuts & own_cuts
    cuts = sorted(cuts)
    return [[a + DAY * n for n in range(1, (b - a).days + 1)] for a, b in zip(cuts, cuts[1:])]


def check_case(rng):
    kinds = rng.sample(["total", "average", "snapshot"], rng.randint(1, 3))
    series = {kind: make_series(rng, kind) for kind in kinds}
    target = rng.choice(list(CALENDARS) + ["shared"] * 2)
    command = [os.environ["PROGRAM"], "--to", target]
    for kind in kinds:
        command += [f"{kind}.csv", f"--{kind}", kind]

    periods = shared_periods(series) if target == "shared" else list(PERIODS[target].values())
    on_day = {kind: {day: f for f in series[kind] for day in f[1]} for kind in kinds}
    filled = [
        at
        for at, days in enumerate(periods)
        if any(expected(kind, series[kind], on_day[kind], days)[0] != "missing" for kind in kinds)
    ]
    result = subprocess.run(command + ["--format", "csv"], capture_output=True, text=True)
    assert result.returncode == (0 if filled else 1), result.stderr
    if not filled:
        return

    rows = list(csv.DictReader(io.StringIO(result.stdout)))
    assert [days_of(row) for row in rows] == periods[filled[0] : filled[-1] + 1]
    if target == "shared":
        assert all(row[f"{kind} status"] != "estimate" for row in rows for kind in kinds)
    else:
        assert all(row[target] == CALENDARS[target](days_of(row)[0]) for row in rows)
    for kind in kinds:
        check_column(kind, series[kind], rows)
    if "total" in kinds:
        check_sums(series["total"], rows)
    check_text(subprocess.check_output(command, text=True), kinds, rows)


for seed in range(200):
    try:
        check_case(random.Random(seed))
    except AssertionError:
        print(f"failed with seed {seed}")
        raise
