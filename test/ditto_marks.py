#!/usr/bin/env python3
"""Tries the built program on random files that have ditto marks and notes of several lines."""
import random
from datetime import date

from support.calendars import ALL_DAYS, CALENDARS, PERIODS, days_of, range_label
from support.program import read_rows, run, write_csv
from support.seeds import seen, try_seeds


def make_typed_file(rng, calendar, labels):
    """Returns a file with a row for each label and notes typed by hand, and the line of the first
    quoted cell that has a row in it, if any. The figures are 1, 2, 4 and so on."""
    other = rng.choice([name for name in ["day", "week", "month", "quarter"] if name != calendar])
    foreign = CALENDARS[other](date(2016, 1, 4))
    newline = rng.choice(["\n", "\r\n"])

    def first_cell(label):
        if calendar == "month" and rng.random() < 0.3:
            label = date.fromisoformat(f"{label}-01").strftime("%B %Y")
        return rng.choice(["", "", " ", "\t", "\u00a0"]) + rng.choice([str, str.lower])(label) + rng.choice(["", " "])

    def note():
        label = rng.choice(labels)
        near_misses = ["", "a, b", label, f"{label} and, so", f"see {label},", f",{label},", f"{foreign},", f'""{label}"",']
        lines = [rng.choice(near_misses + [f"{label},"]), *rng.choices(near_misses, k=rng.randint(0, 2))]
        return rng.choice(["", "HR", '""""', '"' + newline.join(lines) + '"'])

    # A stray quote opens a cell in one row, and another closes it in any column of a later row.
    opens, closes = sorted(rng.sample(range(len(labels)), 2)) if rng.random() < 0.5 else (-1, -1)
    text, start = f'{calendar},"Note{newline}{labels[0]}, on",A,Source{newline}', None
    for at, label in enumerate(labels):
        cells = [first_cell(label), note(), str(2**at), note()]
        ditto = rng.choice([1, 3])
        if at == opens:
            cells[ditto:] = ['"', *[cell if cell.isdigit() else "" for cell in cells[ditto + 1 :]]]
            start = (text + ",".join(cells[:ditto])).count("\n") + 1
        elif opens < at < closes:
            cells[1::2] = ["", "HR"]
        elif at == closes:
            cells[1 : ditto + 1] = [*[cell if cell.isdigit() else "" for cell in cells[1:ditto]], '"']
        text += ",".join(cells) + newline * rng.choice([1, 1, 1, 2])
    return text, start


def check_typed_file(seed):
    """Every row of figures or holidays counts, unless the run is refused for the quote that hid one."""
    rng = random.Random(seed)
    calendar = rng.choice([*CALENDARS, "period"])
    periods = list(PERIODS["month" if calendar == "period" else calendar].items())[1 : rng.randint(3, 7)]
    text, start = make_typed_file(rng, calendar, [range_label(d) if calendar == "period" else p for p, d in periods])
    with open("typed.csv", "w", newline="", encoding="utf-8") as file:
        file.write(text)

    write_csv("all.csv", [["period", "A"], [range_label(ALL_DAYS), "1"]])
    open_days = len(ALL_DAYS) - sum(len(days) for _, days in periods)
    as_figures = run("typed.csv", "--total", "A", "--format", "csv")
    options = ["--total", "A", "--working-days", "A", "--weekend", "none", "--holidays", "typed.csv", "--to", "year"]
    as_holidays = run("all.csv", *options, "--format", "csv")
    seen.update({"row in a quoted cell": bool(start), "cells of several lines accepted": not start})
    if start:
        for code, output, message in [as_figures, as_holidays]:
            assert (code, output) == (1, ""), (text, output)
            assert message.startswith(f"recast: typed.csv, line {start}: a quote "), (text, message)
        return

    assert (as_figures.code, as_holidays.code) == (0, 0), (text, as_figures, as_holidays)
    rows = read_rows(as_figures.output)
    assert [(days_of(row), row["A"]) for row in rows] == [(d, str(2**at)) for at, (_, d) in enumerate(periods)], text
    assert f"(1 over {open_days} working days)" in as_holidays.output, (text, as_holidays)


try_seeds(check_typed_file)
