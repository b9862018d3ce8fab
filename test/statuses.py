#!/usr/bin/env python3
"""Tries the built program on random files that have status columns."""
import random

from support.program import run, write_csv
from support.seeds import seen, try_seeds

FIGURE_HEADINGS = ["A", "B", "A exact part", "A apportioned part", "B exact part", "A note", "AA"]
STATUS_HEADINGS = [f"{heading} status" for heading in FIGURE_HEADINGS] + ["A status", "B status"] * 2
NEAR_MISSES = ["a status", "A Status", "Astatus", "A  status", "A status 2", "'A status", "status"]
ESTIMATES = ["estimate", "ESTIMATE", " Estimate ", "\testimate\u00a0"]
OTHER_STATUSES = ["", "exact", "missing", "final", "estimated", "no estimate", "~"]


def make_marked_file(rng, names):
    """Returns the rows of a file that has these columns of figures, among columns of words."""
    headings = names + rng.choices(STATUS_HEADINGS + NEAR_MISSES, k=rng.randint(0, 6))
    rng.shuffle(headings)
    rows = [["month", *headings]]
    for month in rng.sample(range(1, 7), 6):
        words = ESTIMATES + OTHER_STATUSES if rng.random() < 0.5 else OTHER_STATUSES
        figures = ["0", "-7", "1,200.5"] + ["", "NA", "n/a"] * (month > 3)
        rows.append([f"2024-0{month}", *(rng.choice(figures if h in names else words) for h in headings)])
    return rows


def marked_estimates(rows, declared):
    """Returns the line and heading of each declared figure that this file marks as an estimate."""
    return [
        (line, heading)
        for line, row in enumerate(rows[1:], 2)
        for heading, figure in zip(rows[0], row)
        if heading in declared and figure not in ["", "NA", "n/a"]
        for other, status in zip(rows[0], row)
        if other.endswith(" status") and status.strip().lower() == "estimate"
        if heading in [other[: -len(" status")] + part for part in ["", " exact part", " apportioned part"]]
    ]


def run_on(files, options):
    for name, rows in files.items():
        write_csv(name, rows)
    return run(*files, *options)


def check_statuses(seed):
    """A run is refused if a declared figure is marked as an estimate. Otherwise no status matters."""
    rng = random.Random(seed)
    names = rng.sample(FIGURE_HEADINGS, 6)
    files, declared = {}, []
    for file, own in [("one.csv", names[:3]), ("two.csv", names[3:])][: rng.randint(1, 2)]:
        files[file] = make_marked_file(rng, own)
        declared += own[: rng.randint(1, 3)]
    rng.shuffle(declared)
    options = [word for name in declared for word in [rng.choice(["--total", "--average", "--snapshot"]), name]]
    options += ["--to", rng.choice(["shared", "week", "quarter"]), "--format", rng.choice(["text", "csv"])]
    options += rng.choice([[], ["--until", "2024-03-31"], ["--from", "2024-02-01"]])
    got = run_on(files, options)

    marked = [(file, *place) for file, rows in files.items() for place in marked_estimates(rows, declared)]
    if marked:
        file, line, heading = marked[0]
        problem = f'the figure for "{heading}" is marked as an estimate, so use the original figures'
        assert got == (1, "", f"recast: {file}, line {line}: {problem}\n"), (got, files, options)
        seen.update({"estimate in a part": heading.endswith(" part"), "estimate in a later file": file == "two.csv"})
        return

    bare = {
        file: [[cell for heading, cell in zip(rows[0], row) if heading in ["month", *declared]] for row in rows]
        for file, rows in files.items()
    }
    assert got == run_on(bare, options), (got, files, options)
    has_word = any(cell in ESTIMATES for rows in files.values() for row in rows for cell in row)
    seen.update({"estimate ignored": has_word and got.code == 0})


try_seeds(check_statuses)
