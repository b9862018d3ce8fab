#!/usr/bin/env python3
"""Gives the built program its own CSV back, under random headings."""
import csv
import io
import random

from support.csv_safety import check_csv
from support.program import output_of, refusal_of, write_csv
from support.seeds import seen, try_seeds


def check_round_trip(seed):
    """Whatever a series is called, its CSV has no formula, and no estimate in it can be read back."""
    rng = random.Random(seed)
    pieces = ["A", "5", "%", "+", "-", "-5", "=", "@", "'", '"', ",", ";", " ", "\n", " status", " exact part"]
    name = "".join(rng.choices(pieces, k=rng.randint(0, 4))).strip()
    kind = rng.choice(["total", "average", "snapshot"])
    years = [["year", name], ["2023", "100"], ["2024", "1200"], ["2026", "-1200.5"]]
    running = [f"--running={name}"] if kind == "total" and rng.random() < 0.5 else []
    options = [f"--{kind}={name}", *running, "--to", "quarter", "--format", "csv"]
    write_csv("=years;@.csv", years)
    output = output_of("=years;@.csv", *options)
    check_csv(output)
    rows = list(csv.reader(io.StringIO(output)))
    write_csv("quarters.csv", rows)
    for column in [3, 5, 6] + [8] * len(running) if kind == "total" else [3]:
        message = refusal_of("quarters.csv", f"--{kind}={rows[0][column].strip()}")
        assert "is marked as an estimate" in message, rows[0]
    seen.update({"running total read back": bool(running)})
    seen.update({"blank heading": name == "", "status escaped alone": rows[0][4] != f"{rows[0][3]} status"})


try_seeds(check_round_trip)
