"""Starts the built program, which is $PROGRAM, and writes and reads its CSV files."""
import csv
import io
import os
import subprocess
from collections import namedtuple

Result = namedtuple("Result", "code output message")


def run(*arguments):
    done = subprocess.run([os.environ["PROGRAM"], *arguments], capture_output=True, text=True)
    return Result(done.returncode, done.stdout, done.stderr)


def output_of(*arguments):
    """Expects a table, and returns it."""
    result = run(*arguments)
    assert result.code == 0, (arguments, result)
    return result.output


def refusal_of(*arguments):
    """Expects an exit code of 1 and no table, and returns the message."""
    result = run(*arguments)
    assert (result.code, result.output) == (1, ""), (arguments, result)
    return result.message


def write_csv(name, rows):
    with open(name, "w", newline="", encoding="utf-8") as file:
        csv.writer(file).writerows(rows)


def read_rows(output):
    """Returns each row below the headings, as a dictionary from heading to cell."""
    return list(csv.DictReader(io.StringIO(output)))
