#!/usr/bin/env python3
"""Compares the built program's tables with the model's, on random series in real calendars."""
import random
from itertools import groupby, zip_longest

from support.calendars import CALENDARS, DAY, days_of, range_label
from support.csv_safety import check_csv
from support.generators import make_case, make_closed
from support.model import allows_running, expected_cell, expected_periods, is_listed, total_of
from support.model import part_of, rounded, sources_of, units_of, working, written
from support.model_notes import Counted, expected_boundaries, expected_note, expected_summary, note_so_far
from support.program import output_of, read_rows, refusal_of
from support.seeds import seen, try_seeds


def check_rows(case, rows, periods):
    heading = case.target.heading
    assert [days_of(row) for row in rows] == periods
    for row, days in zip(rows, periods):
        assert row[heading] == (range_label(days) if heading == "period" else CALENDARS[heading](days[0]))
    if case.target.to == "shared":
        assert all(row[f"{series.kind} status"] != "estimate" for row in rows for series in case.columns)


def check_column(series, rows):
    kind, figures = series.kind, series.figures
    for row in rows:
        days = working(series.closed, days_of(row))
        seen.update({"row with no working day": not days})
        status, value, allowance, names = expected_cell(series, days)
        assert row[f"{kind} status"] == status, row
        assert (row[f"{kind} note"] == "") == (status == "exact"), row
        assert all(name in row[f"{kind} note"] for name in names), row
        assert row[f"{kind} note"] == expected_note(series, days, status), row
        if value is None:
            assert row[kind] == "", row
            continue
        assert abs(units_of(row[kind], series) - value) <= allowance, (row, value)
        parts = [part_of(f, days) for f in sources_of(series, days)] if kind == "total" else [rounded(value)]
        assert units_of(row[kind], series) == sum(parts), row
        if kind == "total":
            whole = sum(f.units for f in figures if days[0] <= f.days[0] and f.days[-1] <= days[-1])
            assert units_of(row["total exact part"], series) == whole, row
            assert units_of(row["total apportioned part"], series) == units_of(row[kind], series) - whole, row


def check_sums(series, rows):
    """Between any two dates that both tables have as boundaries, the totals agree to the unit."""
    figures = series.figures
    starts = {str(figure.days[0]): at for at, figure in enumerate(figures)}
    ends = {str(figure.days[-1]): at for at, figure in enumerate(figures)}
    first, running, next_day = None, 0, None
    for row in rows:
        days = days_of(row)
        if days[0] != next_day:  # Listed ranges may leave days out.
            first = None
        next_day = days[-1] + DAY
        days = working(series.closed, days)
        if not days:  # Its cell is empty, but nothing may be lost to it.
            continue
        if str(days[0]) in starts and first is None:
            first, running = starts[str(days[0])], 0
        if row["total"] == "":
            first = None
        if first is not None:
            running += units_of(row["total"], series)
            if str(days[-1]) in ends:
                assert running == sum(f.units for f in figures[first : ends[str(days[-1])] + 1]), row
                first = None


def check_text(text, row_heading, columns, rows, running_summary=None):
    """The text has the CSV's values, a ~ on each estimate, and beside each cell its own note's number."""
    has_estimates = any(row[f"{series.kind} status"] == "estimate" for row in rows for series in columns)
    key = ["~ marks an estimate." if has_estimates else "No value is an estimate."]
    blocks = [key + [expected_boundaries(columns)] * (len(columns) > 1)]
    lines = [[row_heading]] + [[row[row_heading]] for row in rows]
    number, shown_columns = 0, []
    for series in columns:
        shown_columns.append((series, series.kind, expected_summary(series, rows)))
        if running_summary and series.kind == "total":
            shown_columns.append((series, "total so far", running_summary))
    for series, heading, summary in shown_columns:
        lines[0].append(heading)
        blocks.append([summary])
        lines_left = iter(lines[1:])

        # Neighboring cells with the same note share it.
        for note, run in groupby(rows, lambda row: row[f"{heading} note"]):
            run = list(run)
            if note:
                number += 1
                through = f" to {run[-1][row_heading]}" if len(run) > 1 else ""
                blocks[-1].append(f"[{number}] {run[0][row_heading]}{through}: {note}")
            for row in run:
                line = next(lines_left)
                shown = written(units_of(row[heading], series), series.places, ",") if row[heading] else "n/a"
                line.append("~" + shown if row[f"{heading} status"] == "estimate" else shown)
                line += [f"[{number}]"] if note else []

    table, *below = text.split("\n\n")
    for got, wanted in zip_longest(table.splitlines() + below, lines + blocks):
        assert got.split() == " ".join(wanted).split(), (got, wanted)


def check_table(case, periods):
    """Checks the table in both formats, and returns the CSV's rows."""
    output = output_of(*case.arguments, "--format", "csv")
    check_csv(output)
    rows = read_rows(output)
    check_rows(case, rows, periods)
    for series in case.columns:
        check_column(series, rows)
        if series.kind == "total":
            check_sums(series, rows)
    check_text(output_of(*case.arguments), case.target.heading, case.columns, rows)
    return rows


def check_running(series, heading, rows):
    """Goes down the rows a day at a time, and returns the summary that the running total needs."""
    start, gap, total, counted, above = None, None, 0, [], None
    for row in rows:
        cell = [row[f"total so far{field}"] for field in ["", " status", " note"]]
        days = working(series.closed, days_of(row))
        if row["total"] and not start:
            start = row[heading]
        if start and not gap and any(day not in series.on_day for day in days):
            gap = row[heading]
        if not start:
            seen["row above a running total"] += 1
            assert cell == ["", "missing", row["total note"]], row
        elif not days:
            seen.update({"running total repeated": not gap, "empty running total repeated": bool(gap)})
            assert cell == above, row
        elif gap:
            seen.update({"value below a running total's gap": bool(row["total"])})
            assert cell == ["", "missing", f"No value, since the total has none for {gap}."], row
        else:
            for day in days:
                if not counted or counted[-1].figure is not series.on_day[day]:
                    counted.append(Counted(series.on_day[day]))
                counted[-1].days += 1
            total += units_of(row["total"], series)
            note = note_so_far(series, counted)
            assert cell == [written(total, series.places), "estimate" if note else "exact", note], row
            assert note or total == sum(one.figure.units for one in counted), row
            seen.update({"exact running total beside an estimate": not note and row["total status"] == "estimate"})
            seen.update({"estimated running total beside an exact one": bool(note) and row["total status"] == "exact"})
        above = cell

    seen.update({"running total that never starts": not start})
    values = sum(bool(row["total so far"]) for row in rows)
    estimates = sum(row["total so far status"] == "estimate" for row in rows)
    summary = "total so far: running total of total" + (f" from {start}." if start else ", which has no value here.")
    return f"{summary} Estimated: {estimates:,} of {values:,} value{'s' * (values != 1)}."


def check_with_running(case, plain_rows):
    """--running adds three fields after the total's note, and changes no other."""
    seen.update({"running total on listed rows": is_listed(case.target)})
    arguments = [*case.arguments, "--running", "total"]
    output = output_of(*arguments, "--format", "csv")
    check_csv(output)
    rows = read_rows(output)
    fields = list(plain_rows[0])
    at = fields.index("total note") + 1
    assert list(rows[0]) == fields[:at] + ["total so far", "total so far status", "total so far note"] + fields[at:]
    assert [{field: row[field] for field in fields} for row in rows] == plain_rows
    summary = check_running(total_of(case), case.target.heading, rows)
    check_text(output_of(*arguments), case.target.heading, case.columns, rows, summary)


def count_options(case):
    is_shared, has_to = case.target.to == "shared", "--to" in case.arguments
    by_working_days = sum(bool(series.closed) for series in case.columns)
    seen.update({"--from": bool(case.first), "--until": bool(case.last), "listed rows": is_listed(case.target)})
    seen.update({"no --to": not has_to, "--to shared": is_shared and has_to})
    seen.update({"shared by working days": is_shared and 1 < by_working_days == len(case.columns)})
    seen.update({"shared with an ordinary column": is_shared and 0 < by_working_days < len(case.columns)})


def check_case(case):
    if case.refusal:
        message = refusal_of(*case.arguments)
        assert message.startswith(case.refusal), message
        seen["refused for closed days"] += 1
        return

    if not allows_running(case):
        message = refusal_of(*case.arguments, "--running", "total")
        assert "--running" in message, message
        seen.update({"--running refused for a gap": total_of(case) is not None})

    periods = expected_periods(case)
    if not periods:
        refusal_of(*case.arguments, "--format", "csv")
        seen["refused"] += 1
        return

    count_options(case)
    rows = check_table(case, periods)
    if allows_running(case):
        check_with_running(case, rows)


def check_by_days(seed):
    check_case(make_case(random.Random(seed)))


def check_by_working_days(seed):
    check_case(make_case(random.Random(f"working {seed}"), make_closed(random.Random(seed))))


try_seeds(check_by_days, check_by_working_days)
