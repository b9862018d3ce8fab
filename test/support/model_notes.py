"""The model's footnotes and summaries, with every amount and count of days worked out afresh."""
from dataclasses import dataclass
from itertools import groupby

from support.calendars import DAY, days_of
from support.model import WEEKDAYS, Figure, part_of, shared_cuts, sources_of, units_of, written
from support.seeds import seen


def name_of(series, figures):
    first, last = figures[0].label, figures[-1].label
    labels = first if first == last else f"{first} to {last}"
    if not series.calendar.startswith("week "):
        return labels
    return f"the week{'s' * (first != last)} {series.calendar.split()[1]} {labels}"


def expected_note(series, days, status):
    """Returns a cell's whole footnote."""
    if not days:
        return "No value, since the period has no working days."
    note = note_by_days(series, days, status)
    return note.replace("days", "working days") if series.closed else note


def note_by_days(series, days, status):
    def amount(units):
        return written(units, series.places, ",")

    def with_days(figure):
        own = figure.days
        return f"{name_of(series, [figure])} ({len(set(own) & set(days))} of {len(own)} days)"

    if status == "exact":
        return ""
    if status == "missing":
        covered = sum(day in series.on_day for day in days)
        if series.kind == "snapshot":
            return "No value, since the period ends before the first reading or after the last."
        if covered == 0:
            return "No value, since the source has no figures for these days."
        return f"No value, since the source covers only {covered} of the {len(days)} days."
    if series.kind == "snapshot":
        after = next(at for at, figure in enumerate(series.figures) if figure.days[-1] > days[-1])
        readings = [f"{f.days[-1]} ({amount(f.units)})" for f in series.figures[after - 1 : after + 1]]
        return f"Interpolated by days between the readings on {' and '.join(readings)}."

    used = sources_of(series, days)
    split = [figure for figure in used if figure.days[0] < days[0] or figure.days[-1] > days[-1]]
    whole = [figure for figure in used if figure not in split]
    if series.kind == "average":
        if len(used) == 1:
            return f"Assumed to equal the average for all of {name_of(series, used)}."
        unchanged = " or ".join(map(with_days, split))
        return f"Weighted by days from {name_of(series, used)}, assuming no change within {unchanged}."
    if len(used) == 1:
        (only,) = used
        return f"Apportioned by days from {name_of(series, used)} ({amount(only.units)} over {len(only.days)} days)."
    exact = f"Exact: {amount(sum(f.units for f in whole))} for {name_of(series, whole)}. " if whole else ""
    parts = [f"{amount(part_of(f, days))} of the {amount(f.units)} for {with_days(f)}" for f in split]
    return f"{exact}Apportioned by days: {' and '.join(parts)}."


@dataclass
class Counted:
    """How many of a figure's days are in a running total."""

    figure: Figure
    days: int = 0


def note_so_far(series, counted):
    """`counted` has a Counted for each figure in the running total, in date order."""
    split = [one.figure for one in counted if one.days < len(one.figure.days)]
    parts = " and ".join(
        f"{name_of(series, [f])} ({written(f.units, series.places, ',')} over {len(f.days)} days)" for f in split
    )
    seen.update({"running total split at both ends": len(split) == 2})
    if not split:
        return ""
    if len(counted) == 1:
        note = f"Apportioned by days from {parts}."
    else:
        run = name_of(series, [counted[0].figure, counted[-1].figure])
        note = f"Summed from {run}, counting only part of {parts}, apportioned by days."
    return note.replace("days", "working days") if series.closed else note


def expected_summary(series, rows):
    kind = series.kind
    values = [units_of(row[kind], series) for row in rows if row[kind]]
    estimates = sum(row[f"{kind} status"] == "estimate" for row in rows)
    summary = f"{kind}: {kind}s by {series.calendar}, from {kind}.csv."
    if series.closed:
        weekend = [name for name in WEEKDAYS if name in series.closed.weekend]
        summary += f" By working days. Weekend: {', '.join(weekend) or 'none'}."
        if series.closed.holiday_files:
            summary += f" Holidays: {', '.join(series.closed.holiday_files)}."
    if series.left_out:
        seen["figures left out"] += 1
        summary += f" Left out: {series.left_out:,} figure{'s' * (series.left_out != 1)} with no working day."
    summary += f" Estimated: {estimates:,} of {len(values):,} value{'s' * (len(values) != 1)}."
    if kind != "total":
        return summary

    # What's left over is counted from the days that aren't shown, and not by subtracting.
    shown_days = {day for row in rows if row[kind] for day in days_of(row)}
    rest = sum(
        part_of(figure, list(run))
        for figure in series.figures
        for is_shown, run in groupby(figure.days, lambda day: day in shown_days)
        if not is_shown
    )
    shown, left, source = (
        written(units, series.places, ",") for units in (sum(values), rest, sum(f.units for f in series.figures))
    )
    seen["total shown in part" if rest else "total shown in full"] += 1
    summary += f" The column adds up to {shown}"
    if rest == 0:
        return f"{summary}, as the source does."
    return f"{summary}. Another {left} falls on days with no value here, making the source's {source}."


def expected_boundaries(columns):
    dates = [str(cut + DAY) for cut in shared_cuts(columns)]
    if not dates:
        return "The series share no boundary."
    listed = dates if len(dates) <= 6 else [*dates[:2], f"... {dates[-1]}"]
    count = "1 boundary" if len(dates) == 1 else f"{len(dates):,} boundaries"
    return f"The series share {count}, at the start of {', '.join(listed)}."
