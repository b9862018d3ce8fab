#!/usr/bin/env python3
"""Compares the built program with a day-by-day model, on random series in real calendars.

The model is written from the spec, with Python's own dates and exact fractions.
"""
import random
from bisect import bisect_left, bisect_right
from collections import namedtuple
from dataclasses import dataclass
from datetime import date
from fractions import Fraction
from itertools import groupby, zip_longest

from support.calendars import ALL_DAYS, CALENDARS, DAY, PERIODS, days_of, range_label
from support.csv_safety import check_csv
from support.program import output_of, read_rows, refusal_of, write_csv
from support.seeds import seen, try_seeds

# A number as its file has it: `units` count the last of its own `places`.
Amount = namedtuple("Amount", "label days units places")

# A file's declared column. Its amounts are in date order, and `lines` finds a label's line.
Source = namedtuple("Source", "kind calendar amounts lines closed")

# `days` are just its working days, and `units` count its series' last decimal place.
Figure = namedtuple("Figure", "label days units")

# A column is headed by its kind. `on_day` finds a day's figure, `ends` has each figure's last working
# day, and `periods` has all of each figure's days. `closed` is None for an ordinary column.
Series = namedtuple("Series", "kind calendar places figures on_day ends periods closed left_out")

# `options` are the arguments that close those days.
Closed = namedtuple("Closed", "weekend holiday_files options open_days")
WEEKDAYS = ["Monday", "Tuesday", "Wednesday", "Thursday", "Friday", "Saturday", "Sunday"]

# `heading` is that of the rows, `to` is what to give --to, and `periods` are all that could be rows.
Target = namedtuple("Target", "heading to periods")

# One run. `refusal` is how its message starts if a column can't be used, and then it has no `columns`.
# `first` and `last` are --from and --until, or None.
Case = namedtuple("Case", "arguments refusal columns target first last")

# `value` is unrounded, `allowance` is how far rounding may move it, and its note has all of `names`.
Cell = namedtuple("Cell", "status value allowance names")
MISSING = Cell("missing", None, 0, [])


def make_ranges(rng, count, gaps):
    """Returns periods of uneven lengths, in order. `gaps` is the chance of a gap after each."""
    at, ranges = ALL_DAYS.index(date(2018, 1, 1)) + rng.randrange(400), []
    for _ in range(count):
        length = rng.choice([1, 2, rng.randint(1, 40), rng.randint(1, 400)])
        ranges.append(ALL_DAYS[at : at + length])
        at += length + (rng.randint(1, 50) if rng.random() < gaps else 0)
    return [days for days in ranges if days]


def written(units, places, comma=""):
    whole, fraction = divmod(abs(units), 10**places)
    return f"{'-' if units < 0 else ''}{whole:{comma}}" + (f".{fraction:0{places}}" if places else "")


def working(closed, days):
    return [day for day in days if day in closed.open_days] if closed else days


def make_holidays(rng, name):
    """Writes a file of holidays in a calendar of its own, and returns its days."""
    calendar = rng.choice(["day", "day", "week", "month", "period"])
    if calendar == "period":
        starts = rng.choices(range(700, 3700), k=60)
        chosen = [(range_label(days), days) for at in starts for days in [ALL_DAYS[at : at + rng.randint(1, 20)]]]
    else:
        periods = list(PERIODS[calendar].items())
        chosen = rng.choices(periods, k=len(periods) // rng.choice([3, 30]))
    with open(name, "w") as file:
        file.write(f"{calendar},name\n" + "".join(f"{label},shut\n" for label, _ in chosen))
    return {day for _, days in chosen for day in days}


def make_closed(rng):
    """Chooses the closed days, and spreads them over any number of options, in any order."""
    weekend, holidays, options = WEEKDAYS[5:], set(), []
    if rng.random() < 0.6:
        weekend = rng.sample(WEEKDAYS, rng.choice([0, 1, 2, 2, 3, 6]))
        lists = [[] for _ in range(rng.randint(1, 3))]
        for name in weekend + weekend[: rng.randint(0, 1)]:
            rng.choice(lists).append(name)
        for names in list(filter(None, lists)) or [["none"]]:
            options.append(("--weekend", rng.choice([str, str.lower, str.upper])(",".join(names))))
    seen.update({"no weekend": not weekend, "several weekends": len(options) > 1})
    names = [f"holidays{n}.csv" for n in range(rng.choice([0, 0, 0, 1, 1, 1, 1, 2, 2, 3]))]
    for name in names:
        holidays |= make_holidays(rng, name)
    options += [("--holidays", name) for name in names + names[: rng.random() < 0.2]]
    rng.shuffle(options)
    files = [value for option, value in options if option == "--holidays"]
    seen.update({"one holidays file": len(files) == 1, "several holidays files": len(names) > 1})
    seen.update({"holidays file given twice": len(files) > len(names)})
    open_days = [day for day in ALL_DAYS if WEEKDAYS[day.weekday()] not in weekend and day not in holidays]
    return Closed(weekend, files, [word for pair in options for word in pair], set(open_days))


def choose_source_periods(rng, calendar):
    """Returns the label and the days of each of a file's periods."""
    if calendar == "period":
        return [(range_label(days), days) for days in make_ranges(rng, rng.randint(1, 30), 0)]
    start = date(2018, 1, 1) + DAY * rng.randrange(400)
    end = start + DAY * rng.randrange(400, 2600)
    return [(label, days) for label, days in PERIODS[calendar].items() if start <= days[0] <= end]


def make_amounts(rng, kind, periods, closed):
    """Returns the amounts of a column, and the rows that have them, among some that have none."""
    gaps = rng.choice([0, 0, 0.05])
    size = rng.choice([5, 10**6, 10**20])
    choices_of_places = rng.choice([[0], [2], [0, 1, 2, 3]])
    may_lose = closed and rng.random() < 0.3
    amounts, rows = [], []
    for at, (label, days) in enumerate(periods):
        if at == 0 or rng.random() >= gaps:
            units, places = rng.randint(-size // 4, size), rng.choice(choices_of_places)
            if kind == "total" and not working(closed, days) and not may_lose:
                units = 0
            amounts.append(Amount(label, days, units, places))
            rows.append([label, written(units, places, rng.choice(["", ","]))])
        elif rng.random() < 0.5:
            rows.append([label, rng.choice(["", "NA", "n/a"])])
    return amounts, rows


def make_source(rng, kind, closed):
    """Writes a file, which is named for its kind."""
    calendar = rng.choice([*CALENDARS, "period"])
    amounts, rows = make_amounts(rng, kind, choose_source_periods(rng, calendar), closed)

    # The other column isn't declared, so neither its figures nor its places may show.
    other = rng.choice([1, 2])
    rows = rng.sample(rows, len(rows))
    headings = [calendar, kind][:other] + ["other"] + [calendar, kind][other:]
    write_csv(f"{kind}.csv", [headings] + [row[:other] + ["0.1234567"] + row[other:] for row in rows])
    lines = {label: line for line, (label, _) in enumerate(rows, 2)}
    return Source(kind, calendar, amounts, lines, closed)


def expected_refusal(sources):
    """Returns how the message starts, or None if every column can be used."""
    for source in sources:
        lost = [a for a in source.amounts if a.units and not working(source.closed, a.days)]
        if source.kind == "total" and lost:
            line = min(source.lines[amount.label] for amount in lost)
            return f'recast: total.csv, line {line}: "total" has a total of'
    for source in sources:
        if not any(working(source.closed, amount.days) for amount in source.amounts):
            return f'recast: {source.kind}.csv: "{source.kind}" has no figures'
    return None


def series_of(source, decimals):
    kept = [amount for amount in source.amounts if working(source.closed, amount.days)]
    used = {amount.places for amount in kept}
    finest = max(decimals, *used)
    seen.update({"period file": source.calendar == "period", "mixed places": len(used) > 1})
    seen.update({"places added": decimals > max(used), "places kept": 0 < decimals < max(used)})
    figures = [Figure(a.label, working(source.closed, a.days), a.units * 10 ** (finest - a.places)) for a in kept]
    return Series(
        kind=source.kind,
        calendar=source.calendar,
        places=finest,
        figures=figures,
        on_day={day: figure for figure in figures for day in figure.days},
        ends=[figure.days[-1] for figure in figures],
        periods=[amount.days for amount in kept],
        closed=source.closed,
        left_out=len(source.amounts) - len(kept),
    )


def days_after(series, first, last):
    """Counts the series' days after `first`, up to and including `last`."""
    return len(working(series.closed, ALL_DAYS[bisect_right(ALL_DAYS, first) : bisect_right(ALL_DAYS, last)]))


def expected_cell(series, days):
    kind, figures, on_day = series.kind, series.figures, series.on_day
    days = working(series.closed, days)
    if not days:
        return MISSING
    if kind == "snapshot":
        before = [(f.days[-1], f.units) for f in figures[: bisect_right(series.ends, days[-1])][-1:]]
        after = [(f.days[-1], f.units) for f in figures[bisect_left(series.ends, days[-1]) :][:1]]
        if not before or not after:
            return MISSING
        (early, first), (late, second) = before[-1], after[0]
        if early == late:
            return Cell("exact", first, 0, [])
        value = first + (second - first) * Fraction(days_after(series, early, days[-1]), days_after(series, early, late))
        return Cell("estimate", value, Fraction(1, 2), [str(early), str(late)])

    if any(day not in on_day for day in days):
        return MISSING
    used = [on_day[day] for day in days]
    split = {figure.label for figure in used if figure.days[0] < days[0] or figure.days[-1] > days[-1]}
    status = "estimate" if split else "exact"
    if kind == "average":
        return Cell(status, Fraction(sum(figure.units for figure in used), len(days)), Fraction(1, 2), split)
    return Cell(status, sum(Fraction(figure.units, len(figure.days)) for figure in used), 1 if split else 0, split)


def rounded(fraction):
    """A half goes away from zero."""
    return int(abs(fraction) + Fraction(1, 2)) * (-1 if fraction < 0 else 1)


def part_of(figure, days):
    """Returns how much of a total falls on these days. It's the running sum that is rounded."""
    per_day = Fraction(figure.units, len(figure.days))
    before, through = bisect_left(figure.days, days[0]), bisect_right(figure.days, days[-1])
    return rounded(per_day * through) - rounded(per_day * before)


def sources_of(series, days):
    return [figure for figure, _ in groupby(series.on_day[day] for day in days)]


def name_of(series, figures):
    first, last = figures[0].label, figures[-1].label
    labels = first if first == last else f"{first} to {last}"
    if not series.calendar.startswith("week "):
        return labels
    return f"the week{'s' * (first != last)} {series.calendar.split()[1]} {labels}"


def expected_note(series, days, status):
    """Returns a cell's whole footnote, with every amount and count of days worked out afresh."""
    if not days:
        return "No value, since the period has no working days."
    note = note_by_days(series, days, status)
    return note.replace("days", "working days") if series.closed else note


def note_by_days(series, days, status):
    def amount(units):
        return written(units, series.places, ",")

    def with_days(figure):
        own = figure.days
        return f"{name_of(series, [figure])} ({len(set(own) & set(days))} of {len(own)} days)"

    if status == "exact":
        return ""
    if status == "missing":
        covered = sum(day in series.on_day for day in days)
        if series.kind == "snapshot":
            return "No value, since the period ends before the first reading or after the last."
        if covered == 0:
            return "No value, since the source has no figures for these days."
        return f"No value, since the source covers only {covered} of the {len(days)} days."
    if series.kind == "snapshot":
        after = next(at for at, figure in enumerate(series.figures) if figure.days[-1] > days[-1])
        readings = [f"{f.days[-1]} ({amount(f.units)})" for f in series.figures[after - 1 : after + 1]]
        return f"Interpolated by days between the readings on {' and '.join(readings)}."

    used = sources_of(series, days)
    split = [figure for figure in used if figure.days[0] < days[0] or figure.days[-1] > days[-1]]
    whole = [figure for figure in used if figure not in split]
    if series.kind == "average":
        if len(used) == 1:
            return f"Assumed to equal the average for all of {name_of(series, used)}."
        unchanged = " or ".join(map(with_days, split))
        return f"Weighted by days from {name_of(series, used)}, assuming no change within {unchanged}."
    if len(used) == 1:
        (only,) = used
        return f"Apportioned by days from {name_of(series, used)} ({amount(only.units)} over {len(only.days)} days)."
    exact = f"Exact: {amount(sum(f.units for f in whole))} for {name_of(series, whole)}. " if whole else ""
    parts = [f"{amount(part_of(f, days))} of the {amount(f.units)} for {with_days(f)}" for f in split]
    return f"{exact}Apportioned by days: {' and '.join(parts)}."


def units_of(text, series):
    assert len(text.partition(".")[2]) == series.places, text
    return int(text.replace(".", ""))


def check_column(series, rows):
    kind, figures = series.kind, series.figures
    for row in rows:
        days = working(series.closed, days_of(row))
        seen.update({"row with no working day": not days})
        status, value, allowance, names = expected_cell(series, days)
        assert row[f"{kind} status"] == status, row
        assert (row[f"{kind} note"] == "") == (status == "exact"), row
        assert all(name in row[f"{kind} note"] for name in names), row
        assert row[f"{kind} note"] == expected_note(series, days, status), row
        if value is None:
            assert row[kind] == "", row
            continue
        assert abs(units_of(row[kind], series) - value) <= allowance, (row, value)
        parts = [part_of(f, days) for f in sources_of(series, days)] if kind == "total" else [rounded(value)]
        assert units_of(row[kind], series) == sum(parts), row
        if kind == "total":
            whole = sum(f.units for f in figures if days[0] <= f.days[0] and f.days[-1] <= days[-1])
            assert units_of(row["total exact part"], series) == whole, row
            assert units_of(row["total apportioned part"], series) == units_of(row[kind], series) - whole, row


def check_sums(series, rows):
    """Between any two dates that both tables have as boundaries, the totals agree to the unit."""
    figures = series.figures
    starts = {str(figure.days[0]): at for at, figure in enumerate(figures)}
    ends = {str(figure.days[-1]): at for at, figure in enumerate(figures)}
    first, running, next_day = None, 0, None
    for row in rows:
        days = days_of(row)
        if days[0] != next_day:  # Listed ranges may leave days out.
            first = None
        next_day = days[-1] + DAY
        days = working(series.closed, days)
        if not days:  # Its cell is empty, but nothing may be lost to it.
            continue
        if str(days[0]) in starts and first is None:
            first, running = starts[str(days[0])], 0
        if row["total"] == "":
            first = None
        if first is not None:
            running += units_of(row["total"], series)
            if str(days[-1]) in ends:
                assert running == sum(f.units for f in figures[first : ends[str(days[-1])] + 1]), row
                first = None


def expected_summary(series, rows):
    kind = series.kind
    values = [units_of(row[kind], series) for row in rows if row[kind]]
    estimates = sum(row[f"{kind} status"] == "estimate" for row in rows)
    summary = f"{kind}: {kind}s by {series.calendar}, from {kind}.csv."
    if series.closed:
        weekend = [name for name in WEEKDAYS if name in series.closed.weekend]
        summary += f" By working days. Weekend: {', '.join(weekend) or 'none'}."
        if series.closed.holiday_files:
            summary += f" Holidays: {', '.join(series.closed.holiday_files)}."
    if series.left_out:
        seen["figures left out"] += 1
        summary += f" Left out: {series.left_out:,} figure{'s' * (series.left_out != 1)} with no working day."
    summary += f" Estimated: {estimates:,} of {len(values):,} value{'s' * (len(values) != 1)}."
    if kind != "total":
        return summary

    # What's left over is counted from the days that aren't shown, and not by subtracting.
    shown_days = {day for row in rows if row[kind] for day in days_of(row)}
    rest = sum(
        part_of(figure, list(run))
        for figure in series.figures
        for is_shown, run in groupby(figure.days, lambda day: day in shown_days)
        if not is_shown
    )
    shown, left, source = (
        written(units, series.places, ",") for units in (sum(values), rest, sum(f.units for f in series.figures))
    )
    seen["total shown in part" if rest else "total shown in full"] += 1
    summary += f" The column adds up to {shown}"
    if rest == 0:
        return f"{summary}, as the source does."
    return f"{summary}. Another {left} falls on days with no value here, making the source's {source}."


def expected_boundaries(columns):
    dates = [str(cut + DAY) for cut in shared_cuts(columns)]
    if not dates:
        return "The series share no boundary."
    listed = dates if len(dates) <= 6 else [*dates[:2], f"... {dates[-1]}"]
    count = "1 boundary" if len(dates) == 1 else f"{len(dates):,} boundaries"
    return f"The series share {count}, at the start of {', '.join(listed)}."


@dataclass
class Counted:
    """How many of a figure's days are in a running total."""

    figure: Figure
    days: int = 0


def note_so_far(series, counted):
    """`counted` has a Counted for each figure in the running total, in date order."""
    split = [one.figure for one in counted if one.days < len(one.figure.days)]
    parts = " and ".join(
        f"{name_of(series, [f])} ({written(f.units, series.places, ',')} over {len(f.days)} days)" for f in split
    )
    seen.update({"running total split at both ends": len(split) == 2})
    if not split:
        return ""
    if len(counted) == 1:
        note = f"Apportioned by days from {parts}."
    else:
        run = name_of(series, [counted[0].figure, counted[-1].figure])
        note = f"Summed from {run}, counting only part of {parts}, apportioned by days."
    return note.replace("days", "working days") if series.closed else note


def check_running(series, heading, rows):
    """Goes down the rows a day at a time, and returns the summary that the running total needs."""
    start, gap, total, counted, above = None, None, 0, [], None
    for row in rows:
        cell = [row[f"total so far{field}"] for field in ["", " status", " note"]]
        days = working(series.closed, days_of(row))
        if row["total"] and not start:
            start = row[heading]
        if start and not gap and any(day not in series.on_day for day in days):
            gap = row[heading]
        if not start:
            seen["row above a running total"] += 1
            assert cell == ["", "missing", row["total note"]], row
        elif not days:
            seen.update({"running total repeated": not gap, "empty running total repeated": bool(gap)})
            assert cell == above, row
        elif gap:
            seen.update({"value below a running total's gap": bool(row["total"])})
            assert cell == ["", "missing", f"No value, since the total has none for {gap}."], row
        else:
            for day in days:
                if not counted or counted[-1].figure is not series.on_day[day]:
                    counted.append(Counted(series.on_day[day]))
                counted[-1].days += 1
            total += units_of(row["total"], series)
            note = note_so_far(series, counted)
            assert cell == [written(total, series.places), "estimate" if note else "exact", note], row
            assert note or total == sum(one.figure.units for one in counted), row
            seen.update({"exact running total beside an estimate": not note and row["total status"] == "estimate"})
            seen.update({"estimated running total beside an exact one": bool(note) and row["total status"] == "exact"})
        above = cell

    seen.update({"running total that never starts": not start})
    values = sum(bool(row["total so far"]) for row in rows)
    estimates = sum(row["total so far status"] == "estimate" for row in rows)
    summary = "total so far: running total of total" + (f" from {start}." if start else ", which has no value here.")
    return f"{summary} Estimated: {estimates:,} of {values:,} value{'s' * (values != 1)}."


def check_with_running(case, plain_rows):
    """--running adds three fields after the total's note, and changes no other."""
    seen.update({"running total on listed rows": is_listed(case.target)})
    arguments = [*case.arguments, "--running", "total"]
    output = output_of(*arguments, "--format", "csv")
    check_csv(output)
    rows = read_rows(output)
    fields = list(plain_rows[0])
    at = fields.index("total note") + 1
    assert list(rows[0]) == fields[:at] + ["total so far", "total so far status", "total so far note"] + fields[at:]
    assert [{field: row[field] for field in fields} for row in rows] == plain_rows
    summary = check_running(total_of(case), case.target.heading, rows)
    check_text(output_of(*arguments), case.target.heading, case.columns, rows, summary)


def check_text(text, row_heading, columns, rows, running_summary=None):
    """The text has the CSV's values, a ~ on each estimate, and beside each cell its own note's number."""
    has_estimates = any(row[f"{series.kind} status"] == "estimate" for row in rows for series in columns)
    key = ["~ marks an estimate." if has_estimates else "No value is an estimate."]
    blocks = [key + [expected_boundaries(columns)] * (len(columns) > 1)]
    lines = [[row_heading]] + [[row[row_heading]] for row in rows]
    number, shown_columns = 0, []
    for series in columns:
        shown_columns.append((series, series.kind, expected_summary(series, rows)))
        if running_summary and series.kind == "total":
            shown_columns.append((series, "total so far", running_summary))
    for series, heading, summary in shown_columns:
        lines[0].append(heading)
        blocks.append([summary])
        lines_left = iter(lines[1:])

        # Neighboring cells with the same note share it.
        for note, run in groupby(rows, lambda row: row[f"{heading} note"]):
            run = list(run)
            if note:
                number += 1
                through = f" to {run[-1][row_heading]}" if len(run) > 1 else ""
                blocks[-1].append(f"[{number}] {run[0][row_heading]}{through}: {note}")
            for row in run:
                line = next(lines_left)
                shown = written(units_of(row[heading], series), series.places, ",") if row[heading] else "n/a"
                line.append("~" + shown if row[f"{heading} status"] == "estimate" else shown)
                line += [f"[{number}]"] if note else []

    table, *below = text.split("\n\n")
    for got, wanted in zip_longest(table.splitlines() + below, lines + blocks):
        assert got.split() == " ".join(wanted).split(), (got, wanted)


def shared_cuts(columns):
    """Returns the days after which every series can be cut."""
    cuts = None
    for series in columns:
        opening = series.periods[:1] if series.kind == "snapshot" else series.periods
        own_cuts = {own[-1] for own in series.periods} | {own[0] - DAY for own in opening}
        for cut in list(own_cuts):
            earlier = later = cut
            while not working(series.closed, [earlier]):
                earlier -= DAY
                own_cuts.add(earlier)
            while not working(series.closed, [later + DAY]):
                later += DAY
                own_cuts.add(later)
        cuts = own_cuts if cuts is None else cuts & own_cuts
    cuts = sorted(cuts)
    if not all(series.closed for series in columns):
        return cuts
    return [cut for cut, later in zip_longest(cuts, cuts[1:]) if not later or days_after(columns[0], cut, later)]


def shared_periods(columns):
    cuts = shared_cuts(columns) if columns else []
    return [[a + DAY * n for n in range(1, (b - a).days + 1)] for a, b in zip(cuts, cuts[1:])]


def choose_limit(rng, periods, edge):
    """Returns none, or a date that's on one period's edge or a day to either side of it."""
    near = [days for days in periods if 2018 <= days[edge].year <= 2023]
    if not near or rng.random() < 0.7:
        return None
    return rng.choice(near)[edge] + DAY * rng.randint(-1, 1)


def choose_target(rng, columns):
    to = rng.choice([*CALENDARS, "shared", "shared", "listed", "listed"])
    if to == "shared":
        return Target("period", to, shared_periods(columns))
    if to == "listed":
        periods = make_ranges(rng, rng.randint(1, 30), rng.choice([0, 0.3]))
        return Target("period", ",".join(map(range_label, periods)), periods)
    return Target(to, to, list(PERIODS[to].values()))


def make_case(rng, closed=None):
    """Writes up to three files. With `closed`, at least one of their columns is by working days."""
    kinds = rng.sample(["total", "average", "snapshot"], rng.randint(1, 3))
    decimals = rng.choice([0, 0, 1, 5])
    by_working_days = rng.sample(kinds, rng.randint(1, len(kinds))) if closed else []
    sources = [make_source(rng, kind, closed if kind in by_working_days else None) for kind in kinds]
    refusal = expected_refusal(sources)
    columns = [] if refusal else [series_of(source, decimals) for source in sources]
    target = choose_target(rng, columns)
    first, last = choose_limit(rng, target.periods, 0), choose_limit(rng, target.periods, -1)

    to = None if target.to == "shared" and rng.random() < 0.5 else target.to
    arguments = []
    for option, value in {"--to": to, "--decimals": decimals, "--from": first, "--until": last}.items():
        arguments += [option, str(value)] if value else []
    arguments += [f"{kind}.csv" for kind in sorted(kinds)]
    for kind in kinds:
        arguments += [f"--{kind}", kind] + ["--working-days", kind] * (kind in by_working_days)
    arguments += closed.options if closed else []
    return Case(arguments, refusal, columns, target, first, last)


def expected_periods(case):
    """Returns the period of each of the table's rows. There are none if no cell would have a value."""
    first, last = case.first or date.min, case.last or date.max
    periods = [days for days in case.target.periods if first <= days[0] and days[-1] <= last]
    filled = [
        at
        for at, days in enumerate(periods)
        if any(expected_cell(series, days).status != "missing" for series in case.columns)
    ]
    if not filled:
        return []
    seen.update({"empty listed row": is_listed(case.target) and filled[-1] < len(periods) - 1})
    return periods if is_listed(case.target) else periods[filled[0] : filled[-1] + 1]


def is_listed(target):
    return ".." in target.to


def total_of(case):
    return next((series for series in case.columns if series.kind == "total"), None)


def allows_running(case):
    periods = case.target.periods
    has_gap = any(above[-1] + DAY != below[0] for above, below in zip(periods, periods[1:]))
    return total_of(case) is not None and not has_gap


def check_rows(case, rows, periods):
    heading = case.target.heading
    assert [days_of(row) for row in rows] == periods
    for row, days in zip(rows, periods):
        assert row[heading] == (range_label(days) if heading == "period" else CALENDARS[heading](days[0]))
    if case.target.to == "shared":
        assert all(row[f"{series.kind} status"] != "estimate" for row in rows for series in case.columns)


def count_options(case):
    is_shared, has_to = case.target.to == "shared", "--to" in case.arguments
    by_working_days = sum(bool(series.closed) for series in case.columns)
    seen.update({"--from": bool(case.first), "--until": bool(case.last), "listed rows": is_listed(case.target)})
    seen.update({"no --to": not has_to, "--to shared": is_shared and has_to})
    seen.update({"shared by working days": is_shared and 1 < by_working_days == len(case.columns)})
    seen.update({"shared with an ordinary column": is_shared and 0 < by_working_days < len(case.columns)})


def check_table(case, periods):
    """Checks the table in both formats, and returns the CSV's rows."""
    output = output_of(*case.arguments, "--format", "csv")
    check_csv(output)
    rows = read_rows(output)
    check_rows(case, rows, periods)
    for series in case.columns:
        check_column(series, rows)
        if series.kind == "total":
            check_sums(series, rows)
    check_text(output_of(*case.arguments), case.target.heading, case.columns, rows)
    return rows


def check_case(case):
    if case.refusal:
        message = refusal_of(*case.arguments)
        assert message.startswith(case.refusal), message
        seen["refused for closed days"] += 1
        return

    if not allows_running(case):
        message = refusal_of(*case.arguments, "--running", "total")
        assert "--running" in message, message
        seen.update({"--running refused for a gap": total_of(case) is not None})

    periods = expected_periods(case)
    if not periods:
        refusal_of(*case.arguments, "--format", "csv")
        seen["refused"] += 1
        return

    count_options(case)
    rows = check_table(case, periods)
    if allows_running(case):
        check_with_running(case, rows)


def check_by_days(seed):
    check_case(make_case(random.Random(seed)))


def check_by_working_days(seed):
    check_case(make_case(random.Random(f"working {seed}"), make_closed(random.Random(seed))))


try_seeds(check_by_days, check_by_working_days)
