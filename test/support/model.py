"""A day-by-day model of the program's rows and values.

It's written from the spec, with Python's own dates and exact fractions.
"""
from bisect import bisect_left, bisect_right
from collections import namedtuple
from datetime import date
from fractions import Fraction
from itertools import groupby, zip_longest

from support.calendars import ALL_DAYS, DAY
from support.seeds import seen

# A number as its file has it: `units` count the last of its own `places`.
Amount = namedtuple("Amount", "label days units places")

# A file's declared column. Its amounts are in date order, and `lines` finds a label's line.
Source = namedtuple("Source", "kind calendar amounts lines closed")

# `days` are just its working days, and `units` count its series' last decimal place.
Figure = namedtuple("Figure", "label days units")

# A column is headed by its kind. `on_day` finds a day's figure, `ends` has each figure's last working
# day, and `periods` has all of each figure's days. `closed` is None for an ordinary column.
Series = namedtuple("Series", "kind calendar places figures on_day ends periods closed left_out")

# `options` are the arguments that close those days.
Closed = namedtuple("Closed", "weekend holiday_files options open_days")
WEEKDAYS = ["Monday", "Tuesday", "Wednesday", "Thursday", "Friday", "Saturday", "Sunday"]

# `heading` is that of the rows, `to` is what to give --to, and `periods` are all that could be rows.
Target = namedtuple("Target", "heading to periods")

# One run. `refusal` is how its message starts if a column can't be used, and then it has no `columns`.
# `first` and `last` are --from and --until, or None.
Case = namedtuple("Case", "arguments refusal columns target first last")

# `value` is unrounded, `allowance` is how far rounding may move it, and its note has all of `names`.
Cell = namedtuple("Cell", "status value allowance names")
MISSING = Cell("missing", None, 0, [])


def written(units, places, comma=""):
    whole, fraction = divmod(abs(units), 10**places)
    return f"{'-' if units < 0 else ''}{whole:{comma}}" + (f".{fraction:0{places}}" if places else "")


def units_of(text, series):
    assert len(text.partition(".")[2]) == series.places, text
    return int(text.replace(".", ""))


def working(closed, days):
    return [day for day in days if day in closed.open_days] if closed else days


def days_after(series, first, last):
    """Counts the series' days after `first`, up to and including `last`."""
    return len(working(series.closed, ALL_DAYS[bisect_right(ALL_DAYS, first) : bisect_right(ALL_DAYS, last)]))


def expected_refusal(sources):
    """Returns how the message starts, or None if every column can be used."""
    for source in sources:
        lost = [a for a in source.amounts if a.units and not working(source.closed, a.days)]
        if source.kind == "total" and lost:
            line = min(source.lines[amount.label] for amount in lost)
            return f'recast: total.csv, line {line}: "total" has a total of'
    for source in sources:
        if not any(working(source.closed, amount.days) for amount in source.amounts):
            return f'recast: {source.kind}.csv: "{source.kind}" has no figures'
    return None


def series_of(source, decimals):
    kept = [amount for amount in source.amounts if working(source.closed, amount.days)]
    used = {amount.places for amount in kept}
    finest = max(decimals, *used)
    seen.update({"period file": source.calendar == "period", "mixed places": len(used) > 1})
    seen.update({"places added": decimals > max(used), "places kept": 0 < decimals < max(used)})
    figures = [Figure(a.label, working(source.closed, a.days), a.units * 10 ** (finest - a.places)) for a in kept]
    return Series(
        kind=source.kind,
        calendar=source.calendar,
        places=finest,
        figures=figures,
        on_day={day: figure for figure in figures for day in figure.days},
        ends=[figure.days[-1] for figure in figures],
        periods=[amount.days for amount in kept],
        closed=source.closed,
        left_out=len(source.amounts) - len(kept),
    )


def rounded(fraction):
    """A half goes away from zero."""
    return int(abs(fraction) + Fraction(1, 2)) * (-1 if fraction < 0 else 1)


def part_of(figure, days):
    """Returns how much of a total falls on these days. It's the running sum that is rounded."""
    per_day = Fraction(figure.units, len(figure.days))
    before, through = bisect_left(figure.days, days[0]), bisect_right(figure.days, days[-1])
    return rounded(per_day * through) - rounded(per_day * before)


def sources_of(series, days):
    return [figure for figure, _ in groupby(series.on_day[day] for day in days)]


def expected_cell(series, days):
    kind, figures, on_day = series.kind, series.figures, series.on_day
    days = working(series.closed, days)
    if not days:
        return MISSING
    if kind == "snapshot":
        before = [(f.days[-1], f.units) for f in figures[: bisect_right(series.ends, days[-1])][-1:]]
        after = [(f.days[-1], f.units) for f in figures[bisect_left(series.ends, days[-1]) :][:1]]
        if not before or not after:
            return MISSING
        (early, first), (late, second) = before[-1], after[0]
        if early == late:
            return Cell("exact", first, 0, [])
        value = first + (second - first) * Fraction(days_after(series, early, days[-1]), days_after(series, early, late))
        return Cell("estimate", value, Fraction(1, 2), [str(early), str(late)])

    if any(day not in on_day for day in days):
        return MISSING
    used = [on_day[day] for day in days]
    split = {figure.label for figure in used if figure.days[0] < days[0] or figure.days[-1] > days[-1]}
    status = "estimate" if split else "exact"
    if kind == "average":
        return Cell(status, Fraction(sum(figure.units for figure in used), len(days)), Fraction(1, 2), split)
    return Cell(status, sum(Fraction(figure.units, len(figure.days)) for figure in used), 1 if split else 0, split)


def shared_cuts(columns):
    """Returns the days after which every series can be cut."""
    cuts = None
    for series in columns:
        opening = series.periods[:1] if series.kind == "snapshot" else series.periods
        own_cuts = {own[-1] for own in series.periods} | {own[0] - DAY for own in opening}
        for cut in list(own_cuts):
            earlier = later = cut
            while not working(series.closed, [earlier]):
                earlier -= DAY
                own_cuts.add(earlier)
            while not working(series.closed, [later + DAY]):
                later += DAY
                own_cuts.add(later)
        cuts = own_cuts if cuts is None else cuts & own_cuts
    cuts = sorted(cuts)
    if not all(series.closed for series in columns):
        return cuts
    return [cut for cut, later in zip_longest(cuts, cuts[1:]) if not later or days_after(columns[0], cut, later)]


def shared_periods(columns):
    cuts = shared_cuts(columns) if columns else []
    return [[a + DAY * n for n in range(1, (b - a).days + 1)] for a, b in zip(cuts, cuts[1:])]


def is_listed(target):
    return ".." in target.to


def expected_periods(case):
    """Returns the period of each of the table's rows. There are none if no cell would have a value."""
    first, last = case.first or date.min, case.last or date.max
    periods = [days for days in case.target.periods if first <= days[0] and days[-1] <= last]
    filled = [
        at
        for at, days in enumerate(periods)
        if any(expected_cell(series, days).status != "missing" for series in case.columns)
    ]
    if not filled:
        return []
    seen.update({"empty listed row": is_listed(case.target) and filled[-1] < len(periods) - 1})
    return periods if is_listed(case.target) else periods[filled[0] : filled[-1] + 1]


def total_of(case):
    return next((series for series in case.columns if series.kind == "total"), None)


def allows_running(case):
    periods = case.target.periods
    has_gap = any(above[-1] + DAY != below[0] for above, below in zip(periods, periods[1:]))
    return total_of(case) is not None and not has_gap
