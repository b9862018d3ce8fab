"""Makes random files and options for tables.py."""
from datetime import date

from support.calendars import ALL_DAYS, CALENDARS, DAY, PERIODS, range_label
from support.model import WEEKDAYS, Amount, Case, Closed, Source, Target
from support.model import expected_refusal, series_of, shared_periods, working, written
from support.program import write_csv
from support.seeds import seen


def make_ranges(rng, count, gaps):
    """Returns periods of uneven lengths, in order. `gaps` is the chance of a gap after each."""
    at, ranges = ALL_DAYS.index(date(2018, 1, 1)) + rng.randrange(400), []
    for _ in range(count):
        length = rng.choice([1, 2, rng.randint(1, 40), rng.randint(1, 400)])
        ranges.append(ALL_DAYS[at : at + length])
        at += length + (rng.randint(1, 50) if rng.random() < gaps else 0)
    return [days for days in ranges if days]


def make_holidays(rng, name):
    """Writes a file of holidays in a calendar of its own, and returns its days."""
    calendar = rng.choice(["day", "day", "week", "month", "period"])
    if calendar == "period":
        starts = rng.choices(range(700, 3700), k=60)
        chosen = [(range_label(days), days) for at in starts for days in [ALL_DAYS[at : at + rng.randint(1, 20)]]]
    else:
        periods = list(PERIODS[calendar].items())
        chosen = rng.choices(periods, k=len(periods) // rng.choice([3, 30]))
    with open(name, "w") as file:
        file.write(f"{calendar},name\n" + "".join(f"{label},shut\n" for label, _ in chosen))
    return {day for _, days in chosen for day in days}


def make_closed(rng):
    """Chooses the closed days, and spreads them over any number of options, in any order."""
    weekend, holidays, options = WEEKDAYS[5:], set(), []
    if rng.random() < 0.6:
        weekend = rng.sample(WEEKDAYS, rng.choice([0, 1, 2, 2, 3, 6]))
        lists = [[] for _ in range(rng.randint(1, 3))]
        for name in weekend + weekend[: rng.randint(0, 1)]:
            rng.choice(lists).append(name)
        for names in list(filter(None, lists)) or [["none"]]:
            options.append(("--weekend", rng.choice([str, str.lower, str.upper])(",".join(names))))
    seen.update({"no weekend": not weekend, "several weekends": len(options) > 1})
    names = [f"holidays{n}.csv" for n in range(rng.choice([0, 0, 0, 1, 1, 1, 1, 2, 2, 3]))]
    for name in names:
        holidays |= make_holidays(rng, name)
    options += [("--holidays", name) for name in names + names[: rng.random() < 0.2]]
    rng.shuffle(options)
    files = [value for option, value in options if option == "--holidays"]
    seen.update({"one holidays file": len(files) == 1, "several holidays files": len(names) > 1})
    seen.update({"holidays file given twice": len(files) > len(names)})
    open_days = [day for day in ALL_DAYS if WEEKDAYS[day.weekday()] not in weekend and day not in holidays]
    return Closed(weekend, files, [word for pair in options for word in pair], set(open_days))


def choose_source_periods(rng, calendar):
    """Returns the label and the days of each of a file's periods."""
    if calendar == "period":
        return [(range_label(days), days) for days in make_ranges(rng, rng.randint(1, 30), 0)]
    start = date(2018, 1, 1) + DAY * rng.randrange(400)
    end = start + DAY * rng.randrange(400, 2600)
    return [(label, days) for label, days in PERIODS[calendar].items() if start <= days[0] <= end]


def make_amounts(rng, kind, periods, closed):
    """Returns the amounts of a column, and the rows that have them, among some that have none."""
    gaps = rng.choice([0, 0, 0.05])
    size = rng.choice([5, 10**6, 10**20])
    choices_of_places = rng.choice([[0], [2], [0, 1, 2, 3]])
    may_lose = closed and rng.random() < 0.3
    amounts, rows = [], []
    for at, (label, days) in enumerate(periods):
        if at == 0 or rng.random() >= gaps:
            units, places = rng.randint(-size // 4, size), rng.choice(choices_of_places)
            if kind == "total" and not working(closed, days) and not may_lose:
                units = 0
            amounts.append(Amount(label, days, units, places))
            rows.append([label, written(units, places, rng.choice(["", ","]))])
        elif rng.random() < 0.5:
            rows.append([label, rng.choice(["", "NA", "n/a"])])
    return amounts, rows


def make_source(rng, kind, closed):
    """Writes a file, which is named for its kind."""
    calendar = rng.choice([*CALENDARS, "period"])
    amounts, rows = make_amounts(rng, kind, choose_source_periods(rng, calendar), closed)

    # The other column isn't declared, so neither its figures nor its places may show.
    other = rng.choice([1, 2])
    rows = rng.sample(rows, len(rows))
    headings = [calendar, kind][:other] + ["other"] + [calendar, kind][other:]
    write_csv(f"{kind}.csv", [headings] + [row[:other] + ["0.1234567"] + row[other:] for row in rows])
    lines = {label: line for line, (label, _) in enumerate(rows, 2)}
    return Source(kind, calendar, amounts, lines, closed)


def choose_target(rng, columns):
    to = rng.choice([*CALENDARS, "shared", "shared", "listed", "listed"])
    if to == "shared":
        return Target("period", to, shared_periods(columns))
    if to == "listed":
        periods = make_ranges(rng, rng.randint(1, 30), rng.choice([0, 0.3]))
        return Target("period", ",".join(map(range_label, periods)), periods)
    return Target(to, to, list(PERIODS[to].values()))


def choose_limit(rng, periods, edge):
    """Returns none, or a date that's on one period's edge or a day to either side of it."""
    near = [days for days in periods if 2018 <= days[edge].year <= 2023]
    if not near or rng.random() < 0.7:
        return None
    return rng.choice(near)[edge] + DAY * rng.randint(-1, 1)


def make_case(rng, closed=None):
    """Writes up to three files. With `closed`, at least one of their columns is by working days."""
    kinds = rng.sample(["total", "average", "snapshot"], rng.randint(1, 3))
    decimals = rng.choice([0, 0, 1, 5])
    by_working_days = rng.sample(kinds, rng.randint(1, len(kinds))) if closed else []
    sources = [make_source(rng, kind, closed if kind in by_working_days else None) for kind in kinds]
    refusal = expected_refusal(sources)
    columns = [] if refusal else [series_of(source, decimals) for source in sources]
    target = choose_target(rng, columns)
    first, last = choose_limit(rng, target.periods, 0), choose_limit(rng, target.periods, -1)

    to = None if target.to == "shared" and rng.random() < 0.5 else target.to
    arguments = []
    for option, value in {"--to": to, "--decimals": decimals, "--from": first, "--until": last}.items():
        arguments += [option, str(value)] if value else []
    arguments += [f"{kind}.csv" for kind in sorted(kinds)]
    for kind in kinds:
        arguments += [f"--{kind}", kind] + ["--working-days", kind] * (kind in by_working_days)
    arguments += closed.options if closed else []
    return Case(arguments, refusal, columns, target, first, last)
