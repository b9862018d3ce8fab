"""Real calendars, a day at a time. A period is a list of its days."""
from datetime import date, timedelta
from itertools import groupby

DAY = timedelta(1)


def fiscal(first_month):
    def label(day):
        year = day.year - (day.month < first_month)
        return f"{year}/{(year + 1) % 100:02}"

    return label


# Each calendar is a function from a day to the label of its period.
CALENDARS = {
    "day": str,
    "week": lambda day: day.strftime("%G-W%V"),
    "week starting Sunday": lambda day: str(day - DAY * (day.isoweekday() % 7)),
    "week ending Friday": lambda day: str(day + DAY * ((5 - day.isoweekday()) % 7)),
    "month": lambda day: day.strftime("%Y-%m"),
    "quarter": lambda day: f"{day.year}-Q{(day.month + 2) // 3}",
    "year": lambda day: str(day.year),
    "year starting July": fiscal(7),
    "year ending March": fiscal(4),
}
ALL_DAYS = [date(2016, 1, 1) + DAY * n for n in range(12 * 366)]
PERIODS = {
    name: {label: list(days) for label, days in groupby(ALL_DAYS, label_of)}
    for name, label_of in CALENDARS.items()
}


def range_label(days):
    return f"{days[0]}..{days[-1]}"


def days_of(row):
    first, last = date.fromisoformat(row["first day"]), date.fromisoformat(row["last day"])
    return [first + DAY * n for n in range((last - first).days + 1)]
