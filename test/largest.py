#!/usr/bin/env python3
"""Runs the longest series and the largest number that the program can take."""
import csv
from datetime import date

from support.program import output_of, refusal_of


def rows(*arguments):
    output = output_of(*arguments, "--format", "csv")
    return list(csv.reader(output.splitlines()[1:]))


# A figure for every day of the years 1 to 9999.
days = range(1, date.max.toordinal() + 1)
with open("days.csv", "w") as file:
    file.write("day,A\n")
    file.writelines(f"{date.fromordinal(day)},{day % 1000}\n" for day in days)
months = rows("days.csv", "--total", "A", "--to", "month")
assert len(months) == 9999 * 12
assert all(row[4] == "exact" for row in months)
assert sum(int(row[3]) for row in months) == sum(day % 1000 for day in days)

# The same days by working days, with every other year closed, over and over.
with open("shut.csv", "w") as file:
    file.write("year\n" + "".join(f"{year:04}\n" for year in range(2, 9999, 2)) * 100)
years = rows("days.csv", "--average", "A", "--working-days", "A", "--holidays", "shut.csv", "--to", "year")
assert [row[4] for row in years] == ["exact", "missing"] * 4999 + ["exact"]
weekdays = [day % 1000 for day in days[-365:] if date.fromordinal(day).weekday() < 5]
assert int(years[-1][3]) == round(sum(weekdays) / len(weekdays))

# Thirty digits, spread over ten thousand years.
largest = 10**30 - 1
with open("one.csv", "w") as file:
    file.write(f"period,A\n0000-01-01..9999-12-31,{largest}\n")
months = rows("one.csv", "--total", "A", "--to", "month")
assert len(months) == 10000 * 12
assert all(row[4] == "estimate" for row in months)
assert sum(int(row[3]) for row in months) == largest
assert rows("one.csv", "--average", "A")[0][3:5] == [str(largest), "exact"]
months = rows("one.csv", "--total", "A", "--working-days", "A", "--holidays", "shut.csv", "--to", "month")
assert sum(int(row[3]) for row in months if row[3]) == largest

# A running total over all those days, with an estimate on every row that draws on all the days above.
with open("split.csv", "w") as file:
    file.write(f"period,A\n0000-12-31..0001-01-01,{largest - 1}\n")
    file.writelines(f"{day}..{day},{largest}\n" for day in map(date.fromordinal, days[1:]))
months = rows("split.csv", "--total", "A", "--running", "A", "--to", "month")
assert len(months) == 9999 * 12
assert all(row[9] == "estimate" for row in months)
assert int(months[-1][8]) == largest // 2 + largest * (len(days) - 1)

# The only estimate is on the last of all those days.
with open("marked.csv", "w") as file:
    file.write("day,A,A status\n")
    file.writelines(f"{date.fromordinal(day)},1,{'estimate' if day == days[-1] else 'exact'}\n" for day in days)
message = refusal_of("marked.csv", "--total", "A")
assert f'line {len(days) + 1}: the figure for "A" is marked as an estimate' in message
