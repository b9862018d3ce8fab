// Which periods become the table's rows.
import server/scenarios { run_command, write_file }
import ../main { refused, rows_of, with_tool }

test "with no --to, the rows run between the boundaries that the series share" with scenarios {
  with_tool(() => {
    write_file(
      "terms.csv",
      "period,Fines\n2024-01-01..2024-02-10,5\n2024-02-11..2024-02-29,6\n2024-03-01..2024-03-31,7",
    )
    expect run_command("monthly.csv terms.csv --average Rent --total Fines").stdout == """
      period                   Rent    Fines
      2024-01-01..2024-02-29  14.83       11
      2024-03-01..2024-03-31  10.00        7

      No value is an estimate.
      The series share 3 boundaries, at the start of 2024-01-01, 2024-03-01,
      2024-04-01.

      Rent: averages by month, from monthly.csv. Estimated: 0 of 2 values.

      Fines: totals by period, from terms.csv. Estimated: 0 of 2 values. The column
      adds up to 18, as the source does.

      """
    expect run_command("weekly.csv monthly.csv --total Visits --average Rent") == refused(
      1,
      "the series share no whole period, so choose periods to estimate, as in --to quarter",
    )
  })
}

test "a period that no series covers is left off the end, and accounted for" with scenarios {
  with_tool(() => {
    expect run_command("weekly.csv --total Visits --to month --decimals 1").stdout == """
      month      Visits
      2024-01  ~3,928.6  [1]

      ~ marks an estimate.

      Visits: totals by week, from weekly.csv. Estimated: 1 of 1 value. The column
      adds up to 3,928.6. Another 1,271.4 falls on days with no value here, making the
      source's 5,200.0.
        [1] 2024-01: Exact: 3,500.0 for 2024-W01 to 2024-W04. Apportioned by days:
            428.6 of the 1,000.0 for 2024-W05 (3 of 7 days).

      """
    expect run_command("weekly.csv --total Visits --to year")
      == refused(1, "no series has a value for a whole year")
  })
}

test "--from and --until keep whole periods, and cut none" with scenarios {
  with_tool(() => {
    command = "monthly.csv --snapshot Staff --to month"
    expect rows_of("{command} --from 2024-02-01") == ["2024-02 60", "2024-03 55"]
    expect rows_of("{command} --from 2024-01-02 --until 2024-03-30") == ["2024-02 60"]
    expect rows_of("{command} --until 2024-01-31") == ["2024-01 50"]
    expect run_command("{command} --from 2024-03-01 --until 2024-01-31")
      == refused(1, "no series has a value for a whole month within those dates")
  })
}

test "the editor can list periods of her own, if they don't overlap" with scenarios {
  with_tool(() => {
    command = "fiscal.csv --total Budget --to"
    expect rows_of("{command} 2023-06-01..2023-07-01,2023-12-24..2023-12-26")
      == ["2023-06-01..2023-07-01 n/a [1]", "2023-12-24..2023-12-26 ~30 [2]"]
    expect run_command("{command} 2023-07-01..2023-07-05,2023-07-05..2023-07-09").exit_code == 2
  })
}

test "listed periods are refused if they're out of order, or if all are empty" with scenarios {
  with_tool(() => {
    command = "fiscal.csv --total Budget --to"
    expect run_command("{command} 2023-08-01..2023-08-05,2023-07-01..2023-07-05").exit_code == 2
    expect run_command("{command} 2020-01-01..2020-01-31")
      == refused(1, "no series has a value for a whole period")
  })
}
