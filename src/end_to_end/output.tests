// What the text table and the CSV show.
import server/scenarios { run_command, write_file }
import ../main { refused, rows_of, with_tool }

test "each kind is recast in its own way, in the order that it was declared" with scenarios {
  with_tool(() => {
    result = run_command(
      "fiscal.csv monthly.csv --snapshot Staff --total Budget --average Rent --to quarter"
    )
    expect result.stdout == """
      quarter  Staff       Budget        Rent
      2023-Q3    n/a  [1]    ~920  [3]    n/a  [4]
      2023-Q4    n/a  [1]    ~920  [3]    n/a  [4]
      2024-Q1     55         ~910  [3]  13.19
      2024-Q2    n/a  [2]    ~910  [3]    n/a  [5]

      ~ marks an estimate.
      The series share no boundary.

      Staff: snapshots by month, from monthly.csv. Estimated: 0 of 1 value.
        [1] 2023-Q3 to 2023-Q4: No value, since the period ends before the first
            reading or after the last.
        [2] 2024-Q2: No value, since the period ends before the first reading or after
            the last.

      Budget: totals by year starting July, from fiscal.csv. Estimated: 4 of 4 values.
      The column adds up to 3,660, as the source does.
        [3] 2023-Q3 to 2024-Q2: Apportioned by days from 2023/24 (3,660 over 366
            days).

      Rent: averages by month, from monthly.csv. Estimated: 0 of 1 value.
        [4] 2023-Q3 to 2023-Q4: No value, since the source has no figures for these
            days.
        [5] 2024-Q2: No value, since the source has no figures for these days.

      """
  })
}

test "an average keeps its source's places, and is exact though it's rounded" with scenarios {
  with_tool(() => {
    write_file("wait.csv", "month,Wait\n2024-01,1\n2024-02,2")
    command = "wait.csv --average Wait --to 2024-01-01..2024-02-29"
    expect rows_of(command) == ["2024-01-01..2024-02-29 1"]
    expect rows_of("{command} --decimals 2") == ["2024-01-01..2024-02-29 1.48"]
  })
}

test "a heading can't send control codes to the terminal" with scenarios {
  with_tool(() => {
    write_file("odd.csv", "year,A\u{1b}[2J\n2024,1")
    result = run_command("odd.csv --total 'A\u{1b}[2J' --to year")
    expect result.exit_code == 0 and not result.stdout.contains("\u{1b}")
  })
}

test "a CSV has each cell's status and note, and the two parts of a total" with scenarios {
  with_tool(() => {
    result = run_command(
      "weekly.csv monthly.csv --total Visits --snapshot Staff --to month --until 2024-02-29 --format csv"
    )
    expect result.stdout == """
      month,first day,last day,Visits,Visits status,Visits exact part,Visits apportioned part,Visits note,Staff,Staff status,Staff note
      2024-01,2024-01-01,2024-01-31,3929,estimate,3500,429,"Exact: 3,500 for 2024-W01 to 2024-W04. Apportioned by days: 429 of the 1,000 for 2024-W05 (3 of 7 days).",50,exact,
      2024-02,2024-02-01,2024-02-29,,missing,,,"No value, since the source covers only 11 of the 29 days.",60,exact,

      """
  })
}

test "an estimated average and snapshot each have their own note in a CSV" with scenarios {
  with_tool(() => {
    write_file("service.csv", "month,Wait,Staff\n2024-01,10.0,100\n2024-02,20.0,158\n")
    result = run_command(
      "service.csv --average Wait --snapshot Staff --to 2024-01-22..2024-02-05 --format csv"
    )
    expect result.exit_code == 0
    expect result.stdout == """
      period,first day,last day,Wait,Wait status,Wait note,Staff,Staff status,Staff note
      2024-01-22..2024-02-05,2024-01-22,2024-02-05,13.3,estimate,"Weighted by days from 2024-01 to 2024-02, assuming no change within 2024-01 (10 of 31 days) or 2024-02 (5 of 29 days).",110,estimate,Interpolated by days between the readings on 2024-01-31 (100) and 2024-02-29 (158).

      """
  })
}

test "a CSV is refused if two of its columns would have the same heading" with scenarios {
  with_tool(() => {
    write_file("meter.csv", "month,day,night,night status\n2024-01,310,62,1")
    expect run_command("meter.csv --total day --total night --to day --format csv")
      == refused(1, `the CSV would have two columns headed "day", so rename the one in your file`)
    expect run_command("meter.csv --total night --snapshot 'night status' --format csv") == refused(
      1,
      `the CSV would have two columns headed "night status", so rename the one in your file`,
    )

    // Nothing clashes with these rows, or in text.
    expect run_command("meter.csv --total day --total night --to week --format csv").exit_code == 0
    expect rows_of("meter.csv --total day --to day --until 2024-01-01") == ["2024-01-01 ~10 [1]"]
  })
}

test "a heading can't run as a spreadsheet formula, and a loss stays a number" with scenarios {
  with_tool(() => {
    write_file("odd.csv", "year,=1+1\n2024,-5.0")
    expect run_command("odd.csv --average =1+1 --to year --format csv").stdout == """
      "year","first day","last day","'=1+1","'=1+1 status","'=1+1 note"
      2024,2024-01-01,2024-12-31,-5.0,exact,

      """
  })
}

test "a row with a loss has only the quotes that it needs" with scenarios {
  with_tool(() => {
    write_file("shop.csv", "month,Profit\n2024-01,-3\n2024-02,-2900\n")
    result = run_command(
      "shop.csv --total Profit --to 2024-01-01..2024-01-31,2024-02-01..2024-02-10 --format csv"
    )
    expect result.exit_code == 0
    expect result.stdout == """
      period,first day,last day,Profit,Profit status,Profit exact part,Profit apportioned part,Profit note
      2024-01-01..2024-01-31,2024-01-01,2024-01-31,-3,exact,-3,0,
      2024-02-01..2024-02-10,2024-02-01,2024-02-10,-1000,estimate,0,-1000,"Apportioned by days from 2024-02 (-2,900 over 29 days)."

      """
  })
}
