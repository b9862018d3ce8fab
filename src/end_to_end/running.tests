// What --running adds to a table, and when it's refused.
import server/scenarios { run_command, write_file }
import ../main { refused, rows_of, with_tool }

const sales = "month,Sales,Staff\n2024-01,100,7\n2024-02,200,8\n2024-03,300,9\n2024-04,400,9\n2024-05,500,8\n2024-06,600,6\n"

test "a running total follows its total, and isn't another series" with scenarios {
  with_tool(() => {
    write_file("sales.csv", sales)
    result = run_command("sales.csv --total Sales --running Sales --to quarter")
    expect result.exit_code == 0
    expect result.stdout == """
      quarter  Sales    Sales so far
      2024-Q1    600             600
      2024-Q2  1,500           2,100

      No value is an estimate.

      Sales: totals by month, from sales.csv. Estimated: 0 of 2 values. The column
      adds up to 2,100, as the source does.

      Sales so far: running total of Sales from 2024-Q1. Estimated: 0 of 2 values.

      """
  })
}

test "a running total is exact once a split year has been counted in full" with scenarios {
  with_tool(() => {
    write_file("budget.csv", "year starting July,Budget\n2023/24,1200\n")
    result = run_command("budget.csv --total Budget --running Budget --to quarter --format csv")
    expect result.exit_code == 0
    expect result.stdout == """
      quarter,first day,last day,Budget,Budget status,Budget exact part,Budget apportioned part,Budget note,Budget so far,Budget so far status,Budget so far note
      2023-Q3,2023-07-01,2023-09-30,302,estimate,0,302,"Apportioned by days from 2023/24 (1,200 over 366 days).",302,estimate,"Apportioned by days from 2023/24 (1,200 over 366 days)."
      2023-Q4,2023-10-01,2023-12-31,301,estimate,0,301,"Apportioned by days from 2023/24 (1,200 over 366 days).",603,estimate,"Apportioned by days from 2023/24 (1,200 over 366 days)."
      2024-Q1,2024-01-01,2024-03-31,299,estimate,0,299,"Apportioned by days from 2023/24 (1,200 over 366 days).",902,estimate,"Apportioned by days from 2023/24 (1,200 over 366 days)."
      2024-Q2,2024-04-01,2024-06-30,298,estimate,0,298,"Apportioned by days from 2023/24 (1,200 over 366 days).",1200,exact,

      """
  })
}

test "--from moves a running total's start, and a new year doesn't" with scenarios {
  with_tool(() => {
    write_file(
      "shop.csv",
      "month,Profit,Staff\n2023-10,99,4\n2023-11,10.5,5\n2023-12,-12.75,6\n2024-01,2.25,6\n2024-02,1000,7\n",
    )
    result = run_command(
      "shop.csv --total Profit --snapshot Staff --running Profit --to month --from 2023-11-01 --format csv"
    )
    expect result.exit_code == 0
    expect result.stdout == """
      month,first day,last day,Profit,Profit status,Profit exact part,Profit apportioned part,Profit note,Profit so far,Profit so far status,Profit so far note,Staff,Staff status,Staff note
      2023-11,2023-11-01,2023-11-30,10.50,exact,10.50,0.00,,10.50,exact,,5,exact,
      2023-12,2023-12-01,2023-12-31,-12.75,exact,-12.75,0.00,,-2.25,exact,,6,exact,
      2024-01,2024-01-01,2024-01-31,2.25,exact,2.25,0.00,,0.00,exact,,6,exact,
      2024-02,2024-02-01,2024-02-29,1000.00,exact,1000.00,0.00,,1000.00,exact,,7,exact,

      """
  })
}

test "each running total starts at its own total's first value" with scenarios {
  with_tool(() => {
    write_file("sales.csv", "quarter,Sales\n2024-Q1,10\n2024-Q2,20\n2024-Q3,30\n")
    write_file(
      "grants.csv",
      "month,Grants\n2024-04,1\n2024-05,2\n2024-06,3\n2024-07,4\n2024-08,5\n2024-09,6\n",
    )
    result = run_command(
      "sales.csv grants.csv --total Sales --total Grants --running Grants --running Sales --to quarter --format csv"
    )
    expect result.exit_code == 0
    expect result.stdout == """
      quarter,first day,last day,Sales,Sales status,Sales exact part,Sales apportioned part,Sales note,Sales so far,Sales so far status,Sales so far note,Grants,Grants status,Grants exact part,Grants apportioned part,Grants note,Grants so far,Grants so far status,Grants so far note
      2024-Q1,2024-01-01,2024-03-31,10,exact,10,0,,10,exact,,,missing,,,"No value, since the source has no figures for these days.",,missing,"No value, since the source has no figures for these days."
      2024-Q2,2024-04-01,2024-06-30,20,exact,20,0,,30,exact,,6,exact,6,0,,6,exact,
      2024-Q3,2024-07-01,2024-09-30,30,exact,30,0,,60,exact,,15,exact,15,0,,21,exact,

      """
  })
}

test "a running total is empty from the first row that lacks a figure" with scenarios {
  with_tool(() => {
    write_file("sales.csv", "month,Sales\n2024-01,10\n2024-02,NA\n2024-03,30\n")
    result = run_command("sales.csv --total Sales --running Sales --to month")
    expect result.exit_code == 0
    expect result.stdout == """
      month    Sales       Sales so far
      2024-01     10                 10
      2024-02    n/a  [1]           n/a  [2]
      2024-03     30                n/a  [2]

      No value is an estimate.

      Sales: totals by month, from sales.csv. Estimated: 0 of 2 values. The column
      adds up to 40, as the source does.
        [1] 2024-02: No value, since the source has no figures for these days.

      Sales so far: running total of Sales from 2024-01. Estimated: 0 of 1 value.
        [2] 2024-02 to 2024-03: No value, since the total has none for 2024-02.

      """
  })
}

test "a running total stays level over a weekend" with scenarios {
  with_tool(() => {
    write_file("trades.csv", "day,Trades\n2024-06-06,5\n2024-06-07,6\n2024-06-10,7\n")
    result = run_command(
      "trades.csv --total Trades --working-days Trades --running Trades --to day --format csv"
    )
    expect result.exit_code == 0
    expect result.stdout == """
      day,first day,last day,Trades,Trades status,Trades exact part,Trades apportioned part,Trades note,Trades so far,Trades so far status,Trades so far note
      2024-06-06,2024-06-06,2024-06-06,5,exact,5,0,,5,exact,
      2024-06-07,2024-06-07,2024-06-07,6,exact,6,0,,11,exact,
      2024-06-08,2024-06-08,2024-06-08,,missing,,,"No value, since the period has no working days.",11,exact,
      2024-06-09,2024-06-09,2024-06-09,,missing,,,"No value, since the period has no working days.",11,exact,
      2024-06-10,2024-06-10,2024-06-10,7,exact,7,0,,18,exact,

      """
  })
}

test "a running total has its total's decimal places" with scenarios {
  with_tool(() => {
    write_file("budget.csv", "year starting July,Budget\n2022/23,1150\n2023/24,1200\n")
    result = run_command("budget.csv --total Budget --running Budget --decimals 1 --format csv")
    expect result.exit_code == 0
    expect result.stdout == """
      period,first day,last day,Budget,Budget status,Budget exact part,Budget apportioned part,Budget note,Budget so far,Budget so far status,Budget so far note
      2022-07-01..2023-06-30,2022-07-01,2023-06-30,1150.0,exact,1150.0,0.0,,1150.0,exact,
      2023-07-01..2024-06-30,2023-07-01,2024-06-30,1200.0,exact,1200.0,0.0,,2350.0,exact,

      """
  })
}

test "a running total's heading can't run as a formula, and is in no other row" with scenarios {
  with_tool(() => {
    write_file("odd.csv", "year,=1+1\n2022,-5\n2024,1")
    expect run_command("odd.csv --total =1+1 --running =1+1 --to year --format csv").stdout == """
      "year","first day","last day","'=1+1","'=1+1 status","'=1+1 exact part","'=1+1 apportioned part","'=1+1 note","'=1+1 so far","'=1+1 so far status","'=1+1 so far note"
      2022,2022-01-01,2022-12-31,-5,exact,-5,0,,-5,exact,
      2023,2023-01-01,2023-12-31,,missing,,,"No value, since the source has no figures for these days.",,missing,"No value, since the total has none for 2023."
      2024,2024-01-01,2024-12-31,1,exact,1,0,,,missing,"No value, since the total has none for 2023."

      """
  })
}

test "a CSV is refused if a running total would have another column's heading" with scenarios {
  with_tool(() => {
    write_file("both.csv", "year,A,A so far\n2024,1,2")
    expect run_command("both.csv --total A --snapshot 'A so far' --running A --format csv")
      == refused(
        1,
        `the CSV would have two columns headed "A so far", so rename the one in your file`,
      )
  })
}

test "a text table is refused if a running total would have another column's heading"
    with scenarios {
  with_tool(() => {
    write_file("sales.csv", "month,Sales,Sales so far\n2024-01,1,11\n2024-02,2,13\n")
    columns = each(
      "--total Sales --snapshot 'Sales so far'",
      "--average 'Sales so far' --total Sales",
      "--total Sales --total 'Sales so far' --running 'Sales so far'",
    )
    expect run_command("sales.csv {columns} --running Sales --to month") == refused(
      1,
      `the table would have two columns headed "Sales so far", so rename the one in your file`,
    )
  })
}

test "a heading like a running total's is fine in text, unless the table has both" with scenarios {
  with_tool(() => {
    write_file("sales.csv", "month,Sales,Sales so far,Sales so far note\n2024-01,1,11,5\n")
    command = "sales.csv --total Sales --to month"
    expect rows_of("{command} --running Sales") == ["2024-01 1 1"]
    expect rows_of("{command} --snapshot 'Sales so far'") == ["2024-01 1 11"]
    expect rows_of("{command} --total 'Sales so far' --running 'Sales so far'")
      == ["2024-01 1 11 11"]
    expect rows_of("{command} --running Sales --total 'Sales so far note'") == ["2024-01 1 1 5"]
  })
}

test "--running has to name a declared total, once" with scenarios {
  with_tool(() => {
    write_file("sales.csv", sales)
    staff = each("--snapshot Staff", "--average Staff", "")
    expect run_command("sales.csv --total Sales {staff} --running Staff --to quarter")
      == refused(1, `--running names "Staff", which isn't declared with --total`)
    expect run_command("sales.csv --total Sales --running Sales --running Sales --to quarter")
      == refused(1, `--running names "Sales" twice`)
  })
}

test "--running is refused if the editor's ranges leave out any day" with scenarios {
  with_tool(() => {
    write_file("sales.csv", sales)
    command = "sales.csv --total Sales --running Sales {each("", "--working-days Sales", "--from 2024-03-01")} --to"
    problem = "--running needs rows with no day between them, but --to leaves out"
    expect run_command("{command} 2024-01-01..2024-01-31,2024-03-01..2024-03-31")
      == refused(1, "{problem} 2024-02-01..2024-02-29")
    expect run_command("{command} 2024-03-01..2024-03-02,2024-03-04..2024-03-31")
      == refused(1, "{problem} 2024-03-03..2024-03-03")
    expect run_command("{command} 2024-03-01..2024-03-03,2024-03-04..2024-03-31").exit_code == 0
  })
}
