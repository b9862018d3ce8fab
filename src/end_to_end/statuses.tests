// A figure that its own file marks as an estimate never reaches the table as exact.
import server/scenarios { CommandResult, run_command, write_file }
import ../main { refused, with_tool }

fn refused_as_estimate(file: Str, line: Int, column: Str) -> CommandResult {
  refused(
    1,
    "{file}, line {line}: the figure for \"{column}\" is marked as an estimate, so use the original figures",
  )
}

test "a year that was spread over months can't come back as exact quarters" with scenarios {
  with_tool(() => {
    write_file("budget.csv", "year starting July,Budget\n2023/24,1200")
    months = run_command("budget.csv --total Budget --to month --format csv").stdout
    write_file("months.csv", months)
    column = each("Budget", "Budget exact part", "Budget apportioned part")
    options = each("--to quarter", "--to year-starting-july --format csv", "--from 2024-01-01")
    expect run_command("months.csv --total '{column}' {options}")
      == refused_as_estimate("months.csv", 2, column)
  })
}

test "an estimate can't come back under a heading that looks like a number" with scenarios {
  with_tool(() => {
    write_file("cases.csv", "year,+5%\n2024,1260")
    months = run_command("cases.csv --total +5% --to month --format csv").stdout
    expect months.contains(`"+5%","'+5% status"`)
    write_file("months.csv", months)
    expect run_command("months.csv --total +5% --to quarter")
      == refused_as_estimate("months.csv", 2, "+5%")
  })
}

test "an estimate is refused even if it's outside the chart's dates" with scenarios {
  with_tool(() => {
    write_file(
      "staff.csv",
      """
        month,first day,last day,Staff,Staff status,Staff note
        2024-01,2024-01-01,2024-01-31,40,exact,
        2024-02,2024-02-01,2024-02-29,42,exact,
        2024-03,2024-03-01,2024-03-31,45,estimate,Interpolated by days between the readings on 2024-02-29 (42) and 2024-04-30 (48).
        2024-04,2024-04-01,2024-04-30,48,exact,
        """,
    )
    expect run_command("staff.csv --snapshot Staff --to month --until 2024-02-29 --format csv")
      == refused_as_estimate("staff.csv", 4, "Staff")
  })
}

test "a status can come before its figure, with any capitals or spaces" with scenarios {
  with_tool(() => {
    write_file(
      "wait.csv",
      "month,Wait status,Wait\n2024-01,final,8.5\n2024-02,final,9.0\n2024-03, Estimate ,9.5\n",
    )
    expect run_command("wait.csv --average Wait --to quarter")
      == refused_as_estimate("wait.csv", 4, "Wait")
  })
}

test "a file's first estimate is named, whichever column was declared first" with scenarios {
  with_tool(() => {
    write_file("two.csv", "year,A,A status,B,B status\n\n2024,1,,2,estimate\n2023,3,estimate,4,")
    expect run_command("two.csv --total A --total B") == refused_as_estimate("two.csv", 3, "B")
  })
}

test "an estimate is named before an earlier file's total on a closed day" with scenarios {
  with_tool(() => {
    write_file("trades.csv", "day,Trades\n2024-06-07,5\n2024-06-08,2\n")
    write_file("wait.csv", "month,Wait,Wait status\n2024-06,9,estimate\n")
    result = run_command(
      "trades.csv wait.csv --total Trades --working-days Trades --average Wait --to day"
    )
    expect result == refused_as_estimate("wait.csv", 2, "Wait")
  })
}

test "a column of recast's CSV that has no estimate can be read back" with scenarios {
  with_tool(() => {
    write_file("sales.csv", "month,Sales\n2023-07,10\n2023-08,20\n2023-09,30")
    both = run_command(
      "fiscal.csv sales.csv --total Budget --total Sales --to month --until 2023-10-31 --format csv"
    )
    write_file("both.csv", both.stdout)
    expect run_command("both.csv --total Sales --to quarter --format csv").stdout == """
      quarter,first day,last day,Sales,Sales status,Sales exact part,Sales apportioned part,Sales note
      2023-Q3,2023-07-01,2023-09-30,60,exact,60,0,

      """
  })
}

test "other statuses are ignored, and so is an estimate with no figure" with scenarios {
  with_tool(() => {
    write_file(
      "wait.csv",
      "month,Wait,Wait status\n2024-01,8.0,final\n2024-02,9.0,\n2024-03,13.0,revised\n2024-04,NA,estimate\n",
    )
    expect run_command("wait.csv --average Wait --to quarter --format csv").stdout == """
      quarter,first day,last day,Wait,Wait status,Wait note
      2024-Q1,2024-01-01,2024-03-31,10.0,exact,

      """

    // A dash isn't a figure, so its own mistake is the one that's reported.
    write_file("wait.csv", "month,Wait,Wait status\n2024-01,-,estimate")
    expect run_command("wait.csv --average Wait").stderr.contains(`"-" isn't a number`)
  })
}

test "a status says nothing about another file's column" with scenarios {
  with_tool(() => {
    write_file("sales.csv", "quarter,Sales\n2024-Q1,500\n")
    write_file("staff.csv", "quarter,Staff,Sales status\n2024-Q1,12,estimate\n")
    result =
      run_command("sales.csv staff.csv --total Sales --snapshot Staff --to quarter --format csv")
    expect result.stdout == """
      quarter,first day,last day,Sales,Sales status,Sales exact part,Sales apportioned part,Sales note,Staff,Staff status,Staff note
      2024-Q1,2024-01-01,2024-03-31,500,exact,500,0,,12,exact,

      """
  })
}
