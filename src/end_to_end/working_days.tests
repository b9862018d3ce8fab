// What --working-days does to a column.
import server/scenarios { run_command, write_file }
import ../main { refused, with_tool }

test "a total is shared out by working days, and a weekend splits nothing" with scenarios {
  with_tool(() => {
    write_file(
      "court.csv",
      """
        week,Hearings
        2024-W22,90
        2024-W23,100
        2024-W24,110
        2024-W25,120
        2024-W26,130
        2024-W27,140
        2024-W28,150
        2024-W29,160
        2024-W30,170
        2024-W31,501
        """,
    )
    result =
      run_command("court.csv --total Hearings --working-days Hearings --to month --format csv")
    expect result.exit_code == 0
    expect result.stdout == """
      month,first day,last day,Hearings,Hearings status,Hearings exact part,Hearings apportioned part,Hearings note
      2024-06,2024-06-01,2024-06-30,460,exact,460,0,
      2024-07,2024-07-01,2024-07-31,921,estimate,620,301,Exact: 620 for 2024-W27 to 2024-W30. Apportioned by working days: 301 of the 501 for 2024-W31 (3 of 5 working days).

      """
  })
}

test "a snapshot is the level on the last working day, whatever Saturday's figure says"
    with scenarios {
  with_tool(() => {
    write_file("close.csv", "date,Close\n2024-06-28,100\n2024-08-30,190\n2024-08-31,999\n")
    result = run_command("close.csv --snapshot Close --working-days Close --to month --format csv")
    expect result.exit_code == 0
    expect result.stdout == """
      month,first day,last day,Close,Close status,Close note
      2024-06,2024-06-01,2024-06-30,100,exact,
      2024-07,2024-07-01,2024-07-31,146,estimate,Interpolated by working days between the readings on 2024-06-28 (100) and 2024-08-30 (190).
      2024-08,2024-08-01,2024-08-31,190,exact,

      """
  })
}

test "an average is weighted by working days, beside one that's weighted by days" with scenarios {
  with_tool(() => {
    write_file(
      "q.csv",
      """
        month,Price,Wait
        2024-04,10.00,10.00
        2024-05,20.00,20.00
        2024-06,60.00,60.00
        """,
    )
    result = run_command(
      "q.csv --average Price --average Wait --working-days Price --to quarter --format csv"
    )
    expect result.exit_code == 0
    expect result.stdout == """
      quarter,first day,last day,Price,Price status,Price note,Wait,Wait status,Wait note
      2024-Q2,2024-04-01,2024-06-30,28.92,exact,,29.89,exact,

      """
  })
}

test "weeks of working days meet a month that starts on a weekend" with scenarios {
  with_tool(() => {
    write_file(
      "court.csv",
      """
        week,Hearings
        2024-W23,23
        2024-W24,24
        2024-W25,25
        2024-W26,26
        2024-W27,27
        2024-W28,28
        2024-W29,29
        2024-W30,30
        2024-W31,31
        2024-W32,32
        2024-W33,33
        2024-W34,34
        2024-W35,35
        """,
    )
    write_file("fines.csv", "month,Fines\n2024-06,400\n2024-07,500\n2024-08,600\n")
    result = run_command(
      "court.csv fines.csv --total Hearings --total Fines --working-days Hearings --format csv"
    )
    expect result.exit_code == 0
    expect result.stdout == """
      period,first day,last day,Hearings,Hearings status,Hearings exact part,Hearings apportioned part,Hearings note,Fines,Fines status,Fines exact part,Fines apportioned part,Fines note
      2024-06-01..2024-06-30,2024-06-01,2024-06-30,98,exact,98,0,,400,exact,400,0,
      2024-07-01..2024-08-31,2024-07-01,2024-08-31,279,exact,279,0,,1100,exact,1100,0,

      """
  })
}

test "shared rows of working days take in the closed days that follow them" with scenarios {
  with_tool(() => {
    write_file("trades.csv", "day,Trades\n2024-06-06,5\n2024-06-07,6\n2024-06-08,0\n2024-06-10,7\n")
    result = run_command("trades.csv --total Trades --working-days Trades --format csv")
    expect result.exit_code == 0
    expect result.stdout == """
      period,first day,last day,Trades,Trades status,Trades exact part,Trades apportioned part,Trades note
      2024-06-06..2024-06-06,2024-06-06,2024-06-06,5,exact,5,0,
      2024-06-07..2024-06-09,2024-06-07,2024-06-09,6,exact,6,0,
      2024-06-10..2024-06-10,2024-06-10,2024-06-10,7,exact,7,0,

      """
  })
}

test "a Saturday's total is refused even if it's outside the chart's dates" with scenarios {
  with_tool(() => {
    write_file("trades.csv", "day,Trades\n2024-06-06,5\n2024-06-07,6\n2024-06-08,2\n2024-06-10,7\n")
    result =
      run_command("trades.csv --total Trades --working-days Trades --to day --until 2024-06-07")
    expect result == refused(
      1,
      `trades.csv, line 4: "Trades" has a total of 2, but the period has no working day`,
    )
  })
}

test "a closed day's figure sets no decimal places" with scenarios {
  with_tool(() => {
    write_file("fx.csv", "day,Rate\n2024-06-07,5\n2024-06-08,9.25\n")
    result = run_command("fx.csv --average Rate --working-days Rate --to day --format csv")
    expect result.exit_code == 0
    expect result.stdout == """
      day,first day,last day,Rate,Rate status,Rate note
      2024-06-07,2024-06-07,2024-06-07,5,exact,

      """
  })
}

test "two figures for a closed day are refused, though both would be left out" with scenarios {
  with_tool(() => {
    write_file("fx.csv", "day,Rate\n2024-06-07,5\n2024-06-08,6\n2024-06-08,7\n")
    result = run_command("fx.csv --average Rate --working-days Rate --to day")
    expect result == refused(1, `fx.csv: "Rate" has two figures for 2024-06-08`)
  })
}

test "--working-days has to name a declared column, once" with scenarios {
  with_tool(() => {
    command = "monthly.csv --average Rent --working-days"
    expect run_command("{command} Staff") == refused(
      1,
      `--working-days names "Staff", which isn't declared with --total, --average or --snapshot`,
    )
    expect run_command("{command} Rent --working-days Rent")
      == refused(1, `--working-days names "Rent" twice`)
  })
}
