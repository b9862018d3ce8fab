// Which days --weekend and --holidays close.
import server/scenarios { run_command, write_file }
import ../main { refused, rows_of, with_tool }

const rates = "day,Rate\n2023-12-25,50\n2023-12-26,10\n2023-12-27,10\n2023-12-28,10\n2023-12-29,10\n2024-01-01,70\n2024-01-02,20\n2024-01-03,20\n2024-01-04,20\n2024-01-05,20\n"

const weekly_rates = "rates.csv --average Rate --working-days Rate --to week"

test "the weekend can be other days, and holidays can overlap" with scenarios {
  with_tool(() => {
    write_file("permits.csv", "week starting,Permits\n2024-06-02,100\n2024-06-09,60\n")
    write_file("shut.csv", "period\n2024-06-04..2024-06-05\n2024-06-05..2024-06-05\n")
    result = run_command(
      "permits.csv --total Permits --working-days Permits --weekend Friday,saturday --holidays shut.csv --to day --until 2024-06-09 --format csv"
    )
    expect result.exit_code == 0
    expect result.stdout == """
      day,first day,last day,Permits,Permits status,Permits exact part,Permits apportioned part,Permits note
      2024-06-02,2024-06-02,2024-06-02,33,estimate,0,33,Apportioned by working days from the week starting 2024-06-02 (100 over 3 working days).
      2024-06-03,2024-06-03,2024-06-03,34,estimate,0,34,Apportioned by working days from the week starting 2024-06-02 (100 over 3 working days).
      2024-06-04,2024-06-04,2024-06-04,,missing,,,"No value, since the period has no working days."
      2024-06-05,2024-06-05,2024-06-05,,missing,,,"No value, since the period has no working days."
      2024-06-06,2024-06-06,2024-06-06,33,estimate,0,33,Apportioned by working days from the week starting 2024-06-02 (100 over 3 working days).
      2024-06-07,2024-06-07,2024-06-07,,missing,,,"No value, since the period has no working days."
      2024-06-08,2024-06-08,2024-06-08,,missing,,,"No value, since the period has no working days."
      2024-06-09,2024-06-09,2024-06-09,12,estimate,0,12,Apportioned by working days from the week starting 2024-06-09 (60 over 5 working days).

      """
  })
}

test "a second --weekend adds to the first" with scenarios {
  with_tool(() => {
    write_file("permits.csv", "week starting,Permits\n2024-06-02,100\n")
    result = run_command(
      "permits.csv --total Permits --working-days Permits --weekend friday --weekend Saturday --to 2024-06-02..2024-06-06 --format csv"
    )
    expect result.exit_code == 0
    expect result.stdout == """
      period,first day,last day,Permits,Permits status,Permits exact part,Permits apportioned part,Permits note
      2024-06-02..2024-06-06,2024-06-02,2024-06-06,100,exact,100,0,

      """
  })
}

test "a wrong weekend exits with 2, and so does either option without --working-days"
    with scenarios {
  with_tool(() => {
    write_file("shut.csv", "date\n2024-01-01\n")
    command = "monthly.csv --average Rent"
    expect run_command("{command} --working-days Rent --weekend sat").exit_code == 2
    result = run_command("{command} {each("--weekend saturday,sunday", "--holidays shut.csv")}")
    expect result.exit_code == 2 and result.stderr.contains("need --working-days")
  })
}

test "several --weekend options can't close all seven days, or include none" with scenarios {
  with_tool(() => {
    (first, second) = each(
      ("monday,tuesday,wednesday,thursday", "friday,saturday,sunday"),
      ("none", "friday"),
      ("friday", "none"),
      ("none", "none"),
    )
    command = "monthly.csv --average Rent --working-days Rent --weekend {first}"
    result = run_command("{command} --weekend {second}")
    expect result.exit_code == 2 and result.stdout == ""
    expect result == run_command("{command},{second}")
  })
}

test "a holiday needs no figure, but a working day does" with scenarios {
  with_tool(() => {
    write_file(
      "fx.csv",
      """
        date,Rate
        2024-03-25,1.260
        2024-03-26,1.262
        2024-03-27,1.264
        2024-03-28,1.272
        2024-03-30,1.272
        2024-04-02,1.250
        2024-04-04,1.252
        2024-04-05,1.254
        2024-04-08,1.240
        2024-04-09,1.241
        2024-04-10,1.242
        2024-04-11,1.243
        2024-04-12,1.254
        """,
    )
    write_file("easter.csv", "date,name\n2024-03-29,Good Friday\n2024-04-01,Easter Monday\n")
    result = run_command(
      "fx.csv --average Rate --working-days Rate --holidays easter.csv --to week --format csv"
    )
    expect result.exit_code == 0
    expect result.stdout == """
      week,first day,last day,Rate,Rate status,Rate note
      2024-W13,2024-03-25,2024-03-31,1.265,exact,
      2024-W14,2024-04-01,2024-04-07,,missing,"No value, since the source covers only 3 of the 4 working days."
      2024-W15,2024-04-08,2024-04-14,1.244,exact,

      """
  })
}

test "a day in any holidays file is closed, and the summary names them in order" with scenarios {
  with_tool(() => {
    write_file("rates.csv", rates)
    write_file("h2023.csv", "date\n2023-12-25\n")
    write_file("h2024.csv", "period,name\n2024-01-01..2024-01-01,New Year\n")
    result = run_command("{weekly_rates} --holidays h2023.csv --holidays h2024.csv")
    expect result.exit_code == 0
    expect result.stdout == """
      week      Rate
      2023-W52    10
      2024-W01    20

      No value is an estimate.

      Rate: averages by day, from rates.csv. By working days. Weekend: Saturday,
      Sunday. Holidays: h2023.csv, h2024.csv. Left out: 2 figures with no working day.
      Estimated: 0 of 2 values.

      """
    expect rows_of("{weekly_rates} --holidays h2024.csv --holidays h2023.csv --holidays h2024.csv")
      == ["2023-W52 10", "2024-W01 20"]
  })
}

test "a mistake in the holidays exits with 1, and an unreadable file with 2" with scenarios {
  with_tool(() => {
    command = "monthly.csv --average Rent --working-days Rent --holidays shut.csv"
    expect run_command(command) == refused(2, `"shut.csv": no such file or folder`)
    write_file("shut.csv", "date\n2024-01-01\n2024-02-30\n")
    expect run_command(command)
      == refused(1, `shut.csv, line 3: "2024-02-30" isn't clearly a day: write it like 2024-03-01`)
    write_file("shut.csv", "2024-01-01\n")
    expect run_command(command).stderr.starts_with("recast: shut.csv, line 1: the first heading")
  })
}

test "every holidays file is read and checked, wherever it comes" with scenarios {
  with_tool(() => {
    write_file("rates.csv", rates)
    write_file("h2024.csv", "period,name\n2024-01-01..2024-01-01,New Year\n")
    both =
      each("--holidays h2023.csv --holidays h2024.csv", "--holidays h2024.csv --holidays h2023.csv")
    expect run_command("{weekly_rates} {both}") == refused(2, `"h2023.csv": no such file or folder`)
    write_file("h2023.csv", "date\n2023-12-32\n")
    expect run_command("{weekly_rates} {both}")
      == refused(1, `h2023.csv, line 2: "2023-12-32" isn't clearly a day: write it like 2024-03-01`)
  })
}

test "a summary names the closed days, and counts the figures that were left out" with scenarios {
  with_tool(() => {
    write_file("fx.csv", "date,Rate\n2024-03-28,4\n2024-03-29,4\n2024-03-30,4\n")
    write_file("easter.csv", "date\n2024-03-29\n")
    command = "fx.csv --average Rate --working-days Rate"
    expect run_command("{command} --holidays easter.csv").stdout.ends_with("""
      Rate: averages by day, from fx.csv. By working days. Weekend: Saturday, Sunday.
      Holidays: easter.csv. Left out: 2 figures with no working day. Estimated: 0 of 1
      value.

      """)
    expect run_command("{command} --weekend none").stdout.ends_with("""
      Rate: averages by day, from fx.csv. By working days. Weekend: none. Estimated: 0
      of 3 values.

      """)
  })
}
