// How files are read: their columns, their periods and their quotes.
import server/scenarios { CommandResult, run_command, write_file }
import ../main { refused, rows_of, with_tool }

fn refused_for_quote(file: Str, line: Int, label: Str) -> CommandResult {
  refused(
    1,
    "{file}, line {line}: a quote opens a cell that would hide the row for {label}, so remove the quote if it's a ditto mark",
  )
}

test "each declaration has to match just one column, and each file has to be used" with scenarios {
  with_tool(() => {
    expect run_command("monthly.csv --total rent --to year")
      == refused(1, `no column is headed "rent". The files have "Rent", "Staff"`)
    expect run_command("monthly.csv --total Staff --snapshot Staff --to year")
      == refused(1, `"Staff" is declared twice`)
    expect run_command("monthly.csv fiscal.csv --total Budget --to year")
      == refused(1, "no column of monthly.csv is declared with --total, --average or --snapshot")
    write_file("other.csv", "year,Rent\n2024,1")
    expect run_command("monthly.csv other.csv --average Rent --to year") == refused(
      1,
      `more than one column is headed "Rent" (in monthly.csv, other.csv), so rename one`,
    )
  })
}

test "a fiscal year is refused until its heading says when it runs" with scenarios {
  with_tool(() => {
    write_file("budget.csv", "Year,Budget\nFY2023,100\nFY2024,200")
    expect run_command("budget.csv --total Budget --to year") == refused(
      1,
      `budget.csv, line 2: "FY2023" isn't clearly a year: write it like 2024, or for a fiscal year, head the column like "year ending June"`,
    )
    write_file("budget.csv", "Year ending June,Budget\nFY2023,100\nFY2024,200")
    expect rows_of("budget.csv --total Budget --to year") == ["2023 ~151 [1]"]
  })
}

test "FY2024 is the year that ends in 2024, and 2024/25 is the next" with scenarios {
  with_tool(() => {
    write_file("tax.csv", "year ending March,Tax\nFY2024,100\n2024/25,110\n")
    expect run_command("tax.csv --total Tax --to year-starting-april --format csv").stdout == """
      year starting April,first day,last day,Tax,Tax status,Tax exact part,Tax apportioned part,Tax note
      2023/24,2023-04-01,2024-03-31,100,exact,100,0,
      2024/25,2024-04-01,2025-03-31,110,exact,110,0,

      """
  })
}

test "two ditto marks can't hide a row of figures, whatever the chart's dates" with scenarios {
  with_tool(() => {
    write_file("hires.csv", "month,Source,A\n2024-01,HR,10\n2024-02,\",11\n2024-03,\",50\n")
    options = each("", "--until 2024-01-31", "--from 2024-04-01", "--total Source")
    expect run_command("hires.csv --total A --to month {options}")
      == refused_for_quote("hires.csv", 3, "2024-03")
  })
}

test "two ditto marks can't hide a holiday" with scenarios {
  with_tool(() => {
    write_file("court.csv", "week,Hearings\n2023-W52,120\n")
    write_file("shut.csv", "date,name\n2023-12-22,Christmas\n2023-12-25,\"\n2023-12-26,\"\n")
    expect run_command(
      "court.csv --total Hearings --working-days Hearings --holidays shut.csv --to day"
    ) == refused_for_quote("shut.csv", 3, "2023-12-26")
  })
}

test "a cell of several lines is fine if none looks like a row, and so is a quoted ditto mark"
    with scenarios {
  with_tool(() => {
    write_file(
      "hires.csv",
      "month,Source,A\n2024-01,\"HR, revised in\n2024-05 and again\nlater, by hand\",10\n2024-02,\"\"\"\",11\n2024-03,\"\"\"\",50\n",
    )
    result = run_command("hires.csv --total A --to quarter --format csv")
    expect result.exit_code == 0
    expect result.stdout == """
      quarter,first day,last day,A,A status,A exact part,A apportioned part,A note
      2024-Q1,2024-01-01,2024-03-31,71,exact,71,0,

      """
  })
}

test "a quoted heading of several lines is accepted, even if one looks like a row" with scenarios {
  with_tool(() => {
    write_file("hires.csv", "month,A,\"Source, revised\n2024-05, by hand\"\n2024-01,10,HR\n")
    result = run_command("hires.csv --total A --to month --format csv")
    expect result.exit_code == 0
    expect result.stdout == """
      month,first day,last day,A,A status,A exact part,A apportioned part,A note
      2024-01,2024-01-01,2024-01-31,10,exact,10,0,

      """
  })
}

// Changes one byte of a valid file, or cuts the file there.
test "a damaged file gives a table or a message, and never a crash" (position: u16, new_byte: u8?)
    with scenarios {
  var input = copy "week ending,A\n2024-01-27,\"1,200.5\"\n2024-02-03,-7\n2024-02-10,n/a\n".bytes
  index = Int(position) % input.size
  if new_byte is some(byte) { input[index] = byte } else { input.truncate(index) }
  with_tool(() => {
    write_file("damaged.csv", input)
    result = run_command("damaged.csv --total A --to week --from 2024-01-01 --until 2024-12-31")
    expect (result.exit_code == 2) == (input.utf8() is none)
    expect if result.exit_code == 0 {
      result.stderr == ""
    } else {
      result.exit_code <= 2 and result.stdout == ""
    }
  })
}
