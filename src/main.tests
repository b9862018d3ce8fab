// These tests run the real main on a simulated machine.
import server/scenarios { CommandResult, run_command, start_command, write_file }

const weekly = """
  week,Visits,Comment
  2024-W01,700,
  2024-W02,1400,snow
  2024-W03,700,
  2024-W04,700,
  2024-W05,1000,
  2024-W06,700,
  """

const monthly = """
  month,Rent,Staff
  2024-01,10.00,50
  2024-02,20.00,60
  2024-03,10.00,55
  """

const fiscal = """
  year starting July,Budget
  2023/24,"3,660"
  """

fn with_tool(scene: fn()) {
  scenarios.run(
    main,
    autostart: false,
    files: [("weekly.csv", weekly), ("monthly.csv", monthly), ("fiscal.csv", fiscal)],
    scene,
  )
}

fn refused(exit_code: u8, message: Str) -> CommandResult {
  CommandResult { exit_code, stderr: "recast: {message}\n" }
}

test "each kind is recast in its own way, in the order that it was declared" with scenarios {
  with_tool(() => {
    expect run_command(
      "fiscal.csv monthly.csv --snapshot Staff --total Budget --average Rent --to quarter"
    ).stdout == """
      quarter  Staff  Budget   Rent
      2023-Q3    n/a    ~920    n/a
      2023-Q4    n/a    ~920    n/a
      2024-Q1     55    ~910  13.19
      2024-Q2    n/a    ~910    n/a

      """
  })
}

test "a period that no series covers is left off the end" with scenarios {
  with_tool(() => {
    expect run_command("weekly.csv --total Visits --to month --decimals 1").stdout == """
      month      Visits
      2024-01  ~3,928.6

      """
    expect run_command("weekly.csv --total Visits --to year")
      == refused(1, "no series covers a whole year")
  })
}

test "each declaration has to match just one column, and each file has to be used" with scenarios {
  with_tool(() => {
    expect run_command("monthly.csv --total rent --to year")
      == refused(1, `no column is headed "rent". The files have "Rent", "Staff"`)
    expect run_command("monthly.csv --total Staff --snapshot Staff --to year")
      == refused(1, `"Staff" is declared twice`)
    expect run_command("monthly.csv fiscal.csv --total Budget --to year")
      == refused(1, "no column of monthly.csv is declared with --total, --average or --snapshot")
    write_file("other.csv", "year,Rent\n2024,1")
    expect run_command("monthly.csv other.csv --average Rent --to year") == refused(
      1,
      `more than one column is headed "Rent" (in monthly.csv, other.csv), so rename one`,
    )
  })
}

test "a wrong command line or an unreadable file exits with 2" with scenarios {
  with_tool(() => {
    expect run_command("x.csv --total A --to year") == refused(2, `"x.csv": no such file or folder`)
    expect run_command("monthly.csv --to year").exit_code == 2
    expect run_command("--total A --to year").exit_code == 2
  })
}

test "a reader that goes away ends the tool with 141" with scenarios {
  with_tool(() => {
    process = start_command("weekly.csv --total Visits --to day")
    process.close_output()
    expect process.wait_for_exit(1m) == 141
  })
}
