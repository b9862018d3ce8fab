// Tests of the command line and the exit codes. They run the real main on a simulated machine, as
// do those in end_to_end/, which has a file for each other subject and shares the helpers here.
import server/scenarios { CommandResult, run_command, start_command, write_file }

const weekly = """
  week,Visits,Comment
  2024-W01,700,
  2024-W02,1400,snow
  2024-W03,700,
  2024-W04,700,
  2024-W05,1000,
  2024-W06,700,
  """

const monthly = """
  month,Rent,Staff
  2024-01,10.00,50
  2024-02,20.00,60
  2024-03,10.00,55
  """

const fiscal = """
  year starting July,Budget
  2023/24,"3,660"
  """

// Starts a machine that has the three files above.
pub fn with_tool(scene: fn()) {
  scenarios.run(
    main,
    autostart: false,
    files: [("weekly.csv", weekly), ("monthly.csv", monthly), ("fiscal.csv", fiscal)],
    scene,
  )
}

pub fn refused(exit_code: u8, message: Str) -> CommandResult {
  CommandResult { exit_code, stderr: "recast: {message}\n" }
}

// Returns the rows under the table's headings, with one space between cells.
pub fn rows_of(arguments: Str) -> List<Text> {
  output = run_command(arguments).stdout
  output.cut_text("\n\n").0.lines()[1..].map(line => line.words().list().join(" "))
}

test "the last --to, --from, --until, --decimals and --format count" with scenarios {
  with_tool(() => {
    first = "--to year --from 2024-03-01 --until 2024-01-31 --decimals 5 --format csv"
    last = "--to month --from 2024-02-01 --until 2024-02-29 --decimals 1 --format text"
    expect rows_of("monthly.csv --snapshot Staff {first} {last}") == ["2024-02 60.0"]
  })
}

test "a wrong command line or an unreadable file exits with 2" with scenarios {
  with_tool(() => {
    expect run_command("x.csv --total A --to year") == refused(2, `"x.csv": no such file or folder`)
    expect run_command("monthly.csv --to year").exit_code == 2
    expect run_command("monthly.csv --average Rent --to {each("fortnight", "period")}").exit_code
      == 2
    expect run_command("--total A --to year").exit_code == 2
  })
}

test "a reader that goes away ends the tool with 141" with scenarios {
  with_tool(() => {
    process = start_command("weekly.csv --total Visits --to day")
    process.close_output()
    expect process.wait_for_exit(1m) == 141
  })
}
