// The command: it reads the options and files, and prints the table.
import cli
import io
import system
import time { Date }
import ./amounts { Places }
import ./calendars { Calendar }
import ./charts { Chart, declared_series, has_no_estimate, has_running_totals_for }
import ./csv_output
import ./declarations { find_series, is_declared }
import ./holidays { Holidays }
import ./input_errors { InputError }
import ./labels
import ./schedules { Schedule, Weekend, WorkingDays, is_joined_from }
import ./series { Declaration, Kind, Series }
import ./sheets { Sheet }
import ./spans { Span, have_no_gap }
import ./targets { Target, Window, is_asked_for, is_filled, is_unbroken }
import ./text_output

// Puts weekly, monthly and fiscal-year figures onto shared periods for a chart.
//
// Each FILE is a CSV. Its first column has periods, under a heading such as week, week ending,
// month, quarter, year or year starting July. Declare each other column that you want.
data Options {
  files: List<cli.File>,
  columns: List<ColumnOption>,
  running: List<Text>,           // a declared total to show a running total beside
  working_days: List<Text>,      // a declared column that runs only on working days
  weekend: List<Weekend>,        // the closed weekdays, or none (default: saturday,sunday)
  holidays: List<cli.File>,      // a CSV whose first column has the other closed days
  to: Target = :shared_periods,  // the rows, such as month or year-starting-july
  from: Date?,                   // leave out periods that start before this day, as in 2024-01-01
  until: Date?,                  // leave out periods that end after this day
  decimals: Places = 0,          // show at least N decimal places
  format: Format = :text,        // csv suits a charting program
}
  where files.size > 0, "name at least one FILE",
    columns.size > 0, "declare a column with --total, --average or --snapshot",
    working_days.size > 0 or (weekend.is_empty() and holidays.is_empty()),
    "--weekend and --holidays need --working-days"

type Format = text | csv

type ColumnOption =
  | total(Text)     // a column that adds up over time, such as sales
  | average(Text)   // a column of averages, such as a price
  | snapshot(Text)  // a column of levels at each period's end, such as a head count

Options is cli.Cli {
  files as "FILE",
  running as "--running COLUMN",
  working_days as "--working-days COLUMN",
  weekend as "--weekend DAYS",
  holidays as "--holidays FILE",
  to as "--to PERIODS",
  from as "--from DATE",
  until as "--until DATE",
  format as "--format"
}

ColumnOption is cli.Cli {
  total as "--total COLUMN", average as "--average COLUMN", snapshot as "--snapshot COLUMN"
}

fn ColumnOption.declaration(self, working_columns: [Text], working: Schedule) -> Declaration {
  (name, kind) = match self {
    :total(name) => (name, Kind.total)
    :average(name) => (name, Kind.average)
    :snapshot(name) => (name, Kind.snapshot)
  }

  Declaration { name, kind, schedule: if working_columns.has(name) { working } else { :every_day } }
}

// Each of an option's names has to be allowed, and to come only once. `needed` says how an allowed
// column is declared.
fn check_names(option: Str, names: [Text], needed: Str, is_allowed: fn(Str) -> Bool) {
  claim succeeds == every at, name in names { is_allowed(name) and not names[..at].has(name) }

  for at, name in names {
    if not is_allowed(name) {
      fail InputError { message: "{option} names \"{name}\", which isn't declared with {needed}" }
    }

    if names[..at].has(name) {
      fail InputError { message: "{option} names \"{name}\" twice" }
    }
  }
}

fn check_running_columns(names: [Text], declarations: [Declaration], target: Target) {
  claim succeeds
    == ((names.is_empty() or is_unbroken(target)) and every at, name in names {
      declarations.any(declared => declared.name == name and declared.kind is :total)
        and not names[..at].has(name)
    })

  check_names("--running", names, "--total", name => {
    declarations.any(declared => declared.name == name and declared.kind is :total)
  })

  if not names.is_empty() and target.first_gap() is some(gap) {
    fail InputError {
      message: "--running needs rows with no day between them, but --to leaves out {labels.write(:ranges, gap)}",
    }
  }
}

// The series is the column with the option's heading, and is of the option's kind.
spec fn is_named_by(series: Series, option: ColumnOption, files: [Sheet]) -> Bool {
  schedule = series.schedule
  match option {
    :total(name) => is_declared(series, files, Declaration { name, kind: :total, schedule })
    :average(name) => is_declared(series, files, Declaration { name, kind: :average, schedule })
    :snapshot(name) => is_declared(series, files, Declaration { name, kind: :snapshot, schedule })
  }
}

spec fn has_right_schedule(series: Series, options: Options, holidays: [Holidays]) -> Bool {
  match series.schedule {
    :every_day => not options.working_days.has(series.name)
    :working(days) => options.working_days.has(series.name)
      and is_joined_from(days.weekend, options.weekend)
      and days.holidays == holidays
  }
}

spec fn has_right_rows(chart: Chart, options: Options) -> Bool {
  all_series = declared_series(chart.columns)
  window = Window { from: options.from, until: options.until }
  (every period in chart.periods { is_asked_for(period, options.to, window, all_series) })
    and every period: Span {
      if is_asked_for(period, options.to, window, all_series) and is_filled(period, all_series) {
        chart.periods.has(period)
      }
    }
}

fn read_series(options: Options, files: [Sheet], holidays: [Holidays]) -> List<Series> {
  // There's a series for each declaration, in the same order.
  claim if succeeds {
    result.size == options.columns.size and every at, series in result {
      is_named_by(series, options.columns[at], files)
        and has_right_schedule(series, options, holidays)
        and series.places >= options.decimals
    }
  }

  claim if succeeds { can_run(result, options) }

  weekend = Weekend.join(options.weekend)
  working = Schedule.working(Frozen.of(WorkingDays(weekend, holidays)))
  declarations = options.columns.map(column => column.declaration(options.working_days, working))
  all_series = find_series(files, declarations, options.decimals)
  check_names("--working-days", options.working_days, "--total, --average or --snapshot", name => {
    declarations.any(declared => declared.name == name)
  })

  check_running_columns(options.running, declarations, options.to)
  all_series
}

spec fn can_run(all_series: [Series], options: Options) -> Bool {
  every series in all_series {
    if options.running.has(series.name) { series.kind is :total and is_unbroken(options.to) }
  }
}

fn make_chart(options: Options, all_series: [Series]) -> Chart {
  proved require can_run(all_series, options)

  // There's a column for each series, in the same order, and the running totals that were named.
  claim if succeeds {
    declared_series(result.columns) == all_series
      and has_running_totals_for(result.columns, options.running)
  }

  // Each row is one that the editor asked for, and none that has a value is left out.
  claim if succeeds { has_right_rows(result, options) }
  claim if succeeds and options.to is not :listed(_) { have_no_gap(result.periods) }

  // The rows are labeled by the calendar that she chose, or else by their dates.
  claim if succeeds {
    result.calendar == if options.to is :regular(calendar) { calendar } else { Calendar.ranges }
  }

  // With no --to, nothing is estimated.
  claim if succeeds and options.to is :shared_periods { has_no_estimate(result) }

  periods = options.to.periods(Window { from: options.from, until: options.until }, all_series)
  chart = Chart(options.to.calendar(), periods, all_series, options.running)
  proof charts.shared_rows_have_no_estimate(chart)
  chart
}

fn read_options() -> Options {
  claim if succeeds { schedules.can_join(result.weekend) }

  options = cli.read<Options>("recast")

  // This isn't in the `where` of Options, since a message there can't share Weekend's words.
  if not schedules.can_join(options.weekend) {
    fail cli.invalid("recast", "--weekend {system.unquoted_line(schedules.weekend_rule)}")
  }

  options
}

fn run(options: Options) -> Text {
  // The chart is of the very series that were read.
  claim before make_chart(_, charted) { read_series returned charted }

  files = options.files.map(file => Sheet.parse(file.text(), io.read_text(file.path())))
  holidays = options.holidays.map(file => Holidays.parse(file.text(), io.read_text(file.path())))
  all_series = read_series(options, files, holidays)
  chart = make_chart(options, all_series)
  match options.format {
    :text => text_output.write(chart)
    :csv => csv_output.write(chart)
  }
}

fn main() -> u8 {
  options = read_options() catch e { return cli.report(e) }
  output = run(options) catch e {
    return match e {
      InputError(mistake) => io.report(1, "recast: {system.unquoted_line(mistake.message)}")
      io.Error(reason) => io.report(2, "recast: {reason}")
    }
  }

  io.with_stdout(add => add(output)) catch e {
    return io.report(3, "recast: the output is incomplete: {e}")
  }

  0
}
