// The command: it reads the options and files, and prints the table.
import cli
import io
import system
import time { Date }
import ./amounts { Places }
import ./charts { Chart }
import ./csv_output
import ./sheets { Declaration, InputError, Sheet }
import ./targets { Target, Window }
import ./text_output

// Puts weekly, monthly and fiscal-year figures onto shared periods for a chart.
//
// Each FILE is a CSV. Its first column has periods, under a heading such as week, week ending,
// month, quarter, year or year starting July. Declare each other column that you want.
data Options {
  files: List<cli.File>,
  columns: List<ColumnOption>,
  to: Target = :shared_periods,  // the rows, such as month or year-starting-july
  from: Date?,                   // leave out periods that start before this day, as in 2024-01-01
  until: Date?,                  // leave out periods that end after this day
  decimals: Places = 0,          // show at least N decimal places
  format: Format = :text,        // csv suits a charting program
}
  where files.size > 0, "name at least one FILE",
    columns.size > 0, "declare a column with --total, --average or --snapshot"

type Format = text | csv

type ColumnOption =
  | total(Text)     // a column that adds up over time, such as sales
  | average(Text)   // a column of averages, such as a price
  | snapshot(Text)  // a column of levels at each period's end, such as a head count

Options is cli.Cli {
  files as "FILE",
  to as "--to PERIODS",
  from as "--from DATE",
  until as "--until DATE",
  format as "--format"
}

ColumnOption is cli.Cli {
  total as "--total COLUMN", average as "--average COLUMN", snapshot as "--snapshot COLUMN"
}

fn ColumnOption.declaration(self) -> Declaration {
  match self {
    :total(name) => Declaration { name, kind: :total }
    :average(name) => Declaration { name, kind: :average }
    :snapshot(name) => Declaration { name, kind: :snapshot }
  }
}

fn run(options: Options) -> Text {
  files = options.files.map(file => Sheet.parse(file.text(), io.read_text(file.path())))
  declarations = options.columns.map(column => column.declaration())
  all_series = sheets.find_series(files, declarations, options.decimals)
  periods = options.to.periods(Window { from: options.from, until: options.until }, all_series)
  chart = Chart(options.to.calendar(), periods, all_series)
  match options.format {
    :text => text_output.write(chart)
    :csv => csv_output.write(chart)
  }
}

fn main() -> u8 {
  options = cli.read<Options>("recast") catch e { return cli.report(e) }
  output = run(options) catch e {
    return match e {
      InputError(mistake) => io.report(1, "recast: {system.unquoted_line(mistake.message)}")
      io.Error(reason) => io.report(2, "recast: {reason}")
    }
  }

  io.with_stdout(add => add(output)) catch e {
    return io.report(3, "recast: the output is incomplete: {e}")
  }

  0
}
