// deedcheck [FILE...]
//
// Exits with 0 if every parcel passes, with 1 if any fails, with 2 if the command line or the input
// can't be read, and with 3 if the report can't be written.
import cli
import io
import ./outline { Ratio }
import ./parse { Deeds }
import ./report { Report }
import ./survey { Limits, Survey }

type ThreePlaces = Decimal(3)
type Feet = ThreePlaces where 0 <= it < 100_000_000
type Percent = ThreePlaces where 0 <= it <= 100

const units_per_percent = 1000.0

// Checks that the parcels in deed files close. Reads standard input if no file is named.
data Options {
  files: List<cli.File>,
  tolerance: Feet = 0.05,      // how far an outline may end from its beginning
  ratio: Ratio?,               // judge closing by 1 in N, and only curves and corners by FEET
  area_margin: Percent = 0.1,  // how far an area may be from the stated one
  top: Size = 3,               // how many corrections to show for each parcel
}

Options is cli.Cli {
  files as "FILE",
  tolerance as "-t --tolerance FEET",
  ratio as "--ratio N",
  area_margin as "--area-margin PERCENT"
}

fn Options.limits(self) -> Limits {
  Limits {
    tolerance: @tolerance.units,
    ratio: @ratio,
    area_margin_percent: F64(@area_margin.units) / units_per_percent,
  }
}

fn read_deeds(files: [cli.File]) -> Deeds {
  var deeds = Deeds()
  if files.is_empty() { deeds.read_file(0, io.read_stdin()) }
  for index, file in files { deeds.read_file(index, io.reader(file.path()).read_all()) }
  deeds
}

fn main() -> u8 {
  // What's checked is all that was read, with the tolerance and the ratio that were asked for.
  claim before Survey.new(parcels, limits) {
    (any read_deeds(_) returned deeds { deeds.problems.is_empty() and parcels == deeds.parcels })
      and any cli.read<Options>(_, _, _, _, _) returned options {
        limits.tolerance == options.tolerance.units and limits.ratio == options.ratio
      }
  }

  // Apart from a request such as --help, 0 and 1 are only given as the verdict on a survey.
  claim if result <= 1 { cli.report called or Survey.new returned _ }
  claim every Survey.new(_, _) returned checked {
    result == if io.with_stdout failed _ { 3 } else if checked.failure_count() == 0 { 0 } else { 1 }
  }

  claim if result == 0 {
    every Survey.new(_, _) returned checked {
      every index in 0..checked.parcels.size { checked.passes(index) }
    }
  }

  options = cli.read<Options>("deedcheck") catch e { return cli.report(e) }
  deeds = read_deeds(options.files) catch e { return io.report(2, "deedcheck: {e}") }
  var report = Report(
    if options.files.is_empty() { ["<stdin>"] } else { options.files.map(file => "{file.text()}") }
  )

  if not deeds.problems.is_empty() {
    for problem in deeds.problems { report.add_unreadable_line(problem) }
    io.print_error(report.text.trim_end())
    return 2
  }

  if deeds.parcels.is_empty() { return io.report(2, "deedcheck: the input has no parcels") }

  report.add_survey(Survey(deeds.parcels, options.limits()), options.top)
  io.with_stdout(add => add(report.text)) catch e {
    return io.report(3, "deedcheck: the report is incomplete: {e}")
  }

  if report.failures == 0 { 0 } else { 1 }
}
