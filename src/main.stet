// readiness FOLDER
//
// Reads a depot's CSV files, and prints how many households its stock can supply, or an
// order for packing some of them.
import cli
import io
import system
import time
import zone
import ./allocation
import ./depot { Depot }
import ./lots { Days }
import ./packing
import ./report
import ./sheet

// Reports how many households a depot can fully supply. FOLDER holds kit.csv and stock.csv, and may
// hold packs.csv and substitutes.csv.
data Options {
  folder: cli.File,
  date: time.Date?,            // report on this day, such as 2027-03-31, and not today
  min_days: Days = 30,         // count only stock with at least N days left before it expires
  months: report.Months = 12,  // project the count N months ahead
  target: report.Target?,      // list what to buy to supply N households
  pack: packing.Households?,   // print a packing order for N households, and not the report
} where pack is none or target is none, "--pack can't be used with --target"

Options is cli.Cli { folder as "FOLDER", date as "--date DATE" }

fn read_files(folder: Path) -> depot.Files {
  depot.Files {
    kit: io.read_text("{folder}/kit.csv"),
    stock: io.read_text("{folder}/stock.csv"),
    packs: read_if_present("{folder}/packs.csv"),
    substitutes: read_if_present("{folder}/substitutes.csv"),
  }
}

fn read_if_present(path: Path) -> Text {
  io.read_text(path) catch io.Error { reason: :missing, .. } { "" }
}

fn today() -> time.Date { zone.local(system.time_zone()).to_local(Clock.now()).date }

fn run(options: Options) -> Text {
  Options { folder, date, min_days, months, target, pack } = options
  day = date else today()
  stocked = Depot(read_files(folder.path()))
  households =
    pack else return report.write(stocked, report.Request { day, min_days, months, target })
  packing.prepare(stocked, packing.Request { day, min_days, households }).write(stocked, day)
}

fn stop(exit_code: u8, message: Str) -> u8 {
  io.report(exit_code, "readiness: {system.unquoted_line(message)}")
}

fn main() -> u8 {
  options = cli.read<Options>("readiness") catch e { return cli.report(e) }
  text = run(options) catch e {
    return match e {
      sheet.Mistake(mistake) => stop(1, "{mistake}")
      allocation.TooManyHouseholds(_) =>
        stop(1, "there are too many kits to count; check the units")
      report.PastTheCalendar(_) => stop(2, "--months goes past the year 9999")
      packing.TooFew(refusal) =>
        stop(2, "--pack is above the count, which is {packing.supply_text(refusal.count)}")
      io.Error(failure) => stop(2, "{failure}")
      zone.UnknownZone(_) => stop(2, "the time zone is unknown, so give the day with --date")
    }
  }

  printed = if options.pack is none { "report" } else { "order" }
  io.with_stdout(add => add(text)) catch e { return stop(3, "the {printed} is incomplete: {e}") }
  0
}
