// readiness FOLDER
//
// Reads a depot's CSV files, and prints how many households its stock can supply, or an
// order for packing some of them.
import cli
import io
import system
import time
import zone
import ./allocation
import ./depot { Depot }
import ./layout { supply_text }
import ./leftover
import ./lots { Days }
import ./order
import ./order_page
import ./report
import ./saved_stock
import ./sheet

// Reports how many households a depot can fully supply. FOLDER holds kit.csv and stock.csv, and may
// hold packs.csv and substitutes.csv.
data Options {
  folder: cli.File,
  date: time.Date?,            // report on this day, such as 2027-03-31, and not today
  min_days: Days = 30,         // count only stock with at least N days left before it expires
  months: report.Months = 12,  // project the count N months ahead
  target: report.Target?,      // list what to buy to supply N households
  pack: order.Households?,     // print a packing order for N households, and not the report
  prefer: Text?,               // with --pack, give this substitute to as many kits as can have it
  save: cli.File?,             // with --pack, write the stock afterwards to this new file
}
  where pack is none or target is none, "--pack can't be used with --target",
    prefer is none or pack is not none, "--prefer needs --pack",
    save is none or pack is not none, "--save needs --pack"

Options is cli.Cli {
  folder as "FOLDER", date as "--date DATE", prefer as "--prefer ITEM", save as "--save FILE"
}

fn read_files(folder: Path) -> depot.Files {
  depot.Files {
    kit: io.read_text("{folder}/kit.csv"),
    stock: io.read_text("{folder}/stock.csv"),
    packs: read_if_present(folder, "packs.csv"),
    substitutes: read_if_present(folder, "substitutes.csv"),
  }
}

// The folder has no file called `name`, but has something that was surely meant for it.
type NearMiss = link_to_nothing(name: Text) | other_capitals(name: Text, spelled: Text)

fn read_if_present(folder: Path, name: Str) -> Text {
  io.read_text("{folder}/{name}") catch io.Error { reason: :missing, .. } {
    alike = io.list_names(folder).filter(listed => listed.equals_no_case_ascii(name))
    if alike.has(name) { fail NearMiss.link_to_nothing(name) }
    if alike.first() is some(spelled) { fail NearMiss.other_capitals(name, spelled) }
    ""
  }
}

fn today() -> time.Date { zone.local(system.time_zone()).to_local(Clock.now()).date }

fn run(options: Options) -> Text {
  claim never uses files except [files.read, save_or_leave_nothing]
  claim if options.save is none { save_or_leave_nothing never called }

  // There's an order to print only once its stock is saved, and a run that's refused saves nothing.
  claim if succeeds and options.save is not none { save_or_leave_nothing returned _ }
  claim before save_or_leave_nothing(_, _) { order.prepare returned _ }

  Options { folder, date, min_days, months, target, pack, prefer, save } = options
  day = date else today()
  files = read_files(folder.path())
  stocked = Depot(files)
  households =
    pack else return report.write(stocked, report.Request { day, min_days, months, target })

  preferred = prefer.map(name => stocked.substitute_called(name))
  request = order.Request { day, min_days, households, preferred }
  packed = order.prepare(stocked, request)
  text = order_page.write(packed, stocked, day)
  if save is some(file) {
    save_stock(file.path(), saved_stock.after(packed, stocked, files, request))
  }

  text
}

type NotSaved = exists(io.Error) | unwritten(io.Error)

fn save_stock(path: Path, saved: saved_stock.Saved) {
  save_or_leave_nothing(path, saved.stock) catch e {
    fail if e.reason is :exists { NotSaved.exists(e) } else { NotSaved.unwritten(e) }
  }

  if saved.lower_count is some(count) {
    // The shelf supplies more, so only rounding can make a lower count certain.
    cause = if count.is_most {
      "an opened unit was rounded down"
    } else {
      "the substitutes are too tangled to count all that's left"
    }

    io.print_error("readiness: {cause}, so the saved stock supplies {supply_text(count)}")
  }
}

fn save_or_leave_nothing(path: Path, text: Str) {
  claim never uses files except [files.read, io.save_new, io.remove]

  // Looking first keeps an older file from being taken for this run's below.
  if io.exists(path) { fail io.error(path, :exists) }
  io.save_new(path, text) catch e {
    // The file already has its name if it was the folder's sync that failed.
    if e.reason is not :exists and io.exists(path) and io.read(path) == text.bytes {
      io.remove(path, durable: false)
    }

    fail e
  }
}

fn stop(exit_code: u8, message: Str) -> u8 {
  io.report(exit_code, "readiness: {system.unquoted_line(message)}")
}

fn main() -> u8 {
  options = cli.read<Options>("readiness") catch e { return cli.report(e) }
  text = run(options) catch e {
    return match e {
      sheet.Mistake(mistake) => stop(1, "{mistake}")
      allocation.TooManyHouseholds(_) =>
        stop(1, "there are too many kits to count; check the units")
      report.PastTheCalendar(_) => stop(2, "--months goes past the year 9999")
      depot.NotASubstitute(unknown) =>
        stop(2, "--prefer names \"{unknown.name}\", which isn't a substitute in substitutes.csv")
      order.TooFew(refusal) =>
        stop(2, "--pack is above the count, which is {supply_text(refusal.count)}")
      NotSaved(:exists(failure)) => stop(2, "--save never replaces a file: {failure}")
      NotSaved(:unwritten(failure)) => stop(3, "the stock wasn't saved: {failure}")
      leftover.TooLarge(opened) =>
        stop(3, "the stock wasn't saved: an opened unit of lot {opened.lot} is too large to write")
      NearMiss(:link_to_nothing(name)) => stop(2, "{name} is a link to nothing")
      NearMiss(:other_capitals(name, spelled)) =>
        stop(2, "{spelled} has to be named {name}, in small letters")
      io.Error(failure) => stop(2, "{failure}")
      zone.UnknownZone(_) => stop(2, "the time zone is unknown, so give the day with --date")
    }
  }

  printed = if options.pack is none { "report" } else { "order" }
  aside = if options.save is none { "" } else { ", though the stock was saved" }
  io.with_stdout(add => add(text)) catch e {
    return stop(3, "the {printed} is incomplete{aside}: {e}")
  }

  0
}
