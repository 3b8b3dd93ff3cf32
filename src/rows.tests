// The one way that tests write a depot down, whether they then load it or run the command on it.
import server/scenarios { run_command }
import ./depot { Depot, Files }
import ./fixtures { usual_day }
import ./main as command
import ./order
import ./order_page

pub const stock_header = "lot,item,quantity,unit,expires,reserved,damaged"
pub const packs_header = "item,pack,quantity,unit"
pub const substitutes_header = "item,quantity,unit,substitute,substitute_quantity,substitute_unit"

// A depot's files, without their headers.
pub data Rows {
  kit: List<Text>,
  stock: List<Text> = [],
  packs: List<Text> = [],
  substitutes: List<Text> = [],
  has_buy_in: Bool = false,  // whether the kit has that column
}

pub fn Rows.files(self) -> Files {
  Files {
    kit: csv_text("item,quantity,unit{if @has_buy_in { ",buy_in" } else { "" }}", @kit),
    stock: csv_text(stock_header, @stock),
    packs: csv_text(packs_header, @packs),
    substitutes: csv_text(substitutes_header, @substitutes),
  }
}

fn csv_text(header: Str, rows: [Text]) -> Text { "{header}\n{rows.join("\n")}\n" }

pub fn Rows.depot(self) -> Depot { Depot(@files()) }

pub fn Rows.printed_order(self, request: order.Request) -> Text {
  stocked = @depot()
  order_page.write(order.prepare(stocked, request), stocked, request.day)
}

// One lot of each item, with that many pieces.
pub fn counted_lots(held: [(Str, Int)]) -> List<Text> {
  held.map(((item, pieces)) => "A,{item},{pieces},each,never,,")
}

// Runs a test's commands on a simulated machine that has the depot in the folder d.
pub fn Rows.install(self, scene: fn()) {
  Files { kit, stock, packs, substitutes } = @files()
  files: List<(Str, [u8])> = [
    ("d/kit.csv", kit),
    ("d/stock.csv", stock),
    ("d/packs.csv", packs),
    ("d/substitutes.csv", substitutes),
  ]
  scenarios.run(command.main, autostart: false, files: files, scene)
}

// What the command prints for the depot in d. It has to succeed, with no warning.
pub fn output_of(options: Str) -> Text {
  ran = run_command("d --date {usual_day()} {options}")
  expect ran.exit_code == 0 and ran.stderr == ""
  ran.stdout
}
