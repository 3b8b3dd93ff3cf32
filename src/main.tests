// The command's options, the files that it reads and its exit codes, on a simulated machine.
import file_details
import system { FakeDisk }
import server/scenarios { CommandResult, run_command, start_command, write_file }
import ./printed { ignored_title }
import ./rows { Rows, packs_header, stock_header, substitutes_header }

// Runs a test's commands on a machine that has a small depot in the folder d, with neither optional
// file.
fn with_depot(scene: fn()) {
  small = Rows {
    kit: ["Rice,5,lb", "Soap,2,each"],
    stock: ["A,Rice,50,lb,2027-04-01,,", "B,Soap,30,each,never,4,2"],
  }.files()

  scenarios.run(
    main,
    autostart: false,
    files: [("d/kit.csv", small.kit), ("d/stock.csv", small.stock)],
    scene,
  )
}

fn first_line(arguments: Str) -> Text { run_command(arguments).stdout.cut('\n').0 }

table Spelling | cell: Str | is_known: Bool {
  as_in_kit    | "Rice"    | true
  in_capitals  | "SOAP"    | true
  accented     | "Ríce"    | false
  spaced       | "So ap"   | false
  unrelated    | "Coats"   | false
}

type Entry = absent | file | link_to_file | link_to_nothing

fn put(entry: Entry, name: Str, text: Str) {
  if entry is :file { io.save("d/{name}", text) }
  if entry is :link_to_nothing { file_details.make_symlink("gone", "d/{name}") }
  if entry is :link_to_file {
    io.save("d/{text}", text)
    file_details.make_symlink_below(io.Folder.open_to_edit("d"), name, text)
  }
}

test "the day and the margin decide what counts" with scenarios {
  with_depot(() => {
    expect first_line("d --date 2027-03-02")
      == "On 2027-03-02 the depot can fully supply 10 households."
    expect first_line("d --date 2027-03-03")
      == "On 2027-03-03 the depot can fully supply 0 households."
    expect first_line("d --date 2027-03-03 --min-days 29")
      == "On 2027-03-03 the depot can fully supply 10 households."
    expect first_line("d").starts_with("On {time.date(Clock.now())} ")
  })
}

test "a target is met in whole packs" with scenarios {
  with_depot(() => {
    write_file("d/kit.csv", "item,quantity,unit,buy_in\nRice,5,lb,kg\nSoap,2,each,\n")
    expect run_command("d --date 2027-01-07 --target 20").stdout.contains("""
      Purchases to supply 20 households
        Buy   Amount  Unit
        Rice      23  kg
        Soap      16  each
      """)
    expect run_command("d --date 2027-01-07 --target 10").stdout
      .contains("Nothing has to be bought to supply 10 households.")
    expect run_command("d --target {Int.max_value()}").stdout.contains("18,446,744,073,709,551,590")
    expect run_command("d --target 0").exit_code == 2
  })
}

test "whatever is printed ends with just the stock that was ignored" (rows: [Spelling?; 4])
    with scenarios {
  set_time_limit(120s)
  with_depot(() => {
    var stock = "{stock_header}\nA,Rice,50,lb,never,,\nA,Soap,30,each,never,,\n"
    var ignored = List<Text>()
    for lot, row in rows {
      spelling = row else continue
      unit = if spelling is :as_in_kit { "lb" } else { "each" }
      stock.add("{lot},{spelling.cell},1,{unit},never,,\n")
      if not spelling.is_known { ignored.push_unique(spelling.cell) }
    }

    write_file("d/stock.csv", stock)
    printed =
      run_command("d {each("", "--target 99", "--pack 1", "--pack 2 --save new.csv")}").stdout
    expect printed.cut_text("\n\n{ignored_title}").1
      == if ignored.is_empty() { none } else { "{ignored.join(", ")}\n" }
  })
}

test "a mistake in a file exits with 1, and prints no count" with scenarios {
  with_depot(() => {
    write_file("d/packs.csv", "{packs_header}\nRice,sack,0,kg\n")
    expect run_command("d") == CommandResult {
      exit_code: 1,
      stderr: "readiness: packs.csv, line 2: quantity must be more than 0\n",
    }
  })
}

test "a lot that's listed twice is refused, though its capitals differ" with scenarios {
  with_depot(() => {
    write_file("d/stock.csv", "{stock_header}\nR1,Rice,50,lb,never,,\nr1,rice,50,lb,never,,\n")
    expect run_command("d --date 2027-01-08") == CommandResult {
      exit_code: 1,
      stderr: "readiness: stock.csv, line 3: lot r1 of rice is already on line 2\n",
    }
  })
}

test "a forgotten date is refused, though the item has no other lot" with scenarios {
  depot = Rows { kit: ["Milk,1,l"], stock: ["A,Milk,50,l,,,"] }

  depot.install(() => {
    expect run_command("d --date {each("2027-01-08", "2035-01-08")} --months 0") == CommandResult {
      exit_code: 1,
      stderr: "readiness: stock.csv, line 2: expires is blank, so give a date or write never\n",
    }
  })
}

test "absurd stock is refused" with scenarios {
  depot = Rows { kit: ["Salt,0.000001,mg"], stock: ["A,Salt,9000000000000,kg,never,,"] }

  depot.install(() => {
    expect run_command("d") == CommandResult {
      exit_code: 1,
      stderr: "readiness: there are too many kits to count; check the units\n",
    }
  })
}

test "an order is refused if a substitute's ratio makes too many kits to count" with scenarios {
  // The tubs would fill about 25,000,000,000,000,000,000 kits.
  depot = Rows {
    kit: ["Own,0.3,sack"],
    packs: ["Own,sack,0.000408,mg", "Loose,tub,61.1,mg"],
    substitutes: ["Own,0.2912,sack,Can,1,each", "Own,9.43,lb,Loose,0.000357,mg"],
    stock: [
      "A,Own,0.576,sack,2028-01,,", "B,Own,19,lb,never,,", "A,Loose,4148,tub,never,,",
      "A,Can,6,each,never,,",
    ],
  }

  depot.install(() => {
    expect run_command("d --pack 1") == CommandResult {
      exit_code: 1,
      stderr: "readiness: there are too many kits to count; check the units\n",
    }
  })
}

test "a wrong option or a file that can't be read exits with 2" with scenarios {
  with_depot(() => {
    expect run_command("x") == CommandResult {
      exit_code: 2,
      stderr: "readiness: \"x/kit.csv\": no such file or folder\n",
    }

    expect run_command("d --min-days -1").exit_code == 2
    expect run_command("d --date 2027-02-30").exit_code == 2
    expect run_command("d --months {each(99_999, Int.max_value())}")
      == CommandResult { exit_code: 2, stderr: "readiness: --months goes past the year 9999\n" }
    expect run_command("--help").stdout.contains("usage")

    write_file("d/substitutes.csv", [u8(0xff)])
    expect run_command("d").exit_code == 2
  })
}

test "a file whose name has other capitals is refused, and not left out" with scenarios {
  with_depot(() => {
    (name, right, text, options) = each(
      (
        "Substitutes.csv",
        "substitutes.csv",
        "{substitutes_header}\nRice,1,lb,Soap,1,each\n",
        "--months 0",
      ),
      ("PACKS.CSV", "packs.csv", "{packs_header}\nRice,quintal,100,lb\n", "--pack 1"),
    )
    write_file("d/{name}", text)
    expect run_command("d --date 2027-01-08 {options}") == CommandResult {
      exit_code: 2,
      stderr: "readiness: {name} has to be named {right}, in small letters\n",
    }

    write_file("d/{right}", text)
    expect run_command("d --date 2027-01-08 {options}").exit_code == 0
  })
}

test "a file is taken as empty only if the folder has nothing by that name, in any capitals" (
  right: Entry,
  other: Entry,
  capitals: [Bool; 15],
) with Fs, Disk, FileInfo, FileControl = FakeDisk.new() {
  name = each("packs.csv", "substitutes.csv")
  var spelled = ""
  for at in 0..name.size {
    letter = name[at..at + 1]
    spelled.add(if capitals[at] { letter.upper_ascii() } else { Text(letter) })
  }

  if spelled == name { return }
  io.make_folders("d")
  for needed in ["kit.csv", "stock.csv"] { put(:file, needed, "") }
  put(right, name, "right")
  put(other, spelled, "other")

  files = read_files("d") catch _ {
    expect right is :link_to_nothing or (right is :absent and other is not :absent)
    return
  }

  text = if name == "packs.csv" { files.packs } else { files.substitutes }
  expect text == if right is :absent and other is :absent { "" } else { "right" }
}

test "a reader that goes away ends the tool with 141" with scenarios {
  with_depot(() => {
    process = start_command("d")
    process.close_output()
    expect process.wait_for_exit(1m) == 141
  })
}
