// These tests run the real main on a simulated machine.
import server/scenarios { CommandResult, run_command, start_command, write_file }

const stock_header = "lot,item,quantity,unit,expires,reserved,damaged"

// Runs a test's commands on a machine that has a small depot in the folder d.
fn with_depot(scene: fn()) {
  kit = "item,quantity,unit\nRice,5,lb\nSoap,2,each\n"
  stock = "{stock_header}\nA,Rice,50,lb,2027-04-01,,\nB,Soap,30,each,,4,2\n"
  scenarios.run(main, autostart: false, files: [("d/kit.csv", kit), ("d/stock.csv", stock)], scene)
}

fn first_line(arguments: Str) -> Text { run_command(arguments).stdout.cut('\n').0 }

test "the day and the margin decide what counts" with scenarios {
  with_depot(() => {
    expect first_line("d --date 2027-03-02")
      == "On 2027-03-02 the depot can fully supply 10 households."
    expect first_line("d --date 2027-03-03")
      == "On 2027-03-03 the depot can fully supply 0 households."
    expect first_line("d --date 2027-03-03 --min-days 29")
      == "On 2027-03-03 the depot can fully supply 10 households."
    expect first_line("d").starts_with("On {time.date(Clock.now())} ")
  })
}

test "a target is met in whole packs" with scenarios {
  with_depot(() => {
    write_file("d/kit.csv", "item,quantity,unit,buy_in\nRice,5,lb,kg\nSoap,2,each,\n")
    expect run_command("d --date 2027-01-07 --target 20").stdout.contains("""
      Purchases to supply 20 households
        Buy   Amount  Unit
        Rice      23  kg
        Soap      16  each
      """)
    expect run_command("d --date 2027-01-07 --target 10").stdout
      .contains("Nothing has to be bought to supply 10 households.")
    expect run_command("d --target {Int.max_value()}").stdout.contains("18,446,744,073,709,551,590")
    expect run_command("d --target 0").exit_code == 2
  })
}

test "an empty depot is told what one kit takes" with scenarios {
  with_depot(() => {
    write_file("d/stock.csv", stock_header)
    output = run_command("d").stdout
    expect output.contains("supply 0 households.\nLimited by: Rice, Soap\n")
    expect output.contains("""
      Purchases to supply 1 household
        Buy   Amount  Unit
        Rice       5  lb
        Soap       2  each
      """)
  })
}

test "a mistake in a file exits with 1, and prints no count" with scenarios {
  with_depot(() => {
    write_file("d/packs.csv", "item,pack,quantity,unit\nRice,sack,0,kg\n")
    expect run_command("d") == CommandResult {
      exit_code: 1,
      stderr: "readiness: packs.csv, line 2: quantity must be more than 0\n",
    }
  })
}

test "absurd stock is refused" with scenarios {
  with_depot(() => {
    write_file("d/kit.csv", "item,quantity,unit\nSalt,0.000001,mg\n")
    write_file("d/stock.csv", "{stock_header}\nA,Salt,9000000000000,kg,,,\n")
    expect run_command("d") == CommandResult {
      exit_code: 1,
      stderr: "readiness: there are too many kits to count; check the units\n",
    }
  })
}

test "a wrong option or a file that can't be read exits with 2" with scenarios {
  with_depot(() => {
    expect run_command("x") == CommandResult {
      exit_code: 2,
      stderr: "readiness: \"x/kit.csv\": no such file or folder\n",
    }

    expect run_command("d --min-days -1").exit_code == 2
    expect run_command("d --date 2027-02-30").exit_code == 2
    expect run_command("d --months {each(99_999, Int.max_value())}")
      == CommandResult { exit_code: 2, stderr: "readiness: --months goes past the year 9999\n" }
    expect run_command("--help").stdout.contains("usage")

    write_file("d/substitutes.csv", [u8(0xff)])
    expect run_command("d").exit_code == 2
  })
}

test "a reader that goes away ends the tool with 141" with scenarios {
  with_depot(() => {
    process = start_command("d")
    process.close_output()
    expect process.wait_for_exit(1m) == 141
  })
}
