// What a file from --save supplies, and then what becomes of a save that's refused or fails.
import server/scenarios { main_host, read_file, run_command, write_file }
import ./depots { beans, order_request, sealed }
import ./rows { Rows, output_of }

fn bagged_rice() -> Rows {
  sealed(
    "Rice",
    "25,kg",
    ["12,oz", "400,g", "500,g", "1,lb", "2,kg", "2.27,kg", "900,g", "1,kg", "5,lb", "2,lb"],
    [6714, 1338, 6530, 7794, 2040, 69, 4066, 2983, 1136, 910],
  )
}

test "the saved stock supplies the rest, starting with the opened case" with scenarios {
  depot = Rows {
    kit: ["Rice,10,lb", "Tuna,5,can"],
    stock: [],
    packs: ["Rice,quintal,100,lb", "Tuna,case,48,can", "Tuna,can,1,each"],
  }

  depot.install(() => {
    before = """
      lot,item,quantity,unit,expires,reserved,damaged,bay
      R0,Rice,15,lb,2027-06-30,,,1
      R1,Rice,2,quintal,2027-11-30,,,1
      T1,Tuna,3,case,2028-06-30,1,,2
      W1,Winter coats,12,box,,,,3

      """
    write_file("d/stock.csv", before)
    write_file("after/kit.csv", depot.files().kit)
    write_file("after/packs.csv", depot.files().packs)
    expect output_of("--pack 4 --save after/stock.csv") == """
      Packing order for 4 households on 2027-01-08

      Pull from stock
        Item  Lot  Expires     Take
        Rice  R0   2027-06-30  15 lb
        Rice  R1   2027-11-30  25 lb
        Tuna  T1   2028-06-30  20 can

      Put in each kit
        For   Kits  Give
        Rice  1-4   Rice 10 lb
        Tuna  1-4   Tuna 5 can

      Afterwards the depot can fully supply 15 households.

      In stock, but neither in the kit nor a substitute: Winter coats

      """
    expect read_file("d/stock.csv") == before
    expect read_file("after/stock.csv") == """
      lot,item,quantity,unit,expires,reserved,damaged,bay
      R1,Rice,1.75,quintal,2027-11-30,,,1
      T1 open,Tuna,28,each,2028-06-30,,,2
      T1,Tuna,2,case,2028-06-30,1,,2
      W1,Winter coats,12,box,,,,3

      """
    expect run_command("after --date 2027-01-08 --pack 15").stdout == """
      Packing order for 15 households on 2027-01-08

      Pull from stock
        Item  Lot      Expires     Take
        Rice  R1       2027-11-30  1 quintal + 50 lb
        Tuna  T1 open  2028-06-30  28 can
        Tuna  T1       2028-06-30  47 can

      Put in each kit
        For   Kits  Give
        Rice  1-15  Rice 10 lb
        Tuna  1-15  Tuna 5 can

      Afterwards the depot can fully supply 0 households.

      In stock, but neither in the kit nor a substitute: Winter coats

      """
  })
}

test "what's left of rice in ten sizes of bag supplies all that the order said" with scenarios {
  set_time_limit(120s)
  bagged_rice().install(() => {
    expect run_command("d --pack 957").stderr.ends_with("which is 956 households\n")
    expect output_of("--pack 500 --save new.csv").ends_with("supply 456 households.\n")
    write_file("d/stock.csv", read_file("new.csv") else panic("it was saved"))
    expect run_command("d --pack 457").stderr.ends_with("which is 456 households\n")
    expect output_of("--pack 456").ends_with("supply 0 households.\n")
  })
}

test "orders of assorted sizes from rice in ten sizes of bag leave a file with their full count" {
  set_time_limit(120s)
  files = bagged_rice().files()
  (stocked, asked) = (Depot(files), order_request(each(82, 240, 364, 388, 411, 520, 542)))
  expect after(order.prepare(stocked, asked), stocked, files, asked).lower_count is none
}

test "there's a warning if the saved stock is too tangled to count, and it doesn't blame rounding"
    with scenarios {
  set_time_limit(120s)
  var rows = sealed(
    "Water",
    "45,l",
    ["237,ml", "330,ml", "355,ml", "600,ml", "500,ml", "473,ml"],
    [2521, 92, 4143, 147, 1310, 7121],
  )

  // The salt is rounded, but there's plenty.
  has_salt = each(false, true)
  if has_salt {
    rows.kit.push("Salt,5,oz")
    rows.stock.push("S,Salt,90,case,never,,")
    rows.packs.push("Salt,case,47,oz")
  }

  rows.install(() => {
    ran = run_command("d --pack 68 --save new.csv")
    expect ran.exit_code == 0 and ran.stdout.ends_with("supply 70 households.\n")
    expect ran.stderr
      == "readiness: the substitutes are too tangled to count all that's left, so the saved stock supplies at least 69 households\n"

    saved = read_file("new.csv") else panic("it was saved")
    expect saved.contains("S open,Salt,1020.582832,g,") == has_salt
    write_file("d/stock.csv", saved)
    expect run_command("d --pack 70").stderr.ends_with("which is at least 69 households\n")
  })
}

test "saving never replaces a file" with scenarios {
  beans().install(() => {
    file = each("d/stock.csv", "d")
    refused = run_command("d --date 2027-01-08 --pack 10 --save {file}")
    expect refused.exit_code == 2 and refused.stdout == "" and refused.stderr.contains(file)
    expect read_file("d/stock.csv") == beans().files().stock
  })
}

test "saving on a failing disk doesn't remove an older file that has the same text" with scenarios {
  beans().install(() => {
    _ = output_of("--pack 10 --save new.csv")
    first = read_file("new.csv")
    main_host().edit_disk(disk => { disk.free_bytes = 0 })
    expect run_command("d --date 2027-01-08 --pack 10 --save new.csv").exit_code == 2
    expect first is not none and read_file("new.csv") == first
  })
}

test "a run that's refused saves nothing" with scenarios {
  beans().install(() => {
    options = each("", "--target 5", "--pack 0", "--pack 101", "--pack 1 --target 5")
    refused = run_command("d --date 2027-01-08 --save new.csv {options}")
    expect refused.exit_code == 2 and refused.stdout == "" and read_file("new.csv") is none
  })
}

test "a run that can't save prints no order, and leaves no part of the file" with scenarios {
  beans().install(() => {
    var names = List<Text>()
    fault = each(0..12)
    main_host().edit_disk(disk => {
      names = disk.files.keys().sorted()
      disk.failing_changes = [fault]
    })

    ran = run_command("d --date 2027-01-08 --pack 10 --save new.csv")
    if ran.exit_code == 0 {
      expect fault > 0 and read_file("new.csv")?.contains("B1,Beans,9,kg") == true
      return
    }

    expect ran.exit_code == 3 and ran.stdout == ""
    main_host().edit_disk(disk => { expect disk.files.keys().sorted() == names })
  })
}

test "of two runs that save to one name, one is refused" with scenarios {
  beans().install(() => {
    scenarios.check_concurrent(
      "d --date 2027-01-08 --pack 10 --save new.csv",
      "d --date 2027-01-08 --pack 20 --save new.csv",
    )
  })
}
