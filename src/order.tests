// What an order may take, when it's refused, and the count that it leaves.
import server/scenarios { CommandResult, run_command }
import ./depots { beans, cups, order_request, sealed, tangled }
import ./plan { Plan }
import ./rows { Rows, output_of }

test "an order leaves the loose beans that the other cans need" with scenarios {
  beans().install(() => {
    expect output_of("--pack 10") == """
      Packing order for 10 households on 2027-01-08

      Pull from stock
        Item          Lot  Expires     Take
        Beans         B1   2028-01-31  1,000 g
        Canned beans  C1   2029-01-31  10 each

      Put in each kit
        For    Kits  Give
        Beans  1-10  Beans 100 g + Canned beans 1 each

      Afterwards the depot can fully supply 90 households.

      """
  })
}

test "the margin applies to an order, and the months don't" with scenarios {
  depot = Rows {
    kit: ["Lentils,4,lb"],
    stock: [
      "L1,Lentils,20,lb,2027-03-01,,", "L2,Lentils,3,kg,2028-06-30,,",
      "B1,Beans,40,lb,2028-08-20,,",
    ],
    substitutes: ["Lentils,1,lb,Beans,1,lb"],
  }

  depot.install(() => {
    expect output_of("--min-days 60 --months 3 --pack 1") == """
      Packing order for 1 household on 2027-01-08

      Pull from stock
        Item     Lot  Expires     Take
        Lentils  L2   2028-06-30  4 lb

      Put in each kit
        For      Kits  Give
        Lentils  1     Lentils 4 lb

      Afterwards the depot can fully supply 10 households.

      """
  })
}

test "an order for nobody, beside a target or above the count is refused" with scenarios {
  beans().install(() => {
    expect run_command("d --date 2027-01-08 --pack 101") == CommandResult {
      exit_code: 2,
      stderr: "readiness: --pack is above the count, which is 100 households\n",
    }

    refused =
      run_command("d --date 2027-01-08 {each("--pack 0", "--pack -1", "--pack 1 --target 5")}")
    expect refused.exit_code == 2 and refused.stdout == "" and refused.stderr.contains("--pack")
    expect output_of("--pack 99 --months 99999").ends_with("can fully supply 1 household.\n")
  })
}

test "an order above a count that isn't certain is refused, and told what's sure" with scenarios {
  set_time_limit(120s)
  rows = sealed(
    "Water",
    "45,l",
    ["2.5,gal", "500,ml", "355,ml", "591,ml", "330,ml"],
    [3010, 44_900, 87_360, 21_430, 112_430],
  )

  rows.install(() => {
    expect run_command("d --date 2027-01-08 --pack 2927") == CommandResult {
      exit_code: 2,
      stderr: "readiness: --pack is above the count, which is at least 2,926 households\n",
    }
  })
}

test "after a count that isn't certain, what's left is counted afresh" {
  rows = cups()

  // The stock supplies 5, but a hasty search finds at least 4.
  expect rows.printed_order(Request { ..order_request(5), effort: Effort.brief(0) }) fails TooFew {
    count: Count { is_most: false, .. },
  }

  expect rows.printed_order(Request { ..order_request(1), effort: Effort.brief(0) })
    .ends_with("supply 3 households.\n")
}

test "an order's count for afterwards says at least if what's left is still too tangled" {
  rows = tangled(sheets: 1, tarps: 20)

  // The stock supplies 10, but a hasty search finds at least 8.
  expect rows.printed_order(Request { ..order_request(9), effort: Effort.brief(0) }) fails TooFew {
    count: Count { plan: Plan { households: 8, .. }, is_most: false },
  }

  expect rows.printed_order(Request { ..order_request(1), effort: Effort.brief(0) })
    .ends_with("supply at least 7 households.\n")
  expect rows.printed_order(order_request(1)).ends_with("supply 9 households.\n")
}
