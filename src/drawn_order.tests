// Reads back a drawn depot's order and saved stock, and checks them against the model.
import server/scenarios { read_file, run_command, write_file }
import ./paperwork { Paperwork, handout_unit, item_called, item_names, report_days, unit_of }
import ./printed { ignored_title, number_in, table_rows }
import ./span { Span, exact_span, portions_in }

test "a drawn depot's order, as printed, makes whole kits of just what its saved stock loses" (
  drawn: Paperwork,
  size: Size,
) with scenarios {
  set_time_limit(120s)

  // Small needs make for more households to choose among.
  papers = Paperwork { ..drawn, sample: drawn.sample.with_small_needs() }
  most = papers.sample.most([0, 1, 2], papers.held(0))
  if most == 0 { return }
  households = 1 + size % most
  substitutes = [0, 1, 2, 3].filter(item => papers.sample.lines_replaced_by(item).size > 0)
  choices: List<Text> = [""]
  prefer = each(choices + substitutes.map(item => " --prefer {item_names[item]}"))
  papers.rows().install(() => {
    dated = "d --date {report_days[0]} --months 0"
    before = run_command(dated).stdout
    ran = run_command("{dated} --pack {households}{prefer} --save new.csv")
    rest = (most - households).with_noun("household", "households")
    ignored = if papers.report_unit(3) is none { "\n{ignored_title}Elm\n" } else { "" }
    expect ran.exit_code == 0 and ran.stdout.ends_with("can fully supply {rest}.\n{ignored}")

    write_file("d/stock.csv", read_file("new.csv") else panic("it was saved"))
    after = run_command(dated).stdout
    supplied =
      after.lines()[0].cut_text(" fully supply ").1?.trim_suffix(".") else panic("it's read")
    expect ran.stderr
      == if supplied == rest {
        ""
      } else {
        "readiness: an opened unit was rounded down, so the saved stock supplies {supplied}\n"
      }

    (given, taken) =
      (expect_whole_kits(papers, ran.stdout, households), expect_pulls(papers, ran.stdout))
    for item, row in table_rows(after, "Stock (") {
      left = portions_in(row[2], unit_of(papers, item))
      expect taken[item].overlaps(given[item])
      expect taken[item].plus(left).overlaps(exact_span(papers.held(0)[item]))
      expect row[3..] == table_rows(before, "Stock (")[item][3..]
    }
  })
}

// Each line's kits are numbered from 1 to `households`. Returns what they take of each item.
fn expect_whole_kits(papers: Paperwork, order: Str, households: Int) -> List<Span> {
  var given = List.filled(4, exact_span(0)), numbered = [0; 3]
  for row in table_rows(order, "Put in each kit") {
    line = item_called(row[0])
    (first, last) = row[1].cut('-')
    expect number_in(first) == numbered[line] + 1
    kits = number_in(last else first) - numbered[line]
    numbered[line] += kits

    var filled = 0.0
    for part in row[2].split_text(" + ") {
      [name, amount, unit] = part.words().list() else panic("{part} has three words")
      item = item_called(name)
      ratio = papers.sample.ratio(line, item) else panic("{name} may not replace {row[0]}")
      portions = order_portions(papers, item, amount, unit)
      filled += portions.high * F64(ratio.replaces) / F64(ratio.uses)
      given[item] = given[item].plus(portions.times(F64(kits)))
    }

    expect filled >= F64(papers.sample.needs[line])
  }

  expect numbered == [households; 3]
  given
}

// No lot gives more than its usable stock. Returns what's taken of each item.
fn expect_pulls(papers: Paperwork, order: Str) -> List<Span> {
  var taken = List.filled(4, exact_span(0))
  for row in table_rows(order, "Pull from stock") {
    (item, lot) = (item_called(row[0]), number_in(row[1]))
    var pulled = exact_span(0)
    for part in row[3].split_text(" + ") {
      [amount, unit] = part.words().list() else panic("{part} has two words")
      pulled = pulled.plus(order_portions(papers, item, amount, unit))
    }

    expect papers.lots[item][lot].expiry.months_good > 0
      and pulled.low <= F64(papers.free(item, lot))
    taken[item] = taken[item].plus(pulled)
  }

  taken
}

fn order_portions(papers: Paperwork, item: Int, amount: Str, unit: Str) -> Span {
  portions_in(amount, match unit {
    "bag" => papers.unit(item, :bag)
    "case" => papers.unit(item, :case)
    "g" | "ml" => papers.common_unit(item, unit)
    else => handout_unit(papers, item, unit)
  })
}
