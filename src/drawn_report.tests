// Reads back each section of a drawn depot's report, and checks it against the model.
import server/scenarios { run_command }
import ./paperwork { Paperwork, Unit, handout_unit, item_called, item_names, report_days, unit_of }
import ./printed { number_in, ranked_goals, table_rows }
import ./span { portions_in }

type SmallTarget = Int where 1 <= it <= 4

test "the report on a drawn depot's files agrees with packing its kits one by one" (
  papers: Paperwork,
  target: SmallTarget?,
) with scenarios {
  set_time_limit(120s)
  papers.rows().install(() => {
    option = if target is some(households) { " --target {households}" } else { "" }
    ran = run_command("d --date {report_days[0]} --months 2{option}")
    expect ran.exit_code == 0 and ran.stderr == "" and not ran.stdout.contains("tangled")

    most = papers.sample.most([0, 1, 2], papers.held(0))
    lines = ran.stdout.lines()
    expect lines[0]
      == "On {report_days[0]} the depot can fully supply {most.with_noun("household", "households")}."
    papers.sample.expect_limiting(papers.held(0), items_in(lines[1].trim_prefix("Limited by: ")))

    expect_projection(papers, ran.stdout)
    expect_purchases(papers, ran.stdout, most, target)
    expect_kit(papers, ran.stdout)
    expect_substitutes(papers, ran.stdout, most)
    expect_stock(papers, ran.stdout)
  })
}

fn expect_projection(papers: Paperwork, report: Str) {
  rows = table_rows(report, "Month by month")
  expect rows.map(row => row[0]) == report_days
  for month, row in rows {
    held = papers.held(month)
    expect number_in(row[1]) == papers.sample.most([0, 1, 2], held)
    papers.sample.expect_limiting(held, items_in(row[2]))

    before = papers.held(max(month - 1, 0))
    lost = [0, 1, 2, 3].filter(
      item => held[item] < before[item] and papers.report_unit(item) is not none
    )
    expect row[3..].flat_map(names => items_in(names)) == lost
  }
}

fn expect_purchases(papers: Paperwork, report: Str, most: Int, target: Int?) {
  if target is none {
    papers.sample.expect_no_list_skipped(papers.held(0), ranked_goals(report))
  }

  // With no target and no ranked lists, there's a list for one more household.
  var lists = List<(Int, List<(Int, Int)>)>()
  var rows = table_rows(report, "Purchases that raise")
  if rows.is_empty() {
    households = target else most + 1
    goal = households.with_noun("household", "households")
    expect report.contains("Nothing has to be bought to supply {goal}.") == (households <= most)
    rows = table_rows(report, "Purchases to supply {goal}\n")
    lists.push((households, []))
  } else {
    expect target is none
  }

  for row in rows {
    if row is [households, gain, _, _, _] {
      expect number_in(gain) == number_in(households) - most and number_in(gain) > 0
      lists.push((number_in(households), []))
    }

    [.., name, packs, unit] = row else panic("a purchase has three cells")
    expect unit == papers.buying_unit(item_called(name))
    lists[lists.size - 1].1.push((item_called(name), number_in(packs)))
  }

  for (households, list) in lists {
    papers.sample.expect_just_enough(papers.held(0), papers.pack_sizes(), list, households)
  }
}

fn expect_kit(papers: Paperwork, report: Str) {
  held = papers.held(0)
  expected: List<List<Text>> = List.filled_by(3, item => [
    item_names[item],
    shown(papers.sample.needs[item], unit_of(papers, item), 1),
    unit_of(papers, item).name,
    "{held[item] / papers.sample.needs[item]}",
    "{papers.sample.most([item], held)}",
  ])

  expect table_rows(report, "Households that each") == expected
}

// Handing out the substitutes as listed keeps to their ratios, and leaves enough of each line's
// own.
fn expect_substitutes(papers: Paperwork, report: Str, most: Int) {
  var left = papers.held(0).map(portions => F64(portions))
  var owed = papers.sample.needs.map(need => F64(need * most))
  for row in table_rows(report, "Substitutes that") {
    (item, line) = (item_called(row[0]), item_called(row[3]))
    given = portions_in(row[1], handout_unit(papers, item, row[2]))
    replaced = portions_in(row[4], handout_unit(papers, line, row[5]))
    ratio = papers.sample.ratios[line][item] else panic("{row[0]} may not replace {row[3]}")
    expect given.high * F64(ratio.replaces) >= replaced.low * F64(ratio.uses)
    left[item] -= given.low
    expect left[item] >= 0.0
    owed[line] -= replaced.high
  }

  for line in 0..3 { expect left[line] >= owed[line] }
}

fn expect_stock(papers: Paperwork, report: Str) {
  var expected = List<List<Text>>()
  for item, usable in papers.held(0) {
    unit = papers.report_unit(item) else continue
    lots = papers.lots[item]
    parts = [
      usable,
      lots.sum(lot => lot.reserved),
      lots.sum(lot => lot.damaged),
      papers.sample.portions[item] - usable,
    ]
    names: List<Text> = [item_names[item], unit.name]
    expected.push(names + parts.map(portions => shown(portions, unit, 10_000)))
  }

  expect table_rows(report, "Stock (") == expected
  expect report.ends_with("nor a substitute: Elm\n") == (expected.size == 3)
}

fn items_in(names: Str) -> List<Int> { names.split_text(", ").map(name => item_called(name)) }

// Rounds down to a multiple of `step` millionths.
fn shown(portions: Int, unit: Unit, step: Int) -> Text {
  millionths = portions * unit.per_portion / step * step
  "{(millionths / 1_000_000).with_commas()}.{(millionths % 1_000_000).zero_pad(6)}".without_trailing_zeros()
}
