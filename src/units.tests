import ./rows { packs_header }

fn size(packs: Str, unit: Str) -> Fraction {
  rows = sheet.rows("a.csv", "item,unit\nRice,{unit}", [])
  Packs("{packs_header}\n{packs}").unit(rows[0], "item", "unit").size
}

fn problem(packs: Str, unit: Str = "kg") -> Text {
  _ = size(packs, unit) catch e { return "{e}" }
  "none"
}

test "standard units convert exactly" {
  expect size("", "mg") == Fraction(1, 1000) and size("", "g") == Fraction(1)
  expect size("", "KG") == Fraction(1000) and size("", "libra") == Fraction(45_359_237, 100_000)
  expect size("", "oz").times(Fraction(16)) == size("", "pound")
  expect size("", "ml") == Fraction(1) and size("", "L") == Fraction(1000)
  expect size("", "each") == Fraction(1) and size("", "dozen") == Fraction(12)

  inch = Fraction(254, 100)
  expect size("", "Galón") == inch.times(inch).times(inch).times(Fraction(231))
}

test "each measure's common unit has a size of 1" (measure: Measure) {
  expect common(measure).measure == measure and common(measure).size == Fraction(1)
}

test "packs nest, in any order" {
  expect size("rice,pallet,40,Bale\nrice,bag,0.5,kg\nRICE,bale,20,bag", "pallet")
    == Fraction(400_000)
}

test "a pack belongs to its own item" {
  expect problem("beans,sack,25,kg", "sack")
    == "a.csv, line 2: \"sack\" is neither a standard unit nor a pack of Rice in packs.csv"
}

test "a pack has exactly one size" {
  expect problem("rice,sack,25,kg\nrice,Sack,50,kg")
    == "packs.csv, line 3: this pack is already on line 2"
  expect problem("rice,kg,900,g")
    == "packs.csv, line 2: \"kg\" is a standard unit, so a pack can't have that name"
  expect problem("rice,box,2,case\nrice,case,2,box")
    == "packs.csv, line 2: this pack contains itself"
  expect problem("rice,box,2,case\nrice,case,2,tin")
    == "packs.csv, line 3: \"tin\" is neither a standard unit nor a pack of rice in packs.csv"
}
