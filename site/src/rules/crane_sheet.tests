import ./sample { sample_plan }

fn greatest(sheet: CraneSheet) -> Tonnes {
  sheet.balances.map(it => it.difference()).max() else 0.0
}

test "the sample goes no further out during a call than it has to sail" {
  sheets = List.filled_by(5, port => sheet_for(sample_plan(), port))
  expect greatest(sheets[0]) <= 30.0 and greatest(sheets[4]) <= 30.0
  expect greatest(sheets[1]) == 44.5 and greatest(sheets[2]) == 39.0
  expect lopsided_calls(sheets) == [1, 2]
  expect sheets.sum(sheet => sheet.lifts.count(lift => lift.kind == :lift_off)) == 9
}
