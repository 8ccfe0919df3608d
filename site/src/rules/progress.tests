// The claims say that these steps do no harm. The tests show that they do some good.
import ./fixtures { dry, layout, roomy_plan }

fn upside_down() -> Plan { roomy_plan([[dry("Near", 0, 1), dry("Far", 0, 2)]]) }

test "a swap that's found from both of its containers is kept once" {
  var findings = Findings(upside_down())
  findings.consider("Near")
  findings.consider("Far")
  expect findings.suggestions.size == 2
  findings.keep_best(3)
  expect findings.suggestions.map(it => layout(it.plan)) == ["Far Near"]
}

test "a swap is made once, and then there's none to make" {
  var progress = Progress(upside_down())
  is_first_made = progress.try_swap("Far")
  is_second_made = progress.try_swap("Far")
  expect is_first_made and not is_second_made and layout(progress.best) == "Far Near"
}

test "a reshuffle that saves a lift is kept" (seed: Size) {
  var progress = Progress(upside_down())
  progress.try_reshuffle(seed)
  expect layout(progress.best) == "Far Near"
}
