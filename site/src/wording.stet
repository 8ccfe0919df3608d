// The sentences in which the page explains what the rules have found.
import ./rules/balance as balances { Balance }

pub fn extra_lifts(count: Int) -> Text {
  if count == 0 { "No extra lifts" } else { count.with_noun("extra lift", "extra lifts") }
}

pub fn balance(sides: Balance) -> Text {
  if sides.heavy_side() is :center { return "Level" }

  verdict = if sides.is_within_tolerance() { "within" } else { "over" }
  "{sides.difference()} t heavy to {sides.heavy_side().name}, {verdict} the {sides.tolerance} t allowed"
}
