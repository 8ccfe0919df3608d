// The sentences in which the page explains what the rules have found.
import ./rules/advice { Suggestion }
import ./rules/balance as weighing { Balance, balances }
import ./rules/container { Container }
import ./rules/crane { Lift }
import ./rules/csv_file { LineFault, Unusable }
import ./rules/plan { Flaw, Plan, Port, Spot, max_stacks }
import ./rules/refit { Refit }
import ./rules/rerating { Settled }
import ./rules/reweighing { Reweighing }
import ./rules/stack { Breach, Rating }
import ./rules/summary { is_ideal }

// A notice that names many more containers runs off the screen.
const max_named = 10

pub fn extra_lifts(count: Int) -> Text {
  if count == 0 { "No extra lifts" } else { count.with_noun("extra lift", "extra lifts") }
}

pub fn balance(sides: Balance) -> Text {
  if sides.heavy_side() is :center { return "Level" }

  verdict = if sides.is_within_tolerance() { "within" } else { "over" }
  "{sides.difference()} t heavy to {sides.heavy_side().name}, {verdict} the {sides.tolerance} t allowed"
}

pub fn difference_and_side(sides: Balance) -> Text {
  if sides.heavy_side() is :center { return "Level" }
  "{sides.difference()} t to {sides.heavy_side().name}"
}

// `at` counts a call's lifts from 0.
pub fn overbalance(sides: Balance, at: Size) -> Text {
  reached = "{difference_and_side(sides)} at lift {at + 1}"
  "Out of balance: the difference reaches {reached}, with {sides.tolerance} t allowed."
}

pub fn breach(ports: [Port], stack: Size, rating: Rating, found: Breach) -> Text {
  name = "Stack {stack + 1}"
  leaving = "leaving {ports[found.leg].name}"
  match found.fault {
    :too_tall => "{name} would be more than {rating.tiers} high {leaving}."
    :too_heavy(weight) =>
      "{name} would weigh {weight} t {leaving}, over its {rating.limit} t limit."
    :unpowered(reefer) => "{name} would have no power for {reefer.code} {leaving}."
  }
}

pub fn flaw(ports: [Port], found: Flaw) -> Text {
  match found {
    :repeated_container(code) => "There's already a container {code}."
    :repeated_port(code) => "Two calls have the code {code}. Give a second visit a code of its own."
    :beyond_route(code) => "{code} is bound for a port that isn't on the route."
    :stack_count => "A bay has 1 to {max_stacks} stacks."
    :no_open_call => "The route needs a call that's still open."
    :missed_ship(container) => "{container.code} can't load at {ports[container.from].name}, since the ship has sailed from there."
  }
}

pub fn shipped(ports: [Port], container: Container) -> Text {
  "{container.code} was loaded at {ports[container.from].name}, and the ship has sailed from there."
}

pub fn settled(ports: [Port], found: Settled) -> Text {
  under_way = "The ship has sailed from {ports[0].name}, so"
  match found {
    :stack_count => "{under_way} the number of stacks can't change."
    :tolerance => "{under_way} the allowed difference can't change."
    :limit(stack, rating, broken) =>
      "{breach(ports, stack, rating, broken)} The ship has sailed from there."
  }
}

pub fn displaced(closed: Port) -> Text {
  "The ship has sailed from {closed.name}, so it can't be moved or removed, and no call can go before it."
}

pub fn cannot_sail(plan: Plan, found: Flaw) -> Text {
  :missed_ship(first) = found else return flaw(plan.voyage.ports, found)
  port = plan.voyage.ports[first.from].name
  "The ship can't sail from {port} yet. Stow or remove {first_numbers(plan.waiting_at(first.from))}."
}

pub fn must_reopen(plan: Plan, container: Container, call: Int) -> Text {
  port = plan.voyage.ports[container.from].name
  "{container.code} was loaded at {port}. {how_to_correct(plan, call)}"
}

// Calls reopen one at a time, so it names each from the latest back to this one.
fn how_to_correct(plan: Plan, call: Int) -> Text {
  calls = plan.voyage.ports[call..plan.voyage.closed_calls].reversed().map(port => port.name)
  "To make this correction, reopen {calls.join(", then ")}."
}

pub fn already_sailed(plan: Plan, cargo: [Container]) -> Text {
  earliest = cargo.map(it => it.from).min() else panic("a refusal has a container to name")
  clash = "The ship has sailed with {first_numbers(cargo)}, and the file has another weight"
  "{clash}{if cargo.size > 1 { " for each" } else { "" }}. {how_to_correct(plan, earliest)}"
}

pub fn unusable(found: Unusable) -> Text {
  match found {
    :not_text => "That isn't a UTF-8 text file."
    :not_csv(line) => "Line {line} can't be read as CSV."
    :no_containers => "That file lists no containers."
    :no_column(name) => "There's no column “{name}”."
    :repeated_column(name) => "There's more than one column “{name}”."
    :bad_line(line, fault) => "On line {line}, {line_fault(fault)}."
    :two_weights(number, first, second) =>
      "On lines {first} and {second}, {number} has different weights."
  }
}

fn line_fault(found: LineFault) -> Text {
  match found {
    :no_column(name) => "there's no column “{name}”"
    :cell_count => "there isn't one cell for each column"
    :bad_number => "the container needs a number of up to 14 characters"
    :bad_weight(cell) => "“{cell}” isn't a weight from 0.1 to 99.9 tonnes"
    :unknown_port(cell) => "no port on the route has the code “{cell}”"
    :ports_out_of_order => "the destination has to come after the loading port"
    :bad_reefer => "the reefer column has to say yes or no"
  }
}

pub fn reweighed(before: Plan, done: Reweighing, skipped: Size) -> Text {
  var text =
    "Weights: {done.changed} changed, {done.already_right} already right and {skipped} skipped."
  if not done.refit.evicted.is_empty() {
    text += " {first_numbers(done.refit.evicted)} went back to the quay, so that no stack is overweight."
  }

  text + effect_on_balance(before, done.refit.plan)
}

pub fn evicted(done: Refit) -> Text {
  (plan, cargo) = (done.plan, done.evicted)
  if done.breach is some((stack, found)) {
    reason = breach(plan.voyage.ports, stack, plan.stacks[stack].rating, found)
    return "{numbers(cargo)} went back to the quay. {reason}"
  }

  subject = if plan.is_under_way() { numbers(cargo) } else { containers(cargo.size) }
  "{subject} no longer fitted, and went back to the quay."
}

fn numbers(cargo: [Container]) -> Text { cargo.map(it => "{it.code}").join(", ") }

fn first_numbers(cargo: [Container]) -> Text {
  if cargo.size <= max_named { return numbers(cargo) }
  "{numbers(cargo[..max_named])} and {cargo.size - max_named} more"
}

pub fn repeated(codes: [Text]) -> Text {
  surplus: Str = if codes.size == 2 { "one of them" } else { "all but one" }
  "{codes.join(" and ")} are one container. Remove or renumber {surplus}."
}

pub fn stranded(ports: [Port], container: Container) -> Text {
  trip = "from {ports[container.from].name} to {ports[container.to].name}"
  "{container.code} goes {trip}, so the route needs both, in that order."
}

pub fn ambiguous(code: Str) -> Text {
  "{code} has cargo, so its code can't go to another row. Drag the ports to change their order."
}

// What a change does to the extra lifts and to the balance.
pub fn effect(before: Plan, after: Plan) -> Text {
  added = after.rehandles() - before.rehandles()
  lifts = if added == 0 {
    "No change in extra lifts."
  } else {
    "{if added < 0 { "Saves" } else { "Adds" }} {extra_lifts(added.abs())}."
  }

  lifts + effect_on_balance(before, after)
}

pub fn put_ashore(before: Plan, after: Plan) -> Text {
  "It won't sail until it's given a place again." + effect_on_balance(before, after)
}

// It follows another sentence, so each of its own begins with a space.
fn effect_on_balance(before: Plan, after: Plan) -> Text {
  var upset = List<Text>(), worsened = List<Text>(), mended = List<Text>()
  earlier = balances(before)
  for leg, later in balances(after) {
    (was, now) = (earlier[leg].excess(), later.excess())
    name = after.voyage.ports[leg].name
    if was == 0.0 and now > 0.0 { upset.push(name) }
    if was > 0.0 and now > was { worsened.push(name) }
    if was > 0.0 and now == 0.0 { mended.push(name) }
  }

  var text = ""
  if not upset.is_empty() { text += " Out of balance leaving {upset.join(", ")}." }
  if not worsened.is_empty() {
    text += " Further out of balance leaving {worsened.join(", ")}."
  }

  if not mended.is_empty() { text += " Back in balance leaving {mended.join(", ")}." }
  text
}

pub fn lift(made: Lift) -> Text {
  slot = "stack {made.stack + 1}, tier {made.tier + 1}"
  "{made.kind.label} {made.container.code} {if made.kind.is_off { "from" } else { "in" }} {slot}"
}

pub fn workload(lifts: [Lift]) -> Text {
  discharged = lifts.count(it => it.kind == :discharge)
  blocking = lifts.count(it => it.kind == :lift_off)
  loaded = lifts.count(it => it.kind == :load)
  "{discharged} to discharge, {blocking} in the way, {loaded} to load"
}

pub fn gain(suggestion: Suggestion) -> Text {
  if suggestion.saved == 0 { return "Improves the balance" }
  "Saves {extra_lifts(suggestion.saved)}{if suggestion.eased > 0.0 { ", better balance" } else { "" }}"
}

pub fn destination(plan: Plan, from: Spot, to: Spot) -> Text {
  if from.stack != to.stack { return "to stack {to.stack + 1}" }
  "{if to.at < from.at { "below" } else { "above" }} {plan.at(to).code}"
}

pub fn no_suggestions(plan: Plan) -> Str {
  if plan.stacks.all(stack => stack.order.is_empty()) {
    "Once some containers are stowed, swaps that save lifts will show here."
  } else if is_ideal(plan) {
    "Nothing is in the way at any port, and the ship is in balance."
  } else {
    "No single swap or move was found that helps, within the stacks' limits and the balance."
  }
}

pub fn containers(count: Int) -> Text { count.with_noun("container", "containers") }

pub fn stowed(before: Plan, after: Plan) -> Text {
  placed = before.quay.size - after.quay.size
  stuck = "No stack has the height, weight or power to spare for {containers(after.quay.size)}."
  if placed == 0 { return stuck }

  done = "Stowed {containers(placed)}. {effect(before, after)}"
  if after.quay.is_empty() { done } else { "{done} {stuck}" }
}
