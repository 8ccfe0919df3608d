import random
import ./container { Container, Tonnes, Weight }
import ./correcting { corrected }
import ./crane_sheet { sheet_for }
import ./fixtures { dry, roomy_plan, route_rows, under_way, well_filled }
import ./manifest
import ./placing { Slot, place, send_to_quay }
import ./plan { Port }
import ./progress { Progress }
import ./rerating
import ./rerouting { RouteRow }
import ./reweighing
import ./sample { sample_plan }
import ./stack { Rating }
import ./stowing { stow_all }

test "calls close in order and reopen in reverse, and the last stays open" {
  plan = roomy_plan([[dry("A", 0, 4)]])
  expect reopened(sailed(sailed(plan))) == sailed(plan) and reopened(sailed(plan)) == plan
  expect sailed(under_way(plan, 4)) fails Flaw.no_open_call
}

test "only cargo that waits at the call itself keeps it open" {
  waiting = dry("B", 1, 2)
  plan = sailed(roomy_plan([[]], quay: [waiting]))
  expect sailed(plan) fails Flaw.missed_ship(waiting)
}

test "the extra lifts at closed calls are made, and the rest are to come" {
  sample = sample_plan()
  plans = [0, 1, 2, 3, 4].map(calls => under_way(Plan(sample.voyage, sample.stacks, []), calls))
  expect plans.map(it => (it.rehandles_made(), it.rehandles_to_come()))
    == [(0, 9), (0, 9), (4, 5), (7, 2), (9, 0)]
}

type Edit =
  | drop
  | ashore
  | search
  | stow
  | all_ashore
  | add
  | remove
  | destination
  | weight
  | weights
  | move_call
  | add_call
  | limits

// Any edit that the page offers, on any container or call. Many are refused.
fn edited(plan: Plan, kind: Edit, edit dice: random.Rng) -> Plan {
  cargo = plan.cargo()
  it = cargo.get(dice.below(max(cargo.size, 1))) else return plan
  (port, stack) = (dice.below(plan.leg_count()), dice.below(plan.stacks.size))
  var rows = route_rows(plan)
  match kind {
    :drop => {
      leg = it.from + dice.below(it.to - it.from)
      tier = dice.below(plan.stacks[stack].pile(leg).count(other => other != it) + 1)
      place(plan, it.code, Slot { leg, stack, tier })
    }
    :ashore => send_to_quay(plan, it.code)
    :search => {
      var progress = Progress(plan)
      _ = progress.try_swap(it.code)
      progress.try_reshuffle(dice.below(1000))
      progress.best
    }
    :stow => stow_all(plan)
    :all_ashore => manifest.all_ashore(plan)
    :add => manifest.added(plan, [dry("N{dice.below(99)}", port, plan.leg_count())])
    :remove => manifest.removed(plan, it.code)
    :destination => corrected(plan, it.code, Container { ..it, to: max(it.from, port) + 1 }).plan
    :weight =>
      corrected(plan, it.code, Container { ..it, weight: 30.0, from: min(it.from, port) }).plan
    :weights =>
      reweighing.reweighed(plan, Map.of([it], box => (Text(box.code), Weight(30.0)))).refit.plan
    :move_call => {
      rows.swap(port, port + 1)
      rerouting.with_route(plan, "", rows).plan
    }
    :add_call => {
      added = RouteRow { port: Port { code: "X{rows.size}", name: "New" }, was: none }
      if rows.size < 8 { rows.insert(port, added) }
      rerouting.with_route(plan, "", rows).plan
    }
    :limits => {
      var ratings = plan.stacks.map(other => other.rating)
      ratings[stack] = Rating {
        limit: Tonnes.units(400 + dice.below(600)),
        tiers: 3 + dice.below(3),
        sockets: 0,
      }

      rerating.with_ratings(plan, ratings, plan.voyage.tolerance).plan
    }
  }
}

// For each closed call, the bay as it sailed and each line of its sheet.
fn log_of(plan: Plan) -> List<Text> {
  var log = List<Text>()
  for port in 0..plan.voyage.closed_calls {
    log.append(plan.stacks.map(stack => fixtures.codes(stack.pile(port))))
    sheet = sheet_for(plan, port)
    for at, lift in sheet.lifts {
      (box, after) = (lift.container, sheet.balances[at])
      log.push("{lift.kind.label} {box.code} {box.weight} {lift.stack} {lift.tier}")
      log.push("{after.port} {after.starboard} {after.tolerance}")
    }
  }

  log
}

test "no series of edits changes what happened at a closed call, or loses a container" (
  seed: Size,
) {
  set_time_limit(180s)
  var dice = random.new(seed), kinds = Edit.all.list()
  var plan = under_way(well_filled(seed, 3, 4, 5), 1 + dice.below(3))
  (log, made) = (log_of(plan), plan.rehandles_made())
  dice.shuffle(edit kinds)
  for kind in kinds {
    after = edited(plan, kind, edit dice) catch _ { continue }
    gained = if kind is :add { 1 } else if kind is :remove { -1 } else { 0 }
    expect after.cargo().size == plan.cargo().size + gained
    expect log_of(after) == log and after.rehandles_made() == made
    plan = after
  }
}
