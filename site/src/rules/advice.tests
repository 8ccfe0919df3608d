import ./fixtures {
  Booking, FewPorts, dealt_plan, dry, layout, rated_plan, reefer, roomy, roomy_plan, under_way,
}
import ./stack { Rating }

fn suggestions(plan: Plan) -> List<Suggestion> {
  shortlist(worth_trying(plan).filter_map(it => best_for(plan, it.code)), 3)
}

test "a blocker is swapped with what it covers, and that's offered once" {
  found = suggestions(roomy_plan([[dry("A", 0, 1), dry("B", 0, 2)]]))
  expect found.map(it => "{layout(it.plan)} saves {it.saved}") == ["B A saves 1"]
}

test "a lift isn't saved by unplugging a reefer" {
  rating = Rating { ..roomy, sockets: 1 }
  expect suggestions(rated_plan([[reefer("R", 0, 1), dry("B", 0, 2)]], rating)).is_empty()
}

test "a lift isn't saved by putting the ship out of balance" {
  plan = roomy_plan([[], [dry("A", 0, 1), dry("B", 0, 2, weight: 20.1)], []])
  expect judge(plan, :move(Spot { stack: 1, at: 1 }, Spot { stack: 0, at: 0 })) is none
  expect judge(plan, :move(Spot { stack: 1, at: 0 }, Spot { stack: 0, at: 0 })) is not none
}

test "a change that only mends the balance is offered too" {
  found = suggestions(roomy_plan([[dry("A", 0, 1, weight: 15.0), dry("B", 0, 1)], []]))
  expect found[0].saved == 0 and found[0].eased == 5.0
}

// This tries every swap and move in full, with no estimates and no shortcuts.
fn best_by_brute_force(plan: Plan) -> (Int, Int)? {
  var scores = List<(Int, Int)>()
  for from in plan.cargo().filter_map(it => plan.spot_of(it.code)) {
    for stack, target in plan.stacks {
      for at in 0..=target.order.size {
        to = Spot { stack, at }
        var changes = List<Change>()
        if at < target.order.size { changes.push(:swap(from, to)) }
        if at < target.order.size or stack != from.stack { changes.push(:move(from, to)) }
        scores.append(
          changes.filter_map(it => judge(plan, it)).map(it => (it.saved, it.eased.units))
        )
      }
    }
  }

  scores.max()
}

test "the first suggestion is the best single change that there is" (bookings: List<Booking>) {
  plan = dealt_plan(bookings)
  expect suggestions(plan).first().map(it => (it.saved, it.eased.units))
    == best_by_brute_force(plan)
}

test "under way, the first suggestion is the best change to later cargo" (
  bookings: List<Booking>,
  closed_calls: FewPorts,
) {
  plan = under_way(dealt_plan(bookings), closed_calls)
  found = suggestions(plan)
  expect found.first().map(it => (it.saved, it.eased.units)) == best_by_brute_force(plan)
  expect found.all(it => it.spots().all(spot => plan.at(spot).from >= closed_calls))
}

test "a shipped blocker is freed by moving the later cargo that's beneath it" {
  found = suggestions(under_way(roomy_plan([[dry("Later", 1, 2), dry("Shipped", 0, 3)]]), 1))
  expect found.map(it => "{layout(it.plan)} saves {it.saved}") == ["Shipped Later saves 2"]
}

test "a container isn't swapped with one in its stack that it's never aboard with" {
  plan = roomy_plan([[dry("Last", 3, 4), dry("Two", 0, 2), dry("One", 0, 1), dry("Far", 0, 3)]])
  expect suggestions(plan)[0].change == :move(Spot { stack: 0, at: 3 }, Spot { stack: 0, at: 1 })
}
